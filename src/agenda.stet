// The order in which a replay takes its readers' steps.
import ./demand { Demand }
import ./events { Instant }
import ./seating { ReaderId }

pub type Status = arriving | seated | locked_out

// How far a reader has got in a visit. By default they're about to begin one.
pub data Progress {
  position: Size = 0,  // that of their next `Step`
  status: Status = :arriving,
}

// A visit's next step, and when it's taken.
pub data Cursor {
  at: Instant,
  visit: Size,
  progress: Progress,
  head_start: Duration = 0s,  // how much sooner the reader got in than they did in the log
}

// Lines only order the events that were logged at one time. So a step that was moved up comes after
// those that were moved less, wherever its row is in the file.
fn is_sooner(a: Cursor, b: Cursor) -> Bool {
  if a.at.time != b.at.time { return a.at.time < b.at.time }
  (a.head_start, a.at.line) < (b.head_start, b.at.line)
}

// The step's place among the timeouts, by the same rule.
pub fn Cursor.now(self) -> Instant {
  claim result.time == @at.time

  if @head_start == 0s { @at } else { Instant.end_of(@at.time) }
}

// The steps that are still to come. Most keep their place in the log, so only those that were moved
// up have to be put in order.
pub type Agenda {
  pub readonly passed: Size,  // how many of the log's steps are behind us
  // the step that each reader will take at its logged time, since their visits never overlap
  awaited: List<Progress>,
  moved: Heap<Cursor>,
}

// A heap has no `==`, since its layout depends on its past. See `settle`.
pub Agenda is Equal {
  fn equals(self, other: Agenda) -> Bool {
    claim result == identical(self, other)

    @passed == other.passed
      and @awaited == other.awaited
      and @moved.unordered() == other.moved.unordered()
  }
}

pub fn Agenda.new(readers: Size) -> Agenda {
  Agenda { passed: 0, awaited: List.filled(readers, Progress {}), moved: Heap() }
}

pub fn Agenda.push(edit self, reader: ReaderId, cursor: Cursor) {
  if cursor.head_start == 0s {
    @awaited[reader] = cursor.progress
  } else {
    @moved.push(cursor, is_sooner)
  }
}

pub fn Agenda.pop(edit self, asked: Demand) -> Cursor? {
  while asked.steps.get(@passed) is some(next) {
    reader = asked.visits[next.visit].reader
    cursor = Cursor { at: next.at, visit: next.visit, progress: @awaited[reader] }
    if @moved.peek() is some(first) and is_sooner(first, cursor) { break }
    @passed += 1
    if cursor.progress.position == next.position {
      @awaited[reader] = Progress {}
      return cursor
    }
  }

  @moved.pop(is_sooner)
}

// Lays the heap out afresh, so that two agendas with the same steps are equal.
pub fn Agenda.settle(edit self) {
  @moved =
    Heap.of(@moved.unordered().sorted_by(cursor => (cursor.at, cursor.head_start)), is_sooner)
}
