// Plays a firm's demand again, under a license of your choice.
part proofs/replay

import ./demand { Demand, Step, Visit }
import ./events { Instant, Period }
import ./firms { License }
import ./history { History }
import ./seating { ReaderId, Seating }

pub data Outcome {
  lockouts: Int = 0,
  gave_up: Int = 0,   // lockouts in which the reader never got in
  cut_offs: Int = 0,  // times that a reader came back from a pause to find the session timed out
  peak: Size = 0,
}

type Status = arriving | seated | locked_out

// A visit's next step, which is one of its asks or, after the last of them, its sign-out.
data Cursor {
  at: Instant,
  visit: Size,
  step: Size = 0,
  status: Status = :arriving,
  head_start: Duration = 0s,  // how much sooner the reader got in than they did in the log
}

// How long things last in a replay, whatever the number of seats.
pub data Timing { timeout: Period, typical_stay: Duration?, retry_gap: Period }

pub fn Timing.new(past: History, timeout: Period) -> Timing {
  Timing { timeout, typical_stay: demand.typical_stay(past, timeout), retry_gap: past.retry_gap }
}

type Replay {
  seating: Seating,
  timing: Timing,
  last_refusals: List<Moment?>,  // for those who haven't got in since
  outcome: Outcome = Outcome {},
}

pub fn run(past: History, license: License) -> Outcome {
  // Replayed occupancy never exceeds the seat count.
  claim result.peak <= license.seats

  // A license that never fills up locks nobody out.
  claim if result.lockouts > 0 { result.peak == license.seats }

  play(Demand(past), Timing(past, license.timeout), license.seats)
}

// The part of `run` that has to be done again for each number of seats.
pub fn play(asked: Demand, timing: Timing, seats: Size) -> Outcome {
  claim result.peak <= seats and result.peak <= asked.readers
  claim if result.lockouts > 0 { result.peak == seats }

  var replay = Replay {
    seating: Seating(seats, asked.readers),
    timing,
    last_refusals: List.filled(asked.readers, none),
  }

  var agenda = Agenda(asked.visits.size)
  while agenda.pop(asked.steps) is some(cursor) {
    invariant if replay.outcome.lockouts > 0 { replay.seating.peak == seats }

    if replay.step(asked.visits[cursor.visit], cursor) is some(next) { agenda.push(next) }
  }

  Outcome { ..replay.outcome, peak: replay.seating.peak }
}

// The steps that are still to come. Most keep their place in the log, so only those that were moved
// up have to be put in order.
type Agenda {
  passed: Size = 0,  // how many of the log's steps are behind us
  // the step that each visit will take, or last took, at its logged time
  awaited: List<(Size, Status)>,
  moved: Heap<Cursor> = Heap(),
}

fn Agenda.new(visits: Size) -> Agenda { Agenda { awaited: List.filled(visits, (0, :arriving)) } }

fn Agenda.push(edit self, cursor: Cursor) {
  if cursor.head_start == 0s {
    @awaited[cursor.visit] = (cursor.step, cursor.status)
  } else {
    @moved.push(cursor, is_sooner)
  }
}

fn Agenda.pop(edit self, logged: [Step]) -> Cursor? {
  while logged.get(@passed) is some(next) {
    (step, status) = @awaited[next.visit]
    cursor = Cursor { at: next.at, visit: next.visit, step, status }
    if @moved.peek() is some(first) and is_sooner(first, cursor) { break }
    @passed += 1
    if step == next.index { return cursor }
  }

  @moved.pop(is_sooner)
}

// Lines only order the events that were logged at one time. So a step that was moved up comes after
// those that were moved less, wherever its row is in the file.
fn is_sooner(a: Cursor, b: Cursor) -> Bool {
  if a.at.time != b.at.time { return a.at.time < b.at.time }
  (a.head_start, a.at.line) < (b.head_start, b.at.line)
}

// The step's place among the timeouts, by the same rule.
fn Cursor.now(self) -> Instant {
  claim result.time == @at.time

  if @head_start == 0s { @at } else { Instant.end_of(@at.time) }
}

spec fn is_full_without(seating: Seating, reader: ReaderId, now: Instant) -> Bool {
  seating.held == seating.seats and every holder, deadline in seating.deadlines {
    if deadline is some(due) { holder != reader and due > now }
  }
}

// Takes one step of a visit, and returns the next if there is one.
fn Replay.step(edit self, visit: Visit, current: Cursor) -> Cursor? {
  // A reader is turned away only if others hold every seat, and none of those is due to time out.
  claim if @outcome.lockouts > old @outcome.lockouts
      or @outcome.gave_up > old @outcome.gave_up
      or (result is some(next) and next.status == :locked_out) {
    is_full_without(@seating, visit.reader, current.now())
  }

  // Nobody else gains a seat, keeps one past its deadline, or loses one before it.
  claim every other, deadline in old @seating.deadlines {
    other == visit.reader
      or @seating.deadlines[other]
        == if deadline is some(due) and due > current.now() { deadline } else { none }
  }

  // A reader who asks gets a seat unless the house is full, and one who signs out gives theirs up.
  claim (@seating.deadlines[visit.reader] is not none)
    == (current.step != visit.asks.size
      and not is_full_without(@seating, visit.reader, current.now()))

  var cursor = current
  @seating.time_out(cursor.now())
  if cursor.step == visit.asks.size {
    @seating.release(visit.reader)
    return none
  }

  @ask(visit, edit cursor)
  if cursor.status == :seated and cursor.step < visit.try_count {
    // There's no need to retry. The session that followed the wait, if any, starts now instead.
    sign_in = try visit.asks.get(visit.try_count)
    cursor.head_start = sign_in.time - cursor.at.time
    cursor.step = visit.try_count
  }

  cursor.step += 1
  logged = try (visit.asks.get(cursor.step) else visit.sign_out)
  Cursor { ..cursor, at: Instant { ..logged, time: logged.time - cursor.head_start } }
}

fn Replay.ask(edit self, visit: Visit, edit cursor: Cursor) {
  stay = if visit.was_unserved() {
    @timing.typical_stay else panic("a firm with no sessions locks nobody out")
  } else {
    @timing.timeout
  }

  answer = @seating.hold(visit.reader, visit.deadline(cursor.at.time + stay))
  if cursor.status == :seated and answer != :still_seated { @outcome.cut_offs += 1 }

  // A wait lasts through the rest of its visit, and into the next if that's a quick retry.
  is_waiting = cursor.status == :locked_out
    or (@last_refusals[visit.reader] is some(last) and cursor.at.time - last <= @timing.retry_gap)

  // A lockout counts as given up until its reader gets in.
  if answer == :refused {
    if not is_waiting {
      @outcome.lockouts += 1
      @outcome.gave_up += 1
    }

    @last_refusals[visit.reader] = cursor.at.time
    cursor.status = :locked_out
  } else {
    if is_waiting { @outcome.gave_up -= 1 }
    @last_refusals[visit.reader] = none
    cursor.status = :seated
  }
}

// If a license never fills up, any other that has room for its peak gives the same replay.
pub proof fn spare_seats_change_nothing(asked: Demand, timing: Timing, ample: Size, seats: Size) {
  require play(asked, timing, ample) returns _, play(asked, timing, seats) returns _
  require play(asked, timing, ample).peak <= min(seats, ample - 1)
  claim play(asked, timing, seats) == play(asked, timing, ample)

  passes = min(play.given(asked, timing, ample).passes(), play.given(asked, timing, seats).passes())
  peak_never_falls(asked, timing, ample, passes, play.given(asked, timing, ample).passes())
  stay_alike(asked, timing, ample, seats, passes)
}
