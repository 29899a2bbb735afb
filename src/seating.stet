// A firm's seats during a replay. This is the only place where a replayed reader can get one.
import ./events { Instant }

// A reader's position in their firm's list.
pub type ReaderId = Size

// When to look at a reader's seat again. They may have kept it for longer by then, or given it up.
data Reminder { at: Instant, reader: ReaderId }

fn is_sooner(a: Reminder, b: Reminder) -> Bool { a.at < b.at }

pub spec fn count_held(deadlines: [Instant?]) -> Int {
  deadlines.count(deadline => deadline is not none)
}

pub type Seating {
  pub readonly seats: Size,
  pub readonly held: Size,
  pub readonly peak: Size,
  pub readonly deadlines: List<Instant?>,  // when each reader's seat times out, if they hold one
  reminders: Heap<Reminder>,
  // each reader's soonest reminder, which is the only one that's renewed
  next_looks: List<Instant?>,
}
  // Replayed occupancy never exceeds the seat count.
  claim @held == count_held(@deadlines)
  claim @held <= @peak <= @seats and @peak <= @deadlines.size

  // Every seat is looked at by its deadline.
  claim is_heap(@reminders.items(), is_sooner)
  claim @next_looks.size == @deadlines.size
  claim every reader, look in @next_looks {
    if look is some(at) { @reminders.items().has(Reminder { at, reader }) }
  }

  claim every reader, deadline in @deadlines {
    if deadline is some(due) { @next_looks[reader] is some(at) and at <= due }
  }

pub type Answer = still_seated | newly_seated | refused

// There's an entry for each reader, and those who have a deadline start with a seat.
pub fn Seating.new(seats: Size, take deadlines: List<Instant?>) -> Seating {
  proved require count_held(deadlines) <= seats
  claim result.seats == seats and result.deadlines == old deadlines and result.peak == result.held

  var reminders = Heap<Reminder>()
  for reader, deadline in deadlines {
    if deadline is some(at) { reminders.push(Reminder { at, reader }, is_sooner) }
  }

  held = reminders.size
  Seating { seats, held, peak: held, deadlines, reminders, next_looks: deadlines }
}

pub fn Seating.time_out(edit self, now: Instant) {
  claim @seats == old @seats and @peak == old @peak

  // Every seat that's due is freed, and no other.
  claim @deadlines == (old @deadlines).map(deadline => {
    if deadline is some(due) and due > now { deadline } else { none }
  })

  while @reminders.peek() is some(soonest) and soonest.at <= now {
    invariant @deadlines.size == old @deadlines.size
    invariant every holder, before in old @deadlines {
      @deadlines[holder] == before
        or (@deadlines[holder] is none and before is some(due) and due <= now)
    }

    reader = soonest.reader
    if @next_looks[reader] != soonest.at {
      @reminders.pop(is_sooner)
    } else if @deadlines[reader] is some(deadline) and deadline > now {
      @next_looks[reader] = deadline
      @reminders.replace_first(Reminder { at: deadline, reader }, is_sooner)
    } else {
      @release(reader)
      @next_looks[reader] = none
      @reminders.pop(is_sooner)
    }
  }
}

// Gives the reader a seat until the deadline, if they have one or one is free.
pub fn Seating.hold(edit self, reader: ReaderId, deadline: Instant) -> Answer {
  claim @seats == old @seats and @peak == max(old @peak, @held)
  claim (result == :refused) == (old @held == @seats and (old @deadlines)[reader] is none)
  claim (result == :still_seated) == ((old @deadlines)[reader] is not none)

  // Nobody is pushed out to make room.
  claim @deadlines
    == if result == :refused {
      old @deadlines
    } else {
      (old @deadlines).with_item_at(reader, deadline)
    }

  was_seated = @deadlines[reader] is not none
  if not was_seated {
    if @held == @seats { return :refused }
    @held += 1
    @peak = max(@peak, @held)
  }

  @deadlines[reader] = deadline
  if not (@next_looks[reader] is some(at) and at <= deadline) {
    @next_looks[reader] = deadline
    @reminders.push(Reminder { at: deadline, reader }, is_sooner)
  }

  if was_seated { :still_seated } else { :newly_seated }
}

pub fn Seating.release(edit self, reader: ReaderId) {
  claim @seats == old @seats and @peak == old @peak

  // The reader's seat is freed, and no other.
  claim @deadlines == (old @deadlines).with_item_at(reader, none)

  if @deadlines[reader].take() is not none { @held -= 1 }
}
