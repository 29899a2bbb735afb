// A firm's seats during a replay. This is the only place where a replayed reader can get one.
import ./events { Instant }

// A reader's position in their firm's list.
pub type ReaderId = Size

// When to look at a reader's seat again. They may have kept it for longer by then, or given it up.
data Reminder { at: Instant, reader: ReaderId }

fn is_sooner(a: Reminder, b: Reminder) -> Bool { a.at < b.at }

pub type Seating {
  pub readonly seats: Size,
  pub readonly peak: Size,
  pub readonly holders: Map<ReaderId, Instant>,  // when each one's seat times out
  reminders: Heap<Reminder>,
}
  // Replayed occupancy never exceeds the seat count.
  claim @holders.size <= @peak <= @seats
  claim is_heap(@reminders.items(), is_sooner)
  claim every reader, deadline in @holders {
    any reminder in @reminders.items() { reminder.reader == reader and reminder.at <= deadline }
  }

pub type Answer = still_seated | newly_seated | refused

pub fn Seating.new(seats: Size) -> Seating {
  claim result.seats == seats and result.holders.is_empty()

  Seating { seats, peak: 0, holders: Map(), reminders: Heap() }
}

pub fn Seating.time_out(edit self, now: Instant) {
  claim @seats == old @seats

  // Every seat that's due is freed, and no other.
  claim every reader: ReaderId {
    if (old @holders).get(reader) is some(deadline) and deadline > now {
      @holders.get(reader) == deadline
    } else {
      not @holders.has(reader)
    }
  }

  while @reminders.peek() is some(soonest) and soonest.at <= now {
    reader = soonest.reader
    if @holders.get(reader) is some(deadline) and deadline > now {
      @reminders.replace_first(Reminder { at: deadline, reader }, is_sooner)
    } else {
      @release(reader)
      @reminders.pop(is_sooner)
    }
  }
}

// Gives the reader a seat until the deadline, if they have one or one is free.
pub fn Seating.hold(edit self, reader: ReaderId, deadline: Instant) -> Answer {
  claim @seats == old @seats
  claim (result == :refused) == (old @holders.size == @seats and not (old @holders).has(reader))
  claim (result == :still_seated) == (old @holders).has(reader)
  claim if result == :refused { not @holders.has(reader) } else { @holders.get(reader) == deadline }

  // Nobody is pushed out to make room.
  claim every other: ReaderId {
    other == reader or @holders.get(other) == (old @holders).get(other)
  }

  if edit @holders.get(reader) is some(due) {
    if deadline < due {
      @reminders.push(Reminder { at: deadline, reader }, is_sooner)
    }

    due = deadline
    return :still_seated
  }

  if @holders.size == @seats { return :refused }
  @holders[reader] = deadline
  @reminders.push(Reminder { at: deadline, reader }, is_sooner)
  @peak = max(@peak, @holders.size)
  :newly_seated
}

pub fn Seating.release(edit self, reader: ReaderId) {
  claim @seats == old @seats and @peak == old @peak

  // The reader's seat is freed, and no other.
  claim not @holders.has(reader)
  claim every other: ReaderId {
    other == reader or @holders.get(other) == (old @holders).get(other)
  }

  _ = @holders.swap_remove(reader)
}
