// A firm's seats during a replay. This is the only place where a replayed reader can get one.
import sorted { SortedMap }
import ./events { Instant }

// A reader's position in their firm's list.
pub type ReaderId = Size

pub type Seating {
  pub readonly seats: Size,
  pub readonly peak: Size,
  pub readonly holders: Map<ReaderId, Instant>,   // when each one's seat times out
  deadlines: SortedMap<(Instant, ReaderId), ()>,  // the same, soonest first
}
  // Replayed occupancy never exceeds the seat count.
  claim @holders.size <= @peak <= @seats
  claim @deadlines.is_valid()
  claim every reader, deadline in @holders { @deadlines.has((deadline, reader)) }
  claim every due in @deadlines.entries() { @holders.get(due.key.1) == due.key.0 }

pub type Answer = still_seated | newly_seated | refused

pub fn Seating.new(seats: Size) -> Seating {
  claim result.seats == seats and result.holders.is_empty()

  Seating { seats, peak: 0, holders: Map(), deadlines: SortedMap.new() }
}

pub fn Seating.time_out(edit self, now: Instant) {
  claim @seats == old @seats

  // Every seat that's due is freed, and no other.
  claim every reader: ReaderId {
    if (old @holders).get(reader) is some(deadline) and deadline > now {
      @holders.get(reader) == deadline
    } else {
      not @holders.has(reader)
    }
  }

  while @deadlines.first() is some(soonest) {
    (deadline, reader) = soonest.key
    if deadline > now { return }
    @release(reader)
  }
}

// Gives the reader a seat until the deadline, if they have one or one is free.
pub fn Seating.hold(edit self, reader: ReaderId, deadline: Instant) -> Answer {
  claim @seats == old @seats
  claim (result == :refused) == (old @holders.size == @seats and not (old @holders).has(reader))
  claim (result == :still_seated) == (old @holders).has(reader)
  claim if result == :refused { not @holders.has(reader) } else { @holders.get(reader) == deadline }

  // Nobody is pushed out to make room.
  claim every other: ReaderId {
    other == reader or @holders.get(other) == (old @holders).get(other)
  }

  was_seated = @holders.has(reader)
  if not was_seated and @holders.size == @seats { return :refused }
  @release(reader)
  @holders[reader] = deadline
  _ = @deadlines.put((deadline, reader), ())
  @peak = max(@peak, @holders.size)
  if was_seated { :still_seated } else { :newly_seated }
}

pub fn Seating.release(edit self, reader: ReaderId) {
  claim @seats == old @seats and @peak == old @peak

  // The reader's seat is freed, and no other.
  claim not @holders.has(reader)
  claim every other: ReaderId {
    other == reader or @holders.get(other) == (old @holders).get(other)
  }

  if @holders.swap_remove(reader) is some(deadline) { _ = @deadlines.remove((deadline, reader)) }
}
