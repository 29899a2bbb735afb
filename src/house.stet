// What happens to one reader at one step of a replay: they're seated, turned away or signed out.
import ./agenda { Cursor }
import ./demand { Timing, Visit }
import ./events { Instant }
import ./outcome { Outcome }
import ./seating { ReaderId, Seating }

// A firm's seats during one stretch, and what has come of the asks for them.
pub data House { seating: Seating, timing: Timing, outcome: Outcome = Outcome {} }

spec fn is_full_without(seating: Seating, reader: ReaderId, now: Instant) -> Bool {
  seating.held == seating.seats and every holder, deadline in seating.deadlines {
    if deadline is some(due) { holder != reader and due > now }
  }
}

// Takes one step of a visit, and returns the next if there is one. `last_refusal` is this reader's,
// if they haven't got in since.
pub fn House.step(edit self, visit: Visit, current: Cursor, edit last_refusal: Moment?) -> Cursor? {
  // A reader is turned away only if others hold every seat, and none of those is due to time out.
  claim if @outcome.lockouts > old @outcome.lockouts
      or @outcome.gave_up > old @outcome.gave_up
      or (result is some(next) and next.progress.status == :locked_out) {
    is_full_without(@seating, visit.reader, current.now())
  }

  // Nobody else gains a seat, keeps one past its deadline, or loses one before it.
  claim every other, deadline in old @seating.deadlines {
    other == visit.reader
      or @seating.deadlines[other]
        == if deadline is some(due) and due > current.now() { deadline } else { none }
  }

  // A reader who asks gets a seat unless the house is full, and one who signs out gives theirs up.
  claim (@seating.deadlines[visit.reader] is not none)
    == (current.progress.position != visit.asks.size
      and not is_full_without(@seating, visit.reader, current.now()))

  var cursor = current
  @seating.time_out(cursor.now())
  if cursor.progress.position == visit.asks.size {
    @seating.release(visit.reader)
    return none
  }

  @ask(visit, edit cursor, edit last_refusal)
  if cursor.progress.status == :seated and cursor.progress.position < visit.try_count {
    // There's no need to retry. The session that followed the wait, if any, starts now instead.
    sign_in = try visit.asks.get(visit.try_count)
    cursor.head_start = sign_in.time - cursor.at.time
    cursor.progress.position = visit.try_count
  }

  cursor.progress.position += 1
  logged = try (visit.asks.get(cursor.progress.position) else visit.sign_out)
  Cursor { ..cursor, at: Instant { ..logged, time: logged.time - cursor.head_start } }
}

fn House.ask(edit self, visit: Visit, edit cursor: Cursor, edit last_refusal: Moment?) {
  stay = if visit.was_unserved() {
    @timing.typical_stay else panic("a firm with no sessions locks nobody out")
  } else {
    @timing.timeout
  }

  answer = @seating.hold(visit.reader, visit.deadline(cursor.at.time + stay))
  if cursor.progress.status == :seated and answer != :still_seated { @outcome.cut_offs += 1 }

  // A wait lasts through the rest of its visit, and into the next if that's a quick retry.
  is_waiting = cursor.progress.status == :locked_out
    or (last_refusal is some(last) and cursor.at.time - last <= @timing.retry_gap)

  // A lockout counts as given up until its reader gets in.
  if answer == :refused {
    if not is_waiting {
      @outcome.lockouts += 1
      @outcome.gave_up += 1
    }

    last_refusal = cursor.at.time
    cursor.progress.status = :locked_out
  } else {
    if is_waiting { @outcome.gave_up -= 1 }
    last_refusal = none
    cursor.progress.status = :seated
  }
}
