// What a firm's readers wanted, whether or not they got it.
import ./events { Instant, Period }
import ./history { History, Reader }
import ./seating { ReaderId }
import ./sessions { Session }

// One need for a seat: a session, a lockout, or a lockout and the session that ended it.
pub data Visit {
  reader: ReaderId,
  asks: List<Instant>,  // the refused tries, and then the session's requests
  try_count: Size,
  sign_out: Instant? = none,
  logged_timeout: Instant? = none,
} where asks.size > 0 and try_count <= asks.size

// The reader gave up, so the log doesn't say how long they'd have stayed.
pub fn Visit.was_unserved(self) -> Bool { @try_count == @asks.size }

// A timeout that falls due just when the log has it keeps its place among the events at that time.
// Otherwise a reader who was refused a moment before it would get the seat in the replay.
pub fn Visit.deadline(self, due: Moment) -> Instant {
  claim result.time == due

  if @logged_timeout is some(logged) and logged.time == due {
    logged
  } else {
    Instant.start_of(due)
  }
}

// The ask at this position in a visit or, after the last of them, its sign-out.
pub data Step { at: Instant, visit: Size, position: Size }

// Both lists are in the log's order.
pub data Demand {
  readers: Size,
  visits: List<Visit>,
  steps: List<Step>,
  stretch_size: Size,  // a replay goes through this many steps at a time
} where stretch_size > 0

// The last stretch runs past the last step, and may have none.
pub fn Demand.count_stretches(self) -> Size { @steps.size / @stretch_size + 1 }

pub fn Demand.new(past: History) -> Demand {
  var visits = List<Visit>(), steps = List<Step>()
  for id, reader in past.readers { visits.append(visits_by(id, reader)) }
  visits.sort_by(visit => visit.asks[0])
  for i, visit in visits {
    for position, at in visit.asks { steps.push(Step { at, visit: i, position }) }
    if visit.sign_out is some(at) { steps.push(Step { at, visit: i, position: visit.asks.size }) }
  }

  steps.sort_by(step => step.at)

  // Between stretches, a replay looks at every reader. These sizes keep that a small part of its
  // work.
  stretch_size = max(2 * past.readers.size, 1000)

  // The copy puts the asks in order in memory too, which saves each replay a cache miss per visit.
  Demand { readers: past.readers.size, visits: copy visits[..], steps, stretch_size }
}

fn visits_by(id: ReaderId, reader: Reader) -> List<Visit> {
  var found = reader.sessions.map(session => Visit {
    reader: id,
    asks: session.requests,
    try_count: 0,
    sign_out: if session.ending == :signed_out { session.end } else { none },
    logged_timeout: if session.ending == :timed_out { session.end } else { none },
  })

  for lockout in reader.lockouts {
    tries = lockout.tries.map(refusal => refusal.at)
    if lockout.session is some(index) {
      edit visit = found[index]
      visit.asks = tries + reader.sessions[index].requests
      visit.try_count = lockout.tries.size
    } else {
      found.push(Visit { reader: id, try_count: tries.size, asks: tries })
    }
  }

  found
}

fn length_under(session: Session, timeout: Period) -> Duration {
  end = if session.is_abandoned() {
    session.last_request().time + timeout
  } else {
    session.end.time
  }

  end - session.start().time
}

// The median length of the firm's sessions, if the abandoned ones had ended at this timeout.
fn typical_stay(past: History, timeout: Period) -> Duration? {
  var lengths = past.readers.flat_map(reader => {
    reader.sessions.map(session => length_under(session, timeout))
  })

  lengths.sort()
  lengths.get(lengths.size / 2)
}

// How long things last in a replay, whatever the number of seats.
pub data Timing { timeout: Period, typical_stay: Duration?, retry_gap: Period }

pub fn Timing.new(past: History, timeout: Period) -> Timing {
  Timing { timeout, typical_stay: typical_stay(past, timeout), retry_gap: past.retry_gap }
}
