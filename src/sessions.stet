// Rebuilds one reader's sessions from their events.
import ./events { Event, Instant, Period }

pub type Ending =
  | signed_out
  | timed_out  // the log has the timeout
  | lapsed     // the log has no end, so the license's timeout gives it

// Sign-ins and page requests, in order. Each restarts the idle timeout.
pub type Requests = List<Instant> where it.size > 0

// A seat is held from the first request up to, but not including, the end.
pub data Session { requests: Requests, end: Instant, ending: Ending }

pub fn Session.start(self) -> Instant { @requests[0] }

pub fn Session.last_request(self) -> Instant { @requests[@requests.size - 1] }

pub fn Session.is_abandoned(self) -> Bool { @ending != :signed_out }

fn Session.is_open(self, at: Instant) -> Bool { @ending == :lapsed and at < @end }

pub data Rebuilt {
  sessions: List<Session>,
  missing_sign_ins: Int,  // sessions that begin with a page request
  stray_ends: Int,        // sign-outs and timeouts that had no session to end
}

spec fn lapses_on_time(session: Session, timeout: Duration) -> Bool {
  if session.ending == :lapsed {
    session.end.time == session.requests[session.requests.size - 1].time + timeout
      and session.end.line == 0
  }
}

spec fn has_no_long_pause(requests: [Instant], timeout: Duration) -> Bool {
  every i in 1..requests.size { requests[i].time < requests[i - 1].time + timeout }
}

// `events` are one reader's, in order.
pub fn rebuild(events: [Event], timeout: Period) -> Rebuilt {
  // A session that the log doesn't end lasts for one timeout after its last request.
  claim every session in result.sessions { lapses_on_time(session, timeout) }

  // Any other session ends at a sign-out or a timeout that's in the log.
  claim every session in result.sessions {
    match session.ending {
      :signed_out => events.has(Event { at: session.end, kind: :sign_out })
      :timed_out => events.has(Event { at: session.end, kind: :timeout })
      :lapsed => true
    }
  }

  // A request that comes after the timeout never revives a session.
  claim every session in result.sessions { has_no_long_pause(session.requests, timeout) }

  // No use of the license goes missing.
  claim result.sessions.sum(session => session.requests.size)
    == events.count(event => event.kind is :sign_in | :page)

  // The latest session counts as lapsed until an event says otherwise.
  var sessions = List<Session>(), missing_sign_ins = 0, stray_ends = 0
  var is_signed_in = false  // no sign-out or timeout is logged since the last request
  for event in events {
    at = event.at
    match event.kind {
      :sign_in | :page => {
        deadline = Instant.start_of(at.time + timeout)
        if edit sessions.last() is some(latest) and latest.is_open(at) {
          latest.requests.push(at)
          latest.end = deadline
        } else {
          sessions.push(Session { requests: [at], end: deadline, ending: :lapsed })
          if event.kind == :page { missing_sign_ins += 1 }
        }
      }
      :sign_out => if edit sessions.last() is some(latest) and latest.is_open(at) {
        latest.end = at
        latest.ending = :signed_out
      } else {
        stray_ends += 1
      }
      // Unlike a late sign-out, a late timeout shows that the server still held the seat.
      :timeout => if is_signed_in and edit sessions.last() is some(latest) {
        latest.end = at
        latest.ending = :timed_out
      } else {
        stray_ends += 1
      }
      :refusal => continue
    }

    is_signed_in = event.kind is :sign_in | :page
  }

  Rebuilt { sessions, missing_sign_ins, stray_ends }
}
