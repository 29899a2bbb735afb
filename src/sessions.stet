// Rebuilds one reader's sessions from their events.
import ./events { Event, Instant, Period }

pub type Ending =
  | signed_out
  | timed_out  // the log has the timeout
  | lapsed     // the log has no end, so the license's timeout gives it

// Sign-ins and page requests, in order. Each restarts the idle timeout.
pub type Requests = List<Instant> where it.size > 0

// A seat is held from the first request up to, but not including, the end.
pub data Session { requests: Requests, end: Instant, ending: Ending }

pub fn Session.start(self) -> Instant { @requests[0] }

pub fn Session.last_request(self) -> Instant { @requests[@requests.size - 1] }

pub fn Session.is_abandoned(self) -> Bool { @ending != :signed_out }

fn Session.is_open(self, at: Instant) -> Bool { @ending == :lapsed and at < @end }

pub data Rebuilt {
  sessions: List<Session>,
  missing_sign_ins: Int,  // sessions that begin with a page request
  stray_ends: Int,        // sign-outs and timeouts that had no session to end
}

pub spec fn lapses_on_time(session: Session, timeout: Duration) -> Bool {
  if session.ending == :lapsed {
    session.end.time == session.requests[session.requests.size - 1].time + timeout
      and session.end.line == 0
  }
}

spec fn has_no_long_pause(requests: [Instant], timeout: Duration) -> Bool {
  every i in 1..requests.size { requests[i].time < requests[i - 1].time + timeout }
}

pub spec fn is_in_order(events: [Event]) -> Bool {
  every i in 0..events.size, j in i..events.size { events[i].at <= events[j].at }
}

// Each session holds its own requests, and ends before the next begins.
pub spec fn follow_in_turn(sessions: [Session]) -> Bool {
  (every session in sessions, request in session.requests {
    session.requests[0] <= request <= session.end
  })
    and every i in 0..sessions.size, j in i + 1..sessions.size {
      sessions[i].end <= sessions[j].requests[0]
    }
}

// How many of the sessions have begun and not ended.
pub spec fn count_open(sessions: [Session], at: Instant) -> Int {
  sessions.count(session => session.requests[0] <= at < session.end)
}

// The request that comes just before `events[i]`, if there's nothing but refusals between them.
spec fn request_before(events: [Event], i: Int) -> Instant? {
  if not (0 < i <= events.size) { return none }
  match events[i - 1].kind {
    :sign_in | :page => events[i - 1].at
    :sign_out | :timeout => none
    :refusal => request_before(events, i - 1)
  }
}

// Whether `events[i]` is the sign-out or the timeout that follows this session's last request.
spec fn is_ended_by(session: Session, events: [Event], i: Int, timeout: Duration) -> Bool {
  0 <= i < events.size
    and session.end == events[i].at
    and request_before(events, i) == session.requests[session.requests.size - 1]
    and logged_ending(events, i, timeout) == session.ending
}

// A sign-out has to come before the license's timeout, but a timeout is believed whenever it comes.
spec fn logged_ending(events: [Event], i: Int, timeout: Duration) -> Ending? {
  request = request_before(events, i) else return none
  event = events.get(i) else return none
  if event.kind == :timeout { return :timed_out }
  if event.kind == :sign_out and event.at.time < request.time + timeout {
    :signed_out
  } else {
    none
  }
}

// `events` are one reader's.
pub fn rebuild(events: [Event], timeout: Period) -> Rebuilt {
  proved require is_in_order(events)

  // A session that the log doesn't end lasts for one timeout after its last request.
  claim every session in result.sessions { lapses_on_time(session, timeout) }

  // Any other session ends at the sign-out or the timeout that's logged after its own last request.
  claim every session in result.sessions {
    session.ending == :lapsed
      or any i in 0..events.size { is_ended_by(session, events, i, timeout) }
  }

  // No session lapses if the log ends it.
  claim every i in 0..events.size {
    if logged_ending(events, i, timeout) is not none {
      any session in result.sessions { is_ended_by(session, events, i, timeout) }
    }
  }

  // Nobody is shown as holding a seat after they signed out or were timed out.
  claim every session in result.sessions, event in events {
    if event.kind is :sign_out | :timeout { not (session.requests[0] < event.at < session.end) }
  }

  // Nobody is shown as holding two seats at once.
  claim follow_in_turn(result.sessions)

  // A request that comes after the timeout never revives a session.
  claim every session in result.sessions { has_no_long_pause(session.requests, timeout) }

  // No use of the license goes missing, or is made up.
  claim result.sessions.flat_map(session => session.requests)
    == events.filter(event => event.kind is :sign_in | :page).map(event => event.at)

  // The latest session counts as lapsed until an event says otherwise.
  var sessions = List<Session>(), missing_sign_ins = 0, stray_ends = 0
  var is_signed_in = false  // no sign-out or timeout is logged since the last request
  for i, event in events {
    invariant is_signed_in == (request_before(events, i) is not none)
    invariant if is_signed_in {
      sessions.last() is some(latest)
        and latest.ending == :lapsed
        and request_before(events, i) == latest.requests[latest.requests.size - 1]
    }

    invariant every k, session in sessions {
      if not (is_signed_in and k == sessions.size - 1) {
        every later in events[i..] { session.end <= later.at }
      }
    }

    invariant follow_in_turn(sessions)
    invariant if is_signed_in and sessions.last() is some(latest) {
      every earlier in events[..i] {
        if earlier.kind is :sign_out | :timeout { earlier.at <= latest.requests[0] }
      }
    }

    invariant sessions.flat_map(session => session.requests)
      == events[..i].filter(earlier => earlier.kind is :sign_in | :page).map(earlier => earlier.at)

    at = event.at
    match event.kind {
      :sign_in | :page => {
        deadline = Instant.start_of(at.time + timeout)
        if edit sessions.last() is some(latest) and latest.is_open(at) {
          latest.requests.push(at)
          latest.end = deadline
        } else {
          sessions.push(Session { requests: [at], end: deadline, ending: :lapsed })
          if event.kind == :page { missing_sign_ins += 1 }
        }
      }
      :sign_out => if edit sessions.last() is some(latest) and latest.is_open(at) {
        latest.end = at
        latest.ending = :signed_out
      } else {
        stray_ends += 1
      }
      // Unlike a late sign-out, a late timeout shows that the server still held the seat.
      :timeout => if is_signed_in and edit sessions.last() is some(latest) {
        latest.end = at
        latest.ending = :timed_out
      } else {
        stray_ends += 1
      }
      :refusal => continue
    }

    is_signed_in = event.kind is :sign_in | :page
  }

  Rebuilt { sessions, missing_sign_ins, stray_ends }
}
