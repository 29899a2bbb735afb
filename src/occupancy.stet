// How many of a firm's seats were held, and how many of those were being used.
import ./coverage { Coverage, Span }
import ./events { Instant, Period }
import ./sessions { Session, count_open }

// Active and abandoned seats are among the held ones.
pub data Occupancy { held: Coverage, active: Coverage, abandoned: Coverage }

// The seats that are held at one instant. An idle seat is paused if its reader comes back, to read
// or to sign out, and abandoned if they don't.
pub data Snapshot { active: Int, paused: Int, abandoned: Int }

// A seat is active for `idle_after` from each request.
pub fn Occupancy.new(sessions: [Session], idle_after: Period) -> Occupancy {
  // At any instant, one seat is held for each session that has begun and not ended.
  claim every at: Instant { result.held.spans_over(at) == count_open(sessions, at) }

  Occupancy {
    held: Coverage(sessions.map(session => held_span(session))),
    active: Coverage(sessions.flat_map(session => active_spans(session, idle_after))),
    abandoned: Coverage(sessions.filter_map(session => abandoned_span(session, idle_after))),
  }
}

pub fn Occupancy.snapshot(self, at: Instant) -> Snapshot {
  active = @active.count_at(at)
  abandoned = @abandoned.count_at(at)
  Snapshot { active, paused: @held.count_at(at) - active - abandoned, abandoned }
}

fn held_span(session: Session) -> Span { Span { start: session.start(), end: session.end } }

fn active_until(session: Session, request: Instant, idle_after: Period) -> Instant {
  min(Instant.start_of(request.time + idle_after), session.end)
}

fn active_spans(session: Session, idle_after: Period) -> List<Span> {
  var spans = List<Span>()
  for request in session.requests {
    end = active_until(session, request, idle_after)
    if edit spans.last() is some(latest) and request <= latest.end {
      latest.end = end
    } else {
      spans.push(Span { start: request, end })
    }
  }

  spans
}

// The idle end of a session that had no sign-out. It's empty if the timeout came first.
pub fn abandoned_span(session: Session, idle_after: Period) -> Span? {
  if not session.is_abandoned() { return none }
  Span { start: active_until(session, session.last_request(), idle_after), end: session.end }
}
