import ./events { Kind }
import ./helpers { events_of }

// Each session's first minute, last minute and ending, under a timeout of 30 minutes.
fn outline(rows: [(Int, Kind)]) -> List<(Int, Int, Ending)> {
  rebuild(events_of(rows), 30m).sessions.map(session => {
    (session.start().time.seconds() / 60, session.end.time.seconds() / 60, session.ending)
  })
}

test "a sign-out ends a session" {
  expect outline([(0, :sign_in), (20, :page), (45, :sign_out)]) == [(0, 45, :signed_out)]
}

test "a session with no sign-out ends one timeout after its last request" {
  expect outline([(0, :sign_in)]) == [(0, 30, :lapsed)]
  expect outline([(0, :sign_in), (29, :page)]) == [(0, 59, :lapsed)]
  expect outline([(0, :sign_in), (30, :sign_in)]) == [(0, 30, :lapsed), (30, 60, :lapsed)]
}

test "a logged timeout is believed, early or late" {
  logged = each(10, 30, 34)
  expect outline([(0, :sign_in), (logged, :timeout)]) == [(0, logged, :timed_out)]
}

test "a sign-out after the timeout doesn't lengthen the session" {
  expect outline([(0, :sign_in), (each(30, 500), :sign_out)]) == [(0, 30, :lapsed)]
}

test "a late timeout doesn't hold a seat past its reader's sign-out" {
  expect outline([(0, :sign_in), (40, :sign_out), (500, :timeout)]) == [(0, 30, :lapsed)]
  expect outline([(0, :sign_in), (40, :refusal), (500, :timeout)]) == [(0, 500, :timed_out)]
}

test "signing in again keeps the same seat" {
  expect outline([(0, :sign_in), (10, :sign_in)]) == [(0, 40, :lapsed)]
}

test "a refusal neither starts a session nor keeps one alive" {
  expect outline([(0, :refusal)]) == []
  expect outline([(0, :sign_in), (20, :refusal)]) == [(0, 30, :lapsed)]
}

test "events at the same time happen in the order of their lines" {
  expect outline([(0, :sign_in), (5, :sign_out), (5, :sign_in)])
    == [(0, 5, :signed_out), (5, 35, :lapsed)]
  expect outline([(0, :sign_in), (5, :sign_in), (5, :sign_out)]) == [(0, 5, :signed_out)]
}

test "gaps in the log are counted" {
  rebuilt = rebuild(events_of([(0, :timeout), (1, :page), (2, :sign_out), (3, :sign_out)]), 30m)
  expect (rebuilt.sessions.size, rebuilt.missing_sign_ins, rebuilt.stray_ends) == (1, 1, 2)
}
