import ./coverage { Span }
import ./events { Kind }
import ./helpers { events_of, instant }

// One reader's refusals and lockouts, in a firm whose only seat someone else holds in `taken`.
fn study(rows: [(Int, Kind)], taken: [(Int, Int)]) -> (List<Cause>, List<Lockout>) {
  log = events_of(rows)
  own = sessions.rebuild(log, 30m).sessions
  held = Coverage(
    taken.map(((start, end)) => Span { start: instant(start), end: instant(end) })
      + own.map(session => Span { start: session.start(), end: session.end })
  )
  found = refusals(log, own, held, 1)
  (found.map(refusal => refusal.cause), join(found, own, 10m))
}

fn try_counts(rows: [(Int, Kind)], taken: [(Int, Int)]) -> List<Int> {
  study(rows, taken).1.map(lockout => lockout.tries.size)
}

test "ten quick retries are one lockout" {
  expect try_counts(List.filled_by(10, i => (i, Kind.refusal)), [(0, 99)]) == [10]
}

test "the gap is measured from the last try, and may be exactly the limit" {
  expect try_counts([(0, :refusal), (10, :refusal), (20, :refusal), (31, :refusal)], [(0, 99)])
    == [3, 1]
}

test "getting in ends a lockout, however soon the next one starts" {
  expect try_counts([(0, :refusal), (1, :sign_in), (2, :sign_out), (3, :refusal)], [(0, 1), (3, 9)])
    == [1, 1]
}

test "a reader who signs in long after their last try had given up" {
  expect study([(0, :refusal), (10, :sign_in)], [(0, 5)]).1[0].session == 0
  expect study([(0, :refusal), (11, :sign_in)], [(0, 5)]).1[0].session is none
}

test "a refusal while a seat is free isn't a lockout, even as the seat comes free" {
  expect study([(5, :refusal), (6, :refusal)], [(0, 5)]) == ([:seat_free, :seat_free], [])
}

test "a refusal while a seat is free doesn't split a run of retries" {
  expect try_counts([(0, :refusal), (8, :refusal), (16, :refusal)], [(0, 5), (10, 20)]) == [2]
}

test "a reader isn't locked out while they hold a seat" {
  (causes, lockouts) = study([(0, :sign_in), (29, :refusal), (30, :refusal)], [(30, 40)])
  expect causes == [:own_seat, :full]
  expect lockouts.map(lockout => lockout.start()) == [instant(30, 3)]
}
