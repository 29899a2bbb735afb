import ./events { Kind }
import ./helpers { Person, Row, firm_of, instant, minute }
import ./messy { Entry, SmallLicense, held_at, history_of, rows_of }

// The minutes at which February and April 1970 begin.
const february = 31 * 24 * 60
const april = 90 * 24 * 60

const one_seat = SmallLicense { seats: 1, minutes: 8 }

fn figures_of(rows: [Row], license: SmallLicense) -> List<Figures> {
  divide(history_of(rows, license), covered(firm_of(rows, license.license())))
}

// Each month's sessions, lockouts, those given up, free-seat refusals and peak.
fn counts_of(rows: [Row], license: SmallLicense) -> List<(Int, Int, Int, Int, Int)> {
  figures_of(rows, license)
    .map(row => (row.sessions, row.lockouts, row.gave_up, row.free_seat_refusals, row.peak))
}

fn shifted(rows: [Row], by: Int) -> List<Row> {
  rows.map(((at, person, kind)) => (at + by, person, kind))
}

test "ten quick retries over a month's end are one lockout, in the month of the first" {
  var rows: List<Row> = [(-6, :ann, :sign_in), (0, :ann, :page)]
  for at in -5..5 { rows.push((at, :bob, :refusal)) }
  expect counts_of(shifted(rows, february), one_seat) == [(1, 1, 1, 0, 1), (1, 0, 0, 0, 1)]
}

test "a reader who gets in just after a month's end didn't give up" {
  rows: List<Row> = [
    (-3, :ann, :sign_in),
    (-2, :bob, :refusal),
    (1, :ann, :sign_out),
    (2, :bob, :sign_in),
  ]
  expect counts_of(shifted(rows, february), one_seat) == [(1, 1, 0, 0, 1), (1, 0, 0, 0, 1)]
}

test "an abandoned seat is held into the next month, until its timeout" {
  (row, expected) = each<(Row, (Int, Int, Int, Int, Int))>(
    ((6, :bob, :refusal), (0, 1, 1, 0, 1)),
    ((7, :bob, :refusal), (0, 0, 0, 1, 0)),
    ((6, :bob, :sign_in), (1, 0, 0, 0, 2)),
    ((7, :bob, :sign_in), (1, 0, 0, 0, 1)),
  )

  rows: List<Row> = [(-1, :ann, :sign_in), row]
  expect counts_of(shifted(rows, february), one_seat) == [(1, 0, 0, 0, 1), expected]
}

test "a seat that only runs on into a month adds no row, and doesn't change a row of zeros" {
  rows: List<Row> = [(february - 1, :ann, :sign_in), (april - 1, :ann, :sign_in)]
  expect counts_of(rows, one_seat) == [(1, 0, 0, 0, 1), (0, 0, 0, 0, 0), (1, 0, 0, 0, 1)]
}

test "the months run from the earliest event to the latest, of any kind and in any order" (
  rows: List<(i16, Person, Kind)>,
) {
  days = rows.map(((day, person, kind)) => (Int(day) * 24 * 60, person, kind))
  var expected = List<Text>()
  times = days.map(row => row.0)
  if times.min() is some(first) and times.max() is some(last) {
    for day in first..=last by 24 * 60 { expected.push("{minute(day)}"[..7]) }
  }

  expected.dedup()
  expect figures_of(days, one_seat).map(row => "{row.month}") == expected
}

// A messy log in which February begins at the time of one of the rows, or a minute after it.
fn over_months_end(entries: [Entry], position: u8, is_after: Bool) -> List<Row> {
  rows = rows_of(entries)
  if rows.is_empty() { return [] }
  shifted(rows, february - rows[Int(position) % rows.size].0 - Int(is_after))
}

fn is_in(at: Moment, month: YearMonth) -> Bool { "{at}".starts_with("{month}") }

test "each month's figures agree with a slow count, and add up to the firm's" (
  entries: List<Entry>,
  position: u8,
  is_after: Bool,
  license: SmallLicense,
) {
  rows = over_months_end(entries, position, is_after)
  past = history_of(rows, license)
  all = past.readers.flat_map(reader => reader.lockouts)
  figures = figures_of(rows, license)
  for row in figures {
    var free_seat_refusals = 0, peak = 0
    for i, (at, _, kind) in rows {
      if not is_in(minute(at), row.month) or kind is :sign_out | :timeout { continue }
      held = held_at(past, instant(at, i + 1))
      peak = max(peak, held)
      if kind == :refusal and held < license.seats { free_seat_refusals += 1 }
    }

    piece = history_of(rows.filter(logged => is_in(minute(logged.0), row.month)), license)
    begun = all.filter(lockout => is_in(lockout.tries[0].at.time, row.month))
    expect row == Figures {
      month: row.month,
      sessions: piece.readers.sum(reader => reader.sessions.size),
      lockouts: begun.size,
      gave_up: begun.count(lockout => lockout.session is none),
      free_seat_refusals,
      peak,
    }
  }

  expect figures.sum(row => row.lockouts) == past.count_lockouts()
  expect figures.sum(row => row.free_seat_refusals) == past.count_refusals(:seat_free)
  expect (figures.map(row => row.peak).max() else 0) == past.occupancy.held.peak()
}
