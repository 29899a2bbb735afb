import ./events { Instant, Period }
import ./helpers { Person, Row, firm_of }
import ./history { Reader }
import ./messy { Entry, FewSteps, SmallLicense, history_of, retry_gap, rows_of }
import ./publisher { FewSeats, Move, TrialMinutes, serve, thresholds }

// Replays a log that was made with one seat and a timeout of 30 minutes.
fn replayed(rows: [Row], seats: Size, timeout: Period) -> Outcome {
  firm = firm_of(rows, License { seats: 1, timeout: 30m })
  from_scratch(History(firm, thresholds), License { seats, timeout })
}

test "either remedy frees a reader from an abandoned seat" {
  rows: List<Row> = [(0, :ann, :sign_in), (20, :bob, :refusal), (21, :bob, :refusal)]
  expect replayed(rows, 1, 30m) == Outcome { lockouts: 1, gave_up: 1, peak: 1 }
  expect replayed(rows, 2, 30m) == Outcome { peak: 2 }
  expect replayed(rows, 1, 20m) == Outcome { peak: 1 }
  expect replayed(rows, 1, 21m) == Outcome { lockouts: 1, peak: 1 }
}

test "a shorter timeout can lock out a reader who had only paused" {
  rows: List<Row> = [
    (0, :ann, :sign_in),
    (20, :bob, :refusal),
    (25, :ann, :page),
    (45, :ann, :page),
  ]

  expect replayed(rows, 1, 15m) == Outcome { lockouts: 1, gave_up: 1, cut_offs: 1, peak: 1 }
}

test "a reader who needn't wait finishes sooner" {
  rows: List<Row> = [
    (0, :ann, :sign_in),
    (1, :bob, :refusal),
    (6, :cy, :refusal),
    (9, :ann, :sign_out),
    (10, :bob, :sign_in),
    (14, :bob, :sign_out),
  ]

  expect replayed(rows, 2, 30m) == Outcome { peak: 2 }
}

test "a reader who gave up takes the new seat for a typical stay" {
  (arrival, lockouts) = each((58, 1), (59, 0))
  rows: List<Row> = [
    (0, :ann, :sign_in),
    (2, :ann, :sign_out),
    (10, :ann, :sign_in),
    (18, :ann, :sign_out),
    (50, :ann, :sign_in),
    (51, :bob, :refusal),
    (arrival, :cy, :refusal),
  ]

  expect replayed(rows, 2, 30m).lockouts == lockouts
}

// With a timeout of 15 minutes, bob gets ann's seat at 20 and keeps it through all her lookups.
fn ten_lookups() -> List<Row> {
  var rows: List<Row> = [(0, :ann, :sign_in), (20, :bob, :refusal), (20, :ann, :sign_out)]
  for at in 21..=30 { rows += [(at, :ann, :sign_in), (at, :ann, :sign_out)] }
  rows + [(30, :bob, :sign_in), (40, :bob, :sign_out)]
}

test "ten quick tries are one lockout in a replay too, though each was a session in the log" {
  expect replayed(ten_lookups(), 1, 15m) == Outcome { lockouts: 1, gave_up: 1, peak: 1 }
}

test "a replayed reader hasn't given up if their next session gets in within the retry gap" {
  (back_at, gave_up) = each((40, 0), (41, 1))
  expect replayed(ten_lookups() + [(back_at, :ann, :sign_in)], 1, 15m)
    == Outcome { lockouts: 1, gave_up, peak: 1 }
}

test "a refusal while a seat was free isn't demand" {
  expect replayed([(0, :ann, :refusal)], 1, 30m) == Outcome {}
}

test "a timeout that's logged on time keeps its place among the events at that time" {
  before: List<Row> = [(0, :ann, :sign_in), (30, :bob, :refusal), (30, :ann, :timeout)]
  expect replayed(before, 1, 30m) == Outcome { lockouts: 1, gave_up: 1, peak: 1 }
  expect replayed(before, 2, 30m) == Outcome { peak: 2 }
  expect replayed(before, 1, 29m) == Outcome { peak: 1 }

  after: List<Row> = [(0, :ann, :sign_in), (30, :ann, :timeout), (30, :bob, :sign_in)]
  expect replayed(after, 1, 30m) == Outcome { peak: 1 }
}

test "with nothing changed, a replay gives what happened" (
  moves: List<Move>,
  seats: FewSeats,
  logs_timeouts: Bool,
) {
  (firm, truth) = serve(moves, seats, logs_timeouts)
  expect from_scratch(History(firm, thresholds), firm.license)
    == Outcome { lockouts: truth.lockouts, gave_up: truth.gave_up, peak: truth.peak }
}

test "with a seat for everyone, nobody is locked out" (moves: List<Move>, seats: FewSeats) {
  (firm, _) = serve(moves, seats, true)
  expect from_scratch(History(firm, thresholds), License {
    seats: Person.all.size,
    timeout: 3m,
  }).lockouts == 0
}

// A slow model of README.md's rules, which keeps every wish that's still to come in one list.
type Want = retry(sign_in: Moment?) | browse | leave
data Wish { time: Moment, logged: Instant, reader: Int, visit: Int, want: Want }

fn Wish.new(logged: Instant, reader: Int, visit: Int, want: Want) -> Wish {
  Wish { time: logged.time, logged, reader, visit, want }
}

fn wishes_of(past: History) -> List<Wish> {
  var wishes = List<Wish>()
  for reader, record in past.readers {
    for visit, session in record.sessions {
      for at in session.requests { wishes.push(Wish(at, reader, visit, :browse)) }
      if session.ending == :signed_out { wishes.push(Wish(session.end, reader, visit, :leave)) }
    }

    for i, lockout in record.lockouts {
      visit = lockout.session else (record.sessions.size + i)
      want = Want.retry(lockout.session.map(index => record.sessions[index].requests[0].time))
      for refusal in lockout.tries { wishes.push(Wish(refusal.at, reader, visit, want)) }
    }
  }

  wishes
}

fn median_length(past: History, timeout: Duration) -> Duration {
  lengths = past.readers.flat_map(reader => reader.sessions).map(session => {
    times = session.requests.map(request => request.time)
    if session.ending == :signed_out { return session.end.time - times[0] }
    times[times.size - 1] - times[0] + timeout
  })

  lengths.sorted()[lengths.size / 2]
}

data Hold { until: Moment, visit: Int }

// A seat that falls due just as a wish is made is still held if the log times it out after that.
fn is_held(hold: Hold, holder: Reader, wish: Wish) -> Bool {
  if hold.until != wish.time { return hold.until > wish.time }
  holder.sessions.get(hold.visit) is some(session)
    and session.ending == :timed_out
    and session.end.time == hold.until
    and session.end > wish.logged
}

// What a reader is told each time that they ask for a seat.
data Told { time: Moment, visit: Int, gets_in: Bool }

// Whether one reader was refused at `told[i]`, and was still waiting when they next asked.
fn keeps_waiting(told: [Told], i: Int, gap: Duration) -> Bool {
  0 <= i < told.size - 1
    and not told[i].gets_in
    and (told[i + 1].visit == told[i].visit or told[i + 1].time - told[i].time <= gap)
}

fn modeled(past: History, license: License, gap: Duration) -> Outcome {
  var wishes = wishes_of(past), outcome = Outcome {}
  var holds = Map<Int, Hold>(), answers = Map<Int, List<Told>>()
  while wishes.find_min_by(wish => (wish.time, wish.logged)) is some(index) {
    wish = wishes.remove(index)
    now = wish.time
    visit = (wish.reader, wish.visit)
    holds.retain((reader, hold) => is_held(hold, past.readers[reader], wish))
    had_seat = holds.swap_remove(wish.reader) is not none
    if wish.want is :leave { continue }

    gets_in = holds.size < license.seats
    edit told = answers.get_or_insert(wish.reader, [])
    was_in = told.last() is some(latest) and latest.visit == wish.visit and latest.gets_in
    told.push(Told { time: now, visit: wish.visit, gets_in })
    if was_in and not had_seat { outcome.cut_offs += 1 }
    if not gets_in { continue }

    stay = if wish.want is :retry(none) {
      median_length(past, license.timeout)
    } else {
      license.timeout
    }

    holds[wish.reader] = Hold { until: now + stay, visit: wish.visit }
    outcome.peak = max(outcome.peak, holds.size)
    wishes.retain(later => (later.reader, later.visit) != visit or later.want is not :retry(_))
    if wish.want is :retry(some(sign_in)) {
      for edit later in wishes {
        if (later.reader, later.visit) == visit { later.time -= sign_in - now }
      }
    }
  }

  for _, told in answers {
    for i, answer in told {
      if answer.gets_in { continue }
      if not keeps_waiting(told, i - 1, gap) { outcome.lockouts += 1 }
      if not keeps_waiting(told, i, gap) { outcome.gave_up += 1 }
    }
  }

  outcome
}

// A small log would otherwise be played in one stretch.
fn in_stretches(past: History, license: License, stretch_size: FewSteps) -> Outcome {
  play(Demand { ..Demand(past), stretch_size }, Timing(past, license.timeout), license.seats)
}

test "under any license, a replay agrees with the slow model" (
  moves: List<Move>,
  seats: FewSeats,
  new_seats: FewSeats,
  minutes: TrialMinutes,
  logs_timeouts: Bool,
  stretch_size: FewSteps,
) {
  past = History(serve(moves, seats, logs_timeouts).0, thresholds)
  license = License { seats: new_seats, timeout: minutes * 1m }
  expected = modeled(past, license, thresholds.retry_gap)
  expect from_scratch(past, license) == expected
  expect in_stretches(past, license, stretch_size) == expected
}

test "however messy the log, a replay agrees with the slow model" (
  entries: List<Entry>,
  licensed: SmallLicense,
  proposed: SmallLicense,
  stretch_size: FewSteps,
) {
  past = history_of(rows_of(entries), licensed)
  for license in [licensed.license(), proposed.license()] {
    expected = modeled(past, license, retry_gap)
    expect from_scratch(past, license) == expected
    expect in_stretches(past, license, stretch_size) == expected
  }
}

test "a replay uses the license's timeout, though the log's was early or late" {
  late: List<Row> = [(0, :ann, :sign_in), (32, :bob, :refusal), (35, :ann, :timeout)]
  expect replayed(late, 1, 30m) == Outcome { peak: 1 }
  expect replayed(late, 1, 35m) == Outcome { lockouts: 1, gave_up: 1, peak: 1 }

  early: List<Row> = [(0, :ann, :sign_in), (20, :ann, :timeout), (25, :bob, :sign_in)]
  expect replayed(early, 1, 30m) == Outcome { lockouts: 1, gave_up: 1, peak: 1 }
}

test "a replay turns away the readers that the log let in over the seat count" {
  rows: List<Row> = [
    (0, :ann, :page),
    (1, :bob, :page),
    (2, :cy, :sign_in),
    (3, :bob, :page),
    (4, :ann, :sign_out),
    (5, :bob, :page),
  ]

  expect replayed(rows, 1, 30m) == Outcome { lockouts: 2, gave_up: 1, peak: 1 }
  expect replayed(rows, 3, 30m) == Outcome { peak: 3 }
}

// Rows with the same time stay in the order that they happened.
fn newest_first(rows: [Row]) -> List<Row> { rows.sorted_by(row => -row.0) }

test "a step that's moved up comes after what's logged at its new time, in any file order" {
  // With a second seat, bob gets in at 1, so his sign-out moves up to 5, where cy asks.
  rows: List<Row> = [
    (0, :ann, :sign_in),
    (1, :bob, :refusal),
    (5, :cy, :refusal),
    (9, :ann, :sign_out),
    (10, :bob, :sign_in),
    (14, :bob, :sign_out),
  ]

  expect replayed(each(rows, newest_first(rows)), 2, 30m)
    == Outcome { lockouts: 1, gave_up: 1, peak: 2 }
}

test "a step that's moved up comes after a timeout that's logged at its new time" {
  // bob's page moves up from 22 to 13. He has been cut off by then, and needs ann's seat.
  rows: List<Row> = [
    (0, :ann, :sign_in),
    (1, :bob, :refusal),
    (2, :ann, :sign_out),
    (7, :cy, :sign_in),
    (8, :ann, :sign_in),
    (10, :bob, :sign_in),
    (10, :cy, :page),
    (13, :ann, :timeout),
    (22, :bob, :page),
  ]

  expect replayed(each(rows, newest_first(rows)), 2, 5m) == Outcome { cut_offs: 1, peak: 2 }
}

test "the order of rows with different times makes no difference" (
  entries: List<Entry>,
  licensed: SmallLicense,
  proposed: SmallLicense,
) {
  rows = rows_of(entries)
  expect from_scratch(history_of(newest_first(rows), licensed), proposed.license())
    == from_scratch(history_of(rows, licensed), proposed.license())
}

// Gaps in the log don't count against it here.
fn kept_to_license(past: History) -> Bool {
  past.occupancy.held.peak() <= past.license.seats
    and past.readers.all(reader => reader.sessions.all(session => {
      session.ending != :timed_out
        or session.end.time == session.last_request().time + past.license.timeout
    }))
}

fn what_happened(past: History) -> Outcome {
  all = past.readers.flat_map(reader => reader.lockouts)
  gave_up = all.count(lockout => lockout.session is none)
  Outcome { lockouts: all.size, gave_up, peak: past.occupancy.held.peak() }
}

fn any_entry() -> Entry {
  Entry {
    pause: each(0, 1),
    person: each(:ann, :bob),
    kind: each(:sign_in, :sign_out, :timeout, :refusal),
  }
}

test "every short log that kept to the license replays as it happened" {
  first = Entry { pause: 0, person: :ann, kind: :sign_in }
  license = SmallLicense { seats: 1, minutes: 1 }
  past = history_of(rows_of([first, any_entry(), any_entry(), any_entry()]), license)
  if kept_to_license(past) {
    expect from_scratch(past, past.license) == what_happened(past)
  }
}

test "a messy log replays as it happened, once it keeps to the license" (
  entries: List<Entry>,
  license: SmallLicense,
) {
  var kept = List<Row>()
  for row in rows_of(entries) {
    if kept_to_license(history_of(kept + [row], license)) { kept.push(row) }
  }

  past = history_of(kept, license)
  expect from_scratch(past, past.license) == what_happened(past)
}
