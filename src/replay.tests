import ./events { Event, Kind }
import ./firms { Firm }
import ./helpers { instant }
import ./history { Thresholds }
import ./publisher { FewSeats, Move, Person, serve }

const thresholds = Thresholds { retry_gap: 10m, idle_after: 5m }

// Replays a log that was made with one seat and a timeout of 30 minutes.
fn replayed(rows: [(Int, Person, Kind)], seats: Size, timeout: Period) -> Outcome {
  var firm = Firm { license: License { seats: 1, timeout: 30m }, readers: Map() }
  for i, (at, person, kind) in rows {
    firm.readers.get_or_insert(person.name, []).push(Event { at: instant(at, i + 1), kind })
  }

  run(History(firm, thresholds), License { seats, timeout })
}

test "either remedy frees a reader from an abandoned seat" {
  rows: List<(Int, Person, Kind)> = [
    (0, :ann, :sign_in),
    (20, :bob, :refusal),
    (21, :bob, :refusal),
  ]
  expect replayed(rows, 1, 30m) == Outcome { lockouts: 1, gave_up: 1, peak: 1 }
  expect replayed(rows, 2, 30m) == Outcome { peak: 2 }
  expect replayed(rows, 1, 20m) == Outcome { peak: 1 }
  expect replayed(rows, 1, 21m) == Outcome { lockouts: 1, peak: 1 }
}

test "a shorter timeout can lock out a reader who had only paused" {
  rows: List<(Int, Person, Kind)> = [
    (0, :ann, :sign_in),
    (20, :bob, :refusal),
    (25, :ann, :page),
    (45, :ann, :page),
  ]

  expect replayed(rows, 1, 15m) == Outcome { lockouts: 1, gave_up: 1, cut_offs: 1, peak: 1 }
}

test "a reader who needn't wait finishes sooner" {
  rows: List<(Int, Person, Kind)> = [
    (0, :ann, :sign_in),
    (1, :bob, :refusal),
    (6, :cy, :refusal),
    (9, :ann, :sign_out),
    (10, :bob, :sign_in),
    (14, :bob, :sign_out),
  ]

  expect replayed(rows, 2, 30m) == Outcome { peak: 2 }
}

test "a reader who gave up takes the new seat for a typical stay" {
  (arrival, lockouts) = each((58, 1), (59, 0))
  rows: List<(Int, Person, Kind)> = [
    (0, :ann, :sign_in),
    (2, :ann, :sign_out),
    (10, :ann, :sign_in),
    (18, :ann, :sign_out),
    (50, :ann, :sign_in),
    (51, :bob, :refusal),
    (arrival, :cy, :refusal),
  ]

  expect replayed(rows, 2, 30m).lockouts == lockouts
}

test "a refusal while a seat was free isn't demand" {
  expect replayed([(0, :ann, :refusal)], 1, 30m) == Outcome {}
}

test "a timeout that's logged on time keeps its place among the events at that time" {
  before: List<(Int, Person, Kind)> = [
    (0, :ann, :sign_in),
    (30, :bob, :refusal),
    (30, :ann, :timeout),
  ]
  expect replayed(before, 1, 30m) == Outcome { lockouts: 1, gave_up: 1, peak: 1 }
  expect replayed(before, 2, 30m) == Outcome { peak: 2 }
  expect replayed(before, 1, 29m) == Outcome { peak: 1 }

  after: List<(Int, Person, Kind)> = [
    (0, :ann, :sign_in),
    (30, :ann, :timeout),
    (30, :bob, :sign_in),
  ]
  expect replayed(after, 1, 30m) == Outcome { peak: 1 }
}

test "with nothing changed, a replay gives what happened" (
  moves: List<Move>,
  seats: FewSeats,
  logs_timeouts: Bool,
) {
  (firm, truth) = serve(moves, seats, logs_timeouts)
  expect run(History(firm, thresholds), firm.license)
    == Outcome { lockouts: truth.lockouts, gave_up: truth.gave_up, peak: truth.peak }
}

test "with a seat for everyone, nobody is locked out" (moves: List<Move>, seats: FewSeats) {
  (firm, _) = serve(moves, seats, true)
  expect run(History(firm, thresholds), License { seats: Person.all.size, timeout: 3m }).lockouts
    == 0
}

// A slow model of README.md's rules, which keeps every wish that's still to come in one list.
type Want = retry(sign_in: Moment?) | browse | leave
data Wish { at: Instant, reader: Int, visit: Int, want: Want }

fn wishes_of(past: History) -> List<Wish> {
  var wishes = List<Wish>()
  for reader, record in past.readers {
    for visit, session in record.sessions {
      for at in session.requests { wishes.push(Wish { at, reader, visit, want: :browse }) }
      if session.ending == :signed_out {
        wishes.push(Wish { at: session.end, reader, visit, want: :leave })
      }
    }

    for i, lockout in record.lockouts {
      visit = lockout.session else (record.sessions.size + i)
      want = Want.retry(lockout.session.map(index => record.sessions[index].requests[0].time))
      for refusal in lockout.tries { wishes.push(Wish { at: refusal.at, reader, visit, want }) }
    }
  }

  wishes
}

fn median_length(past: History, timeout: Duration) -> Duration {
  lengths = past.readers.flat_map(reader => reader.sessions).map(session => {
    times = session.requests.map(request => request.time)
    if session.ending == :signed_out { return session.end.time - times[0] }
    times[times.size - 1] - times[0] + timeout
  })

  lengths.sorted()[lengths.size / 2]
}

fn modeled(past: History, license: License) -> Outcome {
  var wishes = wishes_of(past), outcome = Outcome {}
  var deadlines = Map<Int, Moment>(), last_answers = Map<(Int, Int), Bool>()
  while wishes.find_min_by(wish => wish.at) is some(index) {
    wish = wishes.remove(index)
    now = wish.at.time
    visit = (wish.reader, wish.visit)
    had_seat = deadlines.get(wish.reader) is some(deadline) and deadline > now
    deadlines.retain((reader, until) => until > now and reader != wish.reader)
    if wish.want is :leave { continue }

    gets_in = deadlines.size < license.seats
    was_in = last_answers.put(visit, gets_in)
    if was_in == true and not had_seat { outcome.cut_offs += 1 }
    if not gets_in {
      asks_again =
        wishes.any(later => (later.reader, later.visit) == visit and later.want is not :leave)
      if was_in != false { outcome.lockouts += 1 }
      if not asks_again { outcome.gave_up += 1 }
      continue
    }

    stay = if wish.want is :retry(none) {
      median_length(past, license.timeout)
    } else {
      license.timeout
    }

    deadlines[wish.reader] = now + stay
    outcome.peak = max(outcome.peak, deadlines.size)
    wishes.retain(later => (later.reader, later.visit) != visit or later.want is not :retry(_))
    if wish.want is :retry(some(sign_in)) {
      for edit later in wishes {
        if (later.reader, later.visit) == visit { later.at.time -= sign_in - now }
      }
    }
  }

  outcome
}

type ShortTimeout = Int where 1 <= it <= 25

test "under any license, a replay agrees with the slow model" (
  moves: List<Move>,
  seats: FewSeats,
  new_seats: FewSeats,
  minutes: ShortTimeout,
) {
  past = History(serve(moves, seats, false).0, thresholds)
  license = License { seats: new_seats, timeout: minutes * 1m }
  expect run(past, license) == modeled(past, license)
}
