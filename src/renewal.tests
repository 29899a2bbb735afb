import ./helpers { Person, Row, firm_of }
import ./messy { Entry, FewMinutes, SmallLicense, history_of, rows_of }
import ./publisher { FewSeats, Move, serve, thresholds }

fn with_two_seats(rows: [Row]) -> History {
  History(firm_of(rows, License { seats: 2, timeout: 30m }), thresholds)
}

fn recommended_license(past: History, wanted: Terms) -> License? {
  plan(past, wanted).map(found => found.recommended().license)
}

test "a license so small that it merges lockouts isn't recommended" {
  past = with_two_seats([
    (0, :ann, :sign_in),
    (1, :bob, :sign_in),
    (2, :cy, :refusal),
    (3, :bob, :sign_out),
    (4, :cy, :sign_in),
    (5, :bob, :refusal),
    (6, :cy, :sign_out),
    (7, :bob, :sign_in),
    (8, :cy, :refusal),
    (9, :bob, :sign_out),
    (20, :ann, :sign_out),
  ])

  expect [1, 2, 3].map(seats => replay.from_scratch(past, License { seats, timeout: 30m }).lockouts)
    == [2, 3, 0]

  (target, seats) = each((2, 3), (3, 1))
  wanted = Terms { lockouts: :count(target), offer: Offer { timeouts: [30m] } }
  expect recommended_license(past, wanted) == License { seats, timeout: 30m }
}

test "a shorter timeout is recommended only if it saves a seat within the cut-offs" {
  past = with_two_seats([
    (0, :ann, :sign_in),
    (16, :bob, :sign_in),
    (17, :bob, :sign_out),
    (25, :ann, :page),
  ])

  expect recommended_license(past, Terms { lockouts: :count(0), cut_offs: :share(4999) })
    == License { seats: 2, timeout: 30m }
  expect recommended_license(past, Terms { lockouts: :count(0), cut_offs: :share(5000) })
    == License { seats: 1, timeout: 15m }
  expect recommended_license(past, Terms { lockouts: :share(5000), cut_offs: :count(1) })
    == License { seats: 1, timeout: 30m }
}

test "refusals while a seat was free aren't visits" {
  expect plan(with_two_seats([(0, :ann, :refusal)]), Terms { lockouts: :count(0) }) is none
}

type Few = Int where 0 <= it <= 4
data SmallTerms { lockouts: Few, cut_offs: Few, offer: List<FewMinutes> }

// A slow model of README.md's rules, which replays every license up to more seats than readers.
fn modeled(past: History, wanted: SmallTerms) -> (List<Candidate>, Candidate) {
  own = past.license.timeout.seconds() / 60
  sizes = List.filled_by(Person.all.size + 2, i => i + 1)
  var tried = List<Candidate>(), best = 0
  for minutes in reverse 1..own + 1 {
    if minutes != own and not wanted.offer.any(offered => offered == minutes) { continue }
    all = sizes.map(seats => {
      license = License { seats, timeout: minutes * 1m }
      Candidate { license, outcome: replay.from_scratch(past, license) }
    })

    too_few = all.last_where(candidate => candidate.outcome.lockouts > wanted.lockouts)
    fewest = all[too_few?.license.seats else 0]
    tried.push(fewest)
    if fewest.outcome.cut_offs <= wanted.cut_offs
        and fewest.license.seats < tried[best].license.seats {
      best = tried.size - 1
    }
  }

  (tried, tried[best])
}

fn expect_as_modeled(past: History, wanted: SmallTerms) {
  found = plan(past, Terms {
    lockouts: :count(wanted.lockouts),
    cut_offs: :count(wanted.cut_offs),
    offer: Offer { timeouts: wanted.offer.map(minutes => minutes * 1m) },
  })

  expect (found is none) == past.readers.all(reader => reader.sessions.is_empty())
  if found is some(planned) {
    expect (planned.candidates, planned.recommended()) == modeled(past, wanted)
  }
}

test "on a server's log, a renewal agrees with the slow model" (
  moves: List<Move>,
  seats: FewSeats,
  logs_timeouts: Bool,
  wanted: SmallTerms,
) {
  expect_as_modeled(History(serve(moves, seats, logs_timeouts).0, thresholds), wanted)
}

test "however messy the log, a renewal agrees with the slow model" (
  entries: List<Entry>,
  license: SmallLicense,
  wanted: SmallTerms,
) {
  expect_as_modeled(history_of(rows_of(entries), license), wanted)
}
