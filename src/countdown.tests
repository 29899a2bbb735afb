import ./events { Period }
import ./helpers { Person }
import ./history { History }
import ./messy { Entry, FewMinutes, FewSteps, SmallLicense, history_of, rows_of }
import ./publisher { FewSeats, Move, TrialMinutes, serve, thresholds }

// The stretches are short, so that even a small log has many.
fn expect_as_replayed(past: History, timeout: Period, stretch_size: FewSteps) {
  whole = Demand(past)
  asked = Demand { ..whole, stretch_size }
  timing = Timing(past, timeout)
  var replays = Countdown(asked, timing, Person.all.size + 1)
  for seats in reverse 1..=Person.all.size {
    replays.take_seat()
    expect replays.outcome() == replay.play(whole, timing, seats)
  }
}

test "on a server's log, each number of seats has the figures of a fresh replay" (
  moves: List<Move>,
  seats: FewSeats,
  logs_timeouts: Bool,
  minutes: TrialMinutes,
  stretch_size: FewSteps,
) {
  firm = serve(moves, seats, logs_timeouts).0
  past = History(firm, thresholds)
  expect_as_replayed(past, minutes * 1m, stretch_size)
}

test "however messy the log, each number of seats has the figures of a fresh replay" (
  entries: List<Entry>,
  license: SmallLicense,
  minutes: FewMinutes,
  stretch_size: FewSteps,
) {
  expect_as_replayed(history_of(rows_of(entries), license), minutes * 1m, stretch_size)
}
