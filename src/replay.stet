// Plays a firm's demand again, under a license of your choice.
import ./demand { Demand, Timing }
import ./firms { License }
import ./history { History }
import ./outcome { Outcome }
import ./stretch { State, Stretch, play_stretch, start_of }

// Each of the stretches is what comes of playing on from the one before.
pub spec fn is_replay(
  stretches: [Stretch],
  opening: State,
  asked: Demand,
  timing: Timing,
  seats: Size,
) -> Bool {
  stretches.size == asked.count_stretches() and every index, stretch in stretches {
    start = start_of(index, opening, stretches)
    if start.held() <= seats and play_stretch(asked, timing, seats, index, start) returns played {
      played == stretch
    }
  }
}

pub spec fn is_total(total: Outcome, stretches: [Stretch]) -> Bool {
  total.lockouts == stretches.sum(stretch => stretch.outcome.lockouts)
    and total.gave_up == stretches.sum(stretch => stretch.outcome.gave_up)
    and total.cut_offs == stretches.sum(stretch => stretch.outcome.cut_offs)
    and total.peak == (stretches.map(stretch => stretch.outcome.peak).max() else 0)
}

pub fn play(asked: Demand, timing: Timing, seats: Size) -> Outcome {
  claim result.peak <= seats and result.peak <= asked.readers
  claim if result.lockouts > 0 { result.peak == seats }

  // So whoever has kept a replay's stretches needn't play it again.
  claim State(asked.readers) returns _ and every stretches: List<Stretch> {
    if is_replay(stretches, State(asked.readers), asked, timing, seats) {
      is_total(result, stretches)
    }
  }

  var total = Outcome {}, state = State(asked.readers)
  spec opening = state
  for index in 0..asked.count_stretches() {
    // This is why the seat count needs no check when a stretch starts.
    invariant state.held() <= seats
    invariant every stretches: List<Stretch> {
      if is_replay(stretches, opening, asked, timing, seats) {
        is_total(total, stretches[..index]) and state == start_of(index, opening, stretches)
      }
    }

    Stretch { outcome, end } = play_stretch(asked, timing, seats, index, state)
    total = total.plus(outcome)
    state = end
  }

  total
}

// What "the replay of a license" means in the renewal's claims and in the tests. The command never
// calls this, since it works out a firm's demand just once for all of its replays.
pub fn from_scratch(past: History, license: License) -> Outcome {
  // Replayed occupancy never exceeds the seat count.
  claim result.peak <= license.seats

  // A license that never fills up locks nobody out.
  claim if result.lockouts > 0 { result.peak == license.seats }

  play(Demand(past), Timing(past, license.timeout), license.seats)
}
