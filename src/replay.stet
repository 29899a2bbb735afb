// Plays a firm's demand again, under a license of your choice.
import ./demand { Demand, Timing }
import ./firms { License }
import ./history { History }
import ./outcome { Outcome }
import ./stretch { State, Stretch, play_stretch }

pub fn play(asked: Demand, timing: Timing, seats: Size) -> Outcome {
  claim result.peak <= seats and result.peak <= asked.readers
  claim if result.lockouts > 0 { result.peak == seats }

  var total = Outcome {}, state = State(asked.readers)
  for index in 0..asked.count_stretches() {
    Stretch { outcome, end } = play_stretch(asked, timing, seats, index, state)
    total = total.plus(outcome)
    state = end
  }

  total
}

// What "the replay of a license" means in the renewal's claims and in the tests. The command never
// calls this, since it works out a firm's demand just once for all of its replays.
pub fn from_scratch(past: History, license: License) -> Outcome {
  // Replayed occupancy never exceeds the seat count.
  claim result.peak <= license.seats

  // A license that never fills up locks nobody out.
  claim if result.lockouts > 0 { result.peak == license.seats }

  play(Demand(past), Timing(past, license.timeout), license.seats)
}
