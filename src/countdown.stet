// Replays a firm's demand with one seat fewer each time. It keeps each stretch of the last replay,
// and only plays again those that needed the seat, and any that then start differently.
import ./demand { Demand, Timing }
import ./outcome { Outcome }
import ./replay { is_replay, is_total }
import ./stretch { State, Stretch, play_stretch, spare_seats_change_nothing, start_of }

pub type Countdown {
  pub readonly asked: read Demand,
  pub readonly timing: Timing,
  pub readonly seats: Size,
  opening: State,
  stretches: List<Stretch>,
}
  claim @opening == State(@asked.readers) and @stretches.size == @asked.count_stretches()
  claim @opening.held() == 0

  // No stretch is out of date.
  claim every index, stretch in @stretches {
    stands(stretch, @asked, @timing, @seats, index, start_of(index, @opening, @stretches))
  }

// Playing it again would give the same, with these seats or with as few as its peak.
spec fn stands(
  stretch: Stretch,
  asked: Demand,
  timing: Timing,
  most: Size,
  index: Size,
  start: State,
) -> Bool {
  max(start.held(), stretch.end.held()) <= stretch.outcome.peak <= most and every seats: Size {
    if stretch.outcome.peak <= seats <= most
        and play_stretch(asked, timing, seats, index, start) returns played {
      played == stretch
    }
  }
}

// This is `play_stretch`, with the proof that seats above its peak can be taken away.
fn play_standing(asked: Demand, timing: Timing, most: Size, index: Size, start: State) -> Stretch {
  proved require start.held() <= most
  claim stands(result, asked, timing, most, index, start)

  stretch = play_stretch(asked, timing, most, index, start)
  prove every seats: Size {
    if stretch.outcome.peak <= seats < most
        and play_stretch(asked, timing, seats, index, start) returns _ {
      play_stretch(asked, timing, seats, index, start) == stretch
    }
  } by {
    spare_seats_change_nothing(asked, timing, most, seats, index, start)
  }

  stretch
}

pub fn Countdown.new(asked: Demand, timing: Timing, seats: Size) -> Countdown {
  claim identical(result.asked, asked) and result.timing == timing and result.seats == seats

  opening = State(asked.readers)
  var stretches = List<Stretch>()
  for index in 0..asked.count_stretches() {
    start = start_of(index, opening, stretches)
    stretches.push(play_standing(asked, timing, seats, index, start))
  }

  Countdown { asked, timing, seats, opening, stretches }
}

pub fn Countdown.take_seat(edit self) {
  require @seats > 0
  claim identical(@asked, old @asked) and @timing == old @timing and @seats == old @seats - 1

  @seats -= 1
  var starts_differently = false
  for index in 0..@stretches.size {
    invariant if index > 0 and not starts_differently {
      @stretches[index - 1].end == (old @stretches)[index - 1].end
    }

    if starts_differently or @stretches[index].outcome.peak > @seats {
      start = start_of(index, @opening, @stretches)
      played = play_standing(@asked, @timing, @seats, index, start)
      starts_differently = played.end != @stretches[index].end
      @stretches[index] = played
    }
  }
}

pub fn Countdown.outcome(self) -> Outcome {
  // Keeping the stretches changes no figure.
  claim if replay.play(@asked, @timing, @seats) returns played { result == played }

  prove is_replay(@stretches, @opening, @asked, @timing, @seats)
  var total = Outcome {}
  for index, stretch in @stretches {
    invariant is_total(total, @stretches[..index])

    total = total.plus(stretch.outcome)
  }

  total
}
