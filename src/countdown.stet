// Replays a firm's demand with one seat fewer each time. It keeps each stretch of the last replay,
// and only plays again those that needed the seat, and any that then start differently.
import ./demand { Demand }
import ./replay { Handover, Outcome, Stretch, Timing }

pub type Countdown {
  pub readonly asked: read Demand,
  pub readonly timing: Timing,
  pub readonly seats: Size,
  opening: Handover,
  stretches: List<Stretch>,
}

pub fn Countdown.new(asked: Demand, timing: Timing, seats: Size) -> Countdown {
  opening = Handover(asked.readers)
  var stretches = List<Stretch>()
  for index in 0..asked.count_stretches() {
    start = if index == 0 { opening } else { stretches[index - 1].end }
    stretches.push(replay.play_stretch(asked, timing, seats, index, start))
  }

  Countdown { asked, timing, seats, opening, stretches }
}

pub fn Countdown.take_seat(edit self) {
  require @seats > 0

  @seats -= 1
  var starts_differently = false
  for index in 0..@stretches.size {
    if starts_differently or @stretches[index].outcome.peak > @seats {
      start = if index == 0 { @opening } else { @stretches[index - 1].end }
      played = replay.play_stretch(@asked, @timing, @seats, index, start)
      starts_differently = played.end != @stretches[index].end
      @stretches[index] = played
    }
  }
}

pub fn Countdown.outcome(self) -> Outcome {
  var total = Outcome {}
  for stretch in @stretches { total = total.plus(stretch.outcome) }
  total
}
