// Plays one stretch of a replay, from the state that the last one left.
part proofs/stretch

import ./agenda { Agenda, Cursor }
import ./demand { Demand, Timing, Visit }
import ./events { Instant, Period }
import ./house { House }
import ./outcome { Outcome }
import ./seating { Seating, count_held }

// Where a replay has got to, whatever its number of seats. Each stretch leaves this to the next.
pub type State {
  agenda: Agenda,
  deadlines: List<Instant?>,     // for each reader who holds a seat
  last_refusals: List<Moment?>,  // for each who hasn't got in since
}

pub State is Equal

pub spec fn State.held(self) -> Int { count_held(@deadlines) }

// What the first stretch starts with.
pub fn State.new(readers: Size) -> State {
  claim result.held() == 0

  State {
    agenda: Agenda(readers),
    deadlines: List.filled(readers, none),
    last_refusals: List.filled(readers, none),
  }
}

// Drops all that can no longer matter, such as a refusal that's too old for any later ask to be a
// retry. So two replays that differed for a while have equal states again soon after.
fn State.settle(edit self, asked: Demand, retry_gap: Period) {
  @agenda.settle()
  latest = asked.steps[..@agenda.passed].last() else return
  for edit refusal in @last_refusals {
    if refusal is some(time) and latest.at.time - time > retry_gap { refusal = none }
  }
}

// Its `gave_up` is below zero if it lets in more waiting readers than it turns away.
pub data Stretch { outcome: Outcome, end: State }

pub fn start_of(index: Size, opening: State, stretches: [Stretch]) -> read State {
  if index == 0 { opening } else { stretches[index - 1].end }
}

// Plays on from `start` until the log's steps in this stretch are behind us.
pub fn play_stretch(
  asked: Demand,
  timing: Timing,
  seats: Size,
  index: Size,
  start: State,
) -> Stretch {
  proved require start.held() <= seats

  // So the next stretch never starts with more seats held than there are.
  claim start.held() <= result.outcome.peak and result.end.held() <= result.outcome.peak

  claim result.outcome.peak <= seats and result.outcome.peak <= start.deadlines.size
  claim result.end.deadlines.size == start.deadlines.size
  claim if result.outcome.lockouts > 0 { result.outcome.peak == seats }

  // The house has the deadlines until the stretch is over.
  var state = start
  var house = House { seating: Seating(seats, replace(edit state.deadlines, [])), timing }
  while state.agenda.passed < (index + 1) * asked.stretch_size
      and state.agenda.pop(asked) is some(cursor) {
    invariant if house.outcome.lockouts > 0 { house.seating.peak == seats }

    visit = asked.visits[cursor.visit]
    next = house.step(visit, cursor, edit state.last_refusals[visit.reader]) else continue
    state.agenda.push(visit.reader, next)
  }

  state.deadlines = house.seating.deadlines
  state.settle(asked, timing.retry_gap)
  Stretch { outcome: Outcome { ..house.outcome, peak: house.seating.peak }, end: state }
}
