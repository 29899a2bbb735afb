// Plays a firm's demand again, under a license of your choice.
part proofs/replay

import ./agenda { Agenda, Cursor }
import ./demand { Demand, Step, Visit }
import ./events { Instant, Period }
import ./firms { License }
import ./history { History }
import ./seating { ReaderId, Seating }

pub data Outcome {
  lockouts: Int = 0,
  gave_up: Int = 0,   // lockouts in which the reader never got in
  cut_offs: Int = 0,  // times that a reader came back from a pause to find the session timed out
  peak: Size = 0,
}

pub fn Outcome.plus(self, later: Outcome) -> Outcome {
  Outcome {
    lockouts: @lockouts + later.lockouts,
    gave_up: @gave_up + later.gave_up,
    cut_offs: @cut_offs + later.cut_offs,
    peak: max(@peak, later.peak),
  }
}

// How long things last in a replay, whatever the number of seats.
pub data Timing { timeout: Period, typical_stay: Duration?, retry_gap: Period }

pub fn Timing.new(past: History, timeout: Period) -> Timing {
  Timing { timeout, typical_stay: demand.typical_stay(past, timeout), retry_gap: past.retry_gap }
}

type Replay {
  seating: Seating,
  timing: Timing,
  last_refusals: List<Moment?>,  // for those who haven't got in since
  outcome: Outcome = Outcome {},
}

pub fn run(past: History, license: License) -> Outcome {
  // Replayed occupancy never exceeds the seat count.
  claim result.peak <= license.seats

  // A license that never fills up locks nobody out.
  claim if result.lockouts > 0 { result.peak == license.seats }

  play(Demand(past), Timing(past, license.timeout), license.seats)
}

// The part of `run` that depends on the number of seats.
pub fn play(asked: Demand, timing: Timing, seats: Size) -> Outcome {
  claim result.peak <= seats and result.peak <= asked.readers
  claim if result.lockouts > 0 { result.peak == seats }

  var total = Outcome {}, handover = Handover(asked.readers)
  for index in 0..asked.count_stretches() {
    Stretch { outcome, end } = play_stretch(asked, timing, seats, index, handover)
    total = total.plus(outcome)
    handover = end
  }

  total
}

// All that one stretch of a replay leaves to the next. It has nothing that can no longer matter, so
// two replays that differed for a while have equal ones again soon after.
pub type Handover { deadlines: List<Instant?>, last_refusals: List<Moment?>, agenda: Agenda }

pub Handover is Equal

// What the first stretch starts with.
pub fn Handover.new(readers: Size) -> Handover {
  Handover {
    deadlines: List.filled(readers, none),
    last_refusals: List.filled(readers, none),
    agenda: Agenda(readers),
  }
}

// Its `gave_up` is below zero if it lets in more waiting readers than it turns away.
pub data Stretch { outcome: Outcome, end: Handover }

// Plays on from `start` until the log's steps in this stretch are behind us.
pub fn play_stretch(
  asked: Demand,
  timing: Timing,
  seats: Size,
  index: Size,
  start: Handover,
) -> Stretch {
  claim result.outcome.peak <= seats and result.outcome.peak <= start.deadlines.size
  claim result.end.deadlines.size == start.deadlines.size
  claim if result.outcome.lockouts > 0 { result.outcome.peak == seats }

  var agenda = start.agenda
  var replay = Replay {
    seating: Seating(seats, start.deadlines),
    timing,
    last_refusals: start.last_refusals,
  }

  while agenda.passed < (index + 1) * asked.stretch_size and agenda.pop(asked) is some(cursor) {
    invariant if replay.outcome.lockouts > 0 { replay.seating.peak == seats }

    visit = asked.visits[cursor.visit]
    if replay.step(visit, cursor) is some(next) { agenda.push(visit.reader, next) }
  }

  agenda.settle()
  Stretch {
    outcome: Outcome { ..replay.outcome, peak: replay.seating.peak },
    end: Handover {
      deadlines: replay.seating.deadlines,
      last_refusals: still_recent(
        replay.last_refusals,
        asked.steps[..agenda.passed],
        timing.retry_gap,
      ),
      agenda,
    },
  }
}

// Forgets the refusals that are too old for any later ask to be a retry.
fn still_recent(refusals: [Moment?], passed: [Step], retry_gap: Period) -> List<Moment?> {
  refusals.map(refusal => {
    if refusal is some(last) and passed.last() is some(step) and step.at.time - last > retry_gap {
      none
    } else {
      refusal
    }
  })
}

spec fn is_full_without(seating: Seating, reader: ReaderId, now: Instant) -> Bool {
  seating.held == seating.seats and every holder, deadline in seating.deadlines {
    if deadline is some(due) { holder != reader and due > now }
  }
}

// Takes one step of a visit, and returns the next if there is one.
fn Replay.step(edit self, visit: Visit, current: Cursor) -> Cursor? {
  // A reader is turned away only if others hold every seat, and none of those is due to time out.
  claim if @outcome.lockouts > old @outcome.lockouts
      or @outcome.gave_up > old @outcome.gave_up
      or (result is some(next) and next.progress.status == :locked_out) {
    is_full_without(@seating, visit.reader, current.now())
  }

  // Nobody else gains a seat, keeps one past its deadline, or loses one before it.
  claim every other, deadline in old @seating.deadlines {
    other == visit.reader
      or @seating.deadlines[other]
        == if deadline is some(due) and due > current.now() { deadline } else { none }
  }

  // A reader who asks gets a seat unless the house is full, and one who signs out gives theirs up.
  claim (@seating.deadlines[visit.reader] is not none)
    == (current.progress.position != visit.asks.size
      and not is_full_without(@seating, visit.reader, current.now()))

  var cursor = current
  @seating.time_out(cursor.now())
  if cursor.progress.position == visit.asks.size {
    @seating.release(visit.reader)
    return none
  }

  @ask(visit, edit cursor)
  if cursor.progress.status == :seated and cursor.progress.position < visit.try_count {
    // There's no need to retry. The session that followed the wait, if any, starts now instead.
    sign_in = try visit.asks.get(visit.try_count)
    cursor.head_start = sign_in.time - cursor.at.time
    cursor.progress.position = visit.try_count
  }

  cursor.progress.position += 1
  logged = try (visit.asks.get(cursor.progress.position) else visit.sign_out)
  Cursor { ..cursor, at: Instant { ..logged, time: logged.time - cursor.head_start } }
}

fn Replay.ask(edit self, visit: Visit, edit cursor: Cursor) {
  stay = if visit.was_unserved() {
    @timing.typical_stay else panic("a firm with no sessions locks nobody out")
  } else {
    @timing.timeout
  }

  answer = @seating.hold(visit.reader, visit.deadline(cursor.at.time + stay))
  if cursor.progress.status == :seated and answer != :still_seated { @outcome.cut_offs += 1 }

  // A wait lasts through the rest of its visit, and into the next if that's a quick retry.
  is_waiting = cursor.progress.status == :locked_out
    or (@last_refusals[visit.reader] is some(last) and cursor.at.time - last <= @timing.retry_gap)

  // A lockout counts as given up until its reader gets in.
  if answer == :refused {
    if not is_waiting {
      @outcome.lockouts += 1
      @outcome.gave_up += 1
    }

    @last_refusals[visit.reader] = cursor.at.time
    cursor.progress.status = :locked_out
  } else {
    if is_waiting { @outcome.gave_up -= 1 }
    @last_refusals[visit.reader] = none
    cursor.progress.status = :seated
  }
}

// A stretch that never fills a license is the same under any other that has room for its peak.
pub proof fn spare_seats_change_nothing(
  asked: Demand,
  timing: Timing,
  ample: Size,
  seats: Size,
  index: Size,
  start: Handover,
) {
  require play_stretch(asked, timing, ample, index, start) returns _,
    play_stretch(asked, timing, seats, index, start) returns _
  require play_stretch(asked, timing, ample, index, start).outcome.peak <= min(seats, ample - 1)
  claim play_stretch(asked, timing, seats, index, start)
    == play_stretch(asked, timing, ample, index, start)

  ample_passes = play_stretch.given(asked, timing, ample, index, start).passes()
  passes = min(ample_passes, play_stretch.given(asked, timing, seats, index, start).passes())
  peak_never_falls(asked, timing, ample, index, start, passes, ample_passes)
  stay_alike(asked, timing, ample, seats, index, start, passes)
}
