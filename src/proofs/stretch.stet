// Why spare seats change nothing: two replays stay in step until one of them runs out of seats.
part of stretch

// A stretch that never fills a license is the same under any other that has room for its peak.
pub proof fn spare_seats_change_nothing(
  asked: Demand,
  timing: Timing,
  ample: Size,
  seats: Size,
  index: Size,
  start: State,
) {
  require start.held() <= min(seats, ample)
  require play_stretch(asked, timing, ample, index, start) returns _,
    play_stretch(asked, timing, seats, index, start) returns _
  require play_stretch(asked, timing, ample, index, start).outcome.peak <= min(seats, ample - 1)
  claim play_stretch(asked, timing, seats, index, start)
    == play_stretch(asked, timing, ample, index, start)

  ample_passes = play_stretch.given(asked, timing, ample, index, start).passes()
  passes = min(ample_passes, play_stretch.given(asked, timing, seats, index, start).passes())
  peak_never_falls(asked, timing, ample, index, start, passes, ample_passes)
  stay_alike(asked, timing, ample, seats, index, start, passes)
}

proof fn peak_never_falls(
  asked: Demand,
  timing: Timing,
  seats: Size,
  index: Size,
  start: State,
  first: Int,
  last: Int,
) {
  require 0 <= first <= last
    and play_stretch.given(asked, timing, seats, index, start).reaches(last)
  claim play_stretch.given(asked, timing, seats, index, start).after(first).house.seating.peak
    <= play_stretch.given(asked, timing, seats, index, start).after(last).house.seating.peak
  claim play_stretch.given(asked, timing, seats, index, start).after(last).house.seating.seats
    == seats

  if last > 0 {
    peak_never_falls(asked, timing, seats, index, start, min(first, last - 1), last - 1)
  }
}

proof fn stay_alike(
  asked: Demand,
  timing: Timing,
  ample: Size,
  seats: Size,
  index: Size,
  start: State,
  n: Int,
) {
  require n >= 0
    and play_stretch.given(asked, timing, ample, index, start).reaches(n)
    and play_stretch.given(asked, timing, seats, index, start).reaches(n)
  require play_stretch.given(asked, timing, ample, index, start).after(n).house.seating.peak
    <= min(seats, ample - 1)
  claim identical(
    play_stretch.given(asked, timing, ample, index, start).after(n).state,
    play_stretch.given(asked, timing, seats, index, start).after(n).state,
  )
  claim is_alike(
    play_stretch.given(asked, timing, ample, index, start).after(n).house,
    play_stretch.given(asked, timing, seats, index, start).after(n).house,
  )

  if n > 0 {
    peak_never_falls(asked, timing, ample, index, start, n - 1, n)
    peak_never_falls(asked, timing, seats, index, start, n - 1, n)
    stay_alike(asked, timing, ample, seats, index, start, n - 1)
    state = play_stretch.given(asked, timing, ample, index, start).after(n - 1).state
    if popped(state.agenda, asked) is some(cursor) {
      visit = asked.visits[cursor.visit]
      steps_alike(
        play_stretch.given(asked, timing, ample, index, start).after(n - 1).house,
        play_stretch.given(asked, timing, seats, index, start).after(n - 1).house,
        visit,
        cursor,
        state.last_refusals[visit.reader],
      )
    }
  }
}

// They may differ in their number of seats.
spec fn is_alike(a: House, b: House) -> Bool {
  a.seating.deadlines == b.seating.deadlines
    and a.seating.peak == b.seating.peak
    and a.timing == b.timing
    and a.outcome == b.outcome
}

// A claim can't edit a value, so these two work on copies.
fn popped(take agenda: Agenda, asked: Demand) -> Cursor? { agenda.pop(asked) }

data Stepped { house: House, next: Cursor?, last_refusal: Moment? }

fn stepped(take house: House, visit: Visit, cursor: Cursor, take last_refusal: Moment?) -> Stepped {
  next = house.step(visit, cursor, edit last_refusal)
  Stepped { house, next, last_refusal }
}

proof fn steps_alike(a: House, b: House, visit: Visit, cursor: Cursor, last: Moment?) {
  require is_alike(a, b)
  require stepped(a, visit, cursor, last) returns _, stepped(b, visit, cursor, last) returns _
  require stepped(a, visit, cursor, last).house.seating.peak
    <= min(b.seating.seats, a.seating.seats - 1)
  claim is_alike(stepped(a, visit, cursor, last).house, stepped(b, visit, cursor, last).house)
  claim stepped(a, visit, cursor, last).next == stepped(b, visit, cursor, last).next
  claim stepped(a, visit, cursor, last).last_refusal == stepped(b, visit, cursor, last).last_refusal
}
