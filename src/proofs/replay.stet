// Why spare seats change nothing: two replays stay in step until one of them runs out of seats.
part of replay

proof fn peak_never_falls(
  asked: Demand,
  timing: Timing,
  seats: Size,
  index: Size,
  start: Handover,
  first: Int,
  last: Int,
) {
  require 0 <= first <= last
    and play_stretch.given(asked, timing, seats, index, start).reaches(last)
  claim play_stretch.given(asked, timing, seats, index, start).after(first).replay.seating.peak
    <= play_stretch.given(asked, timing, seats, index, start).after(last).replay.seating.peak
  claim play_stretch.given(asked, timing, seats, index, start).after(last).replay.seating.seats
    == seats

  if last > 0 {
    peak_never_falls(asked, timing, seats, index, start, min(first, last - 1), last - 1)
  }
}

proof fn stay_alike(
  asked: Demand,
  timing: Timing,
  ample: Size,
  seats: Size,
  index: Size,
  start: Handover,
  n: Int,
) {
  require n >= 0
    and play_stretch.given(asked, timing, ample, index, start).reaches(n)
    and play_stretch.given(asked, timing, seats, index, start).reaches(n)
  require play_stretch.given(asked, timing, ample, index, start).after(n).replay.seating.peak
    <= min(seats, ample - 1)
  claim identical(
    play_stretch.given(asked, timing, ample, index, start).after(n).agenda,
    play_stretch.given(asked, timing, seats, index, start).after(n).agenda,
  )
  claim is_alike(
    play_stretch.given(asked, timing, ample, index, start).after(n).replay,
    play_stretch.given(asked, timing, seats, index, start).after(n).replay,
  )

  if n > 0 {
    peak_never_falls(asked, timing, ample, index, start, n - 1, n)
    peak_never_falls(asked, timing, seats, index, start, n - 1, n)
    stay_alike(asked, timing, ample, seats, index, start, n - 1)
    if popped(play_stretch.given(asked, timing, ample, index, start).after(n - 1).agenda, asked)
        is some(cursor) {
      steps_alike(
        play_stretch.given(asked, timing, ample, index, start).after(n - 1).replay,
        play_stretch.given(asked, timing, seats, index, start).after(n - 1).replay,
        asked.visits[cursor.visit],
        cursor,
      )
    }
  }
}

// They may differ in their number of seats.
spec fn is_alike(a: Replay, b: Replay) -> Bool {
  a.seating.deadlines == b.seating.deadlines
    and a.seating.peak == b.seating.peak
    and a.timing == b.timing
    and a.last_refusals == b.last_refusals
    and a.outcome == b.outcome
}

// A claim can't edit a value, so these two work on copies.
fn popped(take agenda: Agenda, asked: Demand) -> Cursor? { agenda.pop(asked) }

fn stepped(take replay: Replay, visit: Visit, cursor: Cursor) -> (Replay, Cursor?) {
  next = replay.step(visit, cursor)
  (replay, next)
}

proof fn steps_alike(a: Replay, b: Replay, visit: Visit, cursor: Cursor) {
  require is_alike(a, b)
  require stepped(a, visit, cursor) returns _, stepped(b, visit, cursor) returns _
  require stepped(a, visit, cursor).0.seating.peak <= min(b.seating.seats, a.seating.seats - 1)
  claim is_alike(stepped(a, visit, cursor).0, stepped(b, visit, cursor).0)
  claim stepped(a, visit, cursor).1 == stepped(b, visit, cursor).1
}
