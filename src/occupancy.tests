import ./events { Kind }
import ./helpers { events_of, instant }

fn occupancy_of(rows: [(Int, Kind)], idle_after: Period = 5m) -> Occupancy {
  Occupancy(sessions.rebuild(events_of(rows), 30m).sessions, idle_after)
}

test "a seat is active after a request, paused between two, and abandoned after the last" {
  occupancy = occupancy_of([(0, :sign_in), (3, :page), (20, :page)])
  for now in -1..=50 {
    expect occupancy.snapshot(instant(now, 9)) == Snapshot {
      active: Int(0 <= now < 8 or 20 <= now < 25),
      paused: Int(8 <= now < 20),
      abandoned: Int(25 <= now < 50),
    }
  }
}

test "a reader who signs out hasn't abandoned the seat" {
  occupancy = occupancy_of([(0, :sign_in), (20, :sign_out)])
  expect occupancy.snapshot(instant(19)) == Snapshot { active: 0, paused: 1, abandoned: 0 }
}

test "a seat isn't active after its session ends" {
  occupancy = occupancy_of([(0, :sign_in)], idle_after: 2h)
  expect occupancy.snapshot(instant(29)) == Snapshot { active: 1, paused: 0, abandoned: 0 }
  expect occupancy.snapshot(instant(30)) == Snapshot { active: 0, paused: 0, abandoned: 0 }
}

type Minute = Int where 0 <= it <= 100

test "whatever the log says, a reader holds at most one seat, in one state" (
  rows: List<(Minute, Kind)>,
) {
  occupancy = occupancy_of(rows.sorted_by(row => row.0).map(((at, kind)) => (Int(at), kind)))
  expect occupancy.held.peak() <= 1
  for now in 0..=130 { expect occupancy.snapshot(instant(now)).paused >= 0 }
}
