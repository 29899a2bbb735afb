// Writes the sections that --details and --timeline add, each in the order of time.
import ../events { Instant, Period }
import ../history { History, Reader }
import ../lockouts { Cause, Lockout }
import ../occupancy { Snapshot, abandoned_span }
import ./wording { columns, duration, moment, number, section }

data Row { at: Instant, cells: List<Text> }

const seat_headings: List<Text> = ["Active", "Paused", "Abandoned"]

fn seat_cells(seats: Snapshot) -> List<Text> {
  [number(seats.active), number(seats.paused), number(seats.abandoned)]
}

fn listing(take headings: List<Text>, take rows: List<Row>, text_columns: Size) -> Text {
  if rows.is_empty() { return "" }
  rows.sort_by(row => row.at)
  var lines: List<List<Text>> = [headings]
  for row in take rows { lines.push(row.cells) }
  columns(lines, text_columns)
}

pub fn cases(past: History, idle_after: Period) -> Text {
  section("Lockouts, with the seats held at the first try", lockout_list(past))
    + section("Abandoned sessions", abandoned_list(past, idle_after))
    + section("Refusals while a seat was free", refusal_list(past, :seat_free))
    + section("Refusals of a reader who had a seat", refusal_list(past, :own_seat))
}

fn lockout_list(past: History) -> Text {
  rows = past.readers.flat_map(reader => reader.lockouts.map(lockout => {
    at = lockout.start()
    cells: List<Text> = [
      moment(at.time),
      reader.name,
      ending(lockout, reader),
      number(lockout.tries.size),
    ]
    Row { at, cells: cells + seat_cells(past.occupancy.snapshot(at)) }
  }))

  listing(["First try", "Reader", "Outcome", "Tries"] + seat_headings, rows, text_columns: 3)
}

fn ending(lockout: Lockout, reader: Reader) -> Text {
  index = lockout.session else return "gave up"
  "waited {duration(reader.sessions[index].start().time - lockout.start().time)}"
}

fn abandoned_list(past: History, idle_after: Period) -> Text {
  starts = past.lockouts().map(lockout => lockout.start()).sorted()
  rows = past.readers.flat_map(reader => reader.sessions.filter_map(session => {
    idle = try abandoned_span(session, idle_after)
    begun = starts.partition_point(start => start < idle.end)
      - starts.partition_point(start => start < idle.start)
    at = session.last_request()
    length = duration(idle.end.time - idle.start.time)
    Row { at, cells: [moment(at.time), reader.name, moment(idle.end.time), length, number(begun)] }
  }))

  listing(["Last request", "Reader", "Timed out", "Idle", "Lockouts begun"], rows, text_columns: 3)
}

fn refusal_list(past: History, cause: Cause) -> Text {
  rows = past.readers.flat_map(reader => {
    reader.refusals.filter(refusal => refusal.cause == cause).map(refusal => {
      at = refusal.at
      Row { at, cells: [moment(at.time), reader.name, number(past.occupancy.held.count_at(at))] }
    })
  })

  listing(["Time", "Reader", "Seats held"], rows, text_columns: 2)
}

// The seats that were held after each change.
pub fn timeline(past: History) -> Text {
  seats = past.occupancy

  // A seat is abandoned when it stops being active, so that adds no boundaries.
  boundaries = (seats.held.boundaries() + seats.active.boundaries()).sorted()
  var rows = List<Row>(), previous = Snapshot { active: 0, paused: 0, abandoned: 0 }
  for simultaneous in boundaries.chunks_by(boundary => boundary.time) {
    at = simultaneous[simultaneous.size - 1]
    snapshot = seats.snapshot(at)
    if snapshot != previous {
      rows.push(Row { at, cells: [moment(at.time)] + seat_cells(snapshot) })
    }

    previous = snapshot
  }

  section("Timeline", listing(["From"] + seat_headings, rows, text_columns: 1))
}
