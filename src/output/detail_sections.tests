// The lists of cases, worked out slowly from the sessions and lockouts of a messy log.
import ../helpers { minute, plain_lines }
import ../messy { Entry, SmallLicense, held_at, history_of, idle_after, rows_of, seats_at }

// The rows of the section with this heading. One that's left out has no rows.
fn rows_under(heading: Str, text: Str) -> List<Text> {
  lines = plain_lines(text)
  start = lines.find_where(line => line == heading) else return []
  rows = lines[start + 2..]
  copy rows[..rows.find_where(line => line.is_empty()) else rows.size]
}

fn in_order(rows: [(Instant, Text)]) -> List<Text> {
  rows.sorted_by(row => row.0).map(row => row.1)
}

fn counts(seats: Snapshot) -> Text { "{seats.active} {seats.paused} {seats.abandoned}" }

test "each lockout is listed, in order" (entries: List<Entry>, license: SmallLicense) {
  past = history_of(rows_of(entries), license)
  expected = past.readers.flat_map(reader => reader.lockouts.map(lockout => {
    at = lockout.tries[0].at
    outcome = if lockout.session is none {
      "gave up"
    } else {
      next = reader.sessions.first_where(session => session.start() > at) else panic("they got in")
      "waited {duration(next.start().time - at.time)}"
    }

    (
      at,
      "{moment(at.time)} {reader.name} {outcome} {lockout.tries.size} {counts(seats_at(past, at))}",
    )
  }))

  expect rows_under("Lockouts, with the seats held at the first try", cases(past, idle_after))
    == in_order(expected)
}

test "each abandoned session is listed, in order" (entries: List<Entry>, license: SmallLicense) {
  past = history_of(rows_of(entries), license)
  starts = past.readers.flat_map(reader => reader.lockouts).map(lockout => lockout.tries[0].at)
  expected = past.readers.flat_map(reader => {
    reader.sessions.filter(session => session.ending != :signed_out).map(session => {
      (last, end) = (session.last_request(), session.end)
      idle = duration(max(end.time - last.time - idle_after, 0s))
      begun = starts.count(start => start.time - last.time >= idle_after and start < end)
      (last, "{moment(last.time)} {reader.name} {moment(end.time)} {idle} {begun}")
    })
  })

  expect rows_under("Abandoned sessions", cases(past, idle_after)) == in_order(expected)
}

test "each other refusal is listed under its cause" (entries: List<Entry>, license: SmallLicense) {
  past = history_of(rows_of(entries), license)
  var seat_free = List<(Instant, Text)>(), own_seat = List<(Instant, Text)>()
  for reader in past.readers {
    for at in reader.refusals.map(refusal => refusal.at) {
      held = held_at(past, at)
      row = (at, "{moment(at.time)} {reader.name} {held}")
      if held < license.seats {
        seat_free.push(row)
      } else if reader.sessions.any(session => session.start() < at < session.end) {
        own_seat.push(row)
      }
    }
  }

  listed = cases(past, idle_after)
  expect rows_under("Refusals while a seat was free", listed) == in_order(seat_free)
  expect rows_under("Refusals of a reader who had a seat", listed) == in_order(own_seat)
}

test "the timeline has each minute in which the seats changed" (
  entries: List<Entry>,
  license: SmallLicense,
) {
  past = history_of(rows_of(entries), license)
  var expected = List<Text>()
  for now in 0..=entries.sum(entry => Int(entry.pause)) + license.minutes {
    seats = seats_at(past, Instant.end_of(minute(now)))
    if seats != seats_at(past, Instant.end_of(minute(now - 1))) {
      expected.push("{moment(minute(now))} {counts(seats)}")
    }
  }

  expect rows_under("Timeline", timeline(past)) == expected
}
