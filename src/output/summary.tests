// The summary's figures, worked out slowly from the sessions and lockouts of a messy log.
import ../events { Instant }
import ../helpers { minute, plain_lines }
import ../messy { Entry, SmallLicense, held_at, history_of, rows_of, seats_at }

// One instant for each minute in which a seat may be held.
fn minutes_of(entries: [Entry], license: SmallLicense) -> List<Instant> {
  count = entries.sum(entry => Int(entry.pause)) + license.minutes
  List.filled_by(count, i => Instant.end_of(minute(i)))
}

test "the occupancy agrees with a count at each minute" (
  entries: List<Entry>,
  license: SmallLicense,
) {
  past = history_of(rows_of(entries), license)
  all = past.readers.flat_map(reader => reader.sessions)
  requests = all.flat_map(session => session.requests)
  minutes = minutes_of(entries, license)
  held = minutes.sum(at => held_at(past, at))
  active = minutes.sum(at => seats_at(past, at).active)
  paused = minutes.sum(at => seats_at(past, at).paused)
  abandoned = minutes.sum(at => seats_at(past, at).abandoned)
  full = minutes.count(at => held_at(past, at) >= license.seats)
  expect plain_lines(seat_use(past)) == [
    "Sessions {all.size} ({all.count(session => session.ending != :signed_out)} abandoned)",
    "Most seats held at once {requests.map(at => held_at(past, at)).max() else 0}",
    "Most seats active at once {requests.map(at => seats_at(past, at).active).max() else 0}",
    "Time with no seat free {duration(full * 1m)}",
    "Seat time active {duration(active * 1m)} ({share(active, held)})",
    "Seat time idle, paused {duration(paused * 1m)} ({share(paused, held)})",
    "Seat time idle, abandoned {duration(abandoned * 1m)} ({share(abandoned, held)})",
  ]
}

test "every logged refusal is in exactly one of the totals" (
  entries: List<Entry>,
  license: SmallLicense,
) {
  past = history_of(rows_of(entries), license)
  all = past.readers.flat_map(reader => reader.lockouts)
  tries = all.sum(lockout => lockout.tries.size)
  beside_abandoned = all.count(lockout => seats_at(past, lockout.tries[0].at).abandoned > 0)
  locked_out = past.readers.count(reader => reader.refusals.any(refusal => refusal.cause == :full))
  seat_free = past.readers.sum(reader => {
    reader.refusals.count(refusal => held_at(past, refusal.at) < license.seats)
  })

  others = entries.count(entry => entry.kind == :refusal) - tries - seat_free
  expect plain_lines(refusals(past)) == [
    "Lockouts {all.size} (from {tries.with_noun("refusal", "refusals")})",
    "where the reader gave up {all.count(lockout => lockout.session is none)}",
    "begun while a seat was abandoned {beside_abandoned}",
    "Readers locked out {locked_out}",
    "Refusals while a seat was free {seat_free}",
    "Refusals of a reader who had a seat {others}",
  ]
}

test "a log that broke the license always has a warning" (
  entries: List<Entry>,
  license: SmallLicense,
) {
  past = history_of(rows_of(entries), license)
  var errors = List<Int>(), is_overfull = false
  for session in past.readers.flat_map(reader => reader.sessions) {
    idle = (session.end.time - session.last_request().time).seconds() / 60
    if session.ending == :timed_out and idle != license.minutes {
      errors.push((idle - license.minutes).abs())
    }

    if held_at(past, session.start()) > license.seats { is_overfull = true }
  }

  over = minutes_of(entries, license).count(at => held_at(past, at) > license.seats)
  found = warnings(past)
  expect found.first_where(line => line.starts_with("Timeouts")) == errors.max().map(worst => {
    "Timeouts logged early or late: {errors.size}, by up to {duration(worst * 1m)}"
  })

  expect found.has("More readers were signed in than there are seats, for {duration(over * 1m)}")
    == is_overfull
}

test "each gap in the log is counted in its warning" (entries: List<Entry>, license: SmallLicense) {
  rows = rows_of(entries)
  var pages = 0, ends = 0
  for i, (at, person, kind) in rows {
    previous = rows[..i].last_where(row => row.1 == person and row.2 != :refusal)
    follows_request = previous is some((_, _, :sign_in | :page))
    has_seat = follows_request and previous is some((then, _, _)) and at - then < license.minutes
    if kind == :page and not has_seat { pages += 1 }
    if (kind == :sign_out and not has_seat) or (kind == :timeout and not follows_request) {
      ends += 1
    }
  }

  expected = [
    "Sessions that begin with a page request: {pages}",
    "Sign-outs and timeouts with no session to end: {ends}",
  ]

  expect warnings(history_of(rows, license)).filter(line => line.starts_with("S"))
    == expected.filter(line => not line.ends_with(": 0"))
}
