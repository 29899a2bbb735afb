// Writes the Replay section, which compares adding seats with shortening the timeout.
import ../demand { Demand, Timing }
import ../events { Period }
import ../firms { License, Seats }
import ../history { History }
import ../replay
import ./outcome_table { row, tabulate }
import ./wording { number, section }

// The defaults scale with the firm: a tenth more seats, rounded up, and half the timeout.
pub fn describe(past: History, add_seats: Seats?, timeout: Period?) -> Text {
  current = past.license
  bigger = License { ..current, seats: current.seats + (add_seats else current.seats.ceil_div(10)) }
  retimed = License { ..current, timeout: timeout else (current.timeout / 2) }
  asked = Demand(past)
  timing = Timing(past, current.timeout)
  unchanged = replay.play(asked, timing, current.seats)
  with_seats = replay.play(asked, timing, bigger.seats)
  with_timeout = replay.play(asked, Timing(past, retimed.timeout), retimed.seats)
  rows: List<List<Text>> = [
    row("As licensed", current, unchanged),
    row("More seats", bigger, with_seats),
    row(timeout_label(retimed.timeout, current.timeout), retimed, with_timeout),
  ]

  logged = past.count_lockouts()
  conclusion = baseline_note(logged, unchanged.lockouts)
    + verdict(logged, unchanged.lockouts, with_seats.lockouts, with_timeout.lockouts)
  section("Replay", tabulate(rows) + conclusion)
}

// One --timeout applies to every firm, so it may not be shorter than this one's.
fn timeout_label(proposed: Period, current: Period) -> Text {
  if proposed == current { return "Same timeout" }
  if proposed < current { "Shorter timeout" } else { "Longer timeout" }
}

// The changes are weighed against the unchanged replay, so say when that isn't what happened.
fn baseline_note(logged: Int, unchanged: Int) -> Text {
  if logged == unchanged { return "" }
  lockouts = logged.with_noun("lockout", "lockouts")
  "The log didn't keep to the license, so it has {lockouts} "
    + "where \"As licensed\" has {number(unchanged)}.\n"
}

fn verdict(logged: Int, unchanged: Int, with_seats: Int, with_timeout: Int) -> Text {
  if logged == 0 and unchanged == 0 { return "There are no lockouts to prevent." }
  if unchanged == 0 { return "Keeping to the license leaves no lockouts." }
  if min(with_seats, with_timeout) >= unchanged { return "Neither change reduces lockouts." }
  if with_seats == with_timeout { return "Both changes reduce lockouts equally." }
  best = if with_seats < with_timeout { "Adding seats" } else { "Changing the timeout" }
  "{best} leaves the fewest lockouts."
}

expect timeout_label(30m, 30m) == "Same timeout"
expect verdict(0, 0, 0, 1) == "There are no lockouts to prevent."
expect verdict(1, 0, 0, 1) == "Keeping to the license leaves no lockouts."
expect verdict(3, 3, 3, 4) == "Neither change reduces lockouts."
expect verdict(3, 3, 2, 2) == "Both changes reduce lockouts equally."
expect verdict(3, 3, 2, 4) == "Adding seats leaves the fewest lockouts."
expect verdict(3, 3, 2, 1) == "Changing the timeout leaves the fewest lockouts."
