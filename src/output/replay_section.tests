// What's said below the table has to be true of the log as well as of the replays.
import ../helpers { plain_lines }
import ../messy { Entry, FewMinutes, SmallLicense, history_of, rows_of }
import ../publisher { FewSeats }
import ./summary
import ./wording { duration }

test "the table has each replay's counts, and its verdict is true" (
  entries: List<Entry>,
  license: SmallLicense,
  added: FewSeats,
  minutes: FewMinutes,
) {
  past = history_of(rows_of(entries), license)
  lines = plain_lines(describe(past, added, minutes * 1m))
  licenses = [
    license.license(),
    License { seats: license.seats + added, timeout: license.minutes * 1m },
    License { seats: license.seats, timeout: minutes * 1m },
  ]

  outcomes = licenses.map(tried => replay.from_scratch(past, tried))
  for i, outcome in outcomes {
    counts = "{outcome.lockouts} {outcome.gave_up} {outcome.cut_offs} {outcome.peak}"
    expect lines[3 + i].ends_with(" {licenses[i].seats} {duration(licenses[i].timeout)} {counts}")
  }

  logged = past.count_lockouts()
  (licensed, seats, timeout) = (outcomes[0].lockouts, outcomes[1].lockouts, outcomes[2].lockouts)
  expect match lines[lines.size - 1] {
    "There are no lockouts to prevent." => logged == 0 and licensed == 0
    "Keeping to the license leaves no lockouts." => logged > 0 and licensed == 0
    "Neither change reduces lockouts." => 0 < licensed <= min(seats, timeout)
    "Both changes reduce lockouts equally." => seats == timeout and seats < licensed
    "Adding seats leaves the fewest lockouts." => seats < min(licensed, timeout)
    "Changing the timeout leaves the fewest lockouts." => timeout < min(licensed, seats)
    else => false
  }
}

test "a baseline that differs from the log is pointed out, and a warning says why" (
  entries: List<Entry>,
  license: SmallLicense,
) {
  past = history_of(rows_of(entries), license)
  (logged, licensed) = (past.count_lockouts(), replay.from_scratch(past, past.license).lockouts)
  note = plain_lines(describe(past, none, none)).first_where(line => line.starts_with("The log"))
  expect (note is none) == (logged == licensed)
  if note is some(line) {
    expect line.words().filter_map(word => word.trim_chars(".").to_int()) == [logged, licensed]
    expect plain_lines(summary.describe("Acme", past)).any(warning => {
      warning.starts_with("Timeouts logged") or warning.starts_with("More readers")
    })
  }
}
