// The report of a firm: its summary, its replays, --details and --timeline.
import server/scenarios
import ../events { Kind }
import ../helpers { Person }
import ../main { exported, sample, with_headers }
import ../publisher { FewSeats, Move, Truth, serve, timeout_minutes }

test "a firm with no events is still reported" with scenarios {
  expect with_headers("Acme,1,30")
    .run().stdout
    .starts_with("Acme: 1 seat, 30m idle timeout, 0 readers\n")
}

test "the options choose what's replayed" with scenarios {
  lines = sample.printed("--add-seats 3 --timeout 25m")
  expect lines.has("More seats 5 30m 0 0 0 3")
  expect lines.has("Shorter timeout 2 25m 1 0 0 2")
  expect lines.has("Longer timeout 1 25m 1 1 0 1")
}

test "by default, a replay adds a tenth more seats or halves the timeout" with scenarios {
  lines = with_headers("Acme,41,15").printed()
  expect lines.has("More seats 46 15m 0 0 0 0")
  expect lines.has("Shorter timeout 41 7m 30s 0 0 0 0")
}

test "the options set what counts as a retry, and as idle" with scenarios {
  expect sample.printed("--retry-gap 29s").has("Lockouts 10 (from 10 refusals)")
  expect sample.printed("--idle-after 1h").has("Seat time active 1h 42m (100%)")
  expect sample.printed("--idle-after 20m --details")
    .has("2026-11-02T09:04:00Z ann 2026-11-02T09:34:00Z 10m 0")
}

test "a log that doesn't fit the license comes with warnings" with scenarios {
  log = """
    2026-01-05T09:00:00Z,Acme,ann,page
    2026-01-05T09:10:00Z,Acme,bob,sign_in
    2026-01-05T09:11:00Z,Acme,cy,sign_out
    2026-01-05T09:26:00Z,Acme,ann,timeout
    2026-01-05T09:41:00Z,Acme,bob,timeout
    """

  lines = with_headers("Acme,1,30", log).printed()
  expect lines.has("Sessions that begin with a page request: 1")
  expect lines.has("Sign-outs and timeouts with no session to end: 1")
  expect lines.has("Timeouts logged early or late: 2, by up to 4m")
  expect lines.has("More readers were signed in than there are seats, for 16m")
  expect lines.has("As licensed 1 30m 1 1 0 1")

  // The changes are weighed against that replay, and not against the log, which has no lockouts.
  expect lines.last() == "Adding seats leaves the fewest lockouts."
}

test "a reader refused just before a timeout is locked out in the replay too" with scenarios {
  log = """
    2026-01-05T09:00:00Z,Acme,ann,sign_in
    2026-01-05T09:30:00Z,Acme,bob,refusal
    2026-01-05T09:30:00Z,Acme,ann,timeout
    """

  lines = with_headers("Acme,1,30", log).printed()
  expect lines.has("Lockouts 1 (from 1 refusal)")
  expect lines.has("As licensed 1 30m 1 1 0 1")
  expect lines.last() == "Both changes reduce lockouts equally."
}

test "a lockout behind a late timeout isn't said to be no lockout" with scenarios {
  log = """
    2026-01-05T09:00:00Z,Acme,ann,sign_in
    2026-01-05T09:30:10Z,Acme,bob,refusal
    2026-01-05T09:30:30Z,Acme,ann,timeout
    """

  expect with_headers("Acme,1,30", log).printed().last_items(2) == [
    "The log didn't keep to the license, so it has 1 lockout where \"As licensed\" has 0.",
    "Keeping to the license leaves no lockouts.",
  ]
}

test "a lockout that only a replay has isn't passed off as a real one" with scenarios {
  log = """
    2026-01-05T09:00:00Z,Acme,ann,sign_in
    2026-01-05T09:29:59Z,Acme,ann,timeout
    2026-01-05T09:29:59Z,Acme,bob,sign_in
    """

  expect with_headers("Acme,1,30", log).printed().last_items(2) == [
    "The log didn't keep to the license, so it has 0 lockouts where \"As licensed\" has 1.",
    "Both changes reduce lockouts equally.",
  ]
}

test "--details lists the cases behind the totals" with scenarios {
  expect sample.printed("--details").filter(line => line.starts_with("2026")) == [
    "2026-11-02T09:20:00Z cy waited 14m 10s 10 1 0 1",
    "2026-11-02T09:04:00Z ann 2026-11-02T09:34:00Z 25m 1",
    "2026-11-02T14:00:00Z bob 0",
    "2026-11-02T10:05:00Z fay gave up 2 1 0 0",
    "2026-11-02T13:02:00Z fay 2026-11-02T13:22:00Z 15m 0",
  ]
}

test "--timeline lists each change in occupancy, and no handover" with scenarios {
  log = """
    2026-01-05T09:00:00Z,Acme,ann,sign_in
    2026-01-05T09:02:00Z,Acme,ann,sign_out
    2026-01-05T09:02:00Z,Acme,bob,sign_in
    2026-01-05T09:10:00Z,Acme,bob,page
    """

  lines = with_headers("Acme,1,30", log).printed("--timeline")
  expect lines.filter(line => line.starts_with("2026")) == [
    "2026-01-05T09:00:00Z 1 0 0",
    "2026-01-05T09:07:00Z 0 1 0",
    "2026-01-05T09:10:00Z 1 0 0",
    "2026-01-05T09:15:00Z 0 0 1",
    "2026-01-05T09:40:00Z 0 0 0",
  ]
}

pub table Stamp | text: Str {
  earliest      | "0000-01-01T00:00:00Z"
  nine          | "2026-01-05T09:00:00Z"
  just_after    | "2026-01-05T09:00:00.000001Z"
  gone_idle     | "2026-01-05T09:05:00Z"
  timed_out     | "2026-01-05T09:30:00Z"
  latest        | "9999-12-31T23:59:59Z"
}

test "any well-formed log gets a report, however little sense it makes" (
  rows: List<(Stamp, Person, Kind)>,
) with scenarios {
  log = rows
    .map(((stamp, person, kind)) => "{stamp.text},Acme,{person.name},{kind.name}\n")
    .join("")
  expect with_headers("Acme,1,30", log).printed("--details --timeline").has("Replay")
}

fn expect_truth(lines: [Text], seats: FewSeats, truth: Truth) {
  tries = truth.full_refusals.with_noun("refusal", "refusals")
  expect lines.has("Most seats held at once {truth.peak}")
  expect lines.has("Lockouts {truth.lockouts} (from {tries})")
  expect lines.has("where the reader gave up {truth.gave_up}")
  expect lines.has("Refusals while a seat was free {truth.free_refusals}")
  expect lines.has("Refusals of a reader who had a seat {truth.own_seat_refusals}")
  expect lines.has(
    "As licensed {seats} {timeout_minutes}m {truth.lockouts} {truth.gave_up} 0 {truth.peak}"
  )
  expect not lines.has("Check the log")
}

test "each firm's report prints what its server saw, though their readers share names" (
  first: (List<Move>, FewSeats),
  second: (List<Move>, FewSeats),
) with scenarios {
  (acme, acme_truth) = serve(first.0, first.1, logs_timeouts: true)
  (birch, birch_truth) = serve(second.0, second.1, logs_timeouts: false)
  licenses = "Birch,{second.1},{timeout_minutes}\nAcme,{first.1},{timeout_minutes}\n"
  lines = with_headers(licenses, exported("Birch", birch) + exported("Acme", acme)).printed()
  split = lines.find_where(line => line.starts_with("Birch:")) else panic("every firm is reported")
  expect_truth(lines[..split], first.1, acme_truth)
  expect_truth(lines[split..], second.1, birch_truth)
}
