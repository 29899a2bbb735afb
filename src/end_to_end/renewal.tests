// The Renewal section, which --target adds to the report.
import server/scenarios
import ../main { Files, sample, with_headers }

fn expect_renewals(files: Files, added: Str, renewals: [Str], others: Str = "") {
  files.expect_added(others, added, "Replay", renewals)
}

test "--target adds a Renewal section, with each shorter timeout on offer once" with scenarios {
  renewals: List<Str> = [
    """
        Renewal
          Visits: 4. Lockouts allowed: 0. Cut-offs allowed: 1.
                            Seats  Timeout  Lockouts  Gave up  Cut off  Peak
          Meets the target      3      30m         0        0        0     3
          Recommended           2      15m         0        0        1     2
          Too many cut off      2       5m         0        0        4     2
          Renew at 2 seats (now 2), 15m idle timeout (now 30m).
          Check the log: this leaves out 1 refusal while a seat was free.
      """,
    """
        Renewal
          Visits: 3. Lockouts allowed: 0. Cut-offs allowed: 1.
                            Seats  Timeout  Lockouts  Gave up  Cut off  Peak
          Recommended           2      20m         0        0        0     2
          Meets the target      2      15m         0        0        0     2
          Meets the target      2       5m         0        0        0     2
          Renew at 2 seats (now 1), 20m idle timeout (now 20m).
      """,
  ]

  expect_renewals(sample, "--target 0 --cut-offs 1 --offer 5,15,45,15", renewals)
}

test "one seat isn't recommended if it meets the target and two don't" with scenarios {
  log = """
    2026-11-02T09:00:00Z,Marsh,ann,sign_in
    2026-11-02T09:01:00Z,Marsh,bob,sign_in
    2026-11-02T09:02:00Z,Marsh,cy,refusal
    2026-11-02T09:03:00Z,Marsh,bob,sign_out
    2026-11-02T09:04:00Z,Marsh,cy,sign_in
    2026-11-02T09:05:00Z,Marsh,bob,refusal
    2026-11-02T09:06:00Z,Marsh,cy,sign_out
    2026-11-02T09:07:00Z,Marsh,bob,sign_in
    2026-11-02T09:08:00Z,Marsh,cy,refusal
    2026-11-02T09:09:00Z,Marsh,bob,sign_out
    2026-11-02T09:20:00Z,Marsh,ann,sign_out
    """

  renewal = """
      Renewal
        Visits: 5. Lockouts allowed: 2. Cut-offs allowed: 0.
                     Seats  Timeout  Lockouts  Gave up  Cut off  Peak
        Recommended      3      30m         0        0        0     3
        Renew at 3 seats (now 2), 30m idle timeout (now 30m).
    """

  expect_renewals(with_headers("Marsh,2,30", log), "--target 2 --offer 30", [renewal])
}

test "a firm may have too many seats, or no visits, whatever else is replayed" with scenarios {
  log = """
    2026-11-02T09:00:00Z,Roomy,ann,sign_in
    2026-11-02T09:20:00Z,Roomy,bob,sign_in
    2026-11-02T09:25:00Z,Roomy,bob,sign_out
    2026-11-02T09:00:00Z,Quiet,dee,refusal
    """

  renewals: List<Str> = [
    """
        Renewal
          No visits were logged, so there's nothing to recommend.
      """,
    """
        Renewal
          Visits: 2. Lockouts allowed: 0. Cut-offs allowed: 0.
                            Seats  Timeout  Lockouts  Gave up  Cut off  Peak
          Meets the target      2   1h 30m         0        0        0     2
          Meets the target      2       1h         0        0        0     2
          Meets the target      2      45m         0        0        0     2
          Meets the target      2      30m         0        0        0     2
          Recommended           1      20m         0        0        0     1
          Meets the target      1      15m         0        0        0     1
          Meets the target      1      10m         0        0        0     1
          Meets the target      1       5m         0        0        0     1
          Renew at 1 seat (now 10), 20m idle timeout (now 1h 30m).
      """,
  ]

  others = each("", "--add-seats 2 --timeout 7m --details", "--timeline")
  expect_renewals(with_headers("Roomy,10,90\nQuiet,3,30", log), "--target 0%", renewals, others)
}

test "by default, the cut-offs allowed are a tenth of the visits" with scenarios {
  (visits, allowed) = each((99, 9), (100, 10))
  session = "2026-01-05T09:00:00Z,Acme,ann,sign_in\n2026-01-05T09:00:00Z,Acme,ann,sign_out\n"
  expect with_headers("Acme,1,30", session.repeat(visits))
    .printed("--target 3")
    .has("Visits: {visits}. Lockouts allowed: 3. Cut-offs allowed: {allowed}.")
}

test "--retry-gap applies to a renewal" with scenarios {
  expect sample.printed("--target 1").has("Recommended 1 20m 1 1 0 1")
  lines = sample.printed("--target 1 --retry-gap 59s")
  expect lines.last() == "Renew at 2 seats (now 1), 20m idle timeout (now 20m)."
}

test "a renewal's large numbers have commas, like the rest of the report" with scenarios {
  files = with_headers("Acme,1000000000,1000000000", "2026-01-05T09:00:00Z,Acme,ann,sign_in")
  lines = files.printed("--target 1000000000 --cut-offs 1000 --offer 999999999")
  expect lines.has("Visits: 1. Lockouts allowed: 1,000,000,000. Cut-offs allowed: 1,000.")
  expect lines.last()
    == "Renew at 1 seat (now 1,000,000,000), 16666666h 40m idle timeout (now 16666666h 40m)."
}

pub const refused_with_room = """
  2026-11-02T09:00:00Z,A,ann,sign_in
  2026-11-02T09:01:00Z,A,bob,refusal
  2026-11-02T09:02:00Z,A,cy,refusal
  2026-11-02T09:04:00Z,A,ann,sign_out
  """

test "a renewal says that it leaves out refusals while a seat was free" with scenarios {
  renewal = """
      Renewal
        Visits: 1. Lockouts allowed: 0. Cut-offs allowed: 0.
                          Seats  Timeout  Lockouts  Gave up  Cut off  Peak
        Recommended           1      30m         0        0        0     1
        Meets the target      1      15m         0        0        0     1
        Renew at 1 seat (now 2), 30m idle timeout (now 30m).
        Check the log: this leaves out 2 refusals while a seat was free.
    """

  expect_renewals(with_headers("A,2,30", refused_with_room), "--target 0 --offer 15", [renewal])
  expect with_headers("A,2,30", "{refused_with_room}\n".repeat(500)).printed("--target 0").last()
    == "Check the log: this leaves out 1,000 refusals while a seat was free."
}
