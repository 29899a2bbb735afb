// Whole reports, down to their spaces, of logs that reach the rarer lines.
import server/scenarios { CommandResult }
import ../main { with_headers }

test "a report with every warning, and a longer timeout" with scenarios {
  log = """
    2026-11-02T09:00:00Z,A,ann,page
    2026-11-02T09:10:00Z,A,bob,sign_in
    2026-11-02T09:12:00Z,A,cy,sign_out
    2026-11-02T09:20:00Z,A,ann,timeout
    2026-11-02T09:25:00Z,A,bob,sign_out
    """

  expected = """
    A: 1 seat, 30m idle timeout, 3 readers

      Occupancy
        Sessions                   2 (1 abandoned)
        Most seats held at once    2
        Most seats active at once  1
        Time with no seat free     25m
        Seat time active           10m (29%)
        Seat time idle, paused     10m (29%)
        Seat time idle, abandoned  15m (43%)

      Refusals
        Lockouts                             0 (from 0 refusals)
          where the reader gave up           0
          begun while a seat was abandoned   0
        Readers locked out                   0
        Refusals while a seat was free       0
        Refusals of a reader who had a seat  0

      Check the log
        Sessions that begin with a page request: 1
        Sign-outs and timeouts with no session to end: 1
        Timeouts logged early or late: 1, by up to 10m
        More readers were signed in than there are seats, for 10m

      Replay
                        Seats  Timeout  Lockouts  Gave up  Cut off  Peak
        As licensed         1      30m         1        1        0     1
        More seats          2      30m         0        0        0     2
        Longer timeout      1      45m         1        1        0     1
        The log didn't keep to the license, so it has 0 lockouts where "As licensed" has 1.
        Adding seats leaves the fewest lockouts.
    """

  expect with_headers("A,1,30", log).run("--timeout 45m", :standard_input)
    == CommandResult { stdout: "{expected}\n" }
}

test "a report with a refusal of a reader who had a seat, its details and its timeline"
    with scenarios {
  log = """
    2026-11-02T09:00:00Z,A,ann,sign_in
    2026-11-02T09:10:00Z,A,ann,refusal
    2026-11-02T09:12:00Z,A,ann,page
    2026-11-02T09:20:00Z,A,bob,refusal
    """

  expected = """
    A: 1 seat, 30m idle timeout, 2 readers

      Occupancy
        Sessions                   1 (1 abandoned)
        Most seats held at once    1
        Most seats active at once  1
        Time with no seat free     42m
        Seat time active           4m (10%)
        Seat time idle, paused     10m (24%)
        Seat time idle, abandoned  28m (67%)

      Refusals
        Lockouts                             1 (from 1 refusal)
          where the reader gave up           1
          begun while a seat was abandoned   1
        Readers locked out                   1
        Refusals while a seat was free       0
        Refusals of a reader who had a seat  1

      Replay
                         Seats  Timeout  Lockouts  Gave up  Cut off  Peak
        As licensed          1      30m         1        1        0     1
        More seats           2      30m         0        0        0     2
        Shorter timeout      1      15m         1        1        0     1
        Adding seats leaves the fewest lockouts.

      Lockouts, with the seats held at the first try
        First try             Reader  Outcome  Tries  Active  Paused  Abandoned
        2026-11-02T09:20:00Z  bob     gave up      1       0       0          1

      Abandoned sessions
        Last request          Reader  Timed out             Idle  Lockouts begun
        2026-11-02T09:12:00Z  ann     2026-11-02T09:42:00Z   28m               1

      Refusals of a reader who had a seat
        Time                  Reader  Seats held
        2026-11-02T09:10:00Z  ann              1

      Timeline
        From                  Active  Paused  Abandoned
        2026-11-02T09:00:00Z       1       0          0
        2026-11-02T09:02:00Z       0       1          0
        2026-11-02T09:12:00Z       1       0          0
        2026-11-02T09:14:00Z       0       0          1
        2026-11-02T09:42:00Z       0       0          0
    """

  expect with_headers("A,1,30", log).run("--idle-after 2m --details --timeline")
    == CommandResult { stdout: "{expected}\n" }
}

test "a report with a late timeout, and the same timeout replayed" with scenarios {
  log = """
    2026-11-02T09:00:00Z,A,ann,sign_in
    2026-11-02T09:35:00Z,A,bob,refusal
    2026-11-02T09:40:00Z,A,ann,timeout
    """

  expected = """
    A: 1 seat, 30m idle timeout, 2 readers

      Occupancy
        Sessions                   1 (1 abandoned)
        Most seats held at once    1
        Most seats active at once  1
        Time with no seat free     40m
        Seat time active           5m (13%)
        Seat time idle, paused     0m (0%)
        Seat time idle, abandoned  35m (88%)

      Refusals
        Lockouts                             1 (from 1 refusal)
          where the reader gave up           1
          begun while a seat was abandoned   1
        Readers locked out                   1
        Refusals while a seat was free       0
        Refusals of a reader who had a seat  0

      Check the log
        Timeouts logged early or late: 1, by up to 10m

      Replay
                      Seats  Timeout  Lockouts  Gave up  Cut off  Peak
        As licensed       1      30m         0        0        0     1
        More seats        2      30m         0        0        0     1
        Same timeout      1      30m         0        0        0     1
        The log didn't keep to the license, so it has 1 lockout where "As licensed" has 0.
        Keeping to the license leaves no lockouts.
    """

  expect with_headers("A,1,30", log).run("--timeout 30m")
    == CommandResult { stdout: "{expected}\n" }
}
