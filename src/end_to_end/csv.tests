// The CSV of renewals, which --csv prints in place of the report, and which has to agree with it.
import server/scenarios
import ../helpers { firm_of }
import ../main { csv_result, figures_after, files_of, sample, with_headers }
import ../messy { Entry, FewMinutes, SmallLicense, rows_of }
import ../publisher { FewSeats, Move, serve }
import ../terms { Limit }
import ./renewal { refused_with_room }

test "--csv prints a row for each firm in place of the report" with scenarios {
  (limits, abbott) = each(
    ("--target 0", "Abbott & Cole,2,30,4,1,1,3,30,0,0,yes"),
    ("--target 33.33% --cut-offs 25%", "Abbott & Cole,2,30,4,1,1,2,30,1,0,no"),
  )

  expect sample.run("{limits} --csv")
    == csv_result("{abbott}\n\"Birch, Dunn LLP\",1,20,3,1,0,2,20,0,0,no")
}

test "the CSV has firms with no visits, and marks those whose log needs checking" with scenarios {
  licenses = """
    Roomy,1000000000,90
    Quiet,3,30
    Late,1,30
    "The ""New"" Firm",2,15
    """

  log = """
    2026-11-02T09:00:00Z,Roomy,ann,sign_in
    2026-11-02T09:20:00Z,Roomy,bob,sign_in
    2026-11-02T09:25:00Z,Roomy,bob,sign_out
    2026-11-02T09:00:00Z,Quiet,dee,refusal
    2026-11-02T09:00:00Z,Late,ann,sign_in
    2026-11-02T09:31:00Z,Late,bob,refusal
    2026-11-02T09:32:00Z,Late,ann,timeout
    """

  rows = """
    Late,1,30,2,1,0,1,30,0,0,yes
    Quiet,3,30,0,0,1,,,,,no
    Roomy,1000000000,90,2,0,0,1,20,0,0,no
    "The ""New"" Firm",2,15,0,0,0,,,,,no
    """

  expect with_headers(licenses, log).run("--target 0 --csv") == csv_result(rows)
}

test "the CSV keeps a name as it is, and quotes it only if it has to" with scenarios {
  name = each("O'Neil; Park", "=Law", "007", "Åberg\tLaw", "\"Two\nlines\"", "\"Two\rlines\"")
  expect with_headers("{name},1,30").run("--target 0 --csv")
    == csv_result("{name},1,30,0,0,0,,,,,no")
}

test "the CSV marks a recommendation that leaves out more refusals than allowed" with scenarios {
  others = """
    2026-11-02T09:00:00Z,B,ann,sign_in
    2026-11-02T09:01:00Z,B,bob,refusal
    2026-11-02T09:04:00Z,B,ann,sign_out
    2026-11-02T09:01:00Z,C,bob,refusal
    2026-11-02T09:02:00Z,C,cy,refusal
    """

  files = with_headers("A,2,30\nB,2,30\nC,2,30", "{refused_with_room}\n{others}")
  expect files.run("--target 1 --csv")
    == csv_result("A,2,30,1,0,2,1,30,0,0,yes\nB,2,30,1,0,1,1,30,0,0,no\nC,2,30,0,0,2,,,,,no")
}

test "the report and the CSV both warn if a server's free-seat refusals exceed the target" (
  moves: List<Move>,
  seats: FewSeats,
  wanted: Limit,
  is_near: Bool,
) with scenarios {
  (firm, truth) = serve(moves, seats, logs_timeouts: true)
  files = files_of(firm)
  refused = truth.free_refusals
  visits = truth.sessions + truth.gave_up
  target: Limit = if is_near { :count(max(refused - each(0, 1), 0)) } else { wanted }
  is_warned = visits > 0 and refused > target.allowed(visits)
  noun = if refused == 1 { "refusal" } else { "refusals" }
  warning: Text = "Check the log: this leaves out {refused} {noun} while a seat was free."
  lines = files.printed("--target {target}")
  expect lines.filter(line => line.contains("Check the log"))
    == if is_warned { [warning] } else { [] }
  expect files.printed("--target {target} --csv")[1]
    .ends_with(if is_warned { ",yes" } else { ",no" })
}

// A row of Replay or Renewal ends with its seats, its timeout and four counts.
fn table_row(line: Str) -> List<Text>? {
  cells = line.words().list().last_items(6).map(word => "{word}")
  if cells.count(cell => cell.to_int() is not none) == 5 { cells } else { none }
}

type FewLockouts = Int where 0 <= it <= 2

test "a license has the same figures under Replay, under Renewal and in the CSV" (
  entries: List<Entry>,
  license: SmallLicense,
  target: FewLockouts,
  offered: FewMinutes,
) with scenarios {
  rows = rows_of([Entry { pause: 0, person: :ann, kind: :sign_in }] + entries)
  files = files_of(firm_of(rows, license.license()))
  options = "--target {target} --cut-offs 50% --offer {offered} --retry-gap 2m"
  lines = files.printed("{options} --timeout {offered}m")
  shown = lines.filter_map(line => table_row(line))
  expect shown.size == if offered < license.minutes { 5 } else { 4 }
  for row in shown {
    expect shown.all(other => other[..2] != row[..2] or other == row)
  }

  best = figures_after(lines, "Recommended")
  logged = ["Visits:", "Lockouts", "Refusals while a seat was free"].map(
    label => "{figures_after(lines, label)[0].trim_suffix(".")}"
  )
  check_log = if lines.any(line => line.starts_with("Check the log")) { "yes" } else { "no" }
  expect files.run("{options} --csv") == csv_result(
    "Acme,{license.seats},{license.minutes},{logged.join(",")},"
      + "{best[0]},{best[1].trim_suffix("m")},{best[2]},{best[4]},{check_log}"
  )
}

test "the median of two sessions is the longer, which can add a seat" with scenarios {
  log = """
    2026-11-02T09:00:00Z,A,ann,sign_in
    2026-11-02T09:01:00Z,A,bob,refusal
    2026-11-02T09:02:00Z,A,ann,sign_out
    2026-11-02T09:20:00Z,A,cy,sign_in
    2026-11-02T09:21:00Z,A,dee,refusal
    2026-11-02T09:48:00Z,A,cy,sign_out
    """

  expect with_headers("A,1,30", log).run("--target 0 --offer 30 --csv")
    == csv_result("A,1,30,4,2,0,3,30,0,0,no")
}

test "coming back only to sign out isn't a cut-off" with scenarios {
  log = """
    2026-11-02T09:00:00Z,A,ann,sign_in
    2026-11-02T09:10:00Z,A,bob,refusal
    2026-11-02T09:25:00Z,A,ann,sign_out
    """

  expect with_headers("A,1,30", log).run("--target 0 --cut-offs 0 --csv")
    == csv_result("A,1,30,2,1,0,1,10,0,0,no")
}
