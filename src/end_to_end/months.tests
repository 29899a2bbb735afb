// The By month section, which --by-month adds to the report.
import server/scenarios
import ../helpers { Person, firm_of }
import ../main { Files, exported, figures_after, with_headers }
import ../messy { Entry, FewMinutes, SmallLicense, rows_of }
import ./report { Stamp }

fn expect_months(files: Files, tables: [Str], options: Str = "", previous: Str = "Replay") {
  files.expect_added(options, "--by-month", previous, tables)
}

const acme_log = """
  2026-11-10T09:00:00Z,Acme,ann,sign_in
  2026-11-10T09:20:00Z,Acme,ann,sign_out
  2026-11-10T14:00:00Z,Acme,bob,refusal
  2027-01-12T10:00:00Z,Acme,ann,sign_in
  2027-01-12T10:02:00Z,Acme,bob,sign_in
  2027-01-12T10:05:00Z,Acme,cy,refusal
  2027-01-12T10:06:00Z,Acme,cy,refusal
  2027-01-12T10:07:00Z,Acme,dee,refusal
  2027-01-12T10:10:00Z,Acme,bob,sign_out
  2027-01-12T10:11:00Z,Acme,cy,sign_in
  2027-01-12T10:25:00Z,Acme,cy,sign_out
  """

const acme_months = """
    By month
      Month    Sessions  Lockouts  Gave up  Free-seat refusals  Peak
      2026-11         1         0        0                   1     1
      2026-12         0         0        0                   0     0
      2027-01         3         2        1                   0     2
  """

const birch_log = """
  2026-10-14T09:00:00Z,Birch,eve,sign_in
  2026-10-14T09:05:00Z,Birch,fay,refusal
  2026-10-14T09:12:00Z,Birch,fay,refusal
  2026-10-14T09:15:00Z,Birch,eve,sign_out
  2026-11-17T09:00:00Z,Birch,fay,sign_in
  2026-11-17T09:01:00Z,Birch,fay,refusal
  2026-11-17T09:10:00Z,Birch,fay,sign_out
  """

test "--by-month adds a row for each month, after Replay and any Renewal" with scenarios {
  (options, previous) =
    each(("", "Replay"), ("--target 0 --offer 15 --details --timeline", "Renewal"))
  expect_months(with_headers("Acme,2,30", acme_log), [acme_months], options, previous)
}

test "each firm has its own months, and one with no events has none" with scenarios {
  birch_months = """
      By month
        Month    Sessions  Lockouts  Gave up  Free-seat refusals  Peak
        2026-10         1         1        1                   0     1
        2026-11         1         0        0                   0     1
    """

  log = "{birch_log}\n{acme_log}"
  expect_months(with_headers("Cole,3,15\nBirch,1,20\nAcme,2,30", log), [
    acme_months,
    birch_months,
    "",
  ])
}

test "--retry-gap applies to each month" with scenarios {
  expected = """
      By month
        Month    Sessions  Lockouts  Gave up  Free-seat refusals  Peak
        2026-10         1         2        2                   0     1
        2026-11         1         0        0                   0     1
    """

  expect_months(with_headers("Birch,1,20", birch_log), [expected], "--retry-gap 300s")
}

test "months are in UTC, whatever zone a row was written in" with scenarios {
  log = """
    2026-12-01T08:00:00+11:00,Acme,ann,sign_in
    2026-12-01T08:10:00+11:00,Acme,ann,sign_out
    2026-12-31T21:00:00-08:00,Acme,bob,sign_in
    2026-12-31T21:10:00-08:00,Acme,bob,sign_out
    """

  expected = """
      By month
        Month    Sessions  Lockouts  Gave up  Free-seat refusals  Peak
        2026-11         1         0        0                   0     1
        2026-12         0         0        0                   0     0
        2027-01         1         0        0                   0     1
    """

  expect_months(with_headers("Acme,2,30", log), [expected])
}

test "a month has the log's figures and not a replay's, even if it only has a stray row"
    with scenarios {
  log = """
    2026-09-15T12:00:00Z,Acme,ann,sign_out
    2026-10-15T12:00:00Z,Acme,ann,page
    2026-10-15T12:01:00Z,Acme,bob,sign_in
    2026-10-15T12:02:00Z,Acme,cy,sign_in
    2026-11-15T12:00:00Z,Acme,bob,refusal
    """

  expected = """
      By month
        Month    Sessions  Lockouts  Gave up  Free-seat refusals  Peak
        2026-09         0         0        0                   0     0
        2026-10         3         0        0                   0     3
        2026-11         0         0        0                   1     0
    """

  expect_months(with_headers("Acme,2,30", log), [expected])
}

test "a month's large numbers have commas, and its year has four digits" with scenarios {
  (stamp, month) = each((Stamp.earliest, "0000-01"), (Stamp.latest, "9999-12"))
  log = "{stamp.text},Acme,ann,refusal\n".repeat(1000) + "{stamp.text},Acme,ann,sign_in"
  expect with_headers("Acme,1,30", log).printed("--by-month").last_items(2)
    == ["Month Sessions Lockouts Gave up Free-seat refusals Peak", "{month} 1 0 0 1,000 1"]
}

// The first figure on each of the report's lines that By month has a column for.
fn month_figures(lines: [Text]) -> Text {
  labels = [
    "Sessions",
    "Lockouts",
    "where the reader gave up",
    "Refusals while a seat was free",
    "Most seats held at once",
  ]

  labels.map(label => figures_after(lines, label)[0]).join(" ")
}

test "if nothing runs over a month's end, each row is the report of that month's part" (
  first: List<Entry>,
  second: List<Entry>,
  license: SmallLicense,
  gap: FewMinutes,
  has_lists: Bool,
) with scenarios {
  // Each reader signs out at the end, so that no timeout in March can end a session of January's.
  leaving = Person.all.map(person => Entry { pause: 0, person, kind: :sign_out })
  parts = [(0, first), (59, second)].map(((day, entries)) => {
    rows =
      rows_of(entries + leaving).map(((at, person, kind)) => (at + day * 24 * 60, person, kind))
    exported("Acme", firm_of(rows, license.license()))
  })

  licenses = "Acme,{license.seats},{license.minutes}"
  options = "--retry-gap {gap}m" + if has_lists { " --details --timeline" } else { "" }
  whole = with_headers(licenses, parts[1] + parts[0])
  lines = whole.printed("{options} --by-month")
  at = lines.find("By month") else panic("the firm has events")
  expect lines[at + 2..at + 5] == [
    "1970-01 {month_figures(with_headers(licenses, parts[0]).printed(options))}",
    "1970-02 0 0 0 0 0",
    "1970-03 {month_figures(with_headers(licenses, parts[1]).printed(options))}",
  ]

  expect lines[..at - 1] + lines[at + 5..] == whole.printed(options)
}
