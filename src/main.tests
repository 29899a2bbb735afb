// How a test runs the real main, on a simulated machine. The tests are in end_to_end/, by subject.
import server/scenarios { CommandResult, run_command, write_file }
import ./events { Instant }
import ./helpers { Person, firm_of, plain_lines }
import ./messy { Entry, FewMinutes, SmallLicense, rows_of }

pub const licenses_header = "firm,seats,timeout_minutes\n"
pub const log_header = "time,firm,reader,event\n"

// The whole of each file that the command is given.
pub type Files { licenses: List<u8>, log: List<u8> }

pub fn Files.new(licenses: [u8], log: [u8]) -> Files { Files { licenses, log } }

// Files that have these rows, below the usual headers.
pub fn with_headers(licenses: Str, log: Str = "") -> Files {
  Files(licenses_header + licenses, log_header + log)
}

pub const sample_licenses: Str = embed "../sample/licenses.csv"
pub const sample_log: Str = embed "../sample/log.csv"
pub const sample = Files(sample_licenses, sample_log)

// Where the command is told to find the log.
pub table LogSource | operand: Str  | is_piped: Bool {
  file              | "log.csv"     | false
  missing_file      | "missing.csv" | false
  standard_input    | ""            | true
  dash              | "-"           | true
}

// Each run has a new machine.
pub fn Files.run(self, options: Str = "", source: LogSource = :file) -> CommandResult {
  (saved, piped) = if source.is_piped { (@log[..0], @log[..]) } else { (@log[..], @log[..0]) }
  files = [("licenses.csv", @licenses[..]), ("log.csv", saved)]
  var ran = CommandResult {}
  scenarios.run(main, autostart: false, files: files, () => {
    ran = run_command("licenses.csv {source.operand} {options}", input: piped)
  })

  ran
}

// The lines of a run that has to succeed, without the spaces that align them.
pub fn Files.printed(self, options: Str = "") -> List<Text> {
  ran = @run(options)
  expect (ran.exit_code, ran.stderr) == (0, "")
  plain_lines(ran.stdout)
}

pub fn error_result(exit_code: u8, message: Str) -> CommandResult {
  CommandResult { exit_code, stderr: "turned-away: {message}\n" }
}

pub fn csv_result(rows: Str) -> CommandResult {
  columns = "firm,seats,timeout_minutes,visits,lockouts,free_seat_refusals,"
    + "new_seats,new_timeout_minutes,new_lockouts,new_cut_offs,check_log"
  CommandResult { stdout: "{columns}\n{rows}\n" }
}

// A firm's rows, newest first, except that those with the same time keep their order.
pub fn exported(name: Str, firm: Firm) -> Text {
  var rows = List<(Instant, Text)>()
  for reader, log in firm.readers {
    for event in log {
      rows.push((event.at, "{event.at.time},{name},{reader},{event.kind.name}\n"))
    }
  }

  rows.sorted_by(((at, _)) => (-at.time.seconds(), at.line)).map(row => row.1).join("")
}

// The files of one firm, called Acme.
pub fn files_of(firm: Firm) -> Files {
  license = "Acme,{firm.license.seats},{firm.license.timeout.seconds() / 60}"
  with_headers(license, exported("Acme", firm))
}

// With the option `added`, the report has these sections after each `previous` one, and is
// otherwise unchanged. An empty one stands for a firm that gets none.
pub fn Files.expect_added(self, options: Str, added: Str, previous: Str, additions: [Str]) {
  var sections = List<Text>(), count = 0
  for section in @run(options).stdout.trim_end().split_text("\n\n") {
    sections.push(section)
    if section.starts_with("  {previous}") {
      if not additions[count].is_empty() { sections.push(additions[count]) }
      count += 1
    }
  }

  expect count == additions.size
  expect @run("{options} {added}") == CommandResult { stdout: sections.join("\n\n") + "\n" }
}

// The words that follow a label in the report.
pub fn figures_after(lines: [Text], label: Str) -> List<Text> {
  line = lines.first_where(line => line.starts_with(label)) else panic("the report has that line")
  line.trim_prefix(label).words().map(word => "{word}")
}

fn with_tool(scene: fn()) {
  files = [
    ("licenses", sample_licenses),
    ("log", sample_log),
    ("acme", "firm,seats,timeout_minutes\nAcme,1,30\n"),
  ]

  scenarios.run(main, autostart: false, files: files.map(x => (x.0, x.1.bytes)), scene)
}

// The lines that a command prints, without the spaces that align them.
fn printed(arguments: Str, log: Str = "") -> List<Text> {
  ran = run_command(arguments, input: log)
  expect (ran.exit_code, ran.stderr) == (0, "")
  plain_lines(ran.stdout)
}

table Stamp  | text: Str {
  earliest   | "0000-01-01T00:00:00Z"
  nine       | "2026-01-05T09:00:00Z"
  just_after | "2026-01-05T09:00:00.000001Z"
  gone_idle  | "2026-01-05T09:05:00Z"
  timed_out  | "2026-01-05T09:30:00Z"
  latest     | "9999-12-31T23:59:59Z"
}

// With `added`, a command has these sections after each `previous` one, and is otherwise unchanged.
// An empty one stands for a firm that gets none.
fn expect_added(arguments: Str, added: Str, previous: Str, additions: [Str]) {
  var sections = List<Text>(), count = 0
  for section in run_command(arguments).stdout.trim_end().split_text("\n\n") {
    sections.push(section)
    if section.starts_with("  {previous}") {
      if not additions[count].is_empty() { sections.push(additions[count]) }
      count += 1
    }
  }

  expect count == additions.size
  expect run_command("{arguments} {added}")
    == CommandResult { stdout: sections.join("\n\n") + "\n" }
}

fn expect_months(
  licenses: Str,
  log: Str,
  tables: [Str],
  options: Str = "",
  previous: Str = "Replay",
) {
  with_tool(() => {
    write_file("firms", "firm,seats,timeout_minutes\n" + licenses)
    write_file("events", log_header + log)
    expect_added("firms events {options}", "--by-month", previous, tables)
  })
}

const acme_log = """
  2026-11-10T09:00:00Z,Acme,ann,sign_in
  2026-11-10T09:20:00Z,Acme,ann,sign_out
  2026-11-10T14:00:00Z,Acme,bob,refusal
  2027-01-12T10:00:00Z,Acme,ann,sign_in
  2027-01-12T10:02:00Z,Acme,bob,sign_in
  2027-01-12T10:05:00Z,Acme,cy,refusal
  2027-01-12T10:06:00Z,Acme,cy,refusal
  2027-01-12T10:07:00Z,Acme,dee,refusal
  2027-01-12T10:10:00Z,Acme,bob,sign_out
  2027-01-12T10:11:00Z,Acme,cy,sign_in
  2027-01-12T10:25:00Z,Acme,cy,sign_out
  """

const acme_months = """
    By month
      Month    Sessions  Lockouts  Gave up  Free-seat refusals  Peak
      2026-11         1         0        0                   1     1
      2026-12         0         0        0                   0     0
      2027-01         3         2        1                   0     2
  """

const birch_log = """
  2026-10-14T09:00:00Z,Birch,eve,sign_in
  2026-10-14T09:05:00Z,Birch,fay,refusal
  2026-10-14T09:12:00Z,Birch,fay,refusal
  2026-10-14T09:15:00Z,Birch,eve,sign_out
  2026-11-17T09:00:00Z,Birch,fay,sign_in
  2026-11-17T09:01:00Z,Birch,fay,refusal
  2026-11-17T09:10:00Z,Birch,fay,sign_out
  """

test "--by-month adds a row for each month, after Replay and any Renewal" with scenarios {
  (options, previous) =
    each(("", "Replay"), ("--target 0 --offer 15 --details --timeline", "Renewal"))
  expect_months("Acme,2,30", acme_log, [acme_months], options, previous)
}

test "each firm has its own months, and one with no events has none" with scenarios {
  birch_months = """
      By month
        Month    Sessions  Lockouts  Gave up  Free-seat refusals  Peak
        2026-10         1         1        1                   0     1
        2026-11         1         0        0                   0     1
    """

  log = "{birch_log}\n{acme_log}"
  expect_months("Cole,3,15\nBirch,1,20\nAcme,2,30", log, [acme_months, birch_months, ""])
}

test "--retry-gap applies to each month" with scenarios {
  expected = """
      By month
        Month    Sessions  Lockouts  Gave up  Free-seat refusals  Peak
        2026-10         1         2        2                   0     1
        2026-11         1         0        0                   0     1
    """

  expect_months("Birch,1,20", birch_log, [expected], "--retry-gap 300s")
}

test "months are in UTC, whatever zone a row was written in" with scenarios {
  log = """
    2026-12-01T08:00:00+11:00,Acme,ann,sign_in
    2026-12-01T08:10:00+11:00,Acme,ann,sign_out
    2026-12-31T21:00:00-08:00,Acme,bob,sign_in
    2026-12-31T21:10:00-08:00,Acme,bob,sign_out
    """

  expected = """
      By month
        Month    Sessions  Lockouts  Gave up  Free-seat refusals  Peak
        2026-11         1         0        0                   0     1
        2026-12         0         0        0                   0     0
        2027-01         1         0        0                   0     1
    """

  expect_months("Acme,2,30", log, [expected])
}

test "a month has the log's figures and not a replay's, even if it only has a stray row"
    with scenarios {
  log = """
    2026-09-15T12:00:00Z,Acme,ann,sign_out
    2026-10-15T12:00:00Z,Acme,ann,page
    2026-10-15T12:01:00Z,Acme,bob,sign_in
    2026-10-15T12:02:00Z,Acme,cy,sign_in
    2026-11-15T12:00:00Z,Acme,bob,refusal
    """

  expected = """
      By month
        Month    Sessions  Lockouts  Gave up  Free-seat refusals  Peak
        2026-09         0         0        0                   0     0
        2026-10         3         0        0                   0     3
        2026-11         0         0        0                   1     0
    """

  expect_months("Acme,2,30", log, [expected])
}

test "a month's large numbers have commas, and its year has four digits" with scenarios {
  (stamp, month) = each((Stamp.earliest, "0000-01"), (Stamp.latest, "9999-12"))
  log = "{stamp.text},Acme,ann,refusal\n".repeat(1000) + "{stamp.text},Acme,ann,sign_in"
  with_tool(() => {
    expect printed("acme --by-month", log_header + log).last_items(2)
      == ["Month Sessions Lockouts Gave up Free-seat refusals Peak", "{month} 1 0 0 1,000 1"]
  })
}

// The first figure on each of the report's lines that By month has a column for.
fn month_figures(lines: [Text]) -> Text {
  labels = [
    "Sessions",
    "Lockouts",
    "where the reader gave up",
    "Refusals while a seat was free",
    "Most seats held at once",
  ]

  labels.map(label => figures_after(lines, label)[0]).join(" ")
}

test "if nothing runs over a month's end, each row is the report of that month's part" (
  first: List<Entry>,
  second: List<Entry>,
  license: SmallLicense,
  gap: FewMinutes,
  has_lists: Bool,
) with scenarios {
  // Each reader signs out at the end, so that no timeout in March can end a session of January's.
  leaving = Person.all.map(person => Entry { pause: 0, person, kind: :sign_out })
  parts = [(0, first), (59, second)].map(((day, entries)) => {
    rows =
      rows_of(entries + leaving).map(((at, person, kind)) => (at + day * 24 * 60, person, kind))
    exported("Acme", firm_of(rows, license.license()))
  })

  command = "small --retry-gap {gap}m" + if has_lists { " --details --timeline" } else { "" }
  log = log_header + parts[1] + parts[0]
  with_tool(() => {
    write_file("small", "firm,seats,timeout_minutes\nAcme,{license.seats},{license.minutes}\n")
    lines = printed("{command} --by-month", log)
    at = lines.find("By month") else panic("the firm has events")
    expect lines[at + 2..at + 5] == [
      "1970-01 {month_figures(printed(command, log_header + parts[0]))}",
      "1970-02 0 0 0 0 0",
      "1970-03 {month_figures(printed(command, log_header + parts[1]))}",
    ]

    expect lines[..at - 1] + lines[at + 5..] == printed(command, log)
  })
}
