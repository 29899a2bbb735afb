// How a test runs the real main, on a simulated machine. The tests are in end_to_end/, by subject.
import server/scenarios { CommandResult, run_command }
import ./events { Instant }
import ./helpers { plain_lines }

pub const licenses_header = "firm,seats,timeout_minutes\n"
pub const log_header = "time,firm,reader,event\n"

// The whole of each file that the command is given.
pub type Files { licenses: List<u8>, log: List<u8> }

pub fn Files.new(licenses: [u8], log: [u8]) -> Files { Files { licenses, log } }

// Files that have these rows, below the usual headers.
pub fn with_headers(licenses: Str, log: Str = "") -> Files {
  Files(licenses_header + licenses, log_header + log)
}

pub const sample_licenses: Str = embed "../sample/licenses.csv"
pub const sample_log: Str = embed "../sample/log.csv"
pub const sample = Files(sample_licenses, sample_log)

// Where the command is told to find the log.
pub table LogSource | operand: Str  | is_piped: Bool {
  file              | "log.csv"     | false
  missing_file      | "missing.csv" | false
  standard_input    | ""            | true
  dash              | "-"           | true
}

// Each run has a new machine.
pub fn Files.run(self, options: Str = "", source: LogSource = :file) -> CommandResult {
  (saved, piped) = if source.is_piped { (@log[..0], @log[..]) } else { (@log[..], @log[..0]) }
  files = [("licenses.csv", @licenses[..]), ("log.csv", saved)]
  var ran = CommandResult {}
  scenarios.run(main, autostart: false, files: files, () => {
    ran = run_command("licenses.csv {source.operand} {options}", input: piped)
  })

  ran
}

// The lines of a run that has to succeed, without the spaces that align them.
pub fn Files.printed(self, options: Str = "") -> List<Text> {
  ran = @run(options)
  expect (ran.exit_code, ran.stderr) == (0, "")
  plain_lines(ran.stdout)
}

pub fn error_result(exit_code: u8, message: Str) -> CommandResult {
  CommandResult { exit_code, stderr: "turned-away: {message}\n" }
}

pub fn csv_result(rows: Str) -> CommandResult {
  columns = "firm,seats,timeout_minutes,visits,lockouts,free_seat_refusals,"
    + "new_seats,new_timeout_minutes,new_lockouts,new_cut_offs,check_log"
  CommandResult { stdout: "{columns}\n{rows}\n" }
}

// A firm's rows, newest first, except that those with the same time keep their order.
pub fn exported(name: Str, firm: Firm) -> Text {
  var rows = List<(Instant, Text)>()
  for reader, log in firm.readers {
    for event in log {
      rows.push((event.at, "{event.at.time},{name},{reader},{event.kind.name}\n"))
    }
  }

  rows.sorted_by(((at, _)) => (-at.time.seconds(), at.line)).map(row => row.1).join("")
}

// The files of one firm, called Acme.
pub fn files_of(firm: Firm) -> Files {
  license = "Acme,{firm.license.seats},{firm.license.timeout.seconds() / 60}"
  with_headers(license, exported("Acme", firm))
}

// With the option `added`, the report has these sections after each `previous` one, and is
// otherwise unchanged. An empty one stands for a firm that gets none.
pub fn Files.expect_added(self, options: Str, added: Str, previous: Str, additions: [Str]) {
  var sections = List<Text>(), count = 0
  for section in @run(options).stdout.trim_end().split_text("\n\n") {
    sections.push(section)
    if section.starts_with("  {previous}") {
      if not additions[count].is_empty() { sections.push(additions[count]) }
      count += 1
    }
  }

  expect count == additions.size
  expect @run("{options} {added}") == CommandResult { stdout: sections.join("\n\n") + "\n" }
}

// The words that follow a label in the report.
pub fn figures_after(lines: [Text], label: Str) -> List<Text> {
  line = lines.first_where(line => line.starts_with(label)) else panic("the report has that line")
  line.trim_prefix(label).words().map(word => "{word}")
}
