// turned-away LICENSES [LOG]
import cli
import io
import system
import time { YearMonth }
import ./events { Period }
import ./firms { Firm, Seats }
import ./history { History, Thresholds }
import ./input
import ./months
import ./output/detail_sections
import ./output/month_section
import ./output/renewal_csv
import ./output/renewal_section
import ./output/replay_section
import ./output/summary
import ./terms { Limit, Offer, Terms }

// Rebuilds each firm's use of its license, and compares more seats with a shorter idle timeout.
data Options {
  licenses: cli.File,       // CSV with the columns firm, seats and timeout_minutes
  log: cli.FileOrDash?,     // CSV with the columns time, firm, reader and event, or standard input
  add_seats: Seats?,        // replay with this many more seats (a tenth more by default)
  timeout: Period?,         // replay with this idle timeout (half the firm's by default)
  retry_gap: Period = 10m,  // a refusal this soon after the last is a retry
  idle_after: Period = 5m,  // a seat is idle after this long without a request
  by_month: Bool,           // show the log's figures for each calendar month
  details: Bool,            // list each lockout, abandoned session and other refusal
  timeline: Bool,           // list each change in occupancy
  target: Limit?,           // recommend a license with at most this many lockouts, as in 5 or 0.5%
  cut_offs: Limit?,         // the most cut-offs for a shorter timeout to qualify (10% by default)
  offer: Offer?,            // the timeouts on offer (60,45,30,20,15,10,5 by default)
  csv: Bool,                // print one row for each firm's renewal, in place of the report
}
  where not (csv and by_month), "--csv can't be used with --by-month",
    target is not none or cut_offs is none, "--cut-offs needs --target",
    target is not none or offer is none, "--offer needs --target",
    target is not none or not csv, "--csv needs --target",
    not (csv and details), "--csv can't be used with --details",
    not (csv and timeline), "--csv can't be used with --timeline",
    not csv or add_seats is none, "--csv can't be used with --add-seats",
    not csv or timeout is none, "--csv can't be used with --timeout"

Options is cli.Cli {
  licenses as "LICENSES",
  log as "LOG",
  target as "--target LIMIT",
  cut_offs as "--cut-offs LIMIT",
  offer as "--offer MINUTES"
}

// There are none unless a recommendation was asked for.
fn Options.renewal_terms(self) -> Terms? {
  usual = Terms { lockouts: try @target }
  Terms { ..usual, cut_offs: @cut_offs else usual.cut_offs, offer: @offer else usual.offer }
}

fn Options.thresholds(self) -> Thresholds {
  Thresholds { retry_gap: @retry_gap, idle_after: @idle_after }
}

fn firm_report(name: Str, take firm: Firm, options: Options) -> Text {
  covered: List<YearMonth> = if options.by_month { months.covered(firm) } else { [] }
  past = History(firm, options.thresholds())
  var text = summary.describe(name, past)
  text += replay_section.describe(past, options.add_seats, options.timeout)
  if options.renewal_terms() is some(wanted) { text += renewal_section.describe(past, wanted) }
  if options.by_month { text += month_section.describe(past, covered) }
  if options.details { text += detail_sections.cases(past, options.idle_after) }
  if options.timeline { text += detail_sections.timeline(past) }
  text
}

// Prints the firms in the order of their names, and frees each one's log as it goes.
fn print_firms(
  take licensed: Map<Text, Firm>,
  heading: Str,
  separator: Str,
  describe: fn(Str, take Firm) -> Text,
) {
  io.with_stdout(add => {
    add(heading)
    for i, name in licensed.keys().sorted() {
      firm = licensed.swap_remove(name) else panic("the name is one of the keys")
      if i > 0 { add(separator) }
      add(describe(name, firm))
    }
  })
}

fn report_invalid(file: Str, problem: input.Invalid) -> u8 {
  io.report(1, "turned-away: {system.unquoted_line("{file}: {problem.message}")}")
}

fn run(options: Options) -> u8 {
  var licensed = input.read_licenses(io.reader(options.licenses.path())) catch input.Invalid(e) {
    return report_invalid(options.licenses.text(), e)
  }

  log = options.log?.file()
  input.read_log(io.reader_or_stdin(log?.path()), edit licensed) catch input.Invalid(e) {
    return report_invalid(log?.text() else "standard input", e)
  }

  if options.csv and options.renewal_terms() is some(wanted) {
    print_firms(licensed, heading: renewal_csv.header, separator: "", (name, take firm) => {
      renewal_csv.row(name, History(firm, options.thresholds()), wanted)
    })
  } else {
    print_firms(licensed, heading: "", separator: "\n", (name, take firm) => {
      firm_report(name, firm, options)
    })
  }

  0
}

fn main() -> u8 {
  options = cli.read<Options>("turned-away") catch e { return cli.report(e) }
  run(options) catch e { io.report(2, "turned-away: {e}") }
}
