// The files that the command accepts, and what it makes of them.
import server/scenarios { CommandResult }
import ../helpers { firm_of }
import ../main {
  Files, csv_result, exported, licenses_header, log_header, sample_licenses, sample_log,
  with_headers,
}
import ../messy { Entry, SmallLicense, rows_of }

const sample_report: Str = embed "../../sample/report.txt"

pub const one_license = licenses_header + "A,1,30\n"

pub const one_lockout = """
  time,firm,reader,event
  2026-11-02T09:00:00Z,A,ann,sign_in
  2026-11-02T09:01:00Z,A,bob,refusal
  2026-11-02T09:04:00Z,A,ann,sign_out
  """

// The files have to be read as if they were `one_license` and `one_lockout`.
fn expect_one_lockout(files: Files) {
  expect files.run("--target 0 --csv") == csv_result("A,1,30,2,1,0,2,30,0,0,no")
}

test "the sample gives its report, from a file or standard input" with scenarios {
  expected = CommandResult { stdout: sample_report }
  from_windows = "\u{feff}" + sample_log.replace("\n", "\r\n")
  expect Files(sample_licenses, sample_log).run() == expected
  expect Files(sample_licenses, sample_log).run(source: :standard_input) == expected
  expect Files(sample_licenses, from_windows).run(source: :dash) == expected
}

test "the log needn't be in order" with scenarios {
  backward = log_header + sample_log.lines()[1..].reversed().join("\n")
  expect Files(sample_licenses, backward).run() == CommandResult { stdout: sample_report }
}

test "columns are found by name, and times may have any offset" with scenarios {
  log = """
    event,note,reader,firm,time
    sign_in,x, ann ,A,2026-01-05T09:00:00Z
    ,,,,
    sign_out,y,ann,A,2026-01-05T10:02:00+01:00
    """

  expect Files(one_license, log).run().stdout.contains("Seat time active           2m (100%)\n")
}

test "a header or a blank row may have spaces after its commas, like any other row" with scenarios {
  log = each(
    "time, firm, reader, event\n2026-01-05T09:00:00Z, A, ann, sign_in\n",
    log_header + ", , ,\n2026-01-05T09:00:00Z, A, ann, sign_in\n",
  )

  expect Files(one_license, log).printed().has("Sessions 1 (1 abandoned)")
}

test "unused columns may have the same name" with scenarios {
  licenses = each(
    "firm,note,seats,timeout_minutes,note\nA,x,1,30,y\n",
    "firm,seats,timeout_minutes,note,note\nA,1,30,x,y\n",
  )

  log = """
    time,firm,reader,event, ,\u{20}
    2026-11-02T09:00:00Z,A,ann,sign_in,,
    2026-11-02T09:01:00Z,A,bob,refusal,,
    2026-11-02T09:04:00Z,A,ann,sign_out,,
    """

  expect_one_lockout(Files(licenses, log))
}

test "a blank row is skipped, wherever it is and however many cells it has" with scenarios {
  log = " \n , ,,\n" + one_lockout.replace("event\n", "event\n,\n") + "\n  \n,,,,,,\n"
  expect_one_lockout(Files(",,\n{one_license} \n", log))
}

test "a row is blank if its quotes hold nothing but spaces and line breaks" with scenarios {
  expect_one_lockout(Files(one_license + "\" \",,\"\n\"\n", one_lockout))
}

table Padding | text: Str {
  bare        | ""
  space       | " "
  tab         | "\t"
}

// Puts the paddings around the cells in turn, starting again when they run out.
fn padded(file: Str, paddings: [(Padding, Padding)]) -> Text {
  var text = "", count = 0
  for line in file.lines() {
    var cells = List<Text>()
    for cell in line.split(',') {
      (before, after) = paddings[count % paddings.size]
      cells.push("{before.text}{cell}{after.text}")
      count += 1
    }

    text.add(cells.join(",") + "\n")
  }

  text
}

type Paddings = List<(Padding, Padding)> where it.size > 0

test "spaces around any cell of either file make no difference" (
  paddings: Paddings,
  has_events: Bool,
) with scenarios {
  licenses = licenses_header + ",,\nAbbott & Cole,2,30\n"
  rows = sample_log.lines().filter(line => has_events and line.contains("Abbott"))
  log = log_header + ",,,\n" + rows.join("\n")
  expect Files(padded(licenses, paddings), padded(log, paddings)).printed("--details")
    == Files(licenses, log).printed("--details")
}

// Some of these are nearly a needed column's name, and one has blank rows inside its quotes.
table Unused | text: Str {
  empty      | ""
  space      | " "
  note       | "note"
  capital    | "Firm"
  longer     | "time.zone"
  quoted     | "\"x,\n,,\n \ny\""
}

pub table BlankCell | text: Str {
  empty             | ""
  spaces            | " \t "
  quoted            | "\"\""
}

// What a spreadsheet may add to a file. Each goes at its place, counted round and round the file.
data Clutter {
  columns: List<(u8, Unused, Unused)>,  // with its name, and what its cells hold
  blank_rows: List<(u8, List<BlankCell>)>,
}

fn cluttered(file: Str, clutter: Clutter) -> Text {
  var rows = List<Text>()
  for i, line in file.lines() {
    var cells = line.split(',').map(cell => "{cell}")
    for (place, name, content) in clutter.columns {
      cells.insert(Int(place) % (cells.size + 1), if i == 0 { name.text } else { content.text })
    }

    rows.push(cells.join(","))
  }

  for (place, cells) in clutter.blank_rows {
    rows.insert(Int(place) % (rows.size + 1), cells.map(cell => cell.text).join(","))
  }

  rows.join("\n")
}

test "blank rows and unused columns never change a report, or get a file refused" (
  in_licenses: Clutter,
  in_log: Clutter,
  entries: List<Entry>,
  license: SmallLicense,
) with scenarios {
  licenses = licenses_header + "A,{license.seats},{license.minutes}\nB,1,30"
  log = log_header + exported("A", firm_of(rows_of(entries), license.license()))
  options = "--target 0 --details"
  expect Files(cluttered(licenses, in_licenses), cluttered(log, in_log)).run(options)
    == CommandResult { stdout: Files(licenses, log).run(options).stdout }
}

test "a blank row or an unused cell may be longer than a megabyte" with scenarios {
  licenses = each(
    one_license + ",".repeat(1_100_000),
    "firm,seats,timeout_minutes,note\nA,1,30," + "x".repeat(1_100_000),
  )

  expect_one_lockout(Files(licenses, one_lockout))
}

test "what looks like a blank row is kept inside a quoted name" with scenarios {
  name = "\"A\n,,\n \nB\""
  expect with_headers("{name},1,30").run("--target 0 --csv")
    == csv_result("{name},1,30,0,0,0,,,,,no")
}

test "times are read to the microsecond, and finer digits are dropped" with scenarios {
  (fraction, lockouts) = each(("000001", "1 (from 1 refusal)"), ("0000009", "0 (from 0 refusals)"))
  log = """
    2026-01-05T09:00:00Z,Acme,ann,sign_in
    2026-01-05T09:01:00.{fraction}Z,Acme,ann,sign_out
    2026-01-05T09:01:00Z,Acme,bob,refusal
    """

  expect with_headers("Acme,1,30", log).printed().has("Lockouts {lockouts}")
}

test "names keep their case, and can't send control characters to the terminal" with scenarios {
  log = """
    2026-01-05T09:00:00Z,a,ann,sign_in
    2026-01-05T09:00:00Z,a,Ann,sign_in
    2026-01-05T09:00:00Z,B\u{1b}c,x\u{1b}c,sign_in
    """

  lines = with_headers("a,2,30\nB\u{1b}c,1,30\n", log).printed("--details")
  expect not lines.any(line => line.contains("\u{1b}"))
  expect lines.filter(line => line.contains("idle timeout"))
    == ["B\u{fffd}c: 1 seat, 30m idle timeout, 1 reader", "a: 2 seats, 30m idle timeout, 2 readers"]
}
