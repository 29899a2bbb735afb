// What the command says of a mistake in a file or in its options.
import server/scenarios
import ../main {
  Files, error_result, licenses_header, log_header, sample, sample_licenses, sample_log,
  with_headers,
}
import ./reading { BlankCell, one_license, one_lockout }

test "a mistake in the log is named with its line, and nothing is printed" with scenarios {
  (row, problem) = each(
    ("2026-01-05T09:00:00Z,Other,ann,page", "Other has no license"),
    ("2026-01-05T09:00:00Z,Acme, ,page", "reader: can't be blank"),
    (
      "2026-01-05 09:00:00,Acme,ann,page",
      "time: must be a date and time, such as 2026-01-02T03:04:05Z",
    ),
    (
      "9999-12-31T23:59:59-01:00,Acme,ann,page",
      "time: must be a date and time, such as 2026-01-02T03:04:05Z",
    ),
    (
      "2026-01-05T09:00:00Z,Acme,ann,login",
      "event: must be one of the allowed values (sign_in, page, sign_out, timeout, refusal)",
    ),
    ("2026-01-05T09:00:00Z,Acme", "a row has a different number of cells than the header"),
    ("\"2026", "a quote isn't closed"),
  )

  expect with_headers("Acme,1,30", row).run(source: :standard_input)
    == error_result(1, "standard input: {problem}, on line 2")
}

test "a mistake in the licenses is named with its line" with scenarios {
  (row, problem) = each(
    ("Acme,2,30", "Acme already has a license"),
    ("Other,0,30", "seats: must be 1 to 1000000000"),
    ("Other,1,0", "timeout_minutes: must be 1 to 1000000000"),
  )

  expect Files(licenses_header + "Acme,1,30\n{row}\n", sample_log).run()
    == error_result(1, "licenses.csv: {problem}, on line 3")
}

test "a firm's name in the log has to have the same case as in its license" with scenarios {
  log = "2026-11-02T09:00:00Z,A,ann,sign_in\n2026-11-02T09:01:00Z,a,bob,refusal\n"
  expect with_headers("A,1,30", log).run()
    == error_result(1, "log.csv: a has no license, on line 3")
}

test "a file has to be well-formed CSV in UTF-8, even in an unused column" with scenarios {
  (row, problem) = each<(List<u8>, Str)>(
    (concat(["A,1,30,a 5\" binder"]), "an unquoted cell contains a quote"),
    (concat(["A,1,30,caf", [0xe9]]), "the data isn't valid UTF-8"),
    (concat(["A,1,30"]), "a row has a different number of cells than the header"),
  )

  expect Files(concat(["firm,seats,timeout_minutes,note\n", row, "\n"]), one_lockout).run()
    == error_result(1, "licenses.csv: {problem}, on line 2")
}

test "a row with nothing but a note isn't blank" with scenarios {
  licenses = "firm,seats,timeout_minutes,note\nA,1,30,\n,,,call them in May\n"
  expect Files(licenses, one_lockout).run()
    == error_result(1, "licenses.csv: firm: can't be blank, on line 3")
}

test "a blank row counts when lines are numbered" with scenarios {
  expect Files(",,\n{licenses_header} \nA,none,30\n", one_lockout).run()
    == error_result(1, "licenses.csv: seats: must be a whole number, on line 4")
}

test "a needed column can't be given twice" with scenarios {
  log = """

    time,firm,reader,event,event
    2026-11-02T09:00:00Z,A,ann,sign_in,page
    2026-11-02T09:01:00Z,A,bob,refusal,page
    2026-11-02T09:04:00Z,A,ann,sign_out,page
    """

  expect Files(one_license, log).run()
    == error_result(1, "log.csv: two columns have the same name, on line 2")
}

test "a mistake in a header is named with the header's own line" with scenarios {
  expect Files("firm,seats,timeout\nA,1,30\n", one_lockout).run()
    == error_result(1, "licenses.csv: there's no column called timeout_minutes, on line 1")
  expect Files(one_license, "\n\ntime,firm,reader\n").run()
    == error_result(1, "log.csv: there's no column called event, on line 3")
}

// A fault in a header, whose last column is a needed one.
type HeaderFault = missing | misnamed | repeated | open_quote | stray_quote | late_stray_quote

// The faulty header, and what should be said of it. An open quote runs on to the next quote, if
// any.
fn spoiled(columns: [Str], fault: HeaderFault, has_later_quote: Bool) -> (Text, Text) {
  last = columns[columns.size - 1]
  others = columns[..columns.size - 1].join(",")
  match fault {
    :missing => (others, "there's no column called {last}")
    :misnamed => ("{others},{last}s", "there's no column called {last}")
    :repeated => ("{last} ,{others},{last}", "two columns have the same name")
    :open_quote if has_later_quote =>
      ("{others},\"{last}", "there's text after a cell's closing quote")
    :open_quote => ("{others},\"{last}", "a quote isn't closed")
    :stray_quote => ("{others},{last}\"\"", "an unquoted cell contains a quote")
    :late_stray_quote =>
      ("\"a\nnote\"x,{others},{last}", "there's text after a cell's closing quote")
  }
}

fn blank_lines(rows: [List<BlankCell>]) -> Text {
  rows.map(cells => cells.map(cell => cell.text).join(",") + "\n").join("")
}

type LineCount = Int where 0 <= it <= 12

test "any mistake in a header is named with its line, whatever is above or below it" (
  is_log: Bool,
  needed: u8,
  fault: HeaderFault,
  above: List<List<BlankCell>>,
  empty_below: LineCount,
  has_row: Bool,
) with scenarios {
  (name, header, row) = if is_log {
    ("log.csv", log_header, `2026-11-02T09:00:00Z,"A",ann,page`)
  } else {
    ("licenses.csv", licenses_header, `"A",1,30`)
  }

  var columns = header.trim().split(',').list()
  columns.swap(Int(needed) % columns.size, columns.size - 1)
  (faulty, problem) = spoiled(columns, fault, has_later_quote: has_row)
  file = blank_lines(above)
    + faulty
    + "\n".repeat(empty_below)
    + if has_row { "\n{row}" } else { "" }
  files = if is_log { Files(one_license, file) } else { Files(file, one_lockout) }
  expect files.run() == error_result(1, "{name}: {problem}, on line {above.size + 1}")
}

test "a file with no header is refused on line 1" (rows: List<List<BlankCell>>) with scenarios {
  expect Files(blank_lines(rows), one_lockout).run()
    == error_result(1, "licenses.csv: there's no column called firm, on line 1")
  expect Files(one_license, blank_lines(rows)).run()
    == error_result(1, "log.csv: there's no column called time, on line 1")
}

test "a damaged log is reported on or refused, and never crashes the program" (
  position: u16,
  byte: u8,
) with scenarios {
  var log = copy sample_log.bytes
  log[Int(position) % log.size] = byte
  ran = Files(sample_licenses, log).run()
  expect ran.exit_code == if ran.stdout.is_empty() { 1 } else { 0 }
}

test "an empty log, a missing file and a bad option are errors" with scenarios {
  expect Files(one_license, "").run(source: :standard_input)
    == error_result(1, "standard input: there's no column called time, on line 1")
  expect sample.run(source: :missing_file)
    == error_result(2, "\"missing.csv\": no such file or folder")
  expect sample.run("--retry-gap 0s").exit_code == 2
}

fn expect_refused(options: Str, problem: Str) {
  ran = sample.run(options)
  expect (ran.exit_code, ran.stdout) == (2, "")
  expect ran.stderr.lines()[0].contains(problem)
}

test "a renewal's option is named if it has a bad value, or no target" with scenarios {
  (options, problem) = each(
    ("--target 100.01%", "--target"),
    ("--target -1", "--target"),
    ("--target", "--target"),
    ("--target 0 --cut-offs 1.5", "--cut-offs"),
    ("--target 0 --offer 20,0", "--offer"),
    ("--cut-offs 10%", "--cut-offs needs --target"),
    ("--offer 20", "--offer needs --target"),
    ("--csv", "--csv needs --target"),
  )

  expect_refused(options, problem)
}

test "--csv is refused beside an option that only the report uses" with scenarios {
  (other, value) =
    each(("--details", ""), ("--timeline", ""), ("--add-seats", "1"), ("--timeout", "5m"))
  expect_refused("--target 0 --csv {other} {value}", "--csv can't be used with {other}")
}

test "--by-month and --csv are both named if they're used together" with scenarios {
  others = each("--target 0", "", "--offer 20 --details")
  expect_refused("{others} --csv --by-month", "--csv can't be used with --by-month")
}
