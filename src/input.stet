// Reads the two CSV files: the licenses and the log.
import csv
import io
import time
import ./events { Event, Instant, Kind, Minutes }
import ./firms { Firm, License, Seats }

// A mistake in a file. The message says where it is.
pub data Invalid { message: Text }

type Name = Text where not it.is_blank(), "can't be blank"

data LicenseRow { firm: Name, seats: Seats, timeout_minutes: Minutes }
data EventRow { time: time.Timestamp, firm: Name, reader: Name, event: Kind }

LicenseRow is csv.Csv
EventRow is csv.Csv

// What's ignored around a cell.
const padding = ascii_set(" \t")

fn invalid(line: Int, problem: Str) -> Invalid { Invalid { message: "{problem}, on line {line}" } }

// A quote may run over several lines. A mistake in the header is put on the first of them.
fn check_syntax(rows: csv.LineReader, outcome: csv.LineResult, is_header: Bool) {
  if outcome is :invalid(kind) {
    fail invalid(if is_header { rows.line } else { rows.error_line() }, "{kind.message()}")
  }
}

// A spreadsheet saves a blank line as a row of empty cells, which some programs quote.
fn is_blank_row(line: [u8]) -> Bool { line.split(',').all(cell => cell.trim() is "" | `""`) }

fn check_header<T: csv.Csv>(names: [Text], line: Int) {
  for column in csv.column_names<T>() {
    count = names.count(name => name.trim_chars(padding) == column)
    if count == 0 { fail invalid(line, "there's no column called {column}") }
    if count > 1 { fail invalid(line, "two columns have the same name") }
  }
}

// Passes on each row with the number of its line, keeping only one in memory.
fn each_row<T: csv.Csv + Owned>(take source: io.Reader, handle: fn(T, Size) fails Invalid) {
  // An unused column may have any name, and cells of any length.
  var rows = csv.named_line_reader_with(csv.Options {
    header_rules: csv.HeaderRules { duplicate_names: :first },
    max_row_bytes: Size.largest(),
  })

  source.each_line(line => {
    is_header = rows.names.is_empty()

    // The reader skips an empty line, but still counts it.
    outcome = rows.add_line(if is_blank_row(line) and not rows.is_mid_row() { "" } else { line })
    check_syntax(rows, outcome, is_header)
    if is_header and not rows.names.is_empty() { check_header<T>(rows.names, rows.line) }

    // A row can also be blank if its cells have quotes around spaces or line breaks.
    if outcome is :row and not rows.row.all(cell => cell.trim().is_empty()) {
      row = rows.decode<T>(csv.RecordOptions { trim_cells: true }) catch e {
        fail Invalid { message: "{e}" }
      }

      handle(row, rows.line)
    }
  })

  ending = rows.end()
  check_syntax(rows, ending, is_header: rows.names.is_empty())

  // A file with no header lacks every column.
  if rows.names.is_empty() { check_header<T>([], line: 1) }
}

// Returns the firms by name, with no readers yet.
pub fn read_licenses(take source: io.Reader) -> Map<Text, Firm> {
  var licensed = Map<Text, Firm>()
  each_row<LicenseRow>(source, (row, line) => {
    if licensed.has(row.firm) { fail invalid(line, "{row.firm} already has a license") }
    license = License { seats: row.seats, timeout: row.timeout_minutes * 1m }
    licensed[row.firm] = Firm { license, readers: Map() }
  })

  licensed
}

pub fn read_log(take source: io.Reader, edit licensed: Map<Text, Firm>) {
  each_row<EventRow>(source, (row, line) => {
    edit firm = licensed.get(row.firm) else fail invalid(line, "{row.firm} has no license")
    event = Event { at: Instant { time: row.time.moment(), line }, kind: row.event }
    firm.readers.get_or_insert(row.reader, []).push(event)
  })
}
