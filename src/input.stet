// Reads the two CSV files: the licenses and the log.
import csv
import io
import time
import ./events { Event, Instant, Kind, Minutes }
import ./firms { Firm, License, Seats }

// A mistake in a file. The message says where it is.
pub data Invalid { message: Text }

type Name = Text where not it.is_blank(), "can't be blank"

data LicenseRow { firm: Name, seats: Seats, timeout_minutes: Minutes }
data EventRow { time: time.Timestamp, firm: Name, reader: Name, event: Kind }

LicenseRow is csv.Csv
EventRow is csv.Csv

// What's ignored around a cell.
const padding = ascii_set(" \t")

fn invalid(line: Int, problem: Str) -> Invalid { Invalid { message: "{problem}, on line {line}" } }

// Gives the reader a line. A blank row comes to `:need_input`, as an empty line does.
fn add_skipping_blanks(edit rows: csv.LineReader, line: [u8]) -> csv.LineResult {
  // A spreadsheet saves a blank line as empty cells, which some programs quote. The reader would
  // take those for the header, or count them against it, so it only gets a line to number.
  if not rows.is_mid_row() and line.split(',').all(cell => cell.trim() is "" | `""`) {
    return rows.add_line("")
  }

  // Only the reader can tell that there's nothing but spaces or line breaks inside quotes.
  outcome = rows.add_line(line)
  if outcome is :row and rows.row.all(cell => cell.trim().is_empty()) { return :need_input }
  outcome
}

fn malformed(kind: csv.ErrorKind, line: Int) -> Invalid { invalid(line, "{kind.message()}") }

fn missing_column(column: Str, line: Int) -> Invalid {
  invalid(line, "there's no column called {column}")
}

// Reads as far as the first row that isn't blank, and returns false if there's none. A quote may
// run over several lines, and a mistake in the header is put on the first of them.
fn find_header(edit source: io.Reader, edit rows: csv.LineReader) -> Bool {
  while source.read_line() is some(line) {
    if add_skipping_blanks(edit rows, line) is :invalid(kind) { fail malformed(kind, rows.line) }
    if not rows.names.is_empty() { return true }
  }

  if rows.end() is :invalid(kind) { fail malformed(kind, rows.line) }
  false
}

fn check_header(names: [Text], needed: [Text], line: Int) {
  for column in needed {
    count = names.count(name => name.trim_chars(padding) == column)
    if count == 0 { fail missing_column(column, line) }
    if count > 1 { fail invalid(line, "two columns have the same name") }
  }
}

// Passes on each row with the number of its line, keeping only one in memory.
fn each_row<T: csv.Csv + Owned>(take source: io.Reader, handle: fn(T, Size) fails Invalid) {
  // An unused column may have any name, and cells of any length.
  var rows = csv.named_line_reader_with(csv.Options {
    header_rules: csv.HeaderRules { duplicate_names: :first },
    max_row_bytes: Size.largest(),
  })

  needed = csv.column_names<T>()
  if not find_header(edit source, edit rows) { fail missing_column(needed[0], line: 1) }
  check_header(rows.names, needed, rows.line)

  source.each_line(line => match add_skipping_blanks(edit rows, line) {
    :row => handle(decode<T>(rows), rows.line)
    :need_input => {}
    :invalid(kind) => fail malformed(kind, rows.error_line())
  })

  if rows.end() is :invalid(kind) { fail malformed(kind, rows.error_line()) }
}

fn decode<T: csv.Csv + Owned>(rows: csv.LineReader) -> T {
  rows.decode<T>(csv.RecordOptions { trim_cells: true }) catch e { fail Invalid { message: "{e}" } }
}

// Returns the firms by name, with no readers yet.
pub fn read_licenses(take source: io.Reader) -> Map<Text, Firm> {
  var licensed = Map<Text, Firm>()
  each_row<LicenseRow>(source, (row, line) => {
    if licensed.has(row.firm) { fail invalid(line, "{row.firm} already has a license") }
    license = License { seats: row.seats, timeout: row.timeout_minutes * 1m }
    licensed[row.firm] = Firm { license, readers: Map() }
  })

  licensed
}

pub fn read_log(take source: io.Reader, edit licensed: Map<Text, Firm>) {
  each_row<EventRow>(source, (row, line) => {
    edit firm = licensed.get(row.firm) else fail invalid(line, "{row.firm} has no license")
    event = Event { at: Instant { time: row.time.moment(), line }, kind: row.event }
    firm.readers.get_or_insert(row.reader, []).push(event)
  })
}
