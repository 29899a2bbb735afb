// How the report writes times, amounts and tables.
import time
import unicode

const micros_per_second = 1_000_000

pub fn number(count: Int) -> Text { count.with_commas() }

// A timeout can fall after the last time that RFC 3339 can write.
pub fn moment(at: Moment) -> Text {
  stamp = time.Timestamp.of(at)
  if at > stamp.moment() { "after 9999" } else { "{stamp}" }
}

pub fn duration(length: Duration) -> Text { micros(length.micros()) }

// As in "2h 5m". A fraction of a second is shown only if it's all that there is.
pub fn micros(count: i128) -> Text {
  require count >= 0

  if count == 0 { return "0m" }
  if count < micros_per_second { return "{Int(count) * 1us}" }
  seconds = count / micros_per_second
  parts = [(seconds / 3600, "h"), (seconds / 60 % 60, "m"), (seconds % 60, "s")]
  parts.filter(part => part.0 > 0).map(((amount, unit)) => "{amount}{unit}").join(" ")
}

// To the nearest percent.
pub fn share(part: i128, whole: i128) -> Text {
  if whole == 0 { "-" } else { "{(200 * part + whole) / (2 * whole)}%" }
}

// A blank line, a heading, and the body indented below it. A section with no body is left out.
pub fn section(heading: Str, body: Str) -> Text {
  if body.is_empty() { return "" }
  "\n  {heading}\n" + body.lines().map(line => "    {line}\n").join("")
}

// The first `text_columns` are aligned left, and the rest right.
pub fn columns(rows: [List<Text>], text_columns: Size) -> Text {
  width = rows.map(row => row.size).max() else 0
  unicode.format_table(rows, List.filled_by(width, i => if i < text_columns {
    unicode.Align.left
  } else {
    :right
  }))
}

expect moment(Moment.from_seconds(253_402_300_799)) == "9999-12-31T23:59:59Z"
expect moment(Moment.from_seconds(253_402_300_800)) == "after 9999"
expect duration(0s) == "0m"
expect duration(250ms) == "250ms"
expect duration(90.5s) == "1m 30s"
expect duration(49h + 5s) == "49h 5s"
expect share(2, 3) == "67%"
expect share(0, 0) == "-"
