// The table of licenses and their replays' figures, which Replay and Renewal both have.
import ../firms { License }
import ../outcome { Outcome }
import ./wording { columns, duration, number }

// Lines up what `row` returns, below the headings.
pub fn tabulate(rows: [List<Text>]) -> Text {
  headings: List<Text> = ["", "Seats", "Timeout", "Lockouts", "Gave up", "Cut off", "Peak"]
  columns([headings] + rows, text_columns: 1)
}

pub fn row(label: Str, license: License, outcome: Outcome) -> List<Text> {
  [
    label,
    number(license.seats),
    duration(license.timeout),
    number(outcome.lockouts),
    number(outcome.gave_up),
    number(outcome.cut_offs),
    number(outcome.peak),
  ]
}
