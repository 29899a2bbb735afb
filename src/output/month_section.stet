// Writes the By month section.
import time { YearMonth }
import ../history { History }
import ../months { Figures }
import ./wording { columns, number, section }

const headings: List<Text> = [
  "Month", "Sessions", "Lockouts", "Gave up", "Free-seat refusals", "Peak",
]

pub fn describe(past: History, covered: [YearMonth]) -> Text {
  if covered.is_empty() { return "" }
  rows = months.divide(past, covered).map(figures => row(figures))
  section("By month", columns([headings] + rows, text_columns: 1))
}

fn row(figures: Figures) -> List<Text> {
  [
    "{figures.month}",
    number(figures.sessions),
    number(figures.lockouts),
    number(figures.gave_up),
    number(figures.free_seat_refusals),
    number(figures.peak),
  ]
}
