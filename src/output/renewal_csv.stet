// Writes the CSV that --csv prints in place of the report, with a row for each firm's renewal.
import csv
import ../doubts
import ../history { History }
import ../renewal { Candidate, Renewal }
import ../terms { Terms }

pub const header: Text = "firm,seats,timeout_minutes,visits,lockouts,free_seat_refusals,"
  + "new_seats,new_timeout_minutes,new_lockouts,new_cut_offs,check_log\n"

pub fn row(name: Str, past: History, wanted: Terms) -> Text {
  logged = [
    past.license.seats,
    past.license.timeout.seconds() / 60,
    past.count_visits(),
    past.count_lockouts(),
    past.count_refusals(:seat_free),
  ]

  planned = renewal.plan(past, wanted)
  var line = csv.Writer.for_programs(',', line_ending: :lf)
  line.write_cell(name)
  for figure in logged { line.write_cell("{figure}") }
  for cell in new_cells(planned) { line.write_cell(cell) }
  line.write_cell(if doubts.needs_check(past, planned) { "yes" } else { "no" })
  line.take_text()
}

fn new_cells(planned: Renewal?) -> List<Text> {
  Candidate { license, outcome } = planned?.recommended() else return ["", "", "", ""]
  [license.seats, license.timeout.seconds() / 60, outcome.lockouts, outcome.cut_offs].map(
    figure => "{figure}"
  )
}
