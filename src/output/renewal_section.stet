// Writes out a firm's renewal, as a section of its report or as a row of CSV.
import csv
import ../doubts
import ../firms { License }
import ../history { History }
import ../renewal { Candidate, Renewal }
import ../terms { Terms }
import ./outcome_table { row, tabulate }
import ./wording { duration, number, section }

pub fn describe(past: History, wanted: Terms) -> Text {
  planned = renewal.plan(past, wanted)
    else return section("Renewal", "No visits were logged, so there's nothing to recommend.")
  limits = "Visits: {number(past.count_visits())}. "
    + "Lockouts allowed: {number(planned.lockouts_allowed)}. "
    + "Cut-offs allowed: {number(planned.cut_offs_allowed)}.\n"
  best = planned.recommended()
  rows = planned.candidates.map(candidate => {
    row(label(planned, candidate, best), candidate.license, candidate.outcome)
  })

  conclusion = advice(best.license, past.license) + warning(past, planned)
  section("Renewal", limits + tabulate(rows) + conclusion)
}

fn warning(past: History, planned: Renewal) -> Text {
  left_out = doubts.refusals_left_out(past, planned) else return ""
  refusals = left_out.with_noun("refusal", "refusals")
  "Check the log: this leaves out {refusals} while a seat was free."
}

fn label(planned: Renewal, candidate: Candidate, best: Candidate) -> Text {
  if candidate == best { return "Recommended" }
  if planned.qualifies(candidate) { "Meets the target" } else { "Too many cut off" }
}

fn advice(best: License, current: License) -> Text {
  "Renew at {best.seats.with_noun("seat", "seats")} (now {number(current.seats)}), "
    + "{duration(best.timeout)} idle timeout (now {duration(current.timeout)}).\n"
}

pub const csv_header: Text = "firm,seats,timeout_minutes,visits,lockouts,free_seat_refusals,"
  + "new_seats,new_timeout_minutes,new_lockouts,new_cut_offs,check_log\n"

pub fn csv_row(name: Str, past: History, wanted: Terms) -> Text {
  logged = [
    past.license.seats,
    past.license.timeout.seconds() / 60,
    past.count_visits(),
    past.count_lockouts(),
    past.count_refusals(:seat_free),
  ]

  planned = renewal.plan(past, wanted)
  var line = csv.Writer.for_programs(',', line_ending: :lf)
  line.write_cell(name)
  for figure in logged { line.write_cell("{figure}") }
  for cell in new_cells(planned) { line.write_cell(cell) }
  line.write_cell(if doubts.needs_check(past, planned) { "yes" } else { "no" })
  line.take_text()
}

fn new_cells(planned: Renewal?) -> List<Text> {
  Candidate { license, outcome } = planned?.recommended() else return ["", "", "", ""]
  [license.seats, license.timeout.seconds() / 60, outcome.lockouts, outcome.cut_offs].map(
    figure => "{figure}"
  )
}
