// Writes the Renewal section.
import ../doubts
import ../firms { License }
import ../history { History }
import ../renewal { Candidate, Renewal }
import ../terms { Terms }
import ./outcome_table { row, tabulate }
import ./wording { duration, number, section }

pub fn describe(past: History, wanted: Terms) -> Text {
  planned = renewal.plan(past, wanted)
    else return section("Renewal", "No visits were logged, so there's nothing to recommend.")
  limits = "Visits: {number(past.count_visits())}. "
    + "Lockouts allowed: {number(planned.lockouts_allowed)}. "
    + "Cut-offs allowed: {number(planned.cut_offs_allowed)}.\n"
  best = planned.recommended()
  rows = planned.candidates.map(candidate => {
    row(label(planned, candidate, best), candidate.license, candidate.outcome)
  })

  conclusion = advice(best.license, past.license) + warning(past, planned)
  section("Renewal", limits + tabulate(rows) + conclusion)
}

fn warning(past: History, planned: Renewal) -> Text {
  left_out = doubts.refusals_left_out(past, planned) else return ""
  refusals = left_out.with_noun("refusal", "refusals")
  "Check the log: this leaves out {refusals} while a seat was free."
}

fn label(planned: Renewal, candidate: Candidate, best: Candidate) -> Text {
  if candidate == best { return "Recommended" }
  if planned.qualifies(candidate) { "Meets the target" } else { "Too many cut off" }
}

fn advice(best: License, current: License) -> Text {
  "Renew at {best.seats.with_noun("seat", "seats")} (now {number(current.seats)}), "
    + "{duration(best.timeout)} idle timeout (now {duration(current.timeout)}).\n"
}
