// Writes out a firm's renewal.
import ./comparison
import ./firms { License }
import ./history { History }
import ./renewal { Candidate, Renewal }
import ./terms { Terms }
import ./wording { duration, number, section }

pub fn describe(past: History, wanted: Terms) -> Text {
  planned = renewal.plan(past, wanted)
    else return section("Renewal", "No visits were logged, so there's nothing to recommend.")
  limits = "Visits: {number(past.count_visits())}. "
    + "Lockouts allowed: {number(planned.lockouts_allowed)}. "
    + "Cut-offs allowed: {number(planned.cut_offs_allowed)}.\n"
  best = planned.recommended()
  rows = planned.candidates.map(candidate => {
    comparison.row(label(planned, candidate, best), candidate.license, candidate.outcome)
  })

  section("Renewal", limits + comparison.tabulate(rows) + advice(best.license, past.license))
}

fn label(planned: Renewal, candidate: Candidate, best: Candidate) -> Text {
  if candidate == best { return "Recommended" }
  if planned.qualifies(candidate) { "Meets the target" } else { "Too many cut off" }
}

fn advice(best: License, current: License) -> Text {
  "Renew at {best.seats.with_noun("seat", "seats")} (now {number(current.seats)}), "
    + "{duration(best.timeout)} idle timeout (now {duration(current.timeout)})."
}
