// Finds the license to offer a firm at its renewal.
import parallel
import ./demand { Demand }
import ./events { Period }
import ./firms { License }
import ./history { History }
import ./replay { Outcome, Timing }
import ./terms { Offer, Terms }

// A timeout, with the fewest seats that meet the target under it.
pub data Candidate { license: License, outcome: Outcome }

pub data Renewal {
  current: License,
  lockouts_allowed: Int,
  cut_offs_allowed: Int,
  candidates: List<Candidate>,  // longest timeout first
}

// There's none for a firm with no visits.
pub fn plan(past: History, wanted: Terms) -> Renewal? {
  visits = past.count_visits()
  if visits == 0 { return none }
  target = wanted.lockouts.allowed(visits)
  timeouts = timeouts_to_try(past.license.timeout, wanted.offer)
  asked = Demand(past)
  Renewal {
    current: past.license,
    lockouts_allowed: target,
    cut_offs_allowed: wanted.cut_offs.allowed(visits),
    candidates: parallel.map(
      timeouts,
      timeout => fewest_seats(asked, Timing(past, timeout), target),
    ),
  }
}

fn timeouts_to_try(own: Period, offer: Offer) -> List<Period> {
  var timeouts = offer.timeouts.filter(timeout => timeout < own).sorted()
  timeouts.dedup()
  timeouts.push(own)
  timeouts.reversed()
}

// Fewer seats can mean fewer lockouts, by merging them, so a binary search won't do. This takes
// away one seat at a time, starting from as many as the readers would ever fill.
fn fewest_seats(asked: Demand, timing: Timing, target: Int) -> Candidate {
  var outcome = replay.play(asked, timing, Size.largest())
  var seats = max(outcome.peak, 1)
  while seats > 1 {
    with_fewer = replay.play(asked, timing, seats - 1)
    if with_fewer.lockouts > target { break }
    seats -= 1
    outcome = with_fewer
  }

  Candidate { license: License { seats, timeout: timing.timeout }, outcome }
}

pub fn Renewal.qualifies(self, candidate: Candidate) -> Bool {
  candidate.license.timeout == @current.timeout or candidate.outcome.cut_offs <= @cut_offs_allowed
}

// A tie goes to the first, which has the longest timeout.
pub fn Renewal.recommended(self) -> Candidate {
  @candidates
      .filter(candidate => @qualifies(candidate))
      .min_by(candidate => candidate.license.seats)
    else panic("the firm's own timeout qualifies")
}
