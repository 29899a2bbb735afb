// Finds the license to offer a firm at its renewal.
import parallel
import ./countdown { Countdown }
import ./demand { Demand, Timing }
import ./events { Period }
import ./firms { License }
import ./history { History }
import ./outcome { Outcome }
import ./replay
import ./terms { Offer, Terms }

// A timeout, with the fewest seats that meet the target under it.
pub data Candidate { license: License, outcome: Outcome }

pub data Renewal {
  current: License,
  lockouts_allowed: Int,
  cut_offs_allowed: Int,
  candidates: List<Candidate>,  // longest timeout first
}

// What a candidate promises of the replay that has its timeout and this many seats.
spec fn agrees_with(candidate: Candidate, seats: Size, outcome: Outcome, target: Int) -> Bool {
  fewest = candidate.license.seats
  fewest >= 1
    and (if seats >= fewest { outcome.lockouts <= target })
    and (if seats == fewest { outcome == candidate.outcome })
    and (if seats == fewest - 1 and seats >= 1 { outcome.lockouts > target })
}

pub fn plan(past: History, wanted: Terms) -> Renewal? {
  claim (result is none) == (past.count_visits() == 0)
  claim if result is some(planned) {
    planned.current == past.license
      and planned.lockouts_allowed == wanted.lockouts.allowed(past.count_visits())
      and planned.cut_offs_allowed == wanted.cut_offs.allowed(past.count_visits())
      and planned.candidates.map(candidate => candidate.license.timeout)
        == timeouts_to_try(past.license.timeout, wanted.offer)
  }

  // Each candidate meets the target, and so does any larger number of seats. One fewer doesn't.
  claim if result is some(planned) {
    every candidate in planned.candidates, seats: Size {
      if replay.from_scratch(past, License { ..candidate.license, seats }) returns outcome {
        agrees_with(candidate, seats, outcome, planned.lockouts_allowed)
      }
    }
  }

  visits = past.count_visits()
  if visits == 0 { return none }
  target = wanted.lockouts.allowed(visits)
  timeouts = timeouts_to_try(past.license.timeout, wanted.offer)
  asked = Demand(past)
  Renewal {
    current: past.license,
    lockouts_allowed: target,
    cut_offs_allowed: wanted.cut_offs.allowed(visits),
    candidates: parallel.map(
      timeouts,
      timeout => fewest_seats(asked, Timing(past, timeout), target),
    ),
  }
}

fn timeouts_to_try(own: Period, offer: Offer) -> List<Period> {
  claim every timeout: Period {
    result.has(timeout) == (timeout == own or (timeout < own and offer.timeouts.has(timeout)))
  }

  claim every i in 1..result.size { result[i - 1] > result[i] }

  var timeouts = Set.of(offer.timeouts.filter(timeout => timeout < own))
  timeouts.add(own)
  timeouts.keys().sorted().reversed()
}

// Fewer seats can mean fewer lockouts, by merging them, so a binary search won't do. This takes
// away one seat at a time, starting from more than the readers could ever fill.
fn fewest_seats(asked: Demand, timing: Timing, target: Size) -> Candidate {
  claim result.license.timeout == timing.timeout
  claim every tried: Size {
    if replay.play(asked, timing, tried) returns played {
      agrees_with(result, tried, played, target)
    }
  }

  var replays = Countdown(asked, timing, asked.readers + 1)
  var outcome = replays.outcome(), seats = replays.seats
  while seats > 1 {
    invariant identical(replays.asked, asked)
      and replays.timing == timing
      and replays.seats == seats
    invariant if replay.play(asked, timing, seats) returns played { outcome == played }

    // No larger number of seats misses the target.
    invariant every tried: Size {
      if tried >= seats and replay.play(asked, timing, tried) returns _ {
        replay.play(asked, timing, tried).lockouts <= target
      }
    }

    replays.take_seat()
    with_fewer = replays.outcome()
    if with_fewer.lockouts > target { break }
    seats -= 1
    outcome = with_fewer
  }

  Candidate { license: License { seats, timeout: timing.timeout }, outcome }
}

pub fn Renewal.qualifies(self, candidate: Candidate) -> Bool {
  candidate.license.timeout == @current.timeout or candidate.outcome.cut_offs <= @cut_offs_allowed
}

pub fn Renewal.recommended(self) -> Candidate {
  claim @candidates.has(result)
  claim result.license.timeout == @current.timeout or result.outcome.cut_offs <= @cut_offs_allowed

  // No qualifying timeout needs fewer seats.
  claim every other in @candidates {
    if other.license.timeout == @current.timeout or other.outcome.cut_offs <= @cut_offs_allowed {
      other.license.seats >= result.license.seats
    }
  }

  // Readers don't get a shorter timeout unless it saves a seat, or the longer one doesn't qualify.
  claim every other in @candidates {
    if @qualifies(other) and other.license.timeout > result.license.timeout {
      other.license.seats > result.license.seats
    }
  }

  @candidates
      .filter(candidate => @qualifies(candidate))
      .min_by(candidate => (candidate.license.seats, -candidate.license.timeout.micros()))
    else panic("the firm's own timeout qualifies")
}
