// Sorts one reader's refusals by their cause, and joins the repeated tries into lockouts.
import ./coverage { Coverage }
import ./events { Event, Instant, Period }
import ./sessions { Session, follow_in_turn }

pub type Cause =
  | full  // other readers held every seat
  | seat_free
  | own_seat  // every seat was held, one of them by this reader

pub data Refusal {
  at: Instant,
  cause: Cause,
  next_session: Size,  // how many sessions the reader had begun by then
}

pub type Tries = List<Refusal> where it.size > 0

// One unmet need.
pub data Lockout {
  tries: Tries,
  session: Size?,  // the index of the reader's session that ended the wait, or none if they gave up
}

pub fn Lockout.start(self) -> Instant { @tries[0].at }

pub fn Lockout.gave_up(self) -> Bool { @session is none }

// The claims say this in place of `gave_up`, so that a slip in one isn't also in the other.
pub spec fn never_got_in(lockout: Lockout) -> Bool { lockout.session is none }

pub spec fn sessions_begun(sessions: [Session], at: Instant) -> Int {
  sessions.count(session => session.requests[0] < at)
}

proof fn begun_come_first(sessions: [Session], at: Instant) {
  require follow_in_turn(sessions)
  claim every i, session in sessions {
    (session.requests[0] < at) == (i < sessions_begun(sessions, at))
  }
}

// What the reader's own sessions, and the number of seats that were free, say of a refusal.
pub spec fn is_classed(refusal: Refusal, sessions: [Session], free_seats: Int) -> Bool {
  has_seat = any session in sessions { session.requests[0] < refusal.at < session.end }
  refusal.next_session == sessions_begun(sessions, refusal.at) and match refusal.cause {
    :seat_free => free_seats > 0
    :own_seat => free_seats <= 0 and has_seat
    :full => free_seats <= 0 and not has_seat
  }
}

fn classify(at: Instant, sessions: [Session], held: Coverage, seats: Int) -> Refusal {
  proved require follow_in_turn(sessions)
  claim result.at == at
  claim is_classed(result, sessions, seats - held.spans_over(at))

  next_session = sessions.partition_point(session => session.start() < at)
  cause: Cause = if held.count_at(at) < seats {
    :seat_free
  } else if next_session > 0 and at < sessions[next_session - 1].end {
    :own_seat
  } else {
    :full
  }

  Refusal { at, cause, next_session }
}

// `events` and `sessions` are one reader's, in order, and `held` is the whole firm's.
pub fn refusals(events: [Event], sessions: [Session], held: Coverage, seats: Int) -> List<Refusal> {
  proved require follow_in_turn(sessions)

  // Each logged refusal is there once.
  claim result.map(refusal => refusal.at)
    == events.filter(event => event.kind == :refusal).map(event => event.at)

  claim every refusal in result {
    is_classed(refusal, sessions, seats - held.spans_over(refusal.at))
  }

  events
    .filter(event => event.kind == :refusal)
    .map(event => classify(event.at, sessions, held, seats))
}

// Whether the reader stopped trying after this refusal: for good, for a while or by getting in.
spec fn stops_after(refusals: [Refusal], sessions: [Session], i: Int, retry_gap: Duration) -> Bool {
  not (0 <= i < refusals.size - 1)
    or refusals[i + 1].at.time - refusals[i].at.time > retry_gap
    or sessions_begun(sessions, refusals[i + 1].at) != sessions_begun(sessions, refusals[i].at)
}

// Whether a full house refused the reader before this, and they've kept trying since.
spec fn is_waiting(refusals: [Refusal], sessions: [Session], i: Int, retry_gap: Duration) -> Bool {
  0 < i <= refusals.size
    and not stops_after(refusals, sessions, i - 1, retry_gap)
    and (refusals[i - 1].cause == :full or is_waiting(refusals, sessions, i - 1, retry_gap))
}

// The refusals by a full house, among the first `count`, that aren't retries of an earlier one.
pub spec fn first_tries(
  refusals: [Refusal],
  sessions: [Session],
  count: Int,
  retry_gap: Duration,
) -> [Refusal] {
  if not (0 < count <= refusals.size) { return [] }
  i = count - 1
  earlier = first_tries(refusals, sessions, i, retry_gap)
  if refusals[i].cause == :full and not is_waiting(refusals, sessions, i, retry_gap) {
    earlier + [refusals[i]]
  } else {
    earlier
  }
}

// Whether a lockout ends at this refusal, with no session of the reader's soon after it.
pub spec fn gives_up_after(
  refusals: [Refusal],
  sessions: [Session],
  i: Int,
  retry_gap: Duration,
) -> Bool {
  refusal = refusals.get(i) else return false
  (refusal.cause == :full or is_waiting(refusals, sessions, i, retry_gap))
    and stops_after(refusals, sessions, i, retry_gap)
    and every session in sessions {
      session.requests[0] < refusal.at or session.requests[0].time - refusal.at.time > retry_gap
    }
}

fn is_retry(earlier: Refusal, later: Refusal, retry_gap: Period) -> Bool {
  later.next_session == earlier.next_session and later.at.time - earlier.at.time <= retry_gap
}

fn session_soon_after(refusal: Refusal, sessions: [Session], retry_gap: Period) -> Size? {
  proved require follow_in_turn(sessions),
    refusal.next_session == sessions_begun(sessions, refusal.at)
  claim (result is none) == every session in sessions {
    session.requests[0] < refusal.at or session.requests[0].time - refusal.at.time > retry_gap
  }

  proof begun_come_first(sessions, refusal.at)
  session = try sessions.get(refusal.next_session)
  if session.start().time - refusal.at.time <= retry_gap { refusal.next_session } else { none }
}

// A refusal with another cause isn't one of a lockout's tries. It does show that the reader was
// still trying, so it keeps the tries on either side of it together.
pub fn join(refusals: [Refusal], sessions: [Session], retry_gap: Period) -> List<Lockout> {
  proved require follow_in_turn(sessions)
  proved require every refusal in refusals {
    refusal.next_session == sessions_begun(sessions, refusal.at)
  }

  // The lockouts' tries are the refusals by a full house, each one once, and no others.
  claim result.flat_map(lockout => lockout.tries)
    == refusals.filter(refusal => refusal.cause == :full)

  // Retrying never inflates the need: a lockout begins at each of those refusals that isn't a
  // retry, and nowhere else.
  claim result.map(lockout => lockout.tries[0])
    == first_tries(refusals, sessions, refusals.size, retry_gap)

  // Separate needs aren't hidden: the reader never got in between two tries of one lockout.
  claim every lockout in result, refusal in lockout.tries {
    sessions_begun(sessions, refusal.at) == sessions_begun(sessions, lockout.tries[0].at)
  }

  // Ten quick retries, or any other number, are exactly one lockout.
  claim if refusals.any(refusal => refusal.cause == :full)
      and every i in 0..refusals.size - 1 { not stops_after(refusals, sessions, i, retry_gap) } {
    result.size == 1
  }

  // A reader is said to have given up exactly when they didn't get in soon after their last try.
  claim result.count(lockout => never_got_in(lockout))
    == range_list(0, refusals.size).count(i => gives_up_after(refusals, sessions, i, retry_gap))

  // Any other wait is ended by the reader's next session.
  claim every lockout in result {
    if lockout.session is some(index) {
      index < sessions.size and index == sessions_begun(sessions, lockout.tries[0].at)
    }
  }

  var lockouts = List<Lockout>(), tries = List<Refusal>()
  for i, refusal in refusals {
    invariant lockouts.flat_map(lockout => lockout.tries) + tries
      == refusals[..i].filter(earlier => earlier.cause == :full)

    // The proof that ten quick retries are one lockout needs this bound.
    invariant lockouts.size
      <= range_list(0, i).count(k => stops_after(refusals, sessions, k, retry_gap))
    invariant (tries.size > 0) == is_waiting(refusals, sessions, i, retry_gap)
    invariant lockouts.map(lockout => lockout.tries[0]) + tries.first_items(1)
      == first_tries(refusals, sessions, i, retry_gap)
    invariant every earlier in tries {
      i < refusals.size and earlier.next_session == refusals[i].next_session
    }

    if refusal.cause == :full { tries.push(refusal) }
    is_last_try = i + 1 == refusals.size or not is_retry(refusal, refusals[i + 1], retry_gap)
    if is_last_try and not tries.is_empty() {
      lockouts.push(Lockout { tries, session: session_soon_after(refusal, sessions, retry_gap) })
      tries = []
    }
  }

  lockouts
}
