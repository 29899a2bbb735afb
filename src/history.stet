// What really happened at one firm, as rebuilt from its log.
import ./coverage { Coverage }
import ./events { Event, Instant, Period }
import ./firms { Firm, License }
import ./lockouts { Cause, Lockout, Refusal, first_tries, gives_up_after, is_classed, never_got_in }
import ./occupancy { Occupancy }
import ./sessions { Session, count_open, follow_in_turn, lapses_on_time }

pub data Thresholds { retry_gap: Period, idle_after: Period }

pub data Reader {
  name: Text,
  sessions: List<Session>,
  refusals: List<Refusal> = [],
  lockouts: List<Lockout> = [],
}

pub data History {
  license: License,
  retry_gap: Period,
  readers: List<Reader>,
  occupancy: Occupancy,
  missing_sign_ins: Int,
  stray_ends: Int,
}

spec fn seats_held(readers: [Reader], at: Instant) -> Int {
  count_open(readers.flat_map(reader => reader.sessions), at)
}

spec fn logged_refusals(log: [Event]) -> Int { log.count(event => event.kind == :refusal) }

spec fn logged_requests(log: [Event], at: Instant) -> Int {
  log.count(event => event.kind is :sign_in | :page and event.at == at)
}

// The sessions hold each of the log's requests once, and no others.
spec fn holds_requests(own: [Session], log: [Event]) -> Bool {
  opaque
  every at: Instant {
    own.flat_map(session => session.requests).count(request => request == at)
      == logged_requests(log, at)
  }
}

spec fn is_rebuilt(own: [Session], timeout: Duration) -> Bool {
  opaque
  follow_in_turn(own) and every session in own { lapses_on_time(session, timeout) }
}

// Each refusal has its true cause. The lockouts hold those by a full house, split by the retry gap.
spec fn is_judged(reader: Reader, held: Coverage, seats: Int, retry_gap: Duration) -> Bool {
  opaque
  are_classed = every refusal in reader.refusals {
    is_classed(refusal, reader.sessions, seats - held.spans_over(refusal.at))
  }

  are_classed
    and reader.lockouts.flat_map(lockout => lockout.tries)
      == reader.refusals.filter(refusal => refusal.cause == :full)
    and reader.lockouts.map(lockout => lockout.tries[0])
      == first_tries(reader.refusals, reader.sessions, reader.refusals.size, retry_gap)
    and reader.lockouts.count(lockout => never_got_in(lockout))
      == range_list(0, reader.refusals.size)
        .count(i => gives_up_after(reader.refusals, reader.sessions, i, retry_gap))
}

fn Reader.judge(edit self, log: [Event], held: Coverage, seats: Size, retry_gap: Period) {
  proved require follow_in_turn(@sessions)
  claim @name == old @name and identical(@sessions, old @sessions)
  claim @refusals.size == logged_refusals(log)
  claim is_judged(self, held, seats, retry_gap)

  @refusals = lockouts.refusals(log, @sessions, held, seats)
  @lockouts = lockouts.join(@refusals, @sessions, retry_gap)
}

pub fn History.new(take firm: Firm, thresholds: Thresholds) -> History {
  claim result.license == old firm.license and result.retry_gap == thresholds.retry_gap
  claim result.readers.map(reader => reader.name) == (old firm.readers).keys()

  // Nobody's use of the license goes missing, or is put down to someone else.
  claim every reader in result.readers {
    (old firm.readers).get(reader.name) is some(log) and holds_requests(reader.sessions, log)
  }

  // Sessions lapse at this firm's own timeout, and all of them count toward its occupancy.
  claim every reader in result.readers { is_rebuilt(reader.sessions, result.license.timeout) }
  claim every at: Instant {
    result.occupancy.held.spans_over(at) == seats_held(result.readers, at)
  }

  // No refusal in the log is lost or counted twice, whatever the order of its rows.
  claim every reader in result.readers {
    (old firm.readers).get(reader.name) is some(log)
      and reader.refusals.size == logged_refusals(log)
  }

  // Each is judged by that occupancy, this firm's seats and the chosen retry gap.
  claim every reader in result.readers {
    is_judged(reader, result.occupancy.held, result.license.seats, thresholds.retry_gap)
  }

  // Nobody is counted as locked out at a time when they could have had a seat.
  claim every reader in result.readers, lockout in reader.lockouts, refusal in lockout.tries {
    seats_held(result.readers, refusal.at) >= result.license.seats
  } by {
    tries_found_no_seat(reader, result.occupancy.held, result.license.seats, thresholds.retry_gap)
  }

  license = firm.license
  var readers = List<Reader>(), missing_sign_ins = 0, stray_ends = 0
  for name, edit log in firm.readers {
    invariant every reader in readers { is_rebuilt(reader.sessions, license.timeout) }
    invariant every reader in readers {
      (old firm.readers).get(reader.name) is some(given) and holds_requests(reader.sessions, given)
    }

    invariant every key, logged in firm.readers {
      (old firm.readers).get(key) is some(given) and is_permutation(logged, given)
    }

    log.sort_by(event => event.at)
    rebuilt = sessions.rebuild(log, license.timeout)
    missing_sign_ins += rebuilt.missing_sign_ins
    stray_ends += rebuilt.stray_ends
    readers.push(Reader { name, sessions: rebuilt.sessions })
  }

  // A refusal can only be judged once everyone's sessions are known.
  seats = Occupancy(readers.flat_map(reader => reader.sessions), thresholds.idle_after)
  spec unjudged = readers
  for i, edit reader in readers {
    invariant readers.size == unjudged.size
    invariant every k in 0..readers.size {
      readers[k].name == unjudged[k].name and identical(readers[k].sessions, unjudged[k].sessions)
    }

    invariant every k in 0..i {
      is_judged(readers[k], seats.held, license.seats, thresholds.retry_gap)
    }

    invariant every k in 0..i {
      firm.readers.get(readers[k].name) is some(logged)
        and readers[k].refusals.size == logged_refusals(logged)
    }

    log = firm.readers.get(reader.name) else panic("every reader came from the firm")
    reader.judge(log, seats.held, license.seats, thresholds.retry_gap)
  }

  proof flat_map_same(readers, reader => reader.sessions, unjudged, reader => reader.sessions)
  History {
    license,
    retry_gap: thresholds.retry_gap,
    readers,
    occupancy: seats,
    missing_sign_ins,
    stray_ends,
  }
}

proof fn tries_found_no_seat(reader: Reader, held: Coverage, seats: Int, retry_gap: Duration) {
  require is_judged(reader, held, seats, retry_gap)
  claim every lockout in reader.lockouts, refusal in lockout.tries {
    held.spans_over(refusal.at) >= seats
  }
}

pub fn History.count_refusals(self, cause: Cause) -> Int {
  @readers.sum(reader => reader.refusals.count(refusal => refusal.cause == cause))
}

pub fn History.lockouts(self) -> List<Lockout> { @readers.flat_map(reader => reader.lockouts) }

pub fn History.count_lockouts(self) -> Int { @readers.sum(reader => reader.lockouts.size) }

// The sessions, and the lockouts that no session ended.
pub fn History.count_visits(self) -> Size {
  @readers.sum(reader => {
    reader.sessions.size + reader.lockouts.count(lockout => lockout.gave_up())
  })
}
