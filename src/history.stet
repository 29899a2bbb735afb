// What really happened at one firm, as rebuilt from its log.
import ./events { Period }
import ./firms { Firm, License }
import ./lockouts { Cause, Lockout, Refusal }
import ./occupancy { Occupancy }
import ./sessions { Session }

pub data Thresholds { retry_gap: Period, idle_after: Period }

pub data Reader {
  name: Text,
  sessions: List<Session>,
  refusals: List<Refusal> = [],
  lockouts: List<Lockout> = [],
}

pub data History {
  license: License,
  readers: List<Reader>,
  occupancy: Occupancy,
  missing_sign_ins: Int,
  stray_ends: Int,
}

pub fn History.new(take firm: Firm, thresholds: Thresholds) -> History {
  license = firm.license
  var readers = List<Reader>(), missing_sign_ins = 0, stray_ends = 0
  for name, edit log in firm.readers {
    log.sort_by(event => event.at)
    rebuilt = sessions.rebuild(log, license.timeout)
    missing_sign_ins += rebuilt.missing_sign_ins
    stray_ends += rebuilt.stray_ends
    readers.push(Reader { name, sessions: rebuilt.sessions })
  }

  // A refusal can only be judged once everyone's sessions are known.
  seats = Occupancy(readers.flat_map(reader => reader.sessions), thresholds.idle_after)
  for edit reader in readers {
    log = firm.readers.get(reader.name) else panic("every reader came from the firm")
    reader.refusals = lockouts.refusals(log, reader.sessions, seats.held, license.seats)
    reader.lockouts = lockouts.join(reader.refusals, reader.sessions, thresholds.retry_gap)
  }

  History { license, readers, occupancy: seats, missing_sign_ins, stray_ends }
}

pub fn History.count_refusals(self, cause: Cause) -> Int {
  @readers.sum(reader => reader.refusals.count(refusal => refusal.cause == cause))
}

pub fn History.count_lockouts(self) -> Int { @readers.sum(reader => reader.lockouts.size) }
