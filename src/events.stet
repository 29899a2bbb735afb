// What the publisher's log says, and when.

// A place in the log's order. Events with the same time happen in the order of their lines.
pub data Instant { time: Moment, line: Size }

pub Instant is Ordered

// For something that no line logs, such as a timeout that falls due. It comes before everything
// that's logged at that time.
pub fn Instant.start_of(time: Moment) -> Instant { Instant { time, line: 0 } }

// After everything that's logged at that time.
pub fn Instant.end_of(time: Moment) -> Instant { Instant { time, line: Size.largest() } }

// About 1,900 years, so that any logged time plus a few periods is still a Moment.
const max_minutes = 1_000_000_000

pub type Minutes = Int where 1 <= it <= max_minutes

pub type Period = Duration
  where 0s < it <= max_minutes * 1m, "must be above zero, and at most a billion minutes"

pub type Kind = sign_in | page | sign_out | timeout | refusal

// RFC 3339 can't write this time, or a later one.
const year_10000 = Moment.from_seconds(253_402_300_800)

// One thing that happened to one reader.
pub data Event { at: Instant, kind: Kind } where at.time < year_10000
