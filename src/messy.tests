// Logs that needn't make sense: any reader may have any event at any time. Pauses and timeouts are
// short, so that ties, late timeouts, missing sign-ins and overfull seats are all common.
import ./events { Instant, Kind }
import ./firms { License }
import ./helpers { Person, Row, firm_of }
import ./history { History, Thresholds }
import ./occupancy { Snapshot }
import ./publisher { FewSeats }

pub type ShortPause = Int where 0 <= it <= 3
pub type FewMinutes = Int where 1 <= it <= 8
pub type FewSteps = Int where 1 <= it <= 6

pub const retry_gap = 4m
pub const idle_after = 2m

// Something is logged, `pause` minutes after the last entry.
pub data Entry { pause: ShortPause, person: Person, kind: Kind }

pub data SmallLicense { seats: FewSeats, minutes: FewMinutes }

pub fn SmallLicense.license(self) -> License { License { seats: @seats, timeout: @minutes * 1m } }

pub fn rows_of(entries: [Entry]) -> List<Row> {
  var rows = List<Row>(), now = 0
  for entry in entries {
    now += entry.pause
    rows.push((now, entry.person, entry.kind))
  }

  rows
}

pub fn history_of(rows: [Row], license: SmallLicense) -> History {
  History(firm_of(rows, license.license()), Thresholds { retry_gap, idle_after })
}

// A slow model of the occupancy, which looks at every session.
pub fn seats_at(past: History, at: Instant) -> Snapshot {
  var seats = Snapshot { active: 0, paused: 0, abandoned: 0 }
  for session in past.readers.flat_map(reader => reader.sessions) {
    if at < session.requests[0] or at >= session.end { continue }
    if session.requests.any(request => request <= at and at.time - request.time < idle_after) {
      seats.active += 1
    } else if session.ending == :signed_out or session.requests.any(request => request > at) {
      seats.paused += 1
    } else {
      seats.abandoned += 1
    }
  }

  seats
}

pub fn held_at(past: History, at: Instant) -> Int {
  seats = seats_at(past, at)
  seats.active + seats.paused + seats.abandoned
}
