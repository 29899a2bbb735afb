// Logs that needn't make sense: any reader may have any event at any time. Pauses and timeouts are
// short, so that ties, late timeouts, missing sign-ins and overfull seats are all common.
import ./events { Kind }
import ./firms { License }
import ./helpers { Person, Row, firm_of }
import ./history { History, Thresholds }
import ./publisher { FewSeats }

pub type ShortPause = Int where 0 <= it <= 3
pub type FewMinutes = Int where 1 <= it <= 8

// Something is logged, `pause` minutes after the last entry.
pub data Entry { pause: ShortPause, person: Person, kind: Kind }

pub data SmallLicense { seats: FewSeats, minutes: FewMinutes }

pub fn SmallLicense.license(self) -> License { License { seats: @seats, timeout: @minutes * 1m } }

pub fn rows_of(entries: [Entry]) -> List<Row> {
  var rows = List<Row>(), now = 0
  for entry in entries {
    now += entry.pause
    rows.push((now, entry.person, entry.kind))
  }

  rows
}

pub fn history_of(rows: [Row], license: SmallLicense) -> History {
  History(firm_of(rows, license.license()), Thresholds { retry_gap: 4m, idle_after: 2m })
}
