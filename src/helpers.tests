// Short ways for tests to write times and events.
import ./events { Event, Instant, Kind }

pub fn minute(count: Int) -> Moment { Moment.epoch() + count * 1m }

pub fn instant(count: Int, line: Size = 0) -> Instant { Instant { time: minute(count), line } }

// Makes one reader's events from their minutes and kinds, on lines 1, 2 and so on.
pub fn events_of(rows: [(Int, Kind)]) -> List<Event> {
  List.filled_by(rows.size, i => Event { at: instant(rows[i].0, i + 1), kind: rows[i].1 })
}
