// Short ways for tests to write times and events.
import ./events { Event, Instant, Kind }
import ./firms { Firm, License }

pub type Person = ann | bob | cy | di

// A line of the log: its minute, its reader and what happened.
pub type Row = (Int, Person, Kind)

pub fn minute(count: Int) -> Moment { Moment.epoch() + count * 1m }

pub fn instant(count: Int, line: Size = 0) -> Instant { Instant { time: minute(count), line } }

// Makes one reader's events from their minutes and kinds, on lines 1, 2 and so on.
pub fn events_of(rows: [(Int, Kind)]) -> List<Event> {
  List.filled_by(rows.size, i => Event { at: instant(rows[i].0, i + 1), kind: rows[i].1 })
}

pub fn firm_of(rows: [Row], license: License) -> Firm {
  var firm = Firm { license, readers: Map() }
  for i, (at, person, kind) in rows {
    firm.readers.get_or_insert(person.name, []).push(Event { at: instant(at, i + 1), kind })
  }

  firm
}

// The lines of a report, without the spaces that align them.
pub fn plain_lines(text: Str) -> List<Text> {
  text.lines().map(line => line.words().list().join(" "))
}
