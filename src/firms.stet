// A firm's license, and what the log says of its readers.
import ./events { Event, Period }

// The upper limit only keeps sums of seats in range.
pub type Seats = Int where 1 <= it <= 1_000_000_000

pub data License { seats: Size, timeout: Period }

pub data Firm {
  license: License,
  readers: Map<Text, List<Event>>,  // each one's events, in the order of the log's lines
}
