// What a renewal has to achieve, and the timeouts that it may use, as the options write them.
import ./events { Minutes, Period }

pub type Count = Int where 0 <= it <= 1_000_000_000

// Hundredths of a percent.
pub type BasisPoints = Int where 0 <= it <= 10_000

// The most lockouts or cut-offs that are allowed.
pub type Limit = count(Count) | share(BasisPoints)

pub Limit is FromText {
  misfit = "must be a whole number up to a billion, or 0% to 100% with at most two decimals"

  fn read(text: Str) -> Limit? {
    percent = text.strip_suffix("%") else return :count(try Count.of(try text.parse_digits(10)))
    (whole, after_point) = percent.cut('.')
    decimals = after_point else "0"
    if whole.is_empty() or not (1 <= decimals.size <= 2) { return none }
    :share(try BasisPoints.of(try (whole + decimals.pad_end(2, '0')).parse_digits(10)))
  }
}

pub Limit is Shown {
  fn text(self) -> Text {
    match self {
      :count(count) => "{count}"
      :share(points) => "{points / 100}.{(points % 100).zero_pad(2)}%"
    }
  }
}

pub fn Limit.allowed(self, visits: Size) -> Size {
  // A share is rounded down.
  claim match self {
    :count(count) => result == count
    :share(points) => 10_000 * result <= visits * points < 10_000 * (result + 1)
  }

  match self {
    :count(count) => count
    :share(points) => visits * points / 10_000
  }
}

// In any order, and perhaps with repeats.
pub data Offer { timeouts: List<Period> }

pub Offer is FromText {
  misfit = "must be whole minutes from 1 to a billion, with commas between them"

  fn read(text: Str) -> Offer? {
    var timeouts = List<Period>()
    for digits in text.split(',') {
      minutes = try Minutes.of(try digits.parse_digits(10))
      timeouts.push(minutes * 1m)
    }

    Offer { timeouts }
  }
}

pub Offer is Shown {
  fn text(self) -> Text {
    @timeouts.map(timeout => "{timeout.seconds() / 60}").join(",")
  }
}

pub data Terms {
  lockouts: Limit,
  cut_offs: Limit = :share(1000),
  offer: Offer = Offer { timeouts: [60m, 45m, 30m, 20m, 15m, 10m, 5m] },
}
