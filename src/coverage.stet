// Counts how many spans of time cover an instant, without visiting them all.
import ./events { Instant }

// The start is included and the end isn't.
pub data Span { start: Instant, end: Instant } where start <= end

pub type Coverage { pub readonly spans: List<Span>, starts: List<Instant>, ends: List<Instant> }
  claim is_ascending(@starts) and is_permutation(@starts, @spans.map(span => span.start))
  claim is_ascending(@ends) and is_permutation(@ends, @spans.map(span => span.end))

spec fn is_ascending(instants: [Instant]) -> Bool {
  every i in 0..instants.size, j in i..instants.size { instants[i] <= instants[j] }
}

// What `count_at` has to return, by looking at every span.
pub spec fn Coverage.spans_over(self, at: Instant) -> Int {
  @spans.count(span => span.start <= at < span.end)
}

pub fn Coverage.new(take spans: List<Span>) -> Coverage {
  claim result.spans == old spans

  var starts = spans.map(span => span.start), ends = spans.map(span => span.end)
  starts.sort()
  ends.sort()
  Coverage { spans, starts, ends }
}

fn count_through(instants: [Instant], at: Instant) -> Int {
  proved require is_ascending(instants)
  claim result == instants.count(instant => instant <= at)

  instants.partition_point(instant => instant <= at)
}

pub fn Coverage.count_at(self, at: Instant) -> Int {
  claim result == @spans_over(at)

  count_through(@starts, at) - count_through(@ends, at)
}

pub fn Coverage.peak(self) -> Int { @starts.map(start => @count_at(start)).max() else 0 }

// The instants at which the count may change, in order.
pub fn Coverage.boundaries(self) -> List<Instant> { (@starts + @ends).sorted() }

pub fn Coverage.time_with_at_least(self, count: Int) -> Duration {
  boundaries = @boundaries()
  var total = 0s
  for i in 1..boundaries.size {
    if @count_at(boundaries[i - 1]) >= count {
      total += boundaries[i].time - boundaries[i - 1].time
    }
  }

  total
}

// The spans' lengths added up, which may be more than a Duration holds.
pub fn Coverage.total_micros(self) -> i128 {
  @spans.sum(span => i128((span.end.time - span.start.time).micros()))
}
