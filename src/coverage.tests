import ./helpers { instant }

type Minute = Int where 0 <= it <= 12
type Length = Int where 0 <= it <= 12

test "the totals agree with a count at each minute" (pairs: List<(Minute, Length)>) {
  coverage = Coverage(pairs.map(((start, length)) => {
    Span { start: instant(start), end: instant(start + length) }
  }))

  counts =
    List.filled_by(25, now => pairs.count(((start, length)) => start <= now < start + length))
  expect coverage.peak() == counts.max()
  expect coverage.time_with_at_least(2) == counts.count(count => count >= 2) * 1m
  expect coverage.total_micros() == counts.sum() * 60_000_000
}
