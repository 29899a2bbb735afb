test "a limit is a count or a percentage" {
  expect Limit.read("0") == :count(0)
  expect Limit.read("1000000000") == :count(1_000_000_000)
  expect Limit.read("0%") == :share(0)
  expect Limit.read("2.5%") == :share(250)
  expect Limit.read("2.05%") == :share(205)
  expect Limit.read(each("100%", "100.0%", "100.00%")) == :share(10_000)
}

test "a limit that's out of range is refused" {
  text = each("-1", "1000000001", "99999999999999999999", "-1%", "100.01%", "99999999999999999%")
  expect Limit.read(text) is none
}

test "a limit that's written any other way is refused" {
  text = each("", "%", "1.5", "1.000%", "5.%", ".5%", "1.-5%", "1..%", "5%%", "5 %", "+5", "1e2")
  expect Limit.read(text) is none
}

test "a percentage is of the visits, rounded down" {
  expect Limit.share(3333).allowed(3) == 0
  expect Limit.share(3334).allowed(3) == 1
  expect Limit.share(2900).allowed(100) == 29
  expect Limit.count(7).allowed(3) == 7
}

test "an offer is a list of whole minutes" {
  expect Offer.read("20,1,20,1000000000") == Offer { timeouts: [20m, 1m, 20m, 1_000_000_000m] }
  expect Offer.read(each("", "0", "1000000001", "5,", ",5", "5,,9", "5m", "2.5", "5, 9")) is none
}

test "any limit or offer can be read back" (limit: Limit, first: Minutes, rest: List<Minutes>) {
  offer = Offer { timeouts: ([first] + rest).map(minutes => minutes * 1m) }
  expect Limit.read("{limit}") == limit
  expect Offer.read("{offer}") == offer
}
