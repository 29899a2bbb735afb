import ./helpers { instant }

test "one seat passes from reader to reader" {
  var seating = Seating(1, readers: 2)
  expect seating.hold(0, instant(30)) == :newly_seated
  expect seating.hold(0, instant(40)) == :still_seated

  seating.time_out(instant(39))
  expect seating.hold(1, instant(69)) == :refused

  seating.time_out(instant(40))
  expect seating.hold(1, instant(70)) == :newly_seated

  seating.release(1)
  expect seating.hold(0, instant(75)) == :newly_seated
  expect seating.peak == 1
}

test "a seat times out at its latest deadline, even if that's sooner than the last" {
  var seating = Seating(1, readers: 2)
  expect seating.hold(0, instant(30)) == :newly_seated
  expect seating.hold(0, instant(10)) == :still_seated

  seating.time_out(instant(10))
  expect seating.hold(0, instant(40)) == :newly_seated

  seating.time_out(instant(39))
  expect seating.hold(1, instant(69)) == :refused
}
