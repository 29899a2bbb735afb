import ./helpers { minute }

test "one seat passes from reader to reader" {
  var seating = Seating(1)
  expect seating.hold(0, minute(30)) == :newly_seated
  expect seating.hold(0, minute(40)) == :still_seated

  seating.time_out(minute(39))
  expect seating.hold(1, minute(69)) == :refused

  seating.time_out(minute(40))
  expect seating.hold(1, minute(70)) == :newly_seated

  seating.release(1)
  expect seating.hold(0, minute(75)) == :newly_seated
  expect seating.peak == 1
}
