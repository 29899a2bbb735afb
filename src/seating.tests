import ./helpers { instant }

test "one seat passes from reader to reader" {
  var seating = Seating(1, [none, none])
  expect seating.hold(0, instant(30)) == :newly_seated
  expect seating.hold(0, instant(40)) == :still_seated

  seating.time_out(instant(39))
  expect seating.hold(1, instant(69)) == :refused

  seating.time_out(instant(40))
  expect seating.hold(1, instant(70)) == :newly_seated

  seating.release(1)
  expect seating.hold(0, instant(75)) == :newly_seated
  expect seating.peak == 1
}

test "a seat times out at its latest deadline, even if that's sooner than the last" {
  var seating = Seating(1, [none, none])
  expect seating.hold(0, instant(30)) == :newly_seated
  expect seating.hold(0, instant(10)) == :still_seated

  seating.time_out(instant(10))
  expect seating.hold(0, instant(40)) == :newly_seated

  seating.time_out(instant(39))
  expect seating.hold(1, instant(69)) == :refused
}

test "a seat that's held from the start is taken until its deadline" {
  var seating = Seating(1, [instant(30), none])
  seating.time_out(instant(29))
  expect seating.hold(1, instant(59)) == :refused

  seating.time_out(instant(30))
  expect seating.hold(1, instant(60)) == :newly_seated
}

// If they piled up, renewing them would make a replay's time quadratic.
test "a reader who keeps coming back is left with one reminder" {
  var seating = Seating(1, [none])
  for now in 0..200 {
    seating.time_out(instant(now))
    seating.release(0)
    stay = if now < 100 and now % 3 == 0 { 2 } else { 30 }
    expect seating.hold(0, instant(now + stay)) == :newly_seated
  }

  expect seating.reminders.size == 1
}
