import ../rules/samples { oak }

test "a tooth of one wheel meets a gap of the next, which turns back three times as fast" {
  [driver, driven, loose] = spins(Train([oak(60, 0, 0), oak(20, 160, 0), oak(8, 500, 0)])) else {
    panic("there are three wheels")
  }

  // Twenty teeth are 18 degrees apart, so a gap faces left when a tooth is at 171 degrees.
  expect (driver.angle(0.0), driven.angle(0.0)) == (0.0, 171.0)
  expect (driver.angle(0.125), driven.angle(0.125), loose.angle(0.125)) == (45.0, 36.0, 0.0)
}
