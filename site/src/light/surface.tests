import ./vector { toward, up }

test "light that enters glass at 45° goes on at 28.13°, and 5% of it is reflected" {
  parts = split(toward(0.0, -45.0), up, 1.0 / 1.5)
  expect parts.refracted.angle_to(-up).is_near(28.13, 0.01)
  expect parts.reflected.angle_to(toward(0.0, 45.0)) < 1e-9
  expect parts.passed.is_near(0.9498, 0.0001)
}

test "light can't leave water beyond the critical angle of 48.6°" {
  expect split(toward(0.0, 48.5 - 90.0), up, 1.333).passed > 0.0
  expect split(toward(0.0, 48.7 - 90.0), up, 1.333).passed == 0.0
}

test "light that's sent back retraces its path" {
  heading = toward(30.0, -F64(each(1..=90)))
  inward = split(heading, up, 1.0 / 1.31)
  outward = split(-inward.refracted, -up, 1.31)
  expect (outward.refracted + heading).length() < 1e-9
  expect outward.passed.is_near(inward.passed, 1e-9)
}
