fn reach_of(max_rate: F64, noise: F64, margin: F64) -> Int? {
  condition = Condition { max_rate, noise, cost: 0 }
  if not (condition.has_valid_rate() and condition.has_valid_noise() and margin.is_finite()) {
    panic("a bad case")
  }

  Int(try condition.reach(margin))
}

test reach_of {
  2.0, 0.0, 1.0       => 499_998
  2.0, 0.0, -1.0      => 499_998
  2.0, 0.5, 1.0       => 249_998
  1e6, 0.0, 1.5       => 0
  1e6, 0.0, 1.0       => none
  2.0, 0.0, 0.0       => none
  2.0, 1.5, 1.0       => none
  1e-300, 0.0, 1e300  => 2_000_000_000_000_000_000
  1e300, 0.0, -1e-300 => none
}

test "rounding costs almost none of a long reach" (seconds: u32, rate: u16) {
  max_rate = (F64(rate) + 1.0) / 7.0
  exact = (Int(seconds) + 1) * 1_000_000
  reach = reach_of(max_rate, 0.0, max_rate * F64(exact) / 1e6) else panic("no reach")
  expect exact - 8 <= reach < exact
}
