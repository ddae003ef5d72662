// A condition's rate limit, and how far it lets one sample be trusted.

must only panic explicitly

import ./spans { max_time }

// Something that the caller measures as a number, its margin. It holds while that's zero or more.
pub data Condition {
  // The most that the margin can change in one second. It has to be above zero.
  max_rate: F64,
  // How much more two margins may differ by, because the model rounds or jitters. It may be zero.
  noise: F64,
  // How costly a measurement is, in any unit. Conditions that cost more are measured later.
  cost: Int,
}

// Microseconds between two times.
pub type Interval = Int where 0 <= it <= 2 * max_time

pub fn Condition.has_valid_rate(self) -> Bool { @max_rate > 0.0 and @max_rate.is_finite() }

pub fn Condition.has_valid_noise(self) -> Bool { @noise >= 0.0 and @noise.is_finite() }

// What the rate limit says of two margins that are `apart` microseconds from each other. It allows
// one more microsecond, so that rounding doesn't break a limit that a margin meets exactly.
pub spec fn Condition.allows(self, first: F64, second: F64, apart: Interval) -> Bool {
  (first - second).abs() <= @max_rate * (F64(apart + 1) / 1e6) + @noise
}

// The most that the margin can change in `apart` microseconds.
pub fn Condition.drift(self, apart: Interval) -> F64 { @max_rate * (F64(apart + 1) / 1e6) + @noise }

// For how many microseconds, before and after a sample, the margin has to stay on the same side of
// zero. It's none if the sample is too close to zero to say.
pub fn Condition.reach(self, margin: F64) -> Interval? {
  proved require @has_valid_rate() and @has_valid_noise() and margin.is_finite()
  claim if result is some(reach) { @drift(reach) < margin.abs() }

  // Rounding can leave this a little long, so it's only a first guess.
  guess = (margin.abs() - @noise) / @max_rate * 1e6 - 1.0
  var reach = guess.to_int_clamped(0, 2 * max_time), cut = 1
  while reach >= 0 {
    if @drift(reach) < margin.abs() { return reach }
    reach -= cut
    cut *= 2
  }

  none
}

// Within its reach, a sample tells which side of zero every other margin is on.
pub proof fn keeps_its_side(
  condition: Condition,
  margin: F64,
  reach: Interval,
  other: F64,
  apart: Interval,
) {
  require condition.has_valid_rate() and condition.has_valid_noise() and margin.is_finite()
  require condition.drift(reach) < margin.abs()
  require apart <= reach and condition.allows(margin, other, apart)
  claim (other >= 0.0) == (margin >= 0.0)

  prove condition.drift(apart) <= condition.drift(reach)
  prove (margin - other).abs() < margin.abs()
}
