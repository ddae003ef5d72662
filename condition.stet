// A condition's rate limit, and how far it lets one sample be trusted.

must only panic explicitly

import ./spans { max_time }

// Something that the caller measures as a number, its margin. It holds while that's zero or more.
pub data Condition {
  // The most that the margin can change in one second. It has to be above zero.
  max_rate: F64,
  // How much more two margins may differ by, because the model rounds or jitters. It may be zero.
  noise: F64,
  // How costly a measurement is, in any unit. Conditions that cost more are measured later.
  cost: Int,
}

// Microseconds between two times.
pub type Interval = Int where 0 <= it <= 2 * max_time

pub fn Condition.has_valid_rate(self) -> Bool { @max_rate > 0.0 and @max_rate.is_finite() }

pub fn Condition.has_valid_noise(self) -> Bool { @noise >= 0.0 and @noise.is_finite() }

// What the rate limit says of two margins that are `apart` microseconds from each other. It allows
// one more microsecond, so that rounding doesn't break a limit that a margin meets exactly.
pub spec fn Condition.allows(self, first: F64, second: F64, apart: Interval) -> Bool {
  (first - second).abs() <= @max_rate * (F64(apart + 1) / 1e6) + @noise
}

// The most that the margin can change in `apart` microseconds.
pub fn Condition.drift(self, apart: Interval) -> F64 { @max_rate * (F64(apart + 1) / 1e6) + @noise }

// For how many microseconds, before and after a sample, the margin has to stay on the same side of
// zero. It's none if the sample is too close to zero to say.
pub fn Condition.reach(self, margin: F64) -> Interval? {
  proved require @has_valid_rate() and @has_valid_noise()
  claim if result is some(reach) { @drift(reach) < margin.abs() }

  // Rounding can leave this a little long, so it's only a first guess.
  guess = (margin.abs() - @noise) / @max_rate * 1e6 - 1.0
  var reach = guess.to_int_clamped(0, 2 * max_time), cut = 1
  while reach >= 0 {
    if @drift(reach) < margin.abs() { return reach }
    reach -= cut
    cut *= 2
  }

  none
}

// It's no further from zero than twice the noise, which is too close to call at any resolution.
pub spec fn Condition.is_lost_in_noise(self, margin: F64) -> Bool { margin.abs() <= 2.0 * @noise }

// For how many microseconds, before and after a sample, the margin has to stay lost in the noise.
// It's none unless the sample is within the noise of zero.
pub fn Condition.reach_of_doubt(self, margin: F64) -> Interval? {
  proved require @has_valid_rate() and @has_valid_noise() and margin.is_finite()
  claim every other: F64 {
    every apart: Interval {
      if result is some(reach) and apart <= reach and @allows(margin, other, apart) {
        @is_lost_in_noise(other)
      }
    }
  } by {
    if result is some(most) { stays_lost_in_noise(self, margin, most, other, apart) }
  }

  if margin.abs() < @noise { @reach(@room_in_noise(margin)) } else { none }
}

// The least that this margin has to change by, up or down, to be twice the noise from zero.
fn Condition.room_in_noise(self, margin: F64) -> F64 {
  top = 2.0 * @noise
  bottom = -top
  min((margin - top).abs(), (margin - bottom).abs())
}

// Within its reach, a sample tells which side of zero every other margin is on.
pub proof fn keeps_its_side(
  condition: Condition,
  margin: F64,
  reach: Interval,
  other: F64,
  apart: Interval,
) {
  require condition.has_valid_rate() and condition.has_valid_noise() and margin.is_finite()
  require condition.drift(reach) < margin.abs()
  require apart <= reach and condition.allows(margin, other, apart)
  claim (other >= 0.0) == (margin >= 0.0)

  prove condition.drift(apart) <= condition.drift(reach)
  prove (margin - other).abs() < margin.abs()
}

proof fn stays_lost_in_noise(
  condition: Condition,
  margin: F64,
  reach: Interval,
  other: F64,
  apart: Interval,
) {
  require condition.has_valid_rate() and condition.has_valid_noise()
  require margin.abs() < condition.noise
    and condition.drift(reach) < condition.room_in_noise(margin)
  require apart <= reach and condition.allows(margin, other, apart)
  claim condition.is_lost_in_noise(other)

  top = 2.0 * condition.noise
  bottom = -top
  prove condition.drift(apart) <= condition.drift(reach)
  prove condition.noise <= top
  prove bottom <= margin <= top
  prove margin.is_finite()
  prove (margin - other).abs() < (margin - top).abs()
  prove (margin - other).abs() < (margin - bottom).abs()
  prove if other >= top { margin - other <= margin - top <= 0.0 }
  prove if other <= bottom { margin - other >= margin - bottom >= 0.0 }
  prove bottom <= other <= top
}
