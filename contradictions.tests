// One unit in each microsecond, so two margins may differ by the time between them, plus one.
const exact = Condition { max_rate: 1e6, noise: 0.0, cost: 0 }
const noisy = Condition { ..exact, noise: 5.0 }

type Reading { is_noisy: Bool, time: u8, margin: i8 }

fn contradictions_in(samples: [Sample]) -> List<Contradiction> {
  conditions = [exact, noisy]
  search = Search { conditions, start: 0, end: 256, resolution: 1, max_samples: 1 }
  if not samples.all(sample => sample.condition < 2 and 0 <= sample.time < 256) {
    panic("a bad case")
  }

  find_contradictions(search, samples)
}

// Gives the times of each contradiction among one condition's (time, margin) pairs.
fn times_in(condition: Size, pairs: [(u8, F64)]) -> List<(Int, Int)> {
  samples = pairs.map(((time, margin)) => Sample { condition, time, margin })
  contradictions_in(samples).map(each => (each.earlier.time, each.later.time))
}

test "a margin may change at its limit, and no faster" {
  expect times_in(0, [(0, 0.0), (10, 10.0), (30, -10.0)]) == []
  expect times_in(0, [(0, 0.0), (10, 11.5)]) == [(0, 10)]
  expect times_in(0, [(10, -11.5), (0, 0.0)]) == [(0, 10)]
}

test "two answers for one moment have to agree" {
  expect times_in(0, [(7, 1.0), (9, 2.0), (7, 3.0)]) == [(7, 7)]
}

test "noise is allowed once, and not at each step" {
  expect times_in(1, [(0, 0.0), (10, 15.0)]) == []
  expect times_in(1, [(0, 0.0), (10, 15.0), (20, 30.0)]) == [(0, 20)]
}

test "margins at the ends of the range of floats are compared" {
  expect times_in(0, [(0, F64.max_value()), (10, -F64.max_value())]) == [(0, 10)]
}

test "the samples that are reported are those that a look at every pair finds" (
  readings: List<Reading>,
) {
  // The margins are scaled a little, so that no difference is within rounding of its limit.
  samples = readings
    .map(reading => Sample {
      condition: if reading.is_noisy { 1 } else { 0 },
      time: reading.time,
      margin: F64(reading.margin) * 1.0001,
    })
    .sorted_by(sample => sample.time)

  var expected = List<Sample>()
  for at, later in samples {
    allowance = if later.condition == 1 { 6.0 } else { 1.0 }
    is_contradicted = samples[..at].any(
      earlier => earlier.condition == later.condition
        and (later.margin - earlier.margin).abs() > F64(later.time - earlier.time) + allowance
    )
    if is_contradicted { expected.push(later) }
  }

  expect contradictions_in(samples).map(each => each.later) == expected
}

// The claims leave room of 0.1% for rounding, though the code needs far less.
test "a margin that's over its limit by a billionth is reported" {
  sign = each(1.0, -1.0)
  expect times_in(0, [(0, 0.0), (10, sign * 10.5), (20, sign * 20.99999998)]) == []
  expect times_in(0, [(0, 0.0), (10, sign * 10.5), (20, sign * 21.00000002)]) == [(0, 20)]
}
