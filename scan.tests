import math { tau }
import ./condition { Condition }
import ./lone_sampler { LoneSampler }
import ./search { Search }
import ./tests/helpers { edges, hour, second, spans_of }

data Scanned { met: List<(Int, Int)>, unmet: List<(Int, Int)>, times: List<Int> }

// Scans and checks a margin, which is a function of seconds, to a millisecond, in one hour.
fn scanned(max_rate: F64, wanted: [(Time, Time)], margin: fn(F64) -> F64) -> Scanned {
  conditions = [Condition { max_rate, noise: 0.0, cost: 0 }]
  search = Search { conditions, start: 0, end: hour, resolution: 1000, max_samples: 10_000 }
  search.validate()

  var sampler = LoneSampler {}
  found = sampler.look(search.whole(), 0, spans_of(wanted), (_, time) => margin(F64(time) / 1e6))
  Scanned {
    met: edges(found.met.list),
    unmet: edges(found.unmet.list),
    times: sampler.samples.map(each => each.time),
  }
}

test "a margin that's far from zero is skipped over" {
  found = scanned(1.0, [(0, hour)], _ => 600.0)
  expect found.met == [(0, hour)] and found.unmet == []
  expect found.times.size <= 5 + 16  // The check takes 16.
}

test "a crossing is narrowed down to the resolution" {
  found = scanned(1.0, [(0, hour)], time => time - 1000.0)
  expect found.unmet is [(0, before)] and 1000 * second - 1002 <= before <= 1000 * second
  expect found.met is [(after, end)]
    and 1000 * second <= after <= 1000 * second + 1002
    and end == hour
  expect found.times.size <= 50
}

test "a window of ten milliseconds is found in an hour" {
  found = scanned(1.0, [(0, hour)], time => 0.005 - (time - 1234.0).abs())
  expect found.met is [(start, end)] and start < 1234 * second < end and end - start >= 7_990
}

test "each crest of a wave is one window" {
  found = scanned(tau / 600.0, [(0, hour)], time => (time * tau / 600.0).sin() - 0.5)
  expect found.met.map(((start, end)) => (start / second, end / second))
    == [(50, 249), (650, 849), (1250, 1449), (1850, 2049), (2450, 2649), (3050, 3249)]
  expect found.times.size <= 300
}

test "a margin that only touches zero is left open there" {
  found = scanned(1.0, [(0, hour)], time => 0.0 - (time - 1234.0).abs())
  expect found.met == []
  expect found.unmet is [(0, before), (after, _)] and before <= 1234 * second < after
}

test "only the wanted moments are sampled" {
  found = scanned(1.0, [(10 * second, 20 * second), (hour - second, hour)], _ => 0.25)
  expect found.times.all(time => 10 * second <= time < 20 * second or hour - second <= time < hour)
  expect found.met is [(start, end), _] and start == 10 * second and end >= 20 * second
}

test "a margin that stays at zero runs out of samples" {
  expect scanned(1.0, [(0, hour)], _ => 0.0) fails :too_many_samples(0)
}

test "a condition that one sample settles is checked, as far as the last wanted moment" {
  found = scanned(1.0, [(10 * second, 20 * second), (30 * second, 40 * second)], _ => 600.0)
  expect found.times.size == 1 + 16
  expect found.times.first() == 10 * second and found.times.last() == 40 * second - 1
  expect scanned(1.0, [(second, second + 1)], _ => 600.0).times == [second]
}
