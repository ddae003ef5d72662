// Gives `find` rate limits that are far too low, as one in the wrong units is.

import math { tau }
import random
import ./helpers { all_of, day, hour, only, second }
import ../condition { Condition }
import ../passes { Report, find }
import ../search { Search }

// How many of 96 searches of a daily wave keep their guarantee. Its true limit is 0.00655.
fn guaranteed_count(max_rate: F64) -> Int {
  conditions = [Condition { max_rate, noise: 0.0, cost: 0 }]
  var count = 0
  for days in [1, 3, 14, 365] {
    for start in 0..day by hour {
      end = start + days * day
      search = Search { conditions, start, end, resolution: 1000, max_samples: 100_000 }
      report =
        find(search, only(0), (_, time) => { 90.0 * (tau * F64(time) / F64(day)).sin() - 20.0 })

      if report.is_guaranteed { count += 1 }
    }
  }

  count
}

test "a daily wave's limit in radians is caught, whenever the search starts" {
  expect guaranteed_count(0.000115) == 0
}

test "a daily wave's limit that's ten times too low is caught" {
  expect guaranteed_count(0.00066) == 0
}

test "a daily wave's true limit always keeps the guarantee" {
  expect guaranteed_count(0.0066) == 96
}

test "a margin that never changes is checked in a few samples" {
  conditions = [Condition { max_rate: 1e-9, noise: 0.0, cost: 0 }]
  search = Search { conditions, start: 0, end: day, resolution: 1000, max_samples: 100 }
  report = find(search, only(0), (_, _) => 1.0)
  expect report.windows is [window] and window.start == 0 and window.end == day
  expect report.is_guaranteed and report.uncertain == []
  expect 2 < report.samples.size <= 17
}

// A margin that repeats, and a search of it.
data Wave {
  period: Int,  // In microseconds.
  is_jagged: Bool,
  height: F64,
  level: F64,
  noise: F64,
  start: Int,
  length: Int,
  // If there are passes, the wave is only needed this many periods either side of each crest. So
  // it's alike at both ends of a pass, as a camera's angle is.
  half_pass: F64?,
}

// It's as likely to be small as large.
fn random_size(edit rng: random.Rng, low: F64, high: F64) -> F64 {
  low * (high / low).pow(rng.float())
}

fn random_wave(edit rng: random.Rng) -> Wave {
  period = random_size(edit rng, 1e6, 1e13).to_int() else panic("a small number")
  height = random_size(edit rng, 1e-3, 1e6)

  // About half of the searches end where they began in the wave.
  halves = random_size(edit rng, 2.0, 500.0).to_int() else panic("a small number")
  Wave {
    period,
    is_jagged: rng.below(2) == 0,
    height,
    level: height * (4.0 * rng.float() - 2.0),
    noise: height * [0.0, 0.0, 1e-6, 1e-3][rng.below(4)],
    start: rng.below(20 * period) - 10 * period,
    length: period * halves / 2,
    half_pass: if rng.below(2) == 0 { none } else { random_size(edit rng, 0.01, 0.4) },
  }
}

// The wave is condition 0, and its limit is this many times too low. Condition 1 makes the passes.
fn Wave.report(self, times_too_low: F64, edit rng: random.Rng) -> Report {
  per_second = F64(second) / F64(@period)
  true_rate = @height * per_second * if @is_jagged { 4.0 } else { tau }
  conditions = [
    Condition { max_rate: true_rate / times_too_low, noise: @noise, cost: 9 },
    Condition { max_rate: per_second, noise: 0.0, cost: 1 },
  ]

  (start, end) = (@start, @start + @length)
  search = Search { conditions, start, end, resolution: @period / 10_000, max_samples: 1_000_000 }
  wave = only(0)
  in_passes = all_of([wave, only(1)])
  find(search, if @half_pass is none { wave } else { in_passes }, (condition, time) => {
    from_crest = (F64(time.floor_mod(@period)) / F64(@period) - 0.5).abs()
    if condition == 1 { return (@half_pass else panic("passes")) - from_crest }

    shape = if @is_jagged { 1.0 - 4.0 * from_crest } else { (tau * from_crest).cos() }
    @level + @height * shape + @noise * rng.float()
  })
}

// The seeds are fixed, since no few samples can catch every wrong limit.
test "a limit in the wrong units is caught, whatever the wave and wherever it's needed" {
  var missed = List<Int>()
  for seed in 0..2000 {
    var rng = random.new(u64(seed))
    report = random_wave(edit rng).report([360.0 / tau, 60.0, 1e3, 3600.0, 1e6][seed % 5], edit rng)
    expect report.contradictions.all(each => each.later.condition == 0)
    if report.is_guaranteed { missed.push(seed) }
  }

  // This one is only needed where it's nearly flat, and its noise is a fifth of its change there.
  expect missed == [75]
}

test "drawn waves keep the guarantee with limits that are only just true" (seed: u64) {
  var rng = random.new(seed)
  expect random_wave(edit rng).report(1.0, edit rng).is_guaranteed
}
