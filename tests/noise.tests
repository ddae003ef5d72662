// Tests how many samples it takes to cross the time in which a margin is within its noise of zero.

import math { tau }
import random
import ./helpers { day, only, second, steady }
import ../condition { Condition }
import ../passes { Report, find, plan }
import ../request { Period, Request }
import ../search { Search }
import ../spans { Span }

const noisy = [Condition { max_rate: 1.0, noise: 100.0, cost: 0 }]

fn hill(_condition: Int, time: Int) -> F64 {
  min(F64(time) / 1e6 - 1000.0, 3000.0 - F64(time) / 1e6)
}

fn hill_search(resolution: Int) -> Search {
  Search { conditions: noisy, start: 0, end: 4000 * second, resolution, max_samples: 1000 }
}

// The edges are in seconds, and the tolerance is in microseconds.
fn expect_edges(spans: [Span], edges: [(Int, Int)], tolerance: Int = 10_000) {
  expect spans.size == edges.size
  for at, (start, end) in edges {
    expect (spans[at].start - start * second).abs() <= tolerance
    expect (spans[at].end - end * second).abs() <= tolerance
  }
}

test "a wide band of noise is crossed in a few samples, and its edges are found" {
  report = find(hill_search(each(1000, 1)), only(0), hill)
  expect report.is_guaranteed
  expect_edges(report.windows, [(1100, 2900)])
  expect_edges(report.uncertain, [(900, 1100), (2900, 3100)])
}

test "a rough and a fine request cross a shared band of noise in a few samples" {
  requests = [
    Request { rule: only(0), resolution: second },
    Request { rule: only(0), period: Period { start: 0, end: 2000 * second } },
  ]

  [rough, fine] = plan(hill_search(1000), requests, hill).schedules else panic("two schedules")
  expect rough.is_guaranteed and fine.is_guaranteed
  expect_edges(rough.windows, [(1100, 2900)], tolerance: 2 * second)
  expect_edges(fine.windows, [(1100, 2000)])
  expect fine.windows[0].end == 2000 * second and fine.windows[0].closed_by == :search_end
}

test "a margin that rests at zero with no noise runs out of samples" {
  conditions = [steady]
  search = Search { conditions, start: 0, end: day, resolution: 1000, max_samples: 10_000 }

  expect find(search, only(0), (_, _) => 0.0) fails :too_many_samples(0)
}

test "a margin that rests within its noise takes long steps, unless it's at the very edge" {
  margin = each(0.0, 60.0, -90.0)
  report = find(hill_search(1000), only(0), (_, _) => margin)
  expect report.is_guaranteed and report.windows == []
  expect_edges(report.uncertain, [(0, 4000)], tolerance: 0)

  edge = each(100.0, -100.0)
  expect find(hill_search(1000), only(0), (_, _) => edge) fails :too_many_samples(0)
}

fn stairs(_condition: Int, time: Int) -> F64 { F64(time / (10 * second) - 5) }

fn find_on_stairs(noise: F64) -> Report {
  conditions = [Condition { max_rate: 0.1, noise, cost: 0 }]
  search = Search { conditions, start: 0, end: 100 * second, resolution: 1000, max_samples: 1000 }
  find(search, only(0), stairs)
}

test "a model that rounds runs out of samples with a noise of one step, and not one and a half" {
  expect find_on_stairs(1.0) fails :too_many_samples(0)

  report = find_on_stairs(1.5)
  [doubt] = report.uncertain else panic("one stretch")
  expect (doubt.start - 44_062_000).abs() <= 2000 and (doubt.end - 71_875_000).abs() <= 2000
  expect report.windows is [window] and window.start == doubt.end and window.end == 100 * second
  expect report.is_guaranteed and report.samples.size == 22
}

// What a model does with the noise that it declares.
type Flaw = flawless | jitters | rounds

// A margin that swings between -1 and 1 three times in a search, and whose limit may be generous.
data Wave { period: Int, phase: F64, times_too_high: F64, resolution: Int, flaw: Flaw }

// Returns how many samples it took, for one rule or else for a plan of several requests.
fn Wave.sample_count(self, noise: F64, is_plan: Bool, edit rng: random.Rng) -> Int {
  max_rate = @times_too_high * tau * 1e6 / F64(@period)
  conditions = [Condition { max_rate, noise, cost: 0 }]
  search = Search {
    conditions,
    start: 0,
    end: 3 * @period,
    resolution: @resolution,
    max_samples: 20_000,
  }

  if not is_plan {
    report = find(search, only(0), (_, time) => @margin(time, noise, edit rng))
    expect report.is_guaranteed
    return report.samples.size
  }

  requests = [
    Request { rule: only(0), resolution: 1000 * @resolution },
    Request { rule: only(0), period: Period { start: @period, end: 2 * @period } },
    Request { rule: only(0) },
  ]

  found = plan(search, requests, (_, time) => @margin(time, noise, edit rng))
  expect found.is_guaranteed
  found.samples.size
}

fn Wave.margin(self, time: Int, noise: F64, edit rng: random.Rng) -> F64 {
  exact = (tau * (F64(time) / F64(@period) + @phase)).sin()
  step = noise / 1.5  // So that no step rests at exactly the noise.
  match @flaw {
    :flawless => exact
    :jitters => exact + noise * (rng.float() - 0.5)
    :rounds => (exact / step).round() * step
  }
}

fn expect_noise_to_cost_little(seed: u64) {
  var rng = random.new(seed)
  wave = Wave {
    period: (1000 + rng.below(100_000)) * second,
    phase: rng.float(),
    times_too_high: 1.0 + 4.0 * rng.float(),
    resolution: [1, 7, 1000, 20_000][rng.below(4)],
    flaw: Flaw.all[rng.below(3)],
  }

  noise = 0.3 * 0.0001.pow(rng.float())
  for is_plan in [false, true] {
    quiet = Wave { ..wave, flaw: :flawless }.sample_count(0.0, is_plan, edit rng)
    expect wave.sample_count(noise, is_plan, edit rng) <= 3 * quiet
  }
}

// Noise makes two edges to find of each crossing, so twice the samples are to be expected.
test "noise never takes more than three times the samples, at any resolution" (seed: u64) {
  expect_noise_to_cost_little(seed)
}

test "noise never takes more than three times the samples in the fixed cases" {
  for seed in 0..300 { expect_noise_to_cost_little(u64(seed)) }
}
