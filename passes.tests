// Examples of `find`, by subject. Those of `plan` are in tests/plan.tests.

import ./condition { Condition }
import ./spans { max_time }
import ./tests/helpers { all_of, any_of, described, lasting, only, second, steady }

// Searches from 0 s to 100 s. Each condition holds for one period, in seconds.
fn find_among(
  periods: [(F64, F64)],
  rule: Rule,
  costs: [Int] = [0, 0, 0],
  resolution: Int = 1000,
) -> Report {
  conditions = costs.map(cost => Condition { ..steady, cost })
  search = Search { conditions, start: 0, end: 100 * second, resolution, max_samples: 1000 }
  find(search, rule, (condition, time) => {
    (start, end) = periods[condition]
    min(F64(time) / 1e6 - start, end - F64(time) / 1e6)
  })
}

// ---- Windows and uncertain stretches ----

test "each crossing lies in a short uncertain stretch beside its window" {
  report = find_among([(10.0, 30.0)], only(0))
  [window] = report.windows else panic("one window")
  [rise, fall] = report.uncertain else panic("two crossings")
  expect rise.end == window.start and window.end == fall.start
  expect rise.start <= 10 * second < rise.end and rise.end - rise.start <= 2004
  expect fall.start <= 30 * second < fall.end and fall.end - fall.start <= 2004
}

test "a window that's too brief to confirm is marked uncertain" {
  report = find_among([(10.0, 10.0)], only(0))
  expect report.windows == [] and described(report.uncertain) == ["#0 10..10 #0"]
}

test "a handover that's too close to call is marked uncertain" {
  report = find_among([(10.0, 30.0), (30.0, 50.0)], any_of([only(0), only(1)]))
  expect described(report.windows) == ["#0 10..30 #0", "#1 30..50 #1"]
  expect report.uncertain.size == 3
    and report.uncertain[1].start <= 30 * second < report.uncertain[1].end
}

// ---- Labels ----

test "a window names what opens and closes it" {
  periods = [(10.0, 30.0), (20.0, 60.0), (25.0, 80.0)]
  expect described(find_among(periods, all_of([only(0), only(1)])).windows) == ["#1 20..30 #0"]
  expect described(find_among(periods, any_of([only(0), only(1)])).windows) == ["#0 10..60 #1"]

  mixed = all_of([any_of([only(0), only(2)]), only(1)])
  expect described(find_among(periods, mixed).windows) == ["#1 20..60 #1"]
}

test "a window that's cut off by the search says so" {
  report = find_among([(-5.0, 30.0), (70.0, 105.0)], any_of([only(0), only(1)]))
  expect described(report.windows) == ["start 0..30 #0", "#1 70..100 end"]
}

// Its ends fall between two microseconds, so that rounding can't move the edges that are found.
const tied = (10.0000005, 30.0000005)

test "a tie names the condition that's measured first" {
  (parts, costs, first) = each(
    ([only(0), only(1)], [0, 0], "#0"),
    ([only(1), only(0)], [0, 0], "#1"),
    ([only(0), only(1)], [9, 1], "#1"),
    ([only(1), only(0)], [1, 9], "#0"),
  )

  report = find_among([tied, tied], each(all_of(parts), any_of(parts)), costs, resolution: 1)
  expect described(report.windows) == ["{first} 10..30 {first}"]
  expect described(report.uncertain) == ["{first} 10..10 {first}", "{first} 30..30 {first}"]
}

test "a tie between nested conditions names the one that's measured first" {
  periods = [tied, (0.0, 99.0), tied]
  rule = all_of([all_of([only(0), only(1)]), only(2)])
  expect described(find_among(periods, rule, [1, 9, 5], 1).windows) == ["#0 10..30 #0"]
  expect described(find_among(periods, rule, [9, 1, 5], 1).windows) == ["#2 10..30 #2"]
}

// Each scan stops somewhere short of the crossing, and the one that stops sooner bounds the window.
test "crossings that are only tied within the resolution name the edge that was found" {
  periods = [(10.0, 30.0), (10.0, 30.0)]
  [alone] = find_among(periods, only(0)).windows else panic("one window")
  [window] = find_among(periods, all_of([only(0), only(1)])).windows else panic("one window")
  expect window.opened_by == :condition(if window.start == alone.start { 0 } else { 1 })
  expect window.closed_by == :condition(if window.end == alone.end { 0 } else { 1 })
}

// Until the costly #2 is measured, #0 seems to make the same edges as #1. The outer group
// keeps its early labels in every round but the last.
test "a label from an early round is dropped when a later one shows it to be wrong" {
  periods = [tied, tied, (0.0, 99.0), (-5.0, 105.0)]
  rule = any_of([all_of([any_of([only(0), only(2)]), only(1)]), lasting(1000, only(3))])
  expect described(find_among(periods, rule, [1, 2, 9, 0], 1).windows) == ["#1 10..30 #1"]
}

// ---- Minimum durations ----

test "a window that's too short is dropped" {
  report = find_among([(10.0, 19.0), (40.0, 51.0)], lasting(10, any_of([only(0), only(1)])))
  expect described(report.windows) == ["#1 40..51 #1"]
  expect described(report.uncertain) == ["#1 40..40 #1", "#1 51..51 #1"]
}

test "a duration applies to its own rule" {
  periods = [(10.0, 40.0), (35.0, 60.0)]
  inner = all_of([only(0), lasting(20, only(1))])
  expect described(find_among(periods, inner).windows) == ["#1 35..40 #0"]

  outer = find_among(periods, lasting(20, all_of([only(0), only(1)])))
  expect outer.windows == [] and outer.uncertain == []
}

test "a window whose length is too close to call is marked uncertain" {
  report = find_among([(10.0, 20.0)], lasting(10, only(0)))
  expect report.windows == [] and described(report.uncertain) == ["#0 10..20 #0"]
}

test "a window that the search cuts too short is marked uncertain" {
  report = find_among([(-50.0, 5.0), (80.0, 150.0)], lasting(10, any_of([only(0), only(1)])))
  expect described(report.windows) == ["#1 80..100 end"]
  expect described(report.uncertain) == ["start 0..5 #0", "#1 80..80 #1"]
}

// #0 holds from 10 s to 90 s. #1 holds until 50 s, and #2 is its negation.
test "a handover to a margin's negation leaves a whole pass uncertain under a duration" {
  periods = [(10.0, 90.0), (-F64.infinity(), 50.0), (50.0, F64.infinity())]
  rule = all_of([only(0), any_of([only(1), only(2)])])
  (brief, long) = (find_among(periods, rule), find_among(periods, lasting(60, rule)))
  expect described(brief.windows) == ["#0 10..50 #1", "#2 50..90 #0"]
  expect long.windows == [] and described(long.uncertain) == ["#0 10..90 #0"]
  expect brief.is_guaranteed and long.is_guaranteed
}

test "a duration may be longer than all of time" {
  report = find_among([(10.0, 20.0)], Rule { ..only(0), min_duration: Int.max_value() })
  expect report.windows == [] and report.uncertain == []
}

// ---- Where a costly model is asked ----

test "nesting an ALL in another doesn't change what's measured" {
  conditions = [1, 100, 50].map(cost => Condition { ..steady, cost })
  search = Search { conditions, start: 0, end: 5000 * second, resolution: 1000, max_samples: 9999 }
  [flat, nested] = [
    all_of([only(0), only(1), only(2)]),
    all_of([all_of([only(0), only(1)]), only(2)]),
  ].map(rule => find(search, rule, (condition, time) => {
    if condition == 0 { min(F64(time) / 1e6 - 1000.0, 1010.0 - F64(time) / 1e6) } else { 0.5 }
  })) else panic("two reports")

  expect nested == flat and nested.samples.count(each => each.condition == 2) == 12 + 16
}

test "a duration is no reason to measure around moments that are already met" {
  rule = all_of([only(0), lasting(10, any_of([only(1), only(2)]))])
  report = find_among([(20.0, 30.0), (15.0, 35.0), (0.0, 1.0)], rule, [1, 2, 9])
  expect described(report.windows) == ["#0 20..30 #0"]
  expect report.samples.all(each => each.condition != 2)
}

// The first margin holds from 10 s to 20 s and from 50 s to 90 s, and the second always does.
fn find_in_two_runs(costs: [Int], seconds: Int) -> Report {
  conditions = costs.map(cost => Condition { ..steady, cost })
  search = Search { conditions, start: 0, end: 100 * second, resolution: 1000, max_samples: 1000 }
  find(search, lasting(seconds, all_of([only(0), only(1)])), (condition, time) => {
    t = F64(time) / 1e6
    if condition == 0 { max(5.0 - (t - 15.0).abs(), 20.0 - (t - 70.0).abs()) } else { 1.0 }
  })
}

test "a later part of an ALL isn't asked in a run that's too short, even at the same cost" {
  report = find_in_two_runs([1, each(1, 50)], 30)
  [window] = report.windows else panic("one window")
  expect (window.start - 50 * second).abs() <= 1000 and (window.end - 90 * second).abs() <= 1000

  times = report.samples.filter(each => each.condition == 1).map(each => each.time)
  expect times.filter(time => not 49_990_000 <= time <= 90_010_000) == []
}

test "a later part of an ALL isn't asked at all if every run is too short" {
  report = find_in_two_runs([1, each(1, 50)], 41)
  expect report.windows == [] and report.uncertain == []
  expect report.samples.all(each => each.condition == 0)
}

test "a costly condition is checked where the cheap one holds, despite a duration" {
  report = find_among([(10.0, 30.0), (-500.0, 600.0)], lasting(5, all_of([only(0), only(1)])))
  times = report.samples.filter(each => each.condition == 1).map(each => each.time)
  expect times.size == 1 + 16 and times.all(time => 9 * second < time < 31 * second)
}

test "a costly model has to work just after a cheaper condition has stopped holding" {
  conditions = [steady, Condition { ..steady, cost: 9 }]
  search = Search { conditions, start: 0, end: 100 * second, resolution: 1000, max_samples: 1000 }
  expect find(search, all_of([only(0), only(1)]), (condition, time) => {
    cheap = 30.0 - F64(time) / 1e6
    if condition == 0 { cheap } else if cheap >= 0.0 { 50.0 } else { F64.nan() }
  }) fails :not_finite(Sample { condition: 1, .. })
}

// ---- Rate limits and the guarantee ----

test "a rate limit that's too low withdraws the guarantee" {
  conditions = [steady, steady]
  search = Search { conditions, start: 0, end: 100 * second, resolution: 1000, max_samples: 1000 }
  report = find(search, all_of([only(0), only(1)]), (condition, time) => {
    if condition == 0 { 30.0 } else { 3.0 * (F64(time) / 1e6 - 10.0) }
  })

  expect not report.is_guaranteed and report.contradictions.size > 0
  expect report.contradictions.all(each => each.later.condition == 1)
  expect report.windows is [window] and window.end == 100 * second
}

test "a rate limit that's given per microsecond by mistake is caught" {
  conditions = [Condition { ..steady, max_rate: 1e-6 }]
  search = Search { conditions, start: 0, end: 100 * second, resolution: 1000, max_samples: 17 }
  report = find(search, only(0), (_, time) => F64(time) / 1e6 - 10.0)
  expect report.contradictions.size == 16
  expect report.contradictions.last()?.later.time == 100 * second - 1
  expect not report.is_guaranteed
}

test "samples from two uses of one condition are compared with each other" {
  search = Search { conditions: [steady], start: 0, end: second, resolution: 1000, max_samples: 34 }
  var first_moment_count = 0
  report = find(search, all_of([only(0), only(0)]), (_, time) => {
    if time == 0 { first_moment_count += 1 }
    50.0 * F64(first_moment_count)
  })

  expect not report.is_guaranteed
}

test "rounding doesn't withdraw the guarantee from a margin that moves at exactly its limit" {
  start = 852_000_000 * second
  conditions = [Condition { ..steady, max_rate: 0.1 }]
  search = Search { conditions, start, end: start + 100 * second, resolution: 1, max_samples: 999 }
  report = find(search, only(0), (_, time) => F64(time) / 1e6 * 0.1 - 85_200_003.3)
  expect report.is_guaranteed and report.windows.size == 1
}

// ---- The bounds of a search ----

test "an empty search takes no samples" {
  search = Search { conditions: [steady], start: 5, end: 5, resolution: 1, max_samples: 1 }
  report = find(search, only(0), (_, _) => 1.0)
  expect report.windows == [] and report.uncertain == [] and report.samples == []
}

test "all of time can be searched, at any resolution" {
  resolution = each(1, 1000, Int.max_value())
  search = Search {
    conditions: [steady],
    start: -max_time,
    end: max_time,
    resolution,
    max_samples: 999,
  }

  report = find(search, only(0), (_, time) => F64(time) / 2e6)
  expect report.uncertain is [crossing] and crossing.start <= 0 < crossing.end
  expect report.windows.all(window => window.start > 0 and window.end == max_time)
  expect report.windows.size == if resolution <= 1000 { 1 } else { 0 }
}

fn rises_at_five(_condition: Int, time: Int) -> F64 { F64(time) / 1e6 - 5.0 }

test "a search may use all of its samples, and no more" {
  search = Search {
    conditions: [steady],
    start: 0,
    end: 9 * second,
    resolution: 1,
    max_samples: 99,
  }

  count = find(search, only(0), rises_at_five).samples.size
  expect find(Search { ..search, max_samples: count }, only(0), rises_at_five) succeeds
  expect find(
    Search { ..search, max_samples: count - 1 },
    only(0),
    rises_at_five,
  ) fails :too_many_samples(0)
}

test "a bad search or rule is refused before any model is called" {
  search = Search { conditions: [steady], start: 0, end: 9, resolution: 1, max_samples: 9 }
  expect find(search, only(1), (_, _) => F64.nan()) fails :no_such_condition(1)
  expect find(Search { ..search, end: -1 }, only(0), (_, _) => F64.nan()) fails :bad_period
}
