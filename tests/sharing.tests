// Tests, on drawn plans, what sharing the samples saves and what it mustn't change.

import random
import ./cases { Case, mixed_requests, random_case, random_requests }
import ../passes { find, plan }
import ../request { Request }
import ../rule { Rule }
import ../search { Sample, Search }
import ../spans { Span }

// Gives each use in the rule a copy of its condition.
fn Case.with_own_conditions(edit self, rule: Rule) -> Rule {
  if rule.test is :condition(index) {
    @conditions.push(@conditions[index])
    @margins.push(@margins[index])
    return Rule { ..rule, test: :condition(@conditions.size - 1) }
  }

  var parts = List<Rule>()
  for part in rule.parts() { parts.push(@with_own_conditions(part)) }
  Rule { ..rule, test: if rule.test is :all(_) { :all(parts) } else { :any(parts) } }
}

fn expect_the_schedule_of_find(seed: u64, drawn: Request, times_too_low: F64) {
  var case = random_case(seed)
  for edit condition in case.conditions { condition.max_rate /= times_too_low }
  request = Request { ..drawn, rule: case.with_own_conditions(copy case.rule) }
  found = case.plan([request])

  excerpt = case.excerpt(request)
  search = Search {
    ..excerpt.case.search(),
    start: excerpt.start,
    end: excerpt.start + excerpt.case.length(),
  }

  report = find(search, request.rule, (condition, time) => case.margins[condition][time])
  expect found.schedules[0].windows == report.windows
  expect found.schedules[0].uncertain == report.uncertain
  expect in_order(found.samples) == in_order(report.samples)
}

fn in_order(samples: [Sample]) -> List<Sample> {
  samples.sorted_by(sample => (sample.condition, sample.time))
}

test "one request with no condition twice gets what find does, whatever the limits" (seed: u64) {
  for request in [random_requests(seed)[0], mixed_requests(seed)[0]] {
    for times_too_low in [1.0, 5.0] { expect_the_schedule_of_find(seed, request, times_too_low) }
  }
}

test "one request with no condition twice gets what find does in the fixed cases" {
  for seed in 0..1000 {
    for request in [random_requests(u64(seed))[0], mixed_requests(u64(seed))[0]] {
      expect_the_schedule_of_find(u64(seed), request, [1.0, 1.0, 5.0][seed % 3])
    }
  }
}

test "if every request has the same resolution, the plan is that of a search which has it" {
  for seed in 0..1000 {
    (case, requests) = (random_case(u64(seed)), random_requests(u64(seed)))
    resolution = 1 + seed % 40
    expect case.plan(requests.map(request => Request { ..request, resolution }))
      == Case { ..case, resolution }.plan(requests)
  }
}

test "a plan is the same as if its requests were listed finest first" {
  for seed in 0..1000 {
    (case, requests) = (random_case(u64(seed)), mixed_requests(u64(seed)))
    order =
      List.filled_by(requests.size, at => at).sorted_by(at => case.resolution_of(requests[at]))
    (given, sorted) = (case.plan(requests), case.plan(order.map(at => requests[at])))
    expect order.map(at => given.schedules[at]) == sorted.schedules
    expect in_order(given.samples) == in_order(sorted.samples)
  }
}

// Whether the first sample settles the second's moment, or finds it too close to call.
fn Case.speaks_for(self, first: Sample, second: Sample, resolution: Int) -> Bool {
  condition = @conditions[first.condition]
  apart = (second.time - first.time).abs()
  change = condition.max_rate / 1e6 * F64(apart + 1) + condition.noise
  apart <= resolution / 2 or change * 1.0001 < first.margin.abs()
}

fn expect_nothing_measured_again(seed: u64) {
  case = random_case(seed)
  for requests in [random_requests(seed), mixed_requests(seed)] {
    finest = requests.map(request => case.resolution_of(request)).min() else panic("no requests")
    for _, samples in case.plan(requests).samples.group_by(each => each.condition) {
      // Only the check may, and it comes last.
      for at in 0..samples.size - 16 {
        expect not samples[..at].any(earlier => case.speaks_for(earlier, samples[at], finest))
      }
    }
  }
}

test "no moment is measured if an earlier sample speaks for it" (seed: u64) {
  expect_nothing_measured_again(seed)
}

test "no moment of the fixed cases is measured if an earlier sample speaks for it" {
  for seed in 0..1000 { expect_nothing_measured_again(u64(seed)) }
}

test "asking for everything again takes no more samples, and gives the same answers" {
  for seed in 0..1000 {
    (case, requests) = (random_case(u64(seed)), random_requests(u64(seed)))
    (once, twice) = (case.plan(requests), case.plan(requests + requests))
    expect twice.samples == once.samples and twice.schedules == once.schedules + once.schedules
  }
}

fn expect_in_order(spans: [Span]) {
  expect spans.all(span => span.start < span.end)
  for at in 1..spans.size { expect spans[at - 1].end < spans[at].start }
}

test "whatever the models return, schedules are in order and nothing is asked twice" (
  seed: u64,
  max_samples: u8,
  are_mixed: Bool,
) {
  var rng = random.new(seed), asked = Set<(Int, Int)>()
  case = random_case(seed)
  search = Search { ..case.search(), max_samples: 1 + 2 * Int(max_samples) }
  requests = if are_mixed { mixed_requests(seed) } else { random_requests(seed) }
  found = plan(search, requests, (condition, time) => {
    expect not asked.has((condition, time))
    asked.add((condition, time))
    F64(rng.below(81) - 40)
  }) catch failure {
    expect failure.problem is :too_many_samples(_) and asked.size == search.max_samples
    return
  }

  for schedule in found.schedules {
    expect_in_order(schedule.windows)
    expect_in_order(schedule.uncertain)
    for window in schedule.windows {
      expect schedule.uncertain.all(each => each.end <= window.start or window.end <= each.start)
    }
  }
}
