import ./condition { Condition }
import ./tests/helpers { all_of, any_of, nearest_second, only, second, steady }

// Condition 0 holds from 10 s to 30 s, condition 1 from 20 s to 60 s, and 2 from 50 s to 80 s.
fn margin(condition: Int, time: Int) -> F64 {
  (start, end) = [(10.0, 30.0), (20.0, 60.0), (50.0, 80.0)][condition]
  min(F64(time) / 1e6 - start, end - F64(time) / 1e6)
}

data Settled { met: List<(Int, Int)>, unmet: List<(Int, Int)>, samples: List<Sample> }

fn search_of(conditions: [Condition]) -> Search {
  Search { conditions, start: 0, end: 100 * second, resolution: 1000, max_samples: 1000 }
}

fn settled(rule: Rule, costs: [Int] = [0, 0, 0], start: Int = 0, end: Int = 100) -> Settled {
  conditions = costs.map(cost => Condition { ..steady, cost })
  scope = Scope { ..search_of(conditions).whole(), start: start * second, end: end * second }
  scope.search.validate()
  rule.validate(conditions.size)

  var sampler = LoneSampler {}
  found = settle_rule(rule, scope, edit sampler, margin)
  Settled { met: in_seconds(found.met), unmet: in_seconds(found.unmet), samples: sampler.samples }
}

// Each request is given the samples of them all.
fn settled_together(requests: [Request], costs: [Int]) -> List<Settled> {
  conditions = costs.map(cost => Condition { ..steady, cost })
  search = search_of(conditions)
  search.validate()
  for request in requests { request.validate(conditions.size) }

  var sampler = SharedSampler(search)
  settle_requests(requests, search, edit sampler, margin).map(found => {
    Settled { met: in_seconds(found.met), unmet: in_seconds(found.unmet), samples: sampler.samples }
  })
}

fn in_seconds(spans: Spans) -> List<(Int, Int)> {
  spans.list.map(span => (nearest_second(span.start), nearest_second(span.end)))
}

// The conditions in the order that they were measured.
fn Settled.order(self) -> List<Int> {
  var order: List<Int> = @samples.map(sample => Int(sample.condition))
  order.dedup()
  order
}

fn Settled.is_only_sampled_in(self, condition: Int, start: F64, end: F64) -> Bool {
  @samples.all(sample => sample.condition != condition or start <= F64(sample.time) / 1e6 <= end)
}

test "rules combine with and and or" {
  expect settled(all_of([only(0), only(1)])).met == [(20, 30)]
  expect settled(all_of([only(0), only(1)])).unmet == [(0, 20), (30, 100)]
  expect settled(any_of([only(0), only(2)])).met == [(10, 30), (50, 80)]
  expect settled(any_of([only(0), only(1), only(2)])).met == [(10, 80)]
  expect settled(all_of([any_of([only(0), only(2)]), only(1)])).met == [(20, 30), (50, 60)]
}

test "all of nothing is always met, and any of nothing never is" {
  expect settled(all_of([])).met == [(0, 100)]
  expect settled(any_of([])).unmet == [(0, 100)]
}

test "a costly condition is only measured where the cheap one leaves the answer open" {
  both = settled(all_of([only(1), only(0)]), [1, 9, 0])
  expect both.order() == [0, 1] and both.is_only_sampled_in(1, 9.99, 30.01)

  either = settled(all_of([only(1), any_of([only(2), only(0)])]), [2, 1, 3])
  expect either.order() == [1, 0, 2] and either.is_only_sampled_in(2, 29.99, 60.01)
}

test "a condition that can't matter is never measured" {
  expect settled(all_of([only(0), only(1), only(2)]), [1, 9, 2]).order() == [0, 2]
}

test "the order of costs goes across groups" {
  expect settled(all_of([any_of([only(0), only(2)]), only(1)]), [1, 5, 9]).order() == [0, 1, 2]
  expect settled(all_of([only(1), any_of([only(0), only(2)])]), [4, 5, 4]).order() == [0, 2, 1]
}

test "a rule has to name conditions that exist" {
  expect all_of([only(0), any_of([only(3)])]).validate(3) fails :no_such_condition(3)
  expect only(-1).validate(3) fails :no_such_condition(-1)
}

test "a rule may be 100 levels deep" {
  var rule = only(0)
  for _ in 1..100 { rule = all_of([rule]) }
  expect settled(rule).met == [(10, 30)]
  expect any_of([rule]).validate(3) fails :rule_too_deep
}

test "a costly condition isn't measured in a run that's already too short" {
  rule = Rule { ..all_of([any_of([only(0), only(2)]), only(1)]), min_duration: 25 * second }
  found = settled(rule, [1, 9, 1])
  expect found.order() == [0, 2, 1] and found.is_only_sampled_in(1, 49.99, 80.01)
  expect found.met == [] and found.unmet == [(0, 100)]
}

// Condition 0's 20 s are too short, though they're within 25 s of condition 2's long enough run.
test "a costly condition isn't measured in a run that's too short for its ANY" {
  either = any_of([all_of([only(0), only(1)]), all_of([only(2), only(1)])])
  found = settled(Rule { ..either, min_duration: 25 * second }, [1, 9, 1])
  expect found.order() == [0, 2, 1] and found.is_only_sampled_in(1, 49.99, 80.01)
}

test "a duration can't be negative" {
  expect any_of([Rule { ..only(0), min_duration: -1 }]).validate(3) fails :bad_duration(-1)
}

test "a duration only adds its own length to the time that's measured" {
  rule = all_of([only(0), Rule { ..only(1), min_duration: 5 * second }])
  found = settled(rule, [1, 9, 0])
  expect found.met == [(20, 30)] and found.is_only_sampled_in(1, 4.99, 35.01)
}

test "the time outside the search is no reason to measure at its edges" {
  inner = Rule { ..only(1), min_duration: each(0, 5 * second) }
  rule = Rule { ..all_of([only(0), inner]), min_duration: 8 * second }
  expect settled(rule, [1, 9, 0]).is_only_sampled_in(1, 4.99, 35.01)
}

test "a cheap condition comes first however deep it is" {
  group = Rule { ..all_of([only(2), only(0)]), min_duration: each(0, second) }
  found = settled(all_of([each(group, any_of([group])), only(1)]), [1, 5, 9])
  expect found.order() == [0, 1, 2]
  expect found.is_only_sampled_in(1, 9.99, 30.01) and found.is_only_sampled_in(2, 18.99, 30.01)
}

test "conditions that cost the same are measured in the order given, and spare each other" {
  both = settled(all_of([any_of([only(1)]), only(0)]))
  expect both.order() == [1, 0] and both.is_only_sampled_in(0, 19.99, 60.01)

  either = settled(any_of([only(2), all_of([only(1)])]))
  expect either.order() == [2, 1]
  expect not either.samples.any(
    each => each.condition == 1 and 51 * second < each.time < 79 * second
  )
}

test "an empty group decides what it can before anything is measured" {
  expect settled(all_of([only(0), any_of([])]), [-1, 0, 0]).samples == []
  expect settled(any_of([only(0), all_of([])]), [-1, 0, 0]).samples == []
}

test "a rule is only settled and measured in its scope" {
  found = settled(any_of([only(0), only(2)]), start: 20, end: 70)
  expect found.met == [(20, 30), (50, 70)] and found.unmet == [(30, 50)]
  expect found.is_only_sampled_in(0, 20.0, 70.0) and found.is_only_sampled_in(2, 20.0, 70.0)
}

test "a run that the scope cuts too short is left open" {
  found = settled(Rule { ..only(0), min_duration: 15 * second }, start: 20, end: 70)
  expect found.met == [] and found.unmet == [(30, 70)]
}

// In a plan, the conditions of each cost come up again at the end of its round, for their checks.
test "the order of costs goes across requests, which take turns at the same cost" {
  requests = [Request { rule: all_of([only(0), only(1)]) }, Request { rule: only(2) }]
  expect settled_together(requests, [1, 9, 5])[0].order() == [0, 2, 1]
  expect settled_together(requests, [1, 9, 1])[0].order() == [0, 2, 0, 2, 1]
  expect settled_together(requests, [1, 1, 1])[0].order() == [0, 1, 2, 0, 1, 2]
  expect settled_together(requests, [1, 9, 0]).map(each => each.met) == [[(20, 30)], [(50, 80)]]
}

test "a cost's turns only go finest first if a request is before a finer one that shares with it" {
  rough = Request { rule: only(0), resolution: second }
  apart: List<Request> = [
    rough,
    Request { rule: only(1) },
    Request { rule: only(2), resolution: 1 },
  ]
  expect settled_together(apart, [1, 1, 1])[0].order() == [0, 1, 2, 0, 1, 2]
  expect settled_together(apart + [rough], [1, 1, 1])[0].order() == [0, 1, 2, 0, 1, 2]

  shared = apart + [Request { rule: only(0) }]
  expect settled_together(shared, [1, 1, 1])[0].order() == [2, 1, 0, 1, 2]
  expect settled_together(shared, [0, 1, 1])[0].order() == [0, 1, 2, 1, 2]
}
