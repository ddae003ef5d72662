// Examples of plans, with four conditions, in a search from 0 s to 100 s.

import ./helpers { all_of, any_of, day, described, edges, lasting, only, second, steady }
import ../condition { Condition }
import ../passes { Failure, Plan, find, plan }
import ../request { Period, Request }
import ../rule { Rule }
import ../search { Sample, Search }
import ../spans { Span, Time, max_time }

// The index of each condition.
const p = 0
const a = 1
const b = 2
const c = 3

const names: List<Text> = ["p", "a", "b", "c"]
const true_limits: List<Condition> = [1, 5, 5, 5].map(cost => Condition { ..steady, cost })

fn margin(condition: Int, time: Int) -> F64 {
  (start, end) = [(10.0, 90.0), (5.0, 40.0), (30.0, 60.0), (85.0, 99.0)][condition]
  min(F64(time) / 1e6 - start, end - F64(time) / 1e6)
}

fn never_called(_condition: Int, _time: Int) -> F64 { panic("a model was called") }

fn search_of(conditions: [Condition] = true_limits, max_samples: Int = 100_000) -> Search {
  Search { conditions, start: 0, end: 100 * second, resolution: 1000, max_samples }
}

fn p_and(condition: Size) -> Rule { all_of([only(p), only(condition)]) }

fn during(start: Int, end: Int, rule: Rule) -> Request {
  Request { rule, period: Period { start: start * second, end: end * second } }
}

fn three_targets() -> List<Request> {
  [p_and(a), p_and(b), lasting(10, p_and(c))].map(rule => Request { rule })
}

fn guarantees(found: Plan) -> List<Bool> { found.schedules.map(each => each.is_guaranteed) }

test "each request gets its own windows, even where two are met at once" {
  found = plan(search_of(), three_targets(), margin)
  expect found.schedules.map(each => described(each.windows, names))
    == [["p 10..40 a"], ["b 30..60 b"], []]
  expect found.schedules[2].uncertain == []
  expect found.is_guaranteed and guarantees(found) == [true, true, true]
}

test "the cheap condition comes before all the others, and spares them" {
  samples = plan(search_of(), three_targets(), margin).samples
  others = samples[samples.count(each => each.condition == 0)..]
  expect others.all(each => each.condition != 0 and 9_990_000 <= each.time <= 90_010_000)
}

fn count_of(samples: [Sample], condition: Size) -> Int {
  samples.count(each => each.condition == condition)
}

test "a shared condition is asked no more than in a search for it alone" {
  expect find(search_of(), only(p), margin).samples.size == 25
  expect count_of(plan(search_of(), three_targets(), margin).samples, p) <= 25
}

test "one request gets the schedule that find gives, and a hundred take no more samples" {
  report = find(search_of(), p_and(a), margin)
  once = plan(search_of(), [Request { rule: p_and(a) }], margin)
  [schedule] = once.schedules else panic("one schedule")
  expect schedule.windows is [window] and window.start == 10_000_501 and window.end == 40_000_000
  expect schedule.windows == report.windows
  expect schedule.uncertain == report.uncertain and schedule.uncertain.size == 2

  often = plan(search_of(), List.filled(100, Request { rule: p_and(a) }), margin)
  expect often.schedules == List.filled(100, schedule) and often.samples == once.samples
}

test "two uses in one rule share their samples" {
  found = plan(search_of(), [Request { rule: any_of([p_and(a), p_and(b)]) }], margin)
  expect found.schedules.map(each => described(each.windows, names)) == [["p 10..60 b"]]
  expect count_of(found.samples, p) <= 25
}

test "what's too close to call for one request isn't measured again for another" {
  requests = [during(0, 2, only(p)), during(1, 3, only(p)), during(0, 3, only(p))]
  found = plan(search_of(), requests, (_, _) => 0.0)
  expect found.schedules.map(each => described(each.uncertain, names))
    == [["start 0..2 end"], ["start 1..3 end"], ["start 0..3 end"]]

  // It may take one more sample than a single scan, where the second request starts afresh.
  alone = find(Search { ..search_of(), end: 3 * second }, only(p), (_, _) => 0.0)
  expect found.samples.size <= alone.samples.size + 1
}

test "a limit is checked once, over the time that any request needed" {
  requests = [during(0, 10, only(p)), during(90, 100, only(p)), during(0, 5, only(p))]
  times = plan(search_of(), requests, (_, _) => 1000.0).samples.map(each => each.time)
  expect times.size == 1 + 16 and times.last() == 100 * second - 1
  expect times.count(time => time < 10 * second) == 1 + 8
  expect times.count(time => time >= 90 * second) == 8
}

// The margin jumps between the two periods, and each by itself agrees with the limit.
test "samples for different requests are compared with each other" {
  requests = [during(0, 10, only(p)), during(90, 100, only(p)), Request { rule: only(a) }]
  found = plan(search_of(), requests, (condition, time) => {
    if condition == 0 and time > 50 * second { 500.0 } else { 5.0 }
  })

  expect not found.is_guaranteed and guarantees(found) == [false, false, true]
}

test "a request's edges act as a search's do" {
  rule = lasting(10, only(b))
  requests =
    [(0, 45), (40, 50), (55, 200), (200, 300)].map(((start, end)) => during(start, end, rule))
  found = plan(search_of(), requests, margin)
  [early, exact, late, outside] = found.schedules else panic("four schedules")

  expect described(early.windows, names) == ["b 30..45 end"]
  expect exact.windows == [
    Span { start: 40 * second, end: 50 * second, opened_by: :search_start, closed_by: :search_end },
  ]
  expect late.windows == [] and described(late.uncertain, names) == ["start 55..60 b"]
  expect outside.windows == [] and outside.uncertain == [] and outside.is_guaranteed
  expect found.samples.all(
    each => each.condition == 2 and not 50 * second <= each.time < 55 * second
  )
}

test "a request's edges act as a search's do, whatever was learned for another request" {
  rule = lasting(10, only(b))
  found = plan(search_of(), [Request { rule }, during(55, 200, rule), during(35, 50, rule)], margin)
  expect found.schedules.map(each => described(each.windows, names))
    == [["b 30..60 b"], [], ["start 35..50 end"]]
  expect described(found.schedules[1].uncertain, names) == ["start 55..60 b"]
}

test "a request with no period left causes no calls" {
  (start, end) = each((-9, 0), (50, 50), (100, 200))
  rule = each(only(p), all_of([]))
  found = plan(search_of(), [during(start, end, rule)], never_called)
  expect found.schedules is [empty] and empty.windows == [] and empty.uncertain == []
}

fn plan_with_a_low_limit(condition: Size, requests: [Request]) -> Plan {
  var conditions = copy true_limits
  conditions[condition].max_rate = 0.01
  plan(search_of(conditions), requests, margin)
}

test "a wrong limit only costs the requests that name it their guarantee" {
  found = plan_with_a_low_limit(a, three_targets())
  expect found.contradictions.size > 0
  expect found.contradictions.all(each => each.earlier.condition == 1 and each.later.condition == 1)
  expect not found.is_guaranteed and guarantees(found) == [false, true, true]
  expect found.schedules[1..] == plan(search_of(), three_targets(), margin).schedules[1..]

  expect guarantees(plan_with_a_low_limit(p, three_targets())) == [false, false, false]
}

test "a request that names a wrong limit loses its guarantee, even if it never needs it" {
  always = any_of([all_of([]), only(a)])
  requests = [Request { rule: only(a) }, during(200, 300, only(a)), Request { rule: always }]
  found = plan_with_a_low_limit(a, requests)
  expect guarantees(found) == [false, false, false]
  expect described(found.schedules[2].windows, names) == ["start 0..100 end"]
}

// The margin holds for 100 s, and its limit is 20 times too low around then.
test "a request that loses its guarantee alone can keep it in a larger plan" {
  conditions = [Condition { max_rate: 0.01, noise: 0.0, cost: 0 }]
  search = Search { ..search_of(conditions), end: 14 * day }
  requests = [during(259_200, 262_800, only(p)), Request { rule: only(p) }]
  count = each(1, 2)
  found = plan(search, requests[..count], (_, time) => {
    max(-50.0, 10.0 - (F64(time) / 1e6 - 261_000.0).abs() / 5.0)
  })

  expect found.schedules[0].is_guaranteed == (count == 2)
}

test "the first bad request is refused, before any model is called" {
  (good, backward) = (Request { rule: p_and(a) }, during(50, 40, only(p)))
  unknown = Request { rule: only(9) }
  expect plan(search_of(), [good, unknown, backward], never_called) fails Failure {
    problem: :no_such_condition(9),
    request: some(1),
  }

  expect plan(search_of(), [good, backward], never_called) fails Failure {
    problem: :bad_period,
    request: some(1),
  }

  expect plan(
    search_of(),
    [Request { ..backward, rule: unknown.rule }],
    never_called,
  ) fails Failure { problem: :bad_period, request: some(0) }
}

test "a bad request is refused even if it needs no calls" {
  expect plan(search_of(), [during(200, 300, lasting(-1, only(p)))], never_called) fails Failure {
    problem: :bad_duration(_),
    request: some(0),
  }

  period =
    each(Period { start: -max_time - 1, end: -1 }, Period { start: max_time, end: max_time + 1 })
  expect plan(search_of(), [Request { rule: only(p), period }], never_called) fails Failure {
    problem: :bad_period,
    request: some(0),
  }
}

test "a bad search is refused first, with no position" {
  requests: List<Request> = each([], [during(50, 40, only(p))])
  expect plan(Search { ..search_of(), end: -1 }, requests, never_called) fails Failure {
    problem: :bad_period,
    request: none,
  }
}

test "a condition that no request names is never asked, but has to have a good limit" {
  requests = [Request { rule: only(0) }]
  found = plan(search_of([steady, steady]), requests, (condition, _) => {
    if condition == 0 { 500.0 } else { F64.nan() }
  })

  expect found.is_guaranteed and edges(found.schedules[0].windows) == [(0, 100 * second)]
  expect count_of(found.samples, 1) == 0

  conditions = [steady, Condition { ..steady, max_rate: 0.0 }]
  expect plan(search_of(conditions), requests, never_called) fails Failure {
    problem: :bad_rate(1),
    request: none,
  }
}

test "a request's rule may be 100 levels deep, and no more" {
  var deep = only(0)
  for _ in 0..99 { deep = all_of([deep]) }

  (conditions, flat) = ([steady], Request { rule: only(0) })
  found = plan(search_of(conditions), [flat, Request { rule: deep }], (_, _) => 500.0)
  expect found.schedules.map(each => edges(each.windows))
    == [[(0, 100 * second)], [(0, 100 * second)]]
  expect found.is_guaranteed and found.samples.size == 17

  too_deep = Request { rule: all_of([deep]) }
  expect plan(search_of(conditions), [flat, too_deep], never_called) fails Failure {
    problem: :rule_too_deep,
    request: some(1),
  }
}

test "an empty list gives an empty plan" {
  expect plan(search_of(), [], never_called)
    == Plan { is_guaranteed: true, schedules: [], contradictions: [], samples: [] }
}

test "the budget is for all the requests together" {
  found = plan(search_of(), three_targets(), margin)
  expect plan(search_of(max_samples: found.samples.size), three_targets(), margin) == found
  expect plan(
    search_of(max_samples: found.samples.size - 1),
    three_targets(),
    margin,
  ) fails Failure { problem: :too_many_samples(_), request: none }
}

test "a margin that isn't finite fails the whole plan" {
  expect plan(search_of(), three_targets(), (condition, time) => {
    if condition == 2 { F64.nan() } else { margin(condition, time) }
  }) fails Failure { problem: :not_finite(Sample { condition: 2, .. }), request: none }
}

fn to_within(resolution: Int, rule: Rule) -> Request { Request { rule, resolution } }

fn span_of(opened_by: Size, start: Time, end: Time, closed_by: Size) -> Span {
  Span { start, end, opened_by: :condition(opened_by), closed_by: :condition(closed_by) }
}

test "a request's resolution may be coarser than the search's" {
  [schedule] = plan(search_of(), [to_within(second, p_and(a))], margin).schedules else panic("one")
  expect schedule.is_guaranteed and schedule.windows == [span_of(p, 10_500_001, 40_000_000, a)]
  expect edges(schedule.uncertain) == [(9_999_999, 10_500_001), (40_000_000, 40_500_001)]
}

test "a request's resolution may be finer than the search's" {
  search = Search { ..search_of(), resolution: second }
  [schedule] = plan(search, [to_within(1000, p_and(a))], margin).schedules else panic("one")
  expect schedule.is_guaranteed and edges(schedule.windows) == [(10_000_501, 40_000_000)]
  expect edges(schedule.uncertain) == [(9_999_999, 10_000_501), (40_000_000, 40_000_501)]
}

test "a request with no resolution has the search's, whatever another has" {
  found = plan(search_of(), [to_within(4 * second, only(a)), Request { rule: only(b) }], margin)
  expect found.schedules.map(each => edges(each.windows))
    == [[(8_874_997, 40_000_000)], [(30_000_501, 59_999_999)]]
  expect guarantees(found) == [true, true]
  expect [p, a, b].map(condition => count_of(found.samples, condition)) == [0, 26, 27]
}

test "a pass that's near its minimum duration is uncertain at a coarse resolution" {
  rule = Rule { ..only(b), min_duration: 29_500_000 }
  [rough] = plan(search_of(), [to_within(second, rule)], margin).schedules else panic("one")
  expect rough.windows == [] and edges(rough.uncertain) == [(29_999_999, 60_500_001)]

  [fine] = plan(search_of(), [Request { rule }], margin).schedules else panic("one")
  expect edges(fine.windows) == [(30_000_501, 59_999_999)]
  expect rough.is_guaranteed and fine.is_guaranteed
}

test "a request may have both a period and a resolution" {
  found = plan(search_of(), [Request { ..during(0, 45, only(b)), resolution: second }], margin)
  expect found.schedules is [schedule]
    and schedule.is_guaranteed
    and schedule.windows
      == [Span { ..span_of(b, 30_500_001, 45_000_000, b), closed_by: :search_end }]
}

test "a bad resolution is refused after the period and before the rule, even with no calls to make" {
  (good, resolution) = (Request { rule: p_and(a) }, each(0, -1, Int.min_value()))
  bad = each(good, Request { rule: only(9) }, during(200, 300, only(p)))
  expect plan(search_of(), [good, Request { ..bad, resolution }], never_called) fails Failure {
    problem: :bad_resolution,
    request: some(1),
  }

  backward = Request { ..during(50, 40, bad.rule), resolution }
  expect plan(search_of(), [good, backward], never_called) fails Failure {
    problem: :bad_period,
    request: some(1),
  }
}

test "the search's resolution has to be good, even if every request has its own" {
  search = Search { ..search_of(), resolution: 0 }
  expect plan(search, [to_within(second, only(p))], never_called) fails Failure {
    problem: :bad_resolution,
    request: none,
  }
}

test "the finest and the coarsest resolutions give what find does" {
  resolution = each(1, Int.max_value())
  report = find(Search { ..search_of(), resolution }, p_and(a), margin)
  [schedule] =
    plan(search_of(), [to_within(resolution, p_and(a))], margin).schedules else panic("one")
  expect schedule.windows == report.windows and schedule.uncertain == report.uncertain
}

test "a fine request gets its own edges, even if it's listed after a rough one that shares them" {
  (rough, fine) = (to_within(second, p_and(a)), Request { rule: p_and(a) })
  alone = plan(search_of(), [fine], margin)
  found = plan(search_of(), each([rough, fine], [fine, rough]), margin)
  expect edges(alone.schedules[0].uncertain) == [(9_999_999, 10_000_501), (40_000_000, 40_000_501)]
  expect found.schedules == alone.schedules + alone.schedules and found.samples == alone.samples
}

test "a window that a rough request would miss is found for a fine one" {
  requests = [to_within(second, only(p)), Request { rule: only(p) }]
  found = plan(search_of(), requests, (_, time) => 0.1 - (F64(time) / 1e6 - 50.0).abs())
  expect found.schedules[1].windows is [window]
    and (window.start - 49_900_000).abs() <= 1002
    and (window.end - 50_100_000).abs() <= 1002
}

test "a rough request only has fine edges where a fine one needed them" {
  requests = [to_within(second, only(b)), during(0, 45, only(b))]
  [rough, fine] = plan(search_of(), requests, margin).schedules else panic("two schedules")
  expect described(fine.windows, names) == ["b 30..45 end"]
  expect rough.uncertain is [opening, closing]
    and opening == fine.uncertain[0]
    and closing.end - closing.start > second / 2
}

// Each edge is to the nearest millisecond.
fn in_ms(spans: [Span]) -> List<(Int, Int)> {
  spans.map(span => ((span.start + 500) / 1000, (span.end + 500) / 1000))
}

test "fine requests can chop up a rough one's answer" {
  conditions = [steady]
  (search, rough) =
    (Search { ..search_of(conditions), end: 6 * second }, to_within(second, only(0)))
  [alone] = plan(search, [rough], (_, _) => 0.4).schedules else panic("one")
  expect alone.is_guaranteed and alone.windows == [] and in_ms(alone.uncertain) == [(0, 6000)]

  var requests: List<Request> = [rough]
  for start in 0..6 * second by 2 * second {
    requests.push(Request { rule: only(0), period: Period { start, end: start + 10_000 } })
  }

  found = plan(search, requests, (_, _) => 0.4)
  expect found.is_guaranteed
  expect found.schedules.map(each => in_ms(each.windows))
    == [[(0, 400), (1600, 2400), (3600, 4400)], [(0, 10)], [(2000, 2010)], [(4000, 4010)]]
  expect in_ms(found.schedules[0].uncertain) == [(400, 1600), (2400, 3600), (4400, 6000)]
}
