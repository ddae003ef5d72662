// Draws short searches, for the tests that compare `find` and `plan` with plain models.

import random
import ../condition { Condition }
import ../passes { Plan, Report, find, plan }
import ../request { Period, Request }
import ../rule { Rule }
import ../search { Search }
import ../schedule { Schedule }
import ../settle { settle_requests }
import ../shared_sampler { SharedSampler }
import ../spans { Span }

const length = 240
const condition_count = 3

// A search whose margins are listed for each condition and microsecond.
pub data Case { conditions: List<Condition>, margins: List<List<F64>>, rule: Rule, resolution: Int }

pub fn random_case(seed: u64, has_noise: Bool = true) -> Case {
  var rng = random.new(seed)
  var conditions = List<Condition>(), margins = List<List<F64>>()
  for _ in 0..condition_count {
    (max_step, noise) = (1 + rng.below(3), if rng.below(4) == 0 and has_noise { 2 } else { 0 })
    conditions.push(Condition {
      max_rate: F64(max_step) * 1e6,
      noise: F64(noise),
      cost: rng.below(3),
    })

    margins.push(random_margins(edit rng, max_step, noise))
  }

  Case { conditions, margins, rule: random_rule(edit rng, 3), resolution: 1 + rng.below(6) }
}

// Its noises are many steps wide, and its margins use all of that, half of it or none.
pub fn noisy_case(seed: u64) -> Case {
  var case = random_case(seed, has_noise: false), rng = random.new(~seed)
  for index in 0..condition_count {
    noise = 3 + rng.below(10)
    jitter = noise * rng.below(3) / 2
    case.conditions[index].noise = F64(noise)
    for edit margin in case.margins[index] { margin += F64(rng.below(jitter + 1)) }
  }

  case
}

// Whole numbers that wander around zero, often at the greatest rate and sometimes not at all.
fn random_margins(edit rng: random.Rng, max_step: Int, noise: Int) -> List<F64> {
  var margins = List<F64>(), level = rng.below(61) - 30, step = 0
  for _ in 0..length {
    if rng.below(15) == 0 { step = rng.below(2 * max_step + 1) - max_step }
    if (level + step).abs() > 15 * max_step and level * step > 0 { step = -step }
    level += step
    margins.push(F64(level + rng.below(noise + 1)))
  }

  margins
}

fn random_rule(edit rng: random.Rng, depth: Int) -> Rule {
  min_duration = if rng.below(3) == 0 { rng.below(50) } else { 0 }
  if depth == 0 or rng.below(4) == 0 {
    return Rule { test: :condition(rng.below(condition_count)), min_duration }
  }

  // Some groups are empty, and some are wide enough to be halved more than once.
  part_count = if rng.below(6) == 0 { rng.below(8) } else { 1 + rng.below(3) }
  var parts = List<Rule>()
  for _ in 0..part_count { parts.push(random_rule(edit rng, depth - 1)) }
  Rule { test: if rng.below(2) == 0 { :all(parts) } else { :any(parts) }, min_duration }
}

pub fn Case.length(self) -> Int { @margins[0].size }

pub fn Case.search(self) -> Search {
  Search {
    conditions: @conditions,
    start: 0,
    end: @length(),
    resolution: @resolution,
    max_samples: 100_000,
  }
}

pub fn Case.report(self) -> Report {
  var calls = List<(Int, Int, F64)>()
  report = find(@search(), @rule, (condition, time) => {
    calls.push((condition, time, @margins[condition][time]))
    @margins[condition][time]
  })

  expect report.samples.map(each => (Int(each.condition), Int(each.time), each.margin)) == calls
  report
}

// Requests to take the place of a case's rule. Some of their periods reach beyond the search.
pub fn random_requests(seed: u64) -> List<Request> {
  var rng = random.new(seed ^ 0x5eed), requests = List<Request>()
  for _ in 0..1 + rng.below(6) {
    start = rng.below(length + 40) - 30
    period = Period { start, end: start + rng.below(if rng.below(3) == 0 { 20 } else { length }) }
    rule = random_rule(edit rng, rng.below(4))
    requests.push(Request { rule, period: if rng.below(3) == 0 { none } else { period } })
  }

  requests
}

// The same requests, most of which have a resolution. Some are the same, and some far apart.
pub fn mixed_requests(seed: u64) -> List<Request> {
  var rng = random.new(seed ^ 0xf19e), requests = random_requests(seed)
  for edit request in requests {
    if rng.below(4) > 0 { request.resolution = [1, 2, 5, 12, 40, 1000][rng.below(6)] }
  }

  requests
}

pub fn Case.resolution_of(self, request: Request) -> Int { request.resolution else @resolution }

pub fn Case.plan(self, requests: [Request]) -> Plan {
  var calls = List<(Int, Int, F64)>()
  found = plan(@search(), requests, (condition, time) => {
    calls.push((condition, time, @margins[condition][time]))
    @margins[condition][time]
  })

  expect found.samples.map(each => (Int(each.condition), Int(each.time), each.margin)) == calls
  expect Set.of(calls.map(call => (call.0, call.1))).size == calls.size
  expect calls.map(call => @conditions[call.0].cost).is_sorted()
  expect found.schedules.size == requests.size
  found
}

// A short search has too few spans for `plan` to drop any between turns. This has none to spare,
// and an idle request that thins out the shares, so it drops most of them or all.
pub fn Case.frugal_plan(self, requests: [Request], seed: u64) -> Plan {
  uses = List.filled_by([30, 90, 900][Int(seed % 3)], at => Rule {
    test: :condition(at % condition_count),
  })

  idle = Request { rule: Rule { test: :all(uses) }, period: Period { start: 0, end: 0 } }

  var sampler = SharedSampler(@search())
  found = settle_requests(
    requests + [idle],
    @search(),
    edit sampler,
    (condition, time) => @margins[condition][time],
    spare_spans: 0,
  )
  schedules = List.filled_by(requests.size, at => {
    Schedule.of(found[at], requests[at].scope(@search()), is_guaranteed: true)
  })

  Plan { is_guaranteed: true, schedules, contradictions: [], samples: sampler.into_samples() }
}

// One request as a search of its own, which has its resolution, and the margins of its period and
// no others. Its times count from `start`.
pub data Excerpt { case: Case, start: Int }

pub fn Case.excerpt(self, request: Request) -> Excerpt {
  period = request.period else Period { start: 0, end: length }
  (start, end) = (period.start.clamp(0, length), period.end.clamp(0, length))
  margins = @margins.map(margins => copy margins[start..end])
  resolution = @resolution_of(request)
  Excerpt { case: Case { ..self, margins, rule: request.rule, resolution }, start }
}

// The request's schedule, as if that search had found it.
pub fn Excerpt.report(self, schedule: Schedule) -> Report {
  Report {
    is_guaranteed: schedule.is_guaranteed,
    windows: @shifted(schedule.windows),
    uncertain: @shifted(schedule.uncertain),
    contradictions: [],
    samples: [],
  }
}

fn Excerpt.shifted(self, spans: [Span]) -> List<Span> {
  expect spans.all(span => @start <= span.start < span.end <= @start + @case.length())
  spans.map(span => Span { ..span, start: span.start - @start, end: span.end - @start })
}

pub fn names(rule: Rule, condition: Int) -> Bool {
  rule.test == :condition(condition) or rule.parts().any(part => names(part, condition))
}
