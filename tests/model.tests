// Compares `find` and `plan` with a plain model, which looks at every microsecond of a short
// search.

import random
import ./cases { Case, mixed_requests, names, noisy_case, random_case, random_requests }
import ../contradictions { Contradiction }
import ../passes { Plan, Report, find }
import ../request { Request }
import ../rule { Rule }
import ../search { Sample }
import ../spans { Cause, Span }

// How near to zero a margin has to be before the library may leave it open, as README.md gives it.
fn Case.tolerance(self, index: Int) -> F64 {
  condition = @conditions[index]
  condition.max_rate / 1e6 * F64(@resolution + 2) + 2.0 * condition.noise
}

// How to treat margins within the tolerance, and runs that may go on outside the search.
type Reading = exact_if_nothing_outside | exact_if_all_outside | strict | lenient

// Whether the rule is met at each microsecond.
fn Case.model(self, rule: Rule, reading: Reading) -> List<Bool> {
  var met = match rule.test {
    :condition(index) => @margins[index].map(margin => match reading {
      :exact_if_nothing_outside | :exact_if_all_outside => margin >= 0.0
      :strict => margin > @tolerance(index)
      :lenient => margin >= -@tolerance(index)
    })
    :all(parts) | :any(parts) => {
      answers = parts.map(part => @model(part, reading))
      List.filled_by(@length(), time => {
        count = answers.count(answer => answer[time])
        if rule.test is :all(_) { count == parts.size } else { count > 0 }
      })
    }
  }

  var run_start = 0
  for time in 0..=@length() {
    if time < @length() and met[time] { continue }

    goes_on = reading is :exact_if_all_outside | :lenient and (run_start == 0 or time == @length())
    if time - run_start < rule.min_duration and not goes_on {
      for moment in run_start..time { met[moment] = false }
    }

    run_start = time + 1
  }

  met
}

fn includes(spans: [Span], time: Int) -> Bool { spans.any(span => span.start <= time < span.end) }

// The cause of a window's edge has to hold just inside it, and be in doubt or fail just outside.
fn Case.explains(self, cause: Cause, inside: Int, outside: Int) -> Bool {
  match cause {
    :search_start => outside == -1
    :search_end => outside == @length()
    :condition(index) => 0 <= outside < @length()
      and @margins[index][inside] >= 0.0
      and @margins[index][outside] <= @tolerance(index)
  }
}

// The cause of an uncertain stretch's edge is too close to call just inside it. Just outside, it
// holds if a window is there, and otherwise it fails.
fn Case.explains_doubt(self, cause: Cause, inside: Int, outside: Int, report: Report) -> Bool {
  match cause {
    :search_start => outside == -1
    :search_end => outside == @length()
    :condition(index) => 0 <= outside < @length()
      and @margins[index][inside].abs() <= @tolerance(index)
      and (@margins[index][outside] > 0.0) == includes(report.windows, outside)
  }
}

fn expect_agreement(case: Case) { expect_right_report(case, case.report()) }

fn expect_right_report(case: Case, report: Report) {
  least = case.model(case.rule, :exact_if_nothing_outside)
  most = case.model(case.rule, :exact_if_all_outside)
  clearly = case.model(case.rule, :strict)
  nearly = case.model(case.rule, :lenient)

  expect report.is_guaranteed
  for time in 0..case.length() {
    in_window = includes(report.windows, time)
    is_uncertain = includes(report.uncertain, time)
    if most[time] { expect in_window or is_uncertain }
    if in_window { expect least[time] and not is_uncertain }
    if clearly[time] { expect in_window }
    if is_uncertain { expect nearly[time] }
  }

  for window in report.windows {
    expect window.end - window.start >= case.rule.min_duration
    expect case.explains(window.opened_by, window.start, window.start - 1)
    expect case.explains(window.closed_by, window.end - 1, window.end)
  }

  for stretch in report.uncertain {
    expect case.explains_doubt(stretch.opened_by, stretch.start, stretch.start - 1, report)
    expect case.explains_doubt(stretch.closed_by, stretch.end - 1, stretch.end, report)
  }
}

test "find agrees with a look at every moment" (seed: u64) { expect_agreement(random_case(seed)) }

test "the fixed cases agree with a look at every moment, and have plenty of windows" {
  var window_count = 0
  for seed in 0..400 {
    case = random_case(u64(seed))
    expect_agreement(case)
    window_count += case.report().windows.size
  }

  expect window_count >= 400
}

// The claims take a margin to have one value at each moment, so they don't cover this.
test "a model that jitters from one call to the next keeps the guarantee" (seed: u64) {
  var low = random_case(seed, has_noise: false), rng = random.new(~seed)
  for edit condition in low.conditions { condition.noise = 2.0 }
  high = Case { ..low, margins: low.margins.map(margins => margins.map(margin => margin + 2.0)) }

  report = find(low.search(), low.rule, (condition, time) => {
    low.margins[condition][time] + F64(rng.below(3))
  })

  least = low.model(low.rule, :exact_if_nothing_outside)
  most = high.model(high.rule, :exact_if_all_outside)
  clearly = low.model(low.rule, :strict)
  expect report.is_guaranteed
  for time in 0..low.length() {
    in_window = includes(report.windows, time)
    if most[time] { expect in_window or includes(report.uncertain, time) }
    if in_window { expect least[time] }
    if clearly[time] { expect in_window }
  }
}

// The same margins, with limits that may be too low. The odd factors keep each difference between
// two margins further from its limit than rounding could move it.
fn hopeful_case(seed: u64) -> Case {
  var case = random_case(seed), rng = random.new(~seed)
  for edit condition in case.conditions {
    condition.max_rate *= [0.0101, 0.3001, 0.9001, 1.0001, 1.0001, 1.0001][rng.below(6)]
    if rng.below(2) == 0 { condition.noise = 0.0 }
  }

  case
}

fn Case.contradicts(self, earlier: Sample, later: Sample) -> Bool {
  condition = @conditions[later.condition]
  limit = condition.max_rate / 1e6 * F64(later.time - earlier.time + 1) + condition.noise
  earlier.condition == later.condition and (later.margin - earlier.margin).abs() > limit
}

// Returns the samples that disagree with an earlier one, which have to be those that were found.
fn Case.expect_found(self, samples: [Sample], found: [Contradiction]) -> List<Sample> {
  in_time_order = samples.sorted_by(sample => sample.time)
  var expected = List<Sample>()
  for at, later in in_time_order {
    if in_time_order[..at].any(earlier => @contradicts(earlier, later)) { expected.push(later) }
  }

  expect found.map(each => each.later) == expected
  expect found.all(each => @contradicts(each.earlier, each.later))
  expected
}

// Returns whether the guarantee stood.
fn expect_every_contradiction(case: Case) -> Bool {
  report = case.report()
  expect report.is_guaranteed == case.expect_found(report.samples, report.contradictions).is_empty()
  report.is_guaranteed
}

test "find reports the contradictions that a look at every pair finds" (seed: u64) {
  _ = expect_every_contradiction(hopeful_case(seed))
}

test "many of the fixed cases lose their guarantee, and many keep it" {
  var kept_count = 0
  for seed in 0..400 {
    if expect_every_contradiction(hopeful_case(u64(seed))) { kept_count += 1 }
  }

  expect 100 <= kept_count <= 300
}

// Leaves out the requests that name the `wrong` condition. Returns how many windows the rest have.
fn expect_right_plan(case: Case, requests: [Request], found: Plan, wrong: Int? = none) -> Int {
  var window_count = 0
  for at, request in requests {
    if wrong is some(index) and names(request.rule, index) { continue }

    excerpt = case.excerpt(request)
    expect_right_report(excerpt.case, excerpt.report(found.schedules[at]))
    window_count += found.schedules[at].windows.size
  }

  window_count
}

// Plans a drawn case, in which one condition's limit may be far too low.
fn expect_right_drawn_plan(seed: u64, requests: [Request], wrong: Int?) -> Int {
  var case = random_case(seed)
  if wrong is some(index) { case.conditions[index].max_rate *= 0.0101 }
  expect_right_plan(case, requests, case.plan(requests), wrong)
}

test "each request agrees with a look at every moment, even if another limit is wrong" (seed: u64) {
  for requests in [random_requests(seed), mixed_requests(seed)] {
    for wrong in [none, some(0)] { _ = expect_right_drawn_plan(seed, requests, wrong) }
  }
}

test "the fixed plans agree with a look at every moment, and have plenty of windows" {
  var window_count = 0, spared_count = 0
  for seed in 0..400 {
    requests = random_requests(u64(seed))
    window_count += expect_right_drawn_plan(u64(seed), requests, none)
    spared_count += expect_right_drawn_plan(u64(seed), requests, seed % 3)
  }

  expect window_count >= 800 and spared_count >= 400
}

test "requests of mixed resolutions agree with a look at every moment, each to within its own" {
  var window_count = 0
  for seed in 0..400 {
    window_count += expect_right_drawn_plan(u64(seed), mixed_requests(u64(seed)), none)
  }

  expect window_count >= 600
}

test "plans that drop their spans between turns agree with a look at every moment" {
  for seed in 0..400 {
    requests = mixed_requests(u64(seed))
    for case in [random_case(u64(seed)), noisy_case(u64(seed))] {
      _ = expect_right_plan(case, requests, case.frugal_plan(requests, u64(seed)))
    }
  }
}

fn expect_agreement_despite_noise(seed: u64) {
  (case, requests) = (noisy_case(seed), mixed_requests(seed))
  expect_agreement(case)
  _ = expect_right_plan(case, requests, case.plan(requests))
}

test "one rule and a plan agree with a look at every moment, despite wide noise" (seed: u64) {
  expect_agreement_despite_noise(seed)
}

test "the fixed cases with wide noise agree with a look at every moment" {
  for seed in 0..400 { expect_agreement_despite_noise(u64(seed)) }
}

test "a request loses its guarantee just when it names a contradicted condition" (seed: u64) {
  case = hopeful_case(seed)
  for requests in [random_requests(seed), mixed_requests(seed)] {
    found = case.plan(requests)
    expected = case.expect_found(found.samples, found.contradictions)
    expect found.is_guaranteed == expected.is_empty()
    expect found.schedules.map(each => each.is_guaranteed)
      == requests.map(request => not expected.any(sample => names(request.rule, sample.condition)))
  }
}
