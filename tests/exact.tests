// At a resolution of one microsecond and with no noise, what can be known of a moment doesn't
// depend on where the samples fall. So a plain model can give each edge and label exactly, and say
// which calls were needed.

import random
import ./cases { Case, random_case, random_requests }
import ../rule { Rule, Test }
import ../search { Sample }
import ../spans { Cause, Span }

// The limits are raised a little, so that no margin is within rounding of one.
fn exact_case(seed: u64) -> Case {
  var case = Case { ..random_case(seed, has_noise: false), resolution: 1 }
  for edit condition in case.conditions { condition.max_rate *= 1.0001 }
  case
}

type Verdict = met | unmet | open

const every_cost = Int.max_value()

// The verdict of one part that settles a whole group.
fn decisive(group: Rule) -> Verdict {
  if group.test is :all(_) { :unmet } else { :met }
}

// What's known of a rule's test at each moment, from the conditions that cost less than `limit`.
fn Case.test_verdicts(self, rule: Rule, limit: Int) -> List<Verdict> {
  if rule.test is :condition(index) {
    condition = @conditions[index]
    return @margins[index].map(margin => {
      if condition.cost >= limit or margin.abs() <= condition.max_rate / 1e6 { return Verdict.open }
      if margin > 0.0 { :met } else { :unmet }
    })
  }

  answers = rule.parts().map(part => @verdicts(part, limit))
  List.filled_by(@length(), time => {
    if answers.any(answer => answer[time] == decisive(rule)) { return decisive(rule) }
    if answers.any(answer => answer[time] == :open) { return :open }
    if rule.test is :any(_) { :unmet } else { :met }
  })
}

fn Case.verdicts(self, rule: Rule, limit: Int) -> List<Verdict> {
  lasting(@test_verdicts(rule, limit), rule.min_duration)
}

// Tries each run of this duration through each moment. Outside the search, everything is open.
fn lasting(verdicts: [Verdict], duration: Int) -> List<Verdict> {
  (length, size) = (verdicts.size, max(duration, 1))
  var result = List.filled(length, Verdict.unmet)
  for start in 1 - size..length {
    (from, to) = (max(start, 0), min(start + size, length))
    if verdicts[from..to].has(:unmet) { continue }

    is_sure = to - from == size and not verdicts[from..to].has(:open)
    for time in from..to {
      if result[time] != :met {
        result[time] = if is_sure { :met } else { :open }
      }
    }
  }

  result
}

// A condition that makes an edge. It may go unseen if it's in a group that needn't be measured to
// the end, because another part makes the same edge.
data Culprit { condition: Int, may_go_unseen: Bool }

// The conditions, in the order given, that settle this rule at `settled` but not at `beside`.
fn Case.culprits(self, rule: Rule, settled: Int, beside: Int, verdict: Verdict) -> List<Culprit> {
  verdicts = @verdicts(rule, every_cost)
  if verdicts[settled] != verdict or verdicts[beside] == verdict { return [] }
  if rule.test is :condition(condition) { return [Culprit { condition, may_go_unseen: false }] }

  answers = rule.parts().map(part => @culprits(part, settled, beside, verdict))
  has_spare_parts = verdict == decisive(rule) and answers.count(answer => answer.size > 0) > 1
  var culprits = List<Culprit>()
  for at, part in rule.parts() {
    is_spare_group = has_spare_parts and part.test is not :condition(_)
    for each in answers[at] {
      culprits.push(Culprit { ..each, may_go_unseen: each.may_go_unseen or is_spare_group })
    }
  }

  culprits
}

// Whether `cause` is the first culprit that's seen for the edge just before `time`.
fn Case.is_blamed(self, cause: Cause, verdicts: [Verdict], time: Int) -> Bool {
  if time == 0 { return cause == :search_start }
  if time == @length() { return cause == :search_end }

  (settled, beside) = if verdicts[time] == :open { (time - 1, time) } else { (time, time - 1) }
  culprits = @culprits(@rule, settled, beside, verdicts[settled])
  for culprit in culprits.sorted_by(each => @conditions[each.condition].cost) {
    if cause is :condition(index) and index == culprit.condition { return true }
    if not culprit.may_go_unseen { break }
  }

  false
}

fn expect_spans(case: Case, spans: [Span], verdict: Verdict) {
  verdicts = case.verdicts(case.rule, every_cost)
  for time in 0..case.length() {
    expect spans.any(span => span.start <= time < span.end) == (verdicts[time] == verdict)
  }

  for span in spans {
    expect case.is_blamed(span.opened_by, verdicts, span.start)
    expect case.is_blamed(span.closed_by, verdicts, span.end)
  }
}

// The moments at which a condition can still matter to a wanted one, once every cheaper condition
// is known. A moment only matters as part of a run that could still make an open one qualify.
fn Case.needed(self, rule: Rule, condition: Int, wanted: [Bool]) -> List<Bool> {
  cost = @conditions[condition].cost
  (test_verdicts, verdicts) = (@test_verdicts(rule, cost), @verdicts(rule, cost))
  is_asked = List.filled_by(@length(), time => wanted[time] and verdicts[time] == :open)
  size = max(rule.min_duration, 1)
  var left = List.filled(@length(), false)
  for start in 1 - size..@length() {
    (from, to) = (max(start, 0), min(start + size, @length()))
    if test_verdicts[from..to].has(:unmet) or not is_asked[from..to].has(true) { continue }
    for time in from..to { left[time] = test_verdicts[time] == :open }
  }

  if rule.test is :condition(index) { return left.map(is_left => is_left and index == condition) }

  answers = rule.parts().map(part => @needed(part, condition, left))
  List.filled_by(@length(), time => answers.any(answer => answer[time]))
}

fn expect_exact(case: Case) {
  report = case.report()
  expect_spans(case, report.windows, :met)
  expect_spans(case, report.uncertain, :open)

  expect report.samples.map(sample => case.conditions[sample.condition].cost).is_sorted()
  case.expect_needed(report.samples)
}

fn Case.expect_needed(self, samples: [Sample]) {
  for condition in 0..@conditions.size {
    needed = @needed(@rule, condition, List.filled(@length(), true))
    expect samples.filter(each => each.condition == condition and not needed[each.time]) == []
  }
}

test "edges and labels are exact, and each call was needed" (seed: u64, are_twins: Bool) {
  expect_exact(if are_twins { with_twins(exact_case(seed)) } else { exact_case(seed) })
}

test "the fixed cases are exact, with and without ties" {
  for seed in 0..500 {
    expect_exact(exact_case(u64(seed)))
    expect_exact(with_twins(exact_case(u64(seed))))
  }
}

fn expect_exact_plan(case: Case, seed: u64, is_frugal: Bool = false) {
  requests = random_requests(seed)
  found = if is_frugal { case.frugal_plan(requests, seed) } else { case.plan(requests) }
  var needed = Set<(Int, Int)>()
  for at, request in requests {
    excerpt = case.excerpt(request)
    (alone, report) = (excerpt.case, excerpt.report(found.schedules[at]))
    expect_spans(alone, report.windows, :met)
    expect_spans(alone, report.uncertain, :open)

    for condition in 0..case.conditions.size {
      for time, is_needed in alone.needed(
        alone.rule,
        condition,
        List.filled(alone.length(), true),
      ) {
        if is_needed { needed.add((condition, excerpt.start + time)) }
      }
    }
  }

  expect found.samples.filter(each => not needed.has((each.condition, each.time))) == []
}

test "each request of a plan is exact, and some request needed each call" (
  seed: u64,
  are_twins: Bool,
) {
  expect_exact_plan(if are_twins { with_twins(exact_case(seed)) } else { exact_case(seed) }, seed)
}

test "the fixed plans are exact, with and without ties" {
  for seed in 0..300 {
    expect_exact_plan(exact_case(u64(seed)), u64(seed))
    expect_exact_plan(with_twins(exact_case(u64(seed))), u64(seed))
  }
}

test "plans that drop their spans between turns are exact" {
  for seed in 0..300 {
    expect_exact_plan(exact_case(u64(seed)), u64(seed), is_frugal: true)
    expect_exact_plan(with_twins(exact_case(u64(seed))), u64(seed), is_frugal: true)
  }
}

// Gives two conditions the same margins, which makes ties.
fn with_twins(take case: Case) -> Case {
  case.margins[1] = case.margins[0]
  case.conditions[1].max_rate = case.conditions[0].max_rate
  case
}

// In a group of single conditions, an earlier one spares a later one as much as if it cost less.
fn expect_equal_costs_to_spare(seed: u64) {
  var case = exact_case(seed), rng = random.new(~seed)
  parts = List.filled_by(case.conditions.size, index => {
    Rule { test: :condition(index), min_duration: rng.below(2) * rng.below(50) }
  })

  test = if rng.below(2) == 0 { Test.all(parts) } else { Test.any(parts) }
  case.rule = Rule { test, min_duration: rng.below(50) }
  for edit condition in case.conditions { condition.cost = 0 }
  samples = case.report().samples

  for index in 0..case.conditions.size { case.conditions[index].cost = index }
  case.expect_needed(samples)
}

test "conditions that cost the same spare each other" (seed: u64) {
  expect_equal_costs_to_spare(seed)
}

test "conditions that cost the same spare each other in the fixed cases" {
  for seed in 0..200 { expect_equal_costs_to_spare(u64(seed)) }
}
