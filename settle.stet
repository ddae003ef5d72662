// Measures a rule's conditions in rounds, one for each cost, so that a cheap condition comes before
// a costly one wherever in the rule the two are.

must only panic explicitly

import ./progress {
  Progress, apply_duration, combine_all, combine_any, is_true_of_rule, is_true_of_test,
}
import ./rule { Rule }
import ./scan { Findings, scan }
import ./search { Problem, Sample, Search, World, ask }
import ./spans { Spans }

// Settles every moment of the search, apart from those that are too close to call.
pub fn settle(
  rule: Rule,
  search: Search,
  edit samples: List<Sample>,
  measure: fn(Int, Int) -> F64,
) -> Findings fails Problem {
  proved require search.is_valid() and rule.is_valid(search.conditions.size)
  proved require search.includes(samples)
  claim if succeeds { search.includes(samples) }
  claim if succeeds { search.records(ask.calls, old samples, samples) }
  claim if fails problem { search.is_stopped_by(problem, (old samples).size, ask.calls) }
  claim before ask(index, time, _) { index < search.conditions.size and search.has(time) }
  claim if succeeds {
    every world: World {
      if world.fits(search, samples) { is_true_of_rule(result, rule, world) }
    }
  }

  var costs = search.conditions.map(condition => condition.cost).sorted()
  costs.dedup()

  period = Spans.of(search.period())
  var progress = Progress(rule, search)
  for cost in costs {
    invariant search.includes(samples) and progress.is_shaped_like(rule)
    invariant search.records(ask.calls, old samples, samples)
    invariant every world: World {
      if world.fits(search, samples) { progress.is_true(rule, world) }
    }

    if uses_cost(rule, search, cost) {
      advance(rule, search, cost, period, edit progress, edit samples, measure)
    }
  }

  progress.of_rule
}

// Measures the conditions that have this cost, where they can still matter to a wanted moment. What
// it finds is true whatever is wanted, so narrowing that down is only ever a matter of speed and of
// what's left open.
fn advance(
  rule: Rule,
  search: Search,
  cost: Int,
  wanted: Spans,
  edit progress: Progress,
  edit samples: List<Sample>,
  measure: fn(Int, Int) -> F64,
) fails Problem {
  proved require search.is_valid() and rule.is_valid(search.conditions.size)
  proved require search.includes(samples) and progress.is_shaped_like(rule)
  claim if succeeds { search.includes(samples) and progress.is_shaped_like(rule) }
  claim if succeeds { search.records(ask.calls, old samples, samples) }
  claim if fails problem { search.is_stopped_by(problem, (old samples).size, ask.calls) }
  claim before ask(index, time, _) { index < search.conditions.size and search.has(time) }
  claim if succeeds {
    every world: World {
      if world.fits(search, samples) {
        world.gave(old samples)
          and if (old progress).is_true(rule, world) { progress.is_true(rule, world) }
      }
    }
  }

  // Whether a moment is in a long enough run depends on the time around it.
  open = wanted.without(progress.of_rule.met).without(progress.of_rule.unmet)
  around = open.widened(rule.min_duration).intersection(Spans.of(search.period()))
  progress.of_test = match rule.test {
    :condition(index) => scan(search, index, around, edit samples, measure)
    :all(_) => advance_all(rule, search, cost, around, edit progress, edit samples, measure)
    :any(_) => advance_any(rule, search, cost, around, edit progress, edit samples, measure)
  }

  progress.of_rule = apply_duration(rule, progress.of_test)
}

// Each part is only asked about the moments that aren't ruled out, and not about runs that are
// already too short for the group.
fn advance_all(
  group: Rule,
  search: Search,
  cost: Int,
  wanted: Spans,
  edit progress: Progress,
  edit samples: List<Sample>,
  measure: fn(Int, Int) -> F64,
) -> Findings fails Problem {
  proved require search.is_valid() and group.is_valid(search.conditions.size)
  proved require group.test is :all(_)
    and search.includes(samples)
    and progress.is_shaped_like(group)
  claim if succeeds { search.includes(samples) and progress.is_shaped_like(group) }
  claim if succeeds { search.records(ask.calls, old samples, samples) }
  claim if fails problem { search.is_stopped_by(problem, (old samples).size, ask.calls) }
  claim before ask(index, time, _) { index < search.conditions.size and search.has(time) }
  claim if succeeds {
    every world: World {
      if world.fits(search, samples) {
        world.gave(old samples)
          and if (old progress).is_true(group, world) {
            progress.is_true(group, world) and is_true_of_test(result, group.test, world)
          }
      }
    }
  }

  var unmet = copy progress.of_test.unmet
  for at, part in group.parts() {
    invariant search.includes(samples) and progress.is_shaped_like(group)
    invariant search.records(ask.calls, old samples, samples)
    invariant every world: World {
      if world.fits(search, samples) {
        world.gave(old samples)
          and if (old progress).is_true(group, world) {
            progress.is_true(group, world) and every time: Int {
              if unmet.has(time) { not group.test.passes(world, time) }
            }
          }
      }
    }

    if not uses_cost(part, search, cost) { continue }

    open = wanted.without(unmet.bridged(group.min_duration))
    advance(part, search, cost, open, edit progress.parts[at], edit samples, measure)
    unmet = unmet.union(progress.parts[at].of_rule.unmet)
  }

  // Combining every part in every round would be slow for a wide group with many costs. The last
  // round has to, since only that gets the labels right.
  if has_later_round(group, search, cost)
      and progress.parts.any(part => part.of_rule.met.list.is_empty()) {
    return Findings { met: Spans(), unmet }
  }

  combine_all(progress.parts, search)
}

// Each part is only asked about the moments that no other has met.
fn advance_any(
  group: Rule,
  search: Search,
  cost: Int,
  wanted: Spans,
  edit progress: Progress,
  edit samples: List<Sample>,
  measure: fn(Int, Int) -> F64,
) -> Findings fails Problem {
  proved require search.is_valid() and group.is_valid(search.conditions.size)
  proved require group.test is :any(_)
    and search.includes(samples)
    and progress.is_shaped_like(group)
  claim if succeeds { search.includes(samples) and progress.is_shaped_like(group) }
  claim if succeeds { search.records(ask.calls, old samples, samples) }
  claim if fails problem { search.is_stopped_by(problem, (old samples).size, ask.calls) }
  claim before ask(index, time, _) { index < search.conditions.size and search.has(time) }
  claim if succeeds {
    every world: World {
      if world.fits(search, samples) {
        world.gave(old samples)
          and if (old progress).is_true(group, world) {
            progress.is_true(group, world) and is_true_of_test(result, group.test, world)
          }
      }
    }
  }

  var met = copy progress.of_test.met
  for at, part in group.parts() {
    invariant search.includes(samples) and progress.is_shaped_like(group)
    invariant search.records(ask.calls, old samples, samples)
    invariant every world: World {
      if world.fits(search, samples) {
        world.gave(old samples)
          and if (old progress).is_true(group, world) {
            progress.is_true(group, world) and every time: Int {
              if met.has(time) { group.test.passes(world, time) }
            }
          }
      }
    }

    if not uses_cost(part, search, cost) { continue }

    advance(part, search, cost, wanted.without(met), edit progress.parts[at], edit samples, measure)
    met = met.union(progress.parts[at].of_rule.met)
  }

  if has_later_round(group, search, cost)
      and progress.parts.any(part => part.of_rule.unmet.list.is_empty()) {
    return Findings { met, unmet: Spans() }
  }

  combine_any(progress.parts, search)
}

fn uses_cost(rule: Rule, search: Search, cost: Int) -> Bool {
  match rule.test {
    :condition(index) => search.conditions.get(index)?.cost == cost
    :all(parts) | :any(parts) => parts.any(part => uses_cost(part, search, cost))
  }
}

fn has_later_round(rule: Rule, search: Search, cost: Int) -> Bool {
  match rule.test {
    :condition(index) => search.conditions.get(index) is some(condition) and condition.cost > cost
    :all(parts) | :any(parts) => parts.any(part => has_later_round(part, search, cost))
  }
}
