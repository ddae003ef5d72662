// Measures a rule's conditions in rounds, one for each cost, so that a cheap condition comes before
// a costly one wherever in the rule the two are.

part proofs/settle

must only panic explicitly

import ./progress {
  Progress, apply_duration, combine_all, combine_any, is_all_of, is_any_of, is_applied, is_combined,
  is_true_of_rule, is_true_of_test, where_every,
}
import ./rule { Rule, Test }
import ./sampler { Sampler }
import ./scan { Findings }
import ./search { Problem, Sample, Scope, Search, World, ask }
import ./spans { Spans }

// Settles every moment of the scope, apart from those that are too close to call.
pub fn settle(
  rule: Rule,
  scope: Scope,
  edit sampler: Sampler,
  measure: fn(Int, Int) -> F64,
) -> Findings fails Problem {
  spec search = scope.search

  proved require scope.is_valid() and rule.is_valid(search.conditions.size)
  proved require sampler.samples.is_empty()
  claim before ask(index, time, _) { index < search.conditions.size and scope.has(time) }
  claim if fails problem {
    search.is_stopped_by(problem, (old sampler).samples.size, ask.calls)
  }

  claim if succeeds { search.includes(sampler.samples) }
  claim if succeeds {
    search.records(ask.calls, (old sampler).samples, sampler.samples)
  }

  claim if succeeds { search.is_cheapest_first(sampler.samples) }
  claim if succeeds {
    scope.contains(result.met) and every time: Int {
      if result.met.has(time) { result.met.has_run_through(time, rule.min_duration) }
    }
  }

  claim if succeeds {
    every world: World {
      if world.fits(search, sampler.samples) {
        is_true_of_rule(result, rule, world) and every time in scope.start..scope.end {
          leaves_only_doubt(result, rule, world, scope, time)
        }
      }
    }
  }

  var costs = scope.search.conditions.map(condition => condition.cost).sorted()
  costs.dedup()

  period = Spans.of(scope.period())
  var progress = Progress(rule, scope)
  for at, cost in costs {
    invariant search.includes(sampler.samples)
      and search.records(ask.calls, (old sampler).samples, sampler.samples)
    invariant search.is_cheapest_first(sampler.samples) and every sample in sampler.samples {
      every later in costs[at..] { search.cost_of(sample) <= later }
    }

    invariant progress.adds_up(rule, scope)
    invariant every world: World {
      if world.fits(search, sampler.samples) {
        progress.is_true(rule, world) and every done in costs[..at] {
          every time in scope.start..scope.end {
            has_looked(progress, rule, world, scope, done, time)
          }
        }
      }
    }

    spec earlier = progress
    advance(rule, scope, cost, period, edit progress, edit sampler, measure)
    proof all_stay_looked_at(progress, earlier, rule, scope)
  }

  prove every world: World {
    if world.fits(search, sampler.samples) { is_true_of_rule(progress.of_rule, rule, world) }
  }

  prove every world: World {
    every time in scope.start..scope.end {
      if world.fits(search, sampler.samples) {
        leaves_only_doubt(progress.of_rule, rule, world, scope, time)
      }
    }
  } by {
    rounds_settle_rule(progress, rule, world, scope, time)
  }

  proof meets_whole_runs(progress, rule, scope)
  progress.of_rule
}

// What's met beyond doubt has been found to be met, and what's ruled out has been found unmet.
pub spec fn leaves_only_doubt(
  found: Findings,
  rule: Rule,
  world: World,
  scope: Scope,
  time: Int,
) -> Bool {
  (found.met.has(time) or not rule.is_met_if(false, world, scope, time))
    and (found.unmet.has(time) or rule.is_met_if(true, world, scope, time))
}

// Measures the conditions that have this cost, where they can still matter to a wanted moment.
fn advance(
  rule: Rule,
  scope: Scope,
  cost: Int,
  wanted: Spans,
  edit progress: Progress,
  edit sampler: Sampler,
  measure: fn(Int, Int) -> F64,
) fails Problem {
  spec search = scope.search

  proved require can_advance(rule, scope, progress, sampler.samples)
  claim before ask(index, time, _) { index < search.conditions.size and scope.has(time) }
  claim if fails problem {
    search.is_stopped_by(problem, (old sampler).samples.size, ask.calls)
  }

  claim if succeeds { search.includes(sampler.samples) }
  claim if succeeds {
    search.records(ask.calls, (old sampler).samples, sampler.samples)
  }

  claim if succeeds {
    all_cost(cost, search, sampler.samples, from: (old sampler).samples.size)
  }

  claim if succeeds {
    follows(progress, old progress, rule, scope, sampler.samples)
  }

  claim if succeeds {
    every world: World {
      every time: Int {
        if world.fits(search, sampler.samples) and wanted.has(time) {
          has_looked(progress, rule, world, scope, cost, time)
        }
      }
    }
  }

  if not uses_cost(rule, scope, cost) { return }

  // Whether a moment is in a long enough run depends on the time around it, as far as the nearest
  // moment that's ruled out.
  possible = Spans.of(scope.period()).without(progress.of_rule.unmet)
  around = wanted.without(progress.of_rule.met).widened(max(rule.min_duration - 1, 0), possible)
  progress.of_test = match rule.test {
    :condition(index) => progress.of_test.joined(sampler.look(scope, index, around, measure))
    :all(_) => advance_all(rule, scope, cost, around, edit progress, edit sampler, measure)
    :any(_) => advance_any(rule, scope, cost, around, edit progress, edit sampler, measure)
  }

  progress.of_rule = apply_duration(rule, progress.of_test)
  proof follows_from_parts(progress, old progress, rule, scope, sampler.samples)
  proof has_looked_around(
    progress,
    old progress,
    wanted,
    possible,
    rule,
    scope,
    cost,
    sampler.samples,
  )
}

// Each part is only asked about the moments that aren't ruled out, and not about runs that are
// already too short for the group.
fn advance_all(
  group: Rule,
  scope: Scope,
  cost: Int,
  wanted: Spans,
  edit progress: Progress,
  edit sampler: Sampler,
  measure: fn(Int, Int) -> F64,
) -> Findings fails Problem {
  spec search = scope.search

  proved require can_advance(group, scope, progress, sampler.samples) and group.test is :all(_)
  claim before ask(index, time, _) { index < search.conditions.size and scope.has(time) }
  claim if fails problem {
    search.is_stopped_by(problem, (old sampler).samples.size, ask.calls)
  }

  claim if succeeds { search.includes(sampler.samples) }
  claim if succeeds {
    search.records(ask.calls, (old sampler).samples, sampler.samples)
  }

  claim if succeeds {
    all_cost(cost, search, sampler.samples, from: (old sampler).samples.size)
  }

  claim if succeeds {
    parts_follow(progress, old progress, group, scope, sampler.samples)
  }

  claim if succeeds { is_all_of(result, progress.parts, scope) }
  claim if succeeds {
    every world: World {
      every time: Int {
        if world.fits(search, sampler.samples)
            and wanted.has(time)
            and not result.unmet.breaks_runs_through(time, group.min_duration) {
          have_looked(progress.parts, group.parts(), world, scope, cost, time)
        }
      }
    }
  }

  var unmet = copy progress.of_test.unmet
  for at, part in group.parts() {
    invariant search.includes(sampler.samples)
      and search.records(ask.calls, (old sampler).samples, sampler.samples)
    invariant all_cost(cost, search, sampler.samples, from: (old sampler).samples.size)
    invariant parts_follow(progress, old progress, group, scope, sampler.samples)
    invariant every later in at..progress.parts.size {
      identical(progress.parts[later], (old progress).parts[later])
    }

    invariant every time: Int {
      unmet.has(time) == any each in progress.parts { each.of_rule.unmet.has(time) }
    }

    invariant every world: World {
      every time: Int {
        if world.fits(search, sampler.samples)
            and wanted.has(time)
            and not unmet.breaks_runs_through(time, group.min_duration) {
          every done in 0..at {
            has_looked(progress.parts[done], group.parts()[done], world, scope, cost, time)
          }
        }
      }
    }

    if not uses_cost(part, scope, cost) { continue }

    open = wanted.without(unmet.bridged(group.min_duration))
    advance(part, scope, cost, open, edit progress.parts[at], edit sampler, measure)
    unmet = unmet.union(progress.parts[at].of_rule.unmet)
  }

  // `unmet` is already right but for its labels, which only matter in the last round.
  if has_later_round(group, scope.search, cost) {
    return Findings { met: where_every(progress.parts, :met, scope), unmet }
  }

  combine_all(progress.parts, scope)
}

// Each part is only asked about the moments that no other has met.
fn advance_any(
  group: Rule,
  scope: Scope,
  cost: Int,
  wanted: Spans,
  edit progress: Progress,
  edit sampler: Sampler,
  measure: fn(Int, Int) -> F64,
) -> Findings fails Problem {
  spec search = scope.search

  proved require can_advance(group, scope, progress, sampler.samples) and group.test is :any(_)
  claim before ask(index, time, _) { index < search.conditions.size and scope.has(time) }
  claim if fails problem {
    search.is_stopped_by(problem, (old sampler).samples.size, ask.calls)
  }

  claim if succeeds { search.includes(sampler.samples) }
  claim if succeeds {
    search.records(ask.calls, (old sampler).samples, sampler.samples)
  }

  claim if succeeds {
    all_cost(cost, search, sampler.samples, from: (old sampler).samples.size)
  }

  claim if succeeds {
    parts_follow(progress, old progress, group, scope, sampler.samples)
  }

  claim if succeeds { is_any_of(result, progress.parts, scope) }
  claim if succeeds {
    every world: World {
      every time: Int {
        if world.fits(search, sampler.samples) and wanted.has(time) and not result.met.has(time) {
          have_looked(progress.parts, group.parts(), world, scope, cost, time)
        }
      }
    }
  }

  var met = copy progress.of_test.met
  for at, part in group.parts() {
    invariant search.includes(sampler.samples)
      and search.records(ask.calls, (old sampler).samples, sampler.samples)
    invariant all_cost(cost, search, sampler.samples, from: (old sampler).samples.size)
    invariant parts_follow(progress, old progress, group, scope, sampler.samples)
    invariant every later in at..progress.parts.size {
      identical(progress.parts[later], (old progress).parts[later])
    }

    invariant every time: Int {
      met.has(time) == any each in progress.parts { each.of_rule.met.has(time) }
    }

    invariant every world: World {
      every time: Int {
        if world.fits(search, sampler.samples) and wanted.has(time) and not met.has(time) {
          every done in 0..at {
            has_looked(progress.parts[done], group.parts()[done], world, scope, cost, time)
          }
        }
      }
    }

    if not uses_cost(part, scope, cost) { continue }

    open = wanted.without(met)
    advance(part, scope, cost, open, edit progress.parts[at], edit sampler, measure)
    met = met.union(progress.parts[at].of_rule.met)
  }

  if has_later_round(group, scope.search, cost) {
    return Findings { met, unmet: where_every(progress.parts, :unmet, scope) }
  }

  combine_any(progress.parts, scope)
}

fn uses_cost(rule: Rule, scope: Scope, cost: Int) -> Bool {
  claim if not result {
    every progress: Progress {
      every world: World {
        every time: Int {
          if progress.adds_up(rule, scope) { has_looked(progress, rule, world, scope, cost, time) }
        }
      }
    }
  }

  match rule.test {
    :condition(index) => scope.search.conditions.get(index)?.cost == cost
    :all(parts) | :any(parts) => parts.any(part => uses_cost(part, scope, cost))
  }
}

fn has_later_round(rule: Rule, search: Search, cost: Int) -> Bool {
  match rule.test {
    :condition(index) => search.conditions.get(index) is some(condition) and condition.cost > cost
    :all(parts) | :any(parts) => parts.any(part => has_later_round(part, search, cost))
  }
}
