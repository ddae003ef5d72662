// Walks a rule for one round, and measures the conditions of that round's cost wherever the cheaper
// ones have left the answer open.

part proofs/advance

must only panic explicitly

import ./progress {
  Progress, apply_duration, can_resume, combine_all, combine_any, follows, follows_from_parts,
  is_all_of, is_any_of, is_applied, is_known, is_true_of_test, stays_known, where_every,
}
import ./rule { Rule, Test }
import ./sampler { Sampler }
import ./scan { Findings }
import ./search { Problem, Sample, Scope, Search, World, ask }
import ./spans { Spans }

// Measures the conditions that have this cost, where they can still matter to a wanted moment.
pub fn advance(
  rule: Rule,
  scope: Scope,
  cost: Int,
  wanted: Spans,
  edit progress: Progress,
  edit sampler: any Sampler,
  measure: fn(Int, Int) -> F64,
) fails Problem {
  spec search = scope.search

  proved require can_advance(rule, scope, cost, progress, sampler)
  claim before ask(index, time, _) { index < search.conditions.size and scope.has(time) }
  claim if fails problem {
    search.is_stopped_by(problem, (old sampler).taken().size, ask.calls)
  }

  claim if succeeds {
    search.records(ask.calls, (old sampler).taken(), sampler.taken())
  }

  claim if succeeds { has_served(sampler, old sampler, rule, scope, cost) }
  claim if succeeds { is_known(progress, rule, scope, sampler) }
  claim if succeeds {
    all_cost(cost, search, sampler.taken(), from: (old sampler).taken().size)
  }

  claim if succeeds {
    follows(progress, old progress, rule, scope, sampler.taken())
  }

  claim if succeeds {
    every world: World {
      every time: Int {
        if rule.admits(world, search, sampler.taken()) and wanted.has(time) {
          has_looked(progress, rule, world, scope, cost, time)
        }
      }
    }
  }

  if not uses_cost(rule, scope, cost) { return }

  // Whether a moment is in a long enough run depends on the time around it, as far as the nearest
  // moment that's ruled out.
  possible = Spans.of(scope.period()).without(progress.of_rule.unmet)
  around = wanted.without(progress.of_rule.met).widened(max(rule.min_duration - 1, 0), possible)
  progress.of_test = match rule.test {
    :condition(index) => progress.of_test.joined(sampler.look(scope, index, around, measure))
    :all(_) => advance_all(rule, scope, cost, around, edit progress, edit sampler, measure)
    :any(_) => advance_any(rule, scope, cost, around, edit progress, edit sampler, measure)
  }

  progress.of_rule = apply_duration(rule, progress.of_test)
  proof follows_from_parts(progress, old progress, rule, scope, sampler.taken())
  proof has_looked_around(
    progress,
    old progress,
    wanted,
    possible,
    rule,
    scope,
    cost,
    sampler.taken(),
  )
}

// Each part is only asked about the moments that aren't ruled out, and not about runs that are
// already too short for the group.
fn advance_all(
  group: Rule,
  scope: Scope,
  cost: Int,
  wanted: Spans,
  edit progress: Progress,
  edit sampler: any Sampler,
  measure: fn(Int, Int) -> F64,
) -> Findings fails Problem {
  spec search = scope.search

  proved require can_advance(group, scope, cost, progress, sampler) and group.test is :all(_)
  claim before ask(index, time, _) { index < search.conditions.size and scope.has(time) }
  claim if fails problem {
    search.is_stopped_by(problem, (old sampler).taken().size, ask.calls)
  }

  claim if succeeds {
    search.records(ask.calls, (old sampler).taken(), sampler.taken())
  }

  claim if succeeds { has_served(sampler, old sampler, group, scope, cost) }
  claim if succeeds { is_known(progress, group, scope, sampler) }
  claim if succeeds {
    all_cost(cost, search, sampler.taken(), from: (old sampler).taken().size)
  }

  claim if succeeds {
    parts_follow(progress, old progress, group, scope, sampler.taken())
  }

  claim if succeeds { is_all_of(result, progress.parts, scope) }
  claim if succeeds {
    every world: World {
      every time: Int {
        if group.admits(world, search, sampler.taken())
            and wanted.has(time)
            and not result.unmet.breaks_runs_through(time, group.min_duration) {
          have_looked(progress.parts, group.parts(), world, scope, cost, time)
        }
      }
    }
  }

  var unmet = copy progress.of_test.unmet
  for at, part in group.parts() {
    invariant search.records(ask.calls, (old sampler).taken(), sampler.taken())
    invariant has_served(sampler, old sampler, group, scope, cost)
    invariant is_known(progress, group, scope, sampler)
    invariant all_cost(cost, search, sampler.taken(), from: (old sampler).taken().size)
    invariant parts_follow(progress, old progress, group, scope, sampler.taken())
    invariant every later in at..progress.parts.size {
      identical(progress.parts[later], (old progress).parts[later])
    }

    invariant every time: Int {
      unmet.has(time) == any each in progress.parts { each.of_rule.unmet.has(time) }
    }

    invariant every world: World {
      every time: Int {
        if group.admits(world, search, sampler.taken())
            and wanted.has(time)
            and not unmet.breaks_runs_through(time, group.min_duration) {
          every done in 0..at {
            has_looked(progress.parts[done], group.parts()[done], world, scope, cost, time)
          }
        }
      }
    }

    if not uses_cost(part, scope, cost) { continue }

    open = wanted.without(unmet.bridged(group.min_duration))
    spec before = sampler
    advance(part, scope, cost, open, edit progress.parts[at], edit sampler, measure)
    prove every other, each in group.parts() {
      is_known(progress.parts[other], each, scope, sampler)
    } by {
      stays_known(progress.parts[other], each, scope, sampler, before)
    }

    unmet = unmet.union(progress.parts[at].of_rule.unmet)
  }

  // `unmet` is already right but for its labels, which only matter in the last round.
  if has_later_round(group, scope.search, cost) {
    return Findings { met: where_every(progress.parts, :met, scope), unmet }
  }

  combine_all(progress.parts, scope)
}

// Each part is only asked about the moments that no other has met.
fn advance_any(
  group: Rule,
  scope: Scope,
  cost: Int,
  wanted: Spans,
  edit progress: Progress,
  edit sampler: any Sampler,
  measure: fn(Int, Int) -> F64,
) -> Findings fails Problem {
  spec search = scope.search

  proved require can_advance(group, scope, cost, progress, sampler) and group.test is :any(_)
  claim before ask(index, time, _) { index < search.conditions.size and scope.has(time) }
  claim if fails problem {
    search.is_stopped_by(problem, (old sampler).taken().size, ask.calls)
  }

  claim if succeeds {
    search.records(ask.calls, (old sampler).taken(), sampler.taken())
  }

  claim if succeeds { has_served(sampler, old sampler, group, scope, cost) }
  claim if succeeds { is_known(progress, group, scope, sampler) }
  claim if succeeds {
    all_cost(cost, search, sampler.taken(), from: (old sampler).taken().size)
  }

  claim if succeeds {
    parts_follow(progress, old progress, group, scope, sampler.taken())
  }

  claim if succeeds { is_any_of(result, progress.parts, scope) }
  claim if succeeds {
    every world: World {
      every time: Int {
        if group.admits(world, search, sampler.taken())
            and wanted.has(time)
            and not result.met.has(time) {
          have_looked(progress.parts, group.parts(), world, scope, cost, time)
        }
      }
    }
  }

  var met = copy progress.of_test.met
  for at, part in group.parts() {
    invariant search.records(ask.calls, (old sampler).taken(), sampler.taken())
    invariant has_served(sampler, old sampler, group, scope, cost)
    invariant is_known(progress, group, scope, sampler)
    invariant all_cost(cost, search, sampler.taken(), from: (old sampler).taken().size)
    invariant parts_follow(progress, old progress, group, scope, sampler.taken())
    invariant every later in at..progress.parts.size {
      identical(progress.parts[later], (old progress).parts[later])
    }

    invariant every time: Int {
      met.has(time) == any each in progress.parts { each.of_rule.met.has(time) }
    }

    invariant every world: World {
      every time: Int {
        if group.admits(world, search, sampler.taken()) and wanted.has(time) and not met.has(time) {
          every done in 0..at {
            has_looked(progress.parts[done], group.parts()[done], world, scope, cost, time)
          }
        }
      }
    }

    if not uses_cost(part, scope, cost) { continue }

    open = wanted.without(met)
    spec before = sampler
    advance(part, scope, cost, open, edit progress.parts[at], edit sampler, measure)
    prove every other, each in group.parts() {
      is_known(progress.parts[other], each, scope, sampler)
    } by {
      stays_known(progress.parts[other], each, scope, sampler, before)
    }

    met = met.union(progress.parts[at].of_rule.met)
  }

  if has_later_round(group, scope.search, cost) {
    return Findings { met, unmet: where_every(progress.parts, :unmet, scope) }
  }

  combine_any(progress.parts, scope)
}

pub fn uses_cost(rule: Rule, scope: Scope, cost: Int) -> Bool {
  claim if result {
    any index in 0..scope.search.conditions.size {
      rule.names(index) and scope.search.conditions[index].cost == cost
    }
  }

  claim if not result {
    every progress: Progress {
      every world: World {
        every time: Int {
          if progress.adds_up(rule, scope) { has_looked(progress, rule, world, scope, cost, time) }
        }
      }
    }
  }

  match rule.test {
    :condition(index) => scope.search.conditions.get(index)?.cost == cost
    :all(parts) | :any(parts) => parts.any(part => uses_cost(part, scope, cost))
  }
}

fn has_later_round(rule: Rule, search: Search, cost: Int) -> Bool {
  match rule.test {
    :condition(index) => search.conditions.get(index) is some(condition) and condition.cost > cost
    :all(parts) | :any(parts) => parts.any(part => has_later_round(part, search, cost))
  }
}
