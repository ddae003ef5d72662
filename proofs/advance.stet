// Why the rounds leave nothing open but what's too close to call, though each skips most moments.
//
// A round leaves each wanted moment `has_looked` at its cost, and later rounds keep that. Once it's
// so for every cost, each part of the rule is either settled or doesn't matter.

part of advance

pub spec fn can_advance(
  rule: Rule,
  scope: Scope,
  cost: Int,
  progress: Progress,
  sampler: any Sampler,
) -> Bool {
  can_resume(progress, rule, scope, sampler) and can_serve(sampler, rule, scope, cost)
}

// The rule names this condition, which is measured in the round for this cost.
pub spec fn measures(rule: Rule, search: Search, cost: Int, index: Int) -> Bool {
  rule.names(index) and search.conditions.get(index)?.cost == cost
}

// Nothing that the rule measures at this cost has been judged more coarsely than it asks.
pub spec fn can_serve(sampler: any Sampler, rule: Rule, scope: Scope, cost: Int) -> Bool {
  every index: Int {
    if measures(rule, scope.search, cost, index) { sampler.finest(index) <= scope.resolution }
  }
}

// Since `earlier`, it has only served this rule at this cost.
pub spec fn has_served<S: Sampler>(
  sampler: S,
  earlier: S,
  rule: Rule,
  scope: Scope,
  cost: Int,
) -> Bool {
  sampler.follows(earlier, scope.search) and every index: Int {
    sampler.finest(index) <= earlier.finest(index)
      or (measures(rule, scope.search, cost, index) and sampler.finest(index) <= scope.resolution)
  }
}

pub spec fn all_cost(cost: Int, search: Search, samples: [Sample], from: Size) -> Bool {
  every at in from..samples.size { search.cost_of(samples[at]) == cost }
}

// Each part follows its earlier self, while the group's own findings are as they were.
spec fn parts_follow(
  progress: Progress,
  earlier: Progress,
  group: Rule,
  scope: Scope,
  samples: [Sample],
) -> Bool {
  identical(progress.of_test, earlier.of_test)
    and identical(progress.of_rule, earlier.of_rule)
    and progress.parts.size == earlier.parts.size == group.parts().size
    and every at in 0..progress.parts.size {
      follows(progress.parts[at], earlier.parts[at], group.parts()[at], scope, samples)
    }
}

// The conditions that have this cost were scanned wherever they can still matter to this moment.
pub spec fn has_looked(
  progress: Progress,
  rule: Rule,
  world: World,
  scope: Scope,
  cost: Int,
  time: Int,
) -> Bool {
  progress.of_rule.settle(time) or every moment in scope.start..scope.end {
    if can_matter(moment, time, progress.of_rule, rule, scope) {
      has_looked_at_test(progress, rule.test, rule.min_duration, world, scope, cost, moment)
    }
  }
}

// The two moments are near enough to be in one run, and nothing between them is ruled out.
spec fn can_matter(moment: Int, time: Int, found: Findings, rule: Rule, scope: Scope) -> Bool {
  (moment - time).abs() < max(rule.min_duration, 1)
    and every between in min(moment, time)..max(moment, time) + 1 {
      scope.has(between) and not found.unmet.has(between)
    }
}

spec fn has_looked_at_test(
  progress: Progress,
  test: Test,
  min_duration: Int,
  world: World,
  scope: Scope,
  cost: Int,
  time: Int,
) -> Bool {
  found = progress.of_test
  match test {
    :condition(index) => scope.search.conditions.get(index)?.cost != cost
      or found.settle(time)
      or world.is_too_close(scope.search, scope.resolution, index, time)
    :all(parts) => found.unmet.breaks_runs_through(time, min_duration)
      or have_looked(progress.parts, parts, world, scope, cost, time)
    :any(parts) =>
      found.met.has(time) or have_looked(progress.parts, parts, world, scope, cost, time)
  }
}

spec fn have_looked(
  found: [Progress],
  parts: [Rule],
  world: World,
  scope: Scope,
  cost: Int,
  time: Int,
) -> Bool {
  found.size == parts.size
    and every at in 0..parts.size { has_looked(found[at], parts[at], world, scope, cost, time) }
}

// What's possible only shrinks, so whatever can still matter was within reach when the round began.
proof fn has_looked_around(
  progress: Progress,
  earlier: Progress,
  wanted: Spans,
  possible: Spans,
  rule: Rule,
  scope: Scope,
  cost: Int,
  samples: [Sample],
) {
  spec distance = max(rule.min_duration - 1, 0)

  require progress.of_rule.extend(earlier.of_rule)
  require every time in scope.start..scope.end {
    possible.has(time) or earlier.of_rule.unmet.has(time)
  }

  require every world: World {
    every time: Int {
      every moment: Int {
        if rule.admits(world, scope.search, samples)
            and wanted.has(time)
            and not earlier.of_rule.met.has(time)
            and possible.links(time, moment, distance) {
          has_looked_at_test(progress, rule.test, rule.min_duration, world, scope, cost, moment)
        }
      }
    }
  }

  claim every world: World {
    every time: Int {
      if rule.admits(world, scope.search, samples) and wanted.has(time) {
        has_looked(progress, rule, world, scope, cost, time)
      }
    }
  }
}

pub proof fn all_stay_looked_at(progress: Progress, earlier: Progress, rule: Rule, scope: Scope) {
  require progress.extends(earlier)
  claim every world: World {
    every cost: Int {
      every time: Int {
        if has_looked(earlier, rule, world, scope, cost, time) {
          has_looked(progress, rule, world, scope, cost, time)
        }
      }
    }
  }
}

// What's met beyond doubt has been found to be met, and what's ruled out has been found unmet.
pub spec fn leaves_only_doubt(
  found: Findings,
  rule: Rule,
  world: World,
  scope: Scope,
  time: Int,
) -> Bool {
  (found.met.has(time) or not rule.is_met_if(false, world, scope, time))
    and (found.unmet.has(time) or rule.is_met_if(true, world, scope, time))
}

// The truth lies between the two guesses.
proof fn guesses_bound_truth(rule: Rule, world: World, scope: Scope, time: Int) {
  claim if rule.is_met_if(false, world, scope, time) { rule.is_met(world, time) }
  claim if rule.is_met(world, time) { rule.is_met_if(true, world, scope, time) }
}

pub proof fn rounds_settle_rule(
  progress: Progress,
  rule: Rule,
  world: World,
  scope: Scope,
  time: Int,
) {
  require scope.is_valid() and rule.is_valid(scope.search.conditions.size) and scope.has(time)
  require progress.adds_up(rule, scope) and progress.is_true(rule, world)
  require every condition in scope.search.conditions {
    has_looked(progress, rule, world, scope, condition.cost, time)
  }

  claim leaves_only_doubt(progress.of_rule, rule, world, scope, time)

  guesses_bound_truth(rule, world, scope, time)
  if progress.of_rule.settle(time) { return }

  prove every moment in scope.start..scope.end {
    if can_matter(moment, time, progress.of_rule, rule, scope) {
      leaves_test_in_doubt(progress.of_test, rule, world, scope, moment)
    }
  } by {
    if rule.test is :all(parts) | :any(parts) {
      prove every at in 0..parts.size {
        if every condition in scope.search.conditions {
          has_looked(progress.parts[at], parts[at], world, scope, condition.cost, moment)
        } {
          leaves_only_doubt(progress.parts[at].of_rule, parts[at], world, scope, moment)
        }
      } by {
        rounds_settle_rule(progress.parts[at], parts[at], world, scope, moment)
      }
    }

    parts_settle_test(progress, rule, world, scope, moment)
  }

  test_settles_rule(progress.of_test, progress.of_rule, rule, world, scope, time)
}

// Like `leaves_only_doubt`, except that a test needn't be settled in a run that's too short.
spec fn leaves_test_in_doubt(
  found: Findings,
  rule: Rule,
  world: World,
  scope: Scope,
  time: Int,
) -> Bool {
  found.unmet.breaks_runs_through(time, rule.min_duration)
    or (rule.test.passes_if(true, world, scope, time)
      and (found.met.has(time) or not rule.test.passes_if(false, world, scope, time)))
}

proof fn parts_settle_test(progress: Progress, rule: Rule, world: World, scope: Scope, time: Int) {
  require scope.is_valid() and rule.is_valid(scope.search.conditions.size) and scope.has(time)
  require progress.adds_up(rule, scope) and progress.is_true(rule, world)
  require every condition in scope.search.conditions {
    has_looked_at_test(progress, rule.test, rule.min_duration, world, scope, condition.cost, time)
  }

  require if rule.test is :all(parts) | :any(parts) {
    every at in 0..parts.size {
      if every condition in scope.search.conditions {
        has_looked(progress.parts[at], parts[at], world, scope, condition.cost, time)
      } {
        leaves_only_doubt(progress.parts[at].of_rule, parts[at], world, scope, time)
      }
    }
  }

  claim leaves_test_in_doubt(progress.of_test, rule, world, scope, time)

  guesses_bound_test(rule.test, world, scope, time)
}

proof fn guesses_bound_test(test: Test, world: World, scope: Scope, time: Int) {
  claim if test.passes_if(false, world, scope, time) { test.passes(world, time) }
  claim if test.passes(world, time) { test.passes_if(true, world, scope, time) }
}

proof fn test_settles_rule(
  of_test: Findings,
  of_rule: Findings,
  rule: Rule,
  world: World,
  scope: Scope,
  time: Int,
) {
  require scope.is_valid() and rule.min_duration >= 0 and scope.has(time)
  require is_applied(rule, of_test, of_rule) and is_true_of_test(of_test, rule.test, world)
  require every moment in scope.start..scope.end {
    if can_matter(moment, time, of_rule, rule, scope) {
      leaves_test_in_doubt(of_test, rule, world, scope, moment)
    }
  }

  claim leaves_only_doubt(of_rule, rule, world, scope, time)

  prove every moment in scope.start..scope.end {
    if of_test.unmet.has(moment) { not rule.test.passes_if(false, world, scope, moment) }
  } by {
    guesses_bound_test(rule.test, world, scope, moment)
  }

  length = max(rule.min_duration, 1)

  // Every moment of an unbroken run can matter, so each was looked at.
  prove every start in time - length + 1..time + 1 {
    every moment in start..start + length {
      if scope.has(moment) and not of_test.unmet.has_any(start, length) {
        can_matter(moment, time, of_rule, rule, scope)
      }
    }
  }

  // Nothing is skipped in a run that passes beyond doubt, since no failing moment can break it.
  prove every start in time - length + 1..time + 1 {
    if every moment in start..start + length { rule.test.passes_if(false, world, scope, moment) } {
      not of_test.unmet.has_any(start, length) and of_test.met.has_all(start, length)
    }
  }

  // And a run that's ruled out has a moment that's been found to fail.
  prove every start in time - length + 1..time + 1 {
    of_test.unmet.has_any(start, length)
      or every moment in start..start + length { rule.test.passes_if(true, world, scope, moment) }
  }
}
