// Why a rule is settled once it has had a round for each of its costs.

part of settle

// It adds up, and is true if the limits are.
spec fn is_sound(progress: Progress, rule: Rule, scope: Scope, samples: [Sample]) -> Bool {
  progress.adds_up(rule, scope) and every world: World {
    if rule.admits(world, scope.search, samples) { progress.is_true(rule, world) }
  }
}

spec fn has_had_round(
  cost: Int,
  progress: Progress,
  rule: Rule,
  scope: Scope,
  samples: [Sample],
) -> Bool {
  every world: World {
    every time in scope.start..scope.end {
      if rule.admits(world, scope.search, samples) {
        has_looked(progress, rule, world, scope, cost, time)
      }
    }
  }
}

// This request's progress is sound, and it has had the round of each of its turns among these.
spec fn has_had(
  turns: [Turn],
  request: Size,
  progress: Progress,
  rule: Rule,
  scope: Scope,
  samples: [Sample],
) -> Bool {
  is_sound(progress, rule, scope, samples) and every turn in turns {
    if turn.is_for(request) { has_had_round(turn.cost, progress, rule, scope, samples) }
  }
}

// What's met is made of whole runs, and the search's edges cut none of them.
proof fn meets_whole_runs(progress: Progress, rule: Rule, scope: Scope) {
  require progress.adds_up(rule, scope)
  claim scope.contains(progress.of_rule.met)
  claim every time: Int {
    if progress.of_rule.met.has(time) {
      progress.of_rule.met.has_run_through(time, rule.min_duration)
    }
  }

  if rule.test is :any(parts) {
    prove every at in 0..parts.size { scope.contains(progress.parts[at].of_rule.met) } by {
      meets_whole_runs(progress.parts[at], parts[at], scope)
    }
  }
}

proof fn is_settled_at_last(progress: Progress, rule: Rule, scope: Scope, samples: [Sample]) {
  require scope.is_valid() and rule.is_valid(scope.search.conditions.size)
  require is_sound(progress, rule, scope, samples)
  require every index, condition in scope.search.conditions {
    if rule.names(index) {
      has_had_round(condition.cost, progress, rule, scope, samples)
    }
  }

  claim is_settled(progress.of_rule, rule, scope, samples)

  meets_whole_runs(progress, rule, scope)
  prove every world: World {
    every time in scope.start..scope.end {
      if rule.admits(world, scope.search, samples) {
        leaves_only_doubt(progress.of_rule, rule, world, scope, time)
      }
    }
  } by {
    prove every condition in scope.search.conditions {
      has_looked(progress, rule, world, scope, condition.cost, time)
    } by {
      cases uses_cost(rule, scope, condition.cost)
    }

    rounds_settle_rule(progress, rule, world, scope, time)
  }
}
