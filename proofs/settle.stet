// Why a rule is settled once it has had a round for each of its costs.

part of settle

// This request's progress is true, and it has looked at the cost of each of its turns among these.
spec fn has_had(
  turns: [Turn],
  request: Size,
  progress: Progress,
  rule: Rule,
  scope: Scope,
  samples: [Sample],
) -> Bool {
  progress.adds_up(rule, scope) and every world: World {
    if rule.admits(world, scope.search, samples) {
      progress.is_true(rule, world) and every turn in turns {
        every time in scope.start..scope.end {
          turn.task != :advance(request)
            or has_looked(progress, rule, world, scope, turn.cost, time)
        }
      }
    }
  }
}

// What's met is made of whole runs, and the search's edges cut none of them.
proof fn meets_whole_runs(progress: Progress, rule: Rule, scope: Scope) {
  require progress.adds_up(rule, scope)
  claim scope.contains(progress.of_rule.met)
  claim every time: Int {
    if progress.of_rule.met.has(time) {
      progress.of_rule.met.has_run_through(time, rule.min_duration)
    }
  }

  if rule.test is :any(parts) {
    prove every at in 0..parts.size { scope.contains(progress.parts[at].of_rule.met) } by {
      meets_whole_runs(progress.parts[at], parts[at], scope)
    }
  }
}

proof fn turns_settle_rule(
  turns: [Turn],
  request: Size,
  progress: Progress,
  rule: Rule,
  scope: Scope,
  samples: [Sample],
) {
  require scope.is_valid() and rule.is_valid(scope.search.conditions.size)
  require has_turns(turns, request, rule, scope.search)
  require has_had(turns, request, progress, rule, scope, samples)
  claim is_settled(progress.of_rule, rule, scope, samples)

  meets_whole_runs(progress, rule, scope)
  prove every world: World {
    every time in scope.start..scope.end {
      if rule.admits(world, scope.search, samples) {
        leaves_only_doubt(progress.of_rule, rule, world, scope, time)
      }
    }
  } by {
    prove every condition in scope.search.conditions {
      has_looked(progress, rule, world, scope, condition.cost, time)
    } by {
      cases uses_cost(rule, scope, condition.cost)
    }

    rounds_settle_rule(progress, rule, world, scope, time)
  }
}
