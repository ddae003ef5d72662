// When progress follows from what had been found earlier, and when it can be recalled.

part of progress

// `progress` adds to `earlier`, and what it adds is true in any world that fits the samples.
pub spec fn follows(
  progress: Progress,
  earlier: Progress,
  rule: Rule,
  scope: Scope,
  samples: [Sample],
) -> Bool {
  progress.adds_up(rule, scope) and progress.extends(earlier) and every world: World {
    if rule.admits(world, scope.search, samples) and earlier.is_true(rule, world) {
      progress.is_true(rule, world)
    }
  }
}

pub proof fn extends_itself(progress: Progress) {
  about progress.extends(progress)
  claim progress.extends(progress)

  prove every part in progress.parts { part.extends(part) } by { extends_itself(part) }
}

pub proof fn follows_from_parts(
  progress: Progress,
  earlier: Progress,
  rule: Rule,
  scope: Scope,
  samples: [Sample],
) {
  require earlier.adds_up(rule, scope) and is_applied(rule, progress.of_test, progress.of_rule)
  require every world: World {
    if is_true_of_test(progress.of_test, rule.test, world) {
      is_true_of_rule(progress.of_rule, rule, world)
    }
  }

  require match rule.test {
    :condition(_) => identical(progress.parts, earlier.parts)
      and scope.contains(progress.of_test.met)
      and progress.of_test.extend(earlier.of_test)
      and every world: World {
        if rule.admits(world, scope.search, samples)
            and is_true_of_test(earlier.of_test, rule.test, world) {
          is_true_of_test(progress.of_test, rule.test, world)
        }
      }
    :all(parts) | :any(parts) => is_combined(progress.of_test, rule.test, progress.parts, scope)
      and progress.parts.size == parts.size
      and every at in 0..parts.size {
        follows(progress.parts[at], earlier.parts[at], parts[at], scope, samples)
      }
  }

  claim follows(progress, earlier, rule, scope, samples)

  prove progress.parts.size == earlier.parts.size
    and every at in 0..progress.parts.size { progress.parts[at].extends(earlier.parts[at]) }

  prove progress.of_test.extend(earlier.of_test)
  prove progress.of_rule.extend(earlier.of_rule)
  prove every world: World {
    if rule.admits(world, scope.search, samples) and earlier.is_true(rule, world) {
      is_true_of_test(progress.of_test, rule.test, world)
    }
  } by {
    if rule.test is :all(parts) | :any(parts) {
      prove every at in 0..parts.size {
        is_true_of_rule(progress.parts[at].of_rule, parts[at], world)
      }
    }
  }
}

// The sampler backs all that was found for each use of a condition.
pub spec fn is_known(progress: Progress, rule: Rule, scope: Scope, sampler: any Sampler) -> Bool {
  claim if is_blank(progress, rule) { result }

  match rule.test {
    :condition(index) => sampler.knows(scope, index, progress.of_test)
    :all(parts) | :any(parts) => progress.parts.size == parts.size
      and every at in 0..parts.size { is_known(progress.parts[at], parts[at], scope, sampler) }
  }
}

// Nothing has been found for any use of a condition.
pub spec fn is_blank(progress: Progress, rule: Rule) -> Bool {
  match rule.test {
    :condition(_) => every time: Int { not progress.of_test.settle(time) }
    :all(parts) | :any(parts) => progress.parts.size == parts.size
      and every at in 0..parts.size { is_blank(progress.parts[at], parts[at]) }
  }
}

pub proof fn stays_known<S: Sampler>(
  progress: Progress,
  rule: Rule,
  scope: Scope,
  sampler: S,
  earlier: S,
) {
  require sampler.remembers(earlier)
  claim if is_known(progress, rule, scope, earlier) { is_known(progress, rule, scope, sampler) }
}

// This sampler can carry on from this progress.
pub spec fn can_resume(progress: Progress, rule: Rule, scope: Scope, sampler: any Sampler) -> Bool {
  scope.is_valid()
    and rule.is_valid(scope.search.conditions.size)
    and sampler.is_valid(scope.search)
    and progress.adds_up(rule, scope)
    and is_known(progress, rule, scope, sampler)
}
