// What has been found about a rule so far, and how that follows from its parts.

part proofs/progress

must only panic explicitly

import ./rule { Rule, Test }
import ./sampler { Sampler }
import ./scan { Findings, Verdict }
import ./search { Sample, Scope, World }
import ./spans { Spans }

pub data Progress {
  // Where the rule's test is known to pass or fail, for however short a time.
  of_test: Findings,
  // The same, once its minimum duration has been applied.
  of_rule: Findings,
  // One for each of the rule's parts.
  parts: List<Progress>,
}

// All that it says of the rule, and of each part at any depth, is so in this world.
pub spec fn Progress.is_true(self, rule: Rule, world: World) -> Bool {
  is_true_of_test(@of_test, rule.test, world)
    and is_true_of_rule(@of_rule, rule, world)
    and match rule.test {
      :condition(_) => true
      :all(parts) | :any(parts) => @parts.size == parts.size
        and every at in 0..parts.size { @parts[at].is_true(parts[at], world) }
    }
}

pub spec fn is_true_of_test(found: Findings, test: Test, world: World) -> Bool {
  every time: Int { found.agrees(time, test.passes(world, time)) }
}

pub spec fn is_true_of_rule(found: Findings, rule: Rule, world: World) -> Bool {
  every time: Int { found.agrees(time, rule.is_met(world, time)) }
}

// At every depth, it has a part for each of the rule's.
pub spec fn Progress.fits(self, rule: Rule) -> Bool {
  @parts.size == rule.parts().size
    and every at in 0..@parts.size { @parts[at].fits(rule.parts()[at]) }
}

// At every depth, the findings are all that follows from those of the parts.
pub spec fn Progress.adds_up(self, rule: Rule, scope: Scope) -> Bool {
  claim if result { @fits(rule) }

  is_applied(rule, @of_test, @of_rule)
    and is_combined(@of_test, rule.test, @parts, scope)
    and match rule.test {
      :condition(_) => @parts.is_empty()
      :all(parts) | :any(parts) => @parts.size == parts.size
        and every at in 0..parts.size { @parts[at].adds_up(parts[at], scope) }
    }
}

pub spec fn is_applied(rule: Rule, of_test: Findings, of_rule: Findings) -> Bool {
  every time: Int {
    of_rule.met.has(time) == of_test.met.has_run_through(time, rule.min_duration)
      and of_rule.unmet.has(time) == of_test.unmet.breaks_runs_through(time, rule.min_duration)
  }
}

pub spec fn is_combined(found: Findings, test: Test, parts: [Progress], scope: Scope) -> Bool {
  match test {
    :condition(_) => scope.contains(found.met)
    :all(_) => is_all_of(found, parts, scope)
    :any(_) => is_any_of(found, parts, scope)
  }
}

pub spec fn is_all_of(found: Findings, parts: [Progress], scope: Scope) -> Bool {
  every time: Int {
    found.met.has(time) == (scope.has(time) and every part in parts { part.of_rule.met.has(time) })
      and found.unmet.has(time) == any part in parts { part.of_rule.unmet.has(time) }
  }
}

pub spec fn is_any_of(found: Findings, parts: [Progress], scope: Scope) -> Bool {
  every time: Int {
    found.unmet.has(time)
        == (scope.has(time) and every part in parts { part.of_rule.unmet.has(time) })
      and found.met.has(time) == any part in parts { part.of_rule.met.has(time) }
  }
}

// At every depth, it has all that `earlier` had found.
pub spec fn Progress.extends(self, earlier: Progress) -> Bool {
  @of_test.extend(earlier.of_test)
    and @of_rule.extend(earlier.of_rule)
    and @parts.size == earlier.parts.size
    and every at in 0..@parts.size { @parts[at].extends(earlier.parts[at]) }
}

// What's known before anything is measured, which is only what empty groups decide.
pub fn Progress.new(rule: Rule, scope: Scope) -> Progress {
  proved require scope.is_valid()
  claim result.adds_up(rule, scope)
  claim every world: World { result.is_true(rule, world) }
  claim is_blank(result, rule)

  if rule.test is :condition(_) {
    return Progress.of_condition(rule, Findings { met: Spans(), unmet: Spans() })
  }

  var parts = List<Progress>()
  for part in rule.parts() { parts.push(Progress(part, scope)) }
  Progress.of_group(rule, parts, scope)
}

pub fn Progress.of_condition(rule: Rule, take found: Findings) -> Progress {
  Progress { of_rule: apply_duration(rule, found), of_test: found, parts: [] }
}

pub fn Progress.of_group(group: Rule, take parts: List<Progress>, scope: Scope) -> Progress {
  proved require scope.is_valid() and group.test is not :condition(_)
  claim every world: World {
    if (old parts).size == group.parts().size
        and every at, part in old parts { part.is_true(group.parts()[at], world) } {
      result.is_true(group, world)
    }
  }

  found = if group.test is :all(_) { combine_all(parts, scope) } else { combine_any(parts, scope) }
  Progress { of_rule: apply_duration(group, found), of_test: found, parts }
}

// A run is only ruled out if the test is known to fail on both sides of it, so one that the scope
// cuts short is left open.
pub fn apply_duration(rule: Rule, found: Findings) -> Findings {
  claim is_applied(rule, found, result)
  claim every world: World {
    if is_true_of_test(found, rule.test, world) { is_true_of_rule(result, rule, world) }
  }

  Findings {
    met: found.met.lasting(rule.min_duration),
    unmet: found.unmet.bridged(rule.min_duration),
  }
}

pub fn combine_all(parts: [Progress], scope: Scope) -> Findings {
  proved require scope.is_valid()
  claim is_all_of(result, parts, scope)

  Findings { met: where_every(parts, :met, scope), unmet: where_any(parts, :unmet, scope) }
}

pub fn combine_any(parts: [Progress], scope: Scope) -> Findings {
  proved require scope.is_valid()
  claim is_any_of(result, parts, scope)

  Findings { met: where_any(parts, :met, scope), unmet: where_every(parts, :unmet, scope) }
}

// The moments of the scope at which every part has this verdict. A tie names the cheaper
// condition, or else the earlier part, since that was measured first.
//
// The parts are combined by halves. Adding one at a time would copy the spans of all the earlier
// parts for each, and a group can have as many rounds as it has parts.
pub fn where_every(parts: [Progress], verdict: Verdict, scope: Scope) -> Spans {
  proved require scope.is_valid()
  claim every time: Int {
    result.has(time)
      == (scope.has(time) and every part in parts { part.of_rule.with_verdict(verdict).has(time) })
  }

  if parts.is_empty() { return Spans.of(scope.period()) }

  // A shortcut.
  if parts.any(part => part.of_rule.with_verdict(verdict).list.is_empty()) { return Spans() }
  if parts is [part] {
    return Spans.of(scope.period()).intersection(part.of_rule.with_verdict(verdict))
  }

  half = parts.size / 2
  where_every(parts[..half], verdict, scope)
    .intersection(where_every(parts[half..], verdict, scope), scope.search.conditions)
}

// The same, where any part has it.
fn where_any(parts: [Progress], verdict: Verdict, scope: Scope) -> Spans {
  claim every time: Int {
    result.has(time) == any part in parts { part.of_rule.with_verdict(verdict).has(time) }
  }

  if parts.is_empty() { return Spans() }
  if parts is [part] { return part.of_rule.with_verdict(verdict) }

  half = parts.size / 2
  where_any(parts[..half], verdict, scope)
    .union(where_any(parts[half..], verdict, scope), scope.search.conditions)
}
