// What has been found about a rule so far, and how that follows from its parts.

part proofs/progress

must only panic explicitly

import ./rule { Rule, Test }
import ./scan { Findings }
import ./search { Search, World }
import ./spans { Spans }

pub data Progress {
  // Where the rule's test is known to pass or fail, for however short a time.
  of_test: Findings,
  // The same, once its minimum duration has been applied.
  of_rule: Findings,
  // One for each of the rule's parts.
  parts: List<Progress>,
}

// All that it says of the rule, and of each part at any depth, is so in this world.
pub spec fn Progress.is_true(self, rule: Rule, world: World) -> Bool {
  is_true_of_test(@of_test, rule.test, world)
    and is_true_of_rule(@of_rule, rule, world)
    and match rule.test {
      :condition(_) => true
      :all(parts) | :any(parts) => @parts.size == parts.size
        and every at in 0..parts.size { @parts[at].is_true(parts[at], world) }
    }
}

pub spec fn is_true_of_test(found: Findings, test: Test, world: World) -> Bool {
  every time: Int { found.agrees(time, test.passes(world, time)) }
}

pub spec fn is_true_of_rule(found: Findings, rule: Rule, world: World) -> Bool {
  every time: Int { found.agrees(time, rule.is_met(world, time)) }
}

pub spec fn Progress.is_shaped_like(self, rule: Rule) -> Bool {
  match rule.test {
    :condition(_) => true
    :all(parts) | :any(parts) => @parts.size == parts.size
      and every at in 0..parts.size { @parts[at].is_shaped_like(parts[at]) }
  }
}

// What's known before anything is measured, which is only what empty groups decide.
pub fn Progress.new(rule: Rule, search: Search) -> Progress {
  proved require search.is_valid()
  claim result.is_shaped_like(rule)
  claim every world: World { result.is_true(rule, world) }

  var parts = List<Progress>()
  for part in rule.parts() { parts.push(Progress(part, search)) }

  of_test = match rule.test {
    :condition(_) => Findings { met: Spans(), unmet: Spans() }
    :all(_) => combine_all(parts, search)
    :any(_) => combine_any(parts, search)
  }

  Progress { of_rule: apply_duration(rule, of_test), of_test, parts }
}

// A run is only ruled out if the test is known to fail on both sides of it, so one that the search
// cuts short is left open.
pub fn apply_duration(rule: Rule, found: Findings) -> Findings {
  claim every world: World {
    if is_true_of_test(found, rule.test, world) { is_true_of_rule(result, rule, world) }
  }

  met = found.met.lasting(rule.min_duration)
  unmet = found.unmet.bridged(rule.min_duration)

  prove every world: World {
    every time: Int {
      if is_true_of_test(found, rule.test, world) and unmet.has(time) {
        not rule.is_met(world, time)
      }
    }
  } by {
    short_run_is_unmet(rule, found, world, time)
  }

  Findings { met, unmet }
}

// A tie names the cheaper condition, or else the earlier part, since that was measured first.
pub fn combine_all(parts: [Progress], search: Search) -> Findings {
  proved require search.is_valid()
  claim every time: Int {
    result.met.has(time)
        == (search.has(time) and every part in parts { part.of_rule.met.has(time) })
      and result.unmet.has(time) == any part in parts { part.of_rule.unmet.has(time) }
  }

  var met = Spans.of(search.period()), unmet = Spans()
  for part in parts {
    met = met.intersection(part.of_rule.met, search.conditions)
    unmet = unmet.union(part.of_rule.unmet, search.conditions)
  }

  Findings { met, unmet }
}

pub fn combine_any(parts: [Progress], search: Search) -> Findings {
  proved require search.is_valid()
  claim every time: Int {
    result.unmet.has(time)
        == (search.has(time) and every part in parts { part.of_rule.unmet.has(time) })
      and result.met.has(time) == any part in parts { part.of_rule.met.has(time) }
  }

  var met = Spans(), unmet = Spans.of(search.period())
  for part in parts {
    met = met.union(part.of_rule.met, search.conditions)
    unmet = unmet.intersection(part.of_rule.unmet, search.conditions)
  }

  Findings { met, unmet }
}
