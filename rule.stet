// Combines conditions with "and", "or" and minimum durations, and settles the cheap ones first.

part proofs/rule

must only panic explicitly

import ./scan { Findings, scan }
import ./search { Problem, Sample, Search, World }
import ./spans { Spans }

// A moment meets a rule if the test passes then, and for long enough around it.
pub data Rule {
  test: Test,
  // For how many microseconds in a row the test has to pass. Zero means that any time will do.
  min_duration: Int = 0,
}

pub type Test =
  // The condition with this index holds.
  | condition(Int)
  // All of these rules are met, as they always are if there are none.
  | all(List<Rule>)
  // At least one of these rules is met.
  | any(List<Rule>)

// What a rule means: the moment is in some unbroken run of passes that's long enough.
pub spec fn Rule.is_met(self, world: World, time: Int) -> Bool {
  length = max(@min_duration, 1)
  any start in time - length + 1..time + 1 {
    every moment in start..start + length { @test.passes(world, moment) }
  }
}

pub spec fn Test.passes(self, world: World, time: Int) -> Bool {
  match self {
    :condition(index) => world.margin(index, time) >= 0.0
    :all(parts) => every part in parts { part.is_met(world, time) }
    :any(parts) => any part in parts { part.is_met(world, time) }
  }
}

pub spec fn Rule.is_valid(self, condition_count: Int) -> Bool {
  @min_duration >= 0 and match @test {
    :condition(index) => 0 <= index < condition_count
    :all(parts) | :any(parts) => every part in parts { part.is_valid(condition_count) }
  }
}

pub fn Rule.check(self, condition_count: Size) fails Problem {
  claim if succeeds { @is_valid(condition_count) }

  check_tree(self, condition_count) catch TooDeep(_) { fail :rule_too_deep }
}

fn check_tree(rule: Rule, condition_count: Size) fails Problem | TooDeep {
  max_depth 100  // Rules are settled by recursion, on the caller's stack.
  claim if succeeds { rule.is_valid(condition_count) }

  if rule.min_duration < 0 { fail Problem.bad_duration(rule.min_duration) }

  match rule.test {
    :condition(index) => if not 0 <= index < condition_count {
      fail Problem.no_such_condition(index)
    }
    :all(parts) | :any(parts) => for part in parts { check_tree(part, condition_count) }
  }
}

// Settles the wanted moments, apart from those that are too close to call. What it finds is true
// whatever is wanted, so narrowing that down is only ever a matter of speed and of what's left
// open.
pub fn Rule.settle(
  self,
  search: Search,
  wanted: Spans,
  edit samples: List<Sample>,
  measure: fn(Int, Int) -> F64,
) -> Findings fails Problem {
  proved require search.is_valid() and @is_valid(search.conditions.size)
  proved require search.includes(samples)
  claim if succeeds { search.includes(samples) }
  claim if succeeds {
    every world: World {
      if world.fits(search, samples) {
        world.gave(old samples) and every time: Int { result.agrees(time, @is_met(world, time)) }
      }
    }
  }

  // Whether a moment is in a long enough run depends on the time around it.
  around = wanted.widened(@min_duration).intersection(Spans.of(search.period()))
  found = match @test {
    :condition(index) => scan(search, index, around, edit samples, measure)
    :all(parts) => settle_all(parts, @min_duration, search, around, edit samples, measure)
    :any(parts) => settle_any(parts, search, around, edit samples, measure)
  }

  apply_duration(self, found)
}

// Turns findings about a rule's test into findings about the rule. A run is only ruled out if the
// test is known to fail on both sides of it, so one that the search cuts short is left open.
fn apply_duration(rule: Rule, found: Findings) -> Findings {
  claim every world: World {
    if is_true_of(found, world, rule.test) {
      every time: Int { result.agrees(time, rule.is_met(world, time)) }
    }
  }

  met = found.met.lasting(rule.min_duration)
  unmet = found.unmet.bridged(rule.min_duration)

  prove every world: World {
    every time: Int {
      if is_true_of(found, world, rule.test) and unmet.has(time) { not rule.is_met(world, time) }
    }
  } by {
    short_run_is_unmet(rule, found, world, time)
  }

  Findings { met, unmet }
}

spec fn is_true_of(found: Findings, world: World, test: Test) -> Bool {
  every time: Int { found.agrees(time, test.passes(world, time)) }
}

// Each part is only asked about the moments that no cheaper part has ruled out, and not about runs
// that they've already left shorter than `min_duration`, which the caller will rule out.
fn settle_all(
  parts: [Rule],
  min_duration: Int,
  search: Search,
  wanted: Spans,
  edit samples: List<Sample>,
  measure: fn(Int, Int) -> F64,
) -> Findings fails Problem {
  proved require search.is_valid() and every part in parts { part.is_valid(search.conditions.size) }
  proved require search.includes(samples)
  claim if succeeds { search.includes(samples) }
  claim if succeeds {
    every world: World {
      if world.fits(search, samples) {
        world.gave(old samples)
          and every time: Int { result.agrees(time, all_are_met(parts, world, time)) }
      }
    }
  }

  var met = Spans.of(search.period()), unmet = Spans()
  ordered = cheapest_first(parts, search)
  for at, part in ordered {
    invariant every world: World {
      if world.fits(search, samples) {
        world.gave(old samples) and every time: Int {
          Findings { met, unmet }.agrees(time, all_are_met(ordered[..at], world, time))
        }
      }
    }

    open = wanted.without(unmet.bridged(min_duration))
    found = part.settle(search, open, edit samples, measure)
    (met, unmet) = (met.intersection(found.met), unmet.union(found.unmet))
  }

  Findings { met, unmet }
}

// Each part is only asked about the moments that no cheaper part has met.
fn settle_any(
  parts: [Rule],
  search: Search,
  wanted: Spans,
  edit samples: List<Sample>,
  measure: fn(Int, Int) -> F64,
) -> Findings fails Problem {
  proved require search.is_valid() and every part in parts { part.is_valid(search.conditions.size) }
  proved require search.includes(samples)
  claim if succeeds { search.includes(samples) }
  claim if succeeds {
    every world: World {
      if world.fits(search, samples) {
        world.gave(old samples)
          and every time: Int { result.agrees(time, any_is_met(parts, world, time)) }
      }
    }
  }

  var met = Spans(), unmet = Spans.of(search.period())
  ordered = cheapest_first(parts, search)
  for at, part in ordered {
    invariant every world: World {
      if world.fits(search, samples) {
        world.gave(old samples) and every time: Int {
          Findings { met, unmet }.agrees(time, any_is_met(ordered[..at], world, time))
        }
      }
    }

    found = part.settle(search, wanted.without(met), edit samples, measure)
    (met, unmet) = (met.union(found.met), unmet.intersection(found.unmet))
  }

  Findings { met, unmet }
}

spec fn all_are_met(parts: [Rule], world: World, time: Int) -> Bool {
  every part in parts { part.is_met(world, time) }
}

spec fn any_is_met(parts: [Rule], world: World, time: Int) -> Bool {
  any part in parts { part.is_met(world, time) }
}

// Parts that cost the same stay in the caller's order.
fn cheapest_first(parts: [Rule], search: Search) -> List<Rule> {
  claim is_permutation(result, parts)

  parts.sorted_by(part => part.cost(search))
}

// The cost of its costliest condition. A rule that has no conditions is free.
fn Rule.cost(self, search: Search) -> Int {
  match @test {
    :condition(index) => (search.conditions.get(index) else panic("the rule was checked")).cost
    :all(parts) | :any(parts) => parts.map(part => part.cost(search)).max() else 0
  }
}
