// Combines conditions with "and", "or" and minimum durations.

must only panic explicitly

import ./search { Problem, Sample, Scope, Search, World }

// A moment meets a rule if the test passes then, and for long enough around it.
pub data Rule {
  test: Test,
  // For how many microseconds in a row the test has to pass. Zero means that any time will do.
  min_duration: Int = 0,
}

pub type Test =
  // The condition with this index holds.
  | condition(Int)
  // All of these rules are met, as they always are if there are none.
  | all(List<Rule>)
  // At least one of these rules is met.
  | any(List<Rule>)

// What a rule means: the moment is in some unbroken run of passes that's long enough.
pub spec fn Rule.is_met(self, world: World, time: Int) -> Bool {
  length = max(@min_duration, 1)
  any start in time - length + 1..time + 1 {
    every moment in start..start + length { @test.passes(world, moment) }
  }
}

pub spec fn Test.passes(self, world: World, time: Int) -> Bool {
  match self {
    :condition(index) => world.margin(index, time) >= 0.0
    :all(parts) => every part in parts { part.is_met(world, time) }
    :any(parts) => any part in parts { part.is_met(world, time) }
  }
}

// The same, if each condition is taken to be `guess` where it's too close to call, and so is every
// test outside the scope. A rule that's met on the worse guess is met beyond doubt, and one that
// isn't met on the better guess is ruled out.
pub spec fn Rule.is_met_if(self, guess: Bool, world: World, scope: Scope, time: Int) -> Bool {
  length = max(@min_duration, 1)
  any start in time - length + 1..time + 1 {
    every moment in start..start + length { @test.passes_if(guess, world, scope, moment) }
  }
}

pub spec fn Test.passes_if(self, guess: Bool, world: World, scope: Scope, time: Int) -> Bool {
  if not scope.has(time) { return guess }

  match self {
    :condition(index) => if world.is_too_close(scope.search, scope.resolution, index, time) {
      guess
    } else {
      world.margin(index, time) >= 0.0
    }
    :all(parts) => every part in parts { part.is_met_if(guess, world, scope, time) }
    :any(parts) => any part in parts { part.is_met_if(guess, world, scope, time) }
  }
}

pub spec fn Rule.names(self, condition: Int) -> Bool {
  match @test {
    :condition(index) => index == condition
    :all(parts) | :any(parts) => any part in parts { part.names(condition) }
  }
}

// This world gave the samples, and obeys the limits that the rule names. It may break any others.
pub spec fn Rule.admits(self, world: World, search: Search, samples: [Sample]) -> Bool {
  world.gave(samples) and every index: Int {
    if @names(index) { world.obeys_limit(search, index) }
  }
}

pub spec fn Rule.is_valid(self, condition_count: Int) -> Bool {
  @min_duration >= 0 and match @test {
    :condition(index) => 0 <= index < condition_count
    :all(parts) | :any(parts) => every part in parts { part.is_valid(condition_count) }
  }
}

// It's at most this many levels deep.
pub spec fn Rule.fits_in(self, levels: Int) -> Bool {
  levels > 0 and match @test {
    :condition(_) => true
    :all(parts) | :any(parts) => every part in parts { part.fits_in(levels - 1) }
  }
}

pub fn Rule.validate(self, condition_count: Size) fails Problem {
  claim succeeds == (@is_valid(condition_count) and @fits_in(100))

  // Rules are settled by recursion, on the caller's stack.
  validate_tree(self, condition_count, levels: 100)
}

fn validate_tree(rule: Rule, condition_count: Size, levels: Size) fails Problem {
  claim succeeds == (rule.is_valid(condition_count) and rule.fits_in(levels))

  if levels == 0 { fail :rule_too_deep }
  if rule.min_duration < 0 { fail :bad_duration(rule.min_duration) }

  match rule.test {
    :condition(index) => if not 0 <= index < condition_count { fail :no_such_condition(index) }
    :all(parts) | :any(parts) => for part in parts {
      validate_tree(part, condition_count, levels - 1)
    }
  }
}

// A condition has no parts.
pub fn Rule.parts(self) -> [Rule] {
  match @test {
    :condition(_) => []
    :all(parts) | :any(parts) => parts
  }
}

// The index of the condition at each use of one, at any depth.
pub fn Rule.conditions(self) -> List<Int> {
  claim every index: Int { result.has(index) == @names(index) }

  match @test {
    :condition(index) => [index]
    :all(parts) | :any(parts) => parts.flat_map(part => part.conditions())
  }
}

// The costs of the conditions that it names, each once, cheapest first.
pub fn Rule.costs(self, search: Search) -> List<Int> {
  proved require @is_valid(search.conditions.size)
  claim every later in 0..result.size {
    every earlier in 0..later { result[earlier] <= result[later] }
  }

  claim every index, condition in search.conditions {
    if @names(index) { result.has(condition.cost) }
  }

  proof names_only_real_conditions(self, search.conditions.size)
  var costs = @conditions().map(index => search.conditions[index].cost).sorted()
  costs.dedup()
  costs
}

pub proof fn names_only_real_conditions(rule: Rule, condition_count: Int) {
  require rule.is_valid(condition_count)
  claim every index: Int {
    if rule.names(index) { 0 <= index < condition_count }
  }

  prove every part in rule.parts() {
    every index: Int {
      if part.names(index) { 0 <= index < condition_count }
    }
  } by {
    names_only_real_conditions(part, condition_count)
  }
}
