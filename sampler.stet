// Measures a condition for each use of it in a rule, and keeps the samples.

must only panic explicitly

import ./knowledge { Knowledge }
import ./scan { Findings, Verdict, scan }
import ./search {
  Problem, Sample, Scope, Search, World, adds_samples_of, are_distinct, ask, starts_with,
}
import ./spans { Spans }
import ./spot_check { spot_check, spread_pairs, times_in }
import ./timeline { Timeline }

pub type Sampler {
  // Every answer that the models have given, in order.
  pub readonly samples: List<Sample>,
  // What's known of each condition, if its uses share their samples.
  shared: List<Knowledge>?,
}

pub fn Sampler.is_sharing(self) -> Bool { @shared is not none }

// No use of this condition may be finer than this, since it would share an earlier use's doubts.
pub spec fn Sampler.finest(self, condition: Int) -> Int {
  if @shared is some(shared) and 0 <= condition < shared.size {
    shared[condition].resolution
  } else {
    0
  }
}

// It can recall this verdict on a shared condition.
pub spec fn Sampler.says(self, condition: Int, verdict: Verdict, time: Int) -> Bool {
  @shared is some(shared) and 0 <= condition < shared.size and shared[condition].says(verdict, time)
}

// It has forgotten nothing since `earlier`.
pub spec fn Sampler.remembers(self, earlier: Sampler) -> Bool {
  every condition: Int {
    every verdict: Verdict {
      every time: Int {
        if earlier.says(condition, verdict, time) { @says(condition, verdict, time) }
      }
    }
  }
}

// If it's sharing, it can recall all of these findings for a use that has this scope.
pub spec fn Sampler.knows(self, scope: Scope, condition: Int, found: Findings) -> Bool {
  every verdict: Verdict {
    every time: Int {
      if @is_sharing() and found.say(verdict, time) {
        scope.has(time) and @says(condition, verdict, time)
      }
    }
  }
}

pub spec fn Sampler.is_valid(self, search: Search) -> Bool {
  opaque

  claim if result {
    search.includes(@samples) and if @is_sharing() { are_distinct(@samples) }
  }

  search.includes(@samples)
    and if @shared is some(shared) {
      are_distinct(@samples)
        and shared.size == search.conditions.size
        and every index, each in shared {
          each.condition == index and each.is_valid(search, @samples)
        }
    }
}

// It's `earlier` with perhaps some more samples, and is still valid.
pub spec fn Sampler.follows(self, earlier: Sampler, search: Search) -> Bool {
  starts_with(@samples, earlier.samples)
    and @is_valid(search)
    and @is_sharing() == earlier.is_sharing()
    and @remembers(earlier)
}

// Each use of a condition is scanned and checked by itself.
pub fn Sampler.new() -> Sampler {
  claim result.samples.is_empty() and every search: Search { result.is_valid(search) }
  claim every index: Int { result.finest(index) == 0 }

  Sampler { samples: [], shared: none }
}

pub fn Sampler.sharing(search: Search) -> Sampler {
  claim result.samples.is_empty() and result.is_valid(search) and result.is_sharing()
  claim every index: Int { result.finest(index) == 0 }

  Sampler { samples: [], shared: List.filled_by(search.conditions.size, index => Knowledge(index)) }
}

// Settles the wanted moments for one condition, apart from those that are too close to call.
pub fn Sampler.look(
  edit self,
  scope: Scope,
  condition: Size,
  wanted: Spans,
  measure: fn(Int, Int) -> F64,
) -> Findings fails Problem {
  spec search = scope.search

  proved require scope.is_valid() and scope.contains(wanted)
  proved require condition < search.conditions.size and @is_valid(search)
  proved require @finest(condition) <= scope.resolution
  claim before ask(index, time, _) { index < search.conditions.size and scope.has(time) }
  claim if fails problem {
    search.is_stopped_by(problem, (old @samples).size, ask.calls)
  }

  claim if succeeds { search.records(ask.calls, old @samples, @samples) }
  claim if succeeds { @follows(old self, search) }
  claim if succeeds { adds_samples_of(condition, old @samples, @samples) }
  claim if succeeds {
    every index: Int {
      @finest(index) <= if index == condition { scope.resolution } else { (old self).finest(index) }
    }
  }

  claim if succeeds {
    scope.contains(result.met) and result.answer(wanted, scope, condition, @samples)
  }

  claim if succeeds { @knows(scope, condition, result) }

  if edit @shared is some(shared) {
    return shared[condition].look(scope, wanted, edit @samples, measure)
  }

  count_before = @samples.size
  found = scan(scope, condition, wanted, edit @samples, measure)
  var asked = @samples[count_before..].map(sample => sample.time)
  times = times_in(spread_pairs(Timeline.of(wanted)))
  spot_check(scope.search, condition, times, edit asked, edit @samples, measure)
  found
}

// What's already known of a condition at the wanted moments, which is nothing unless it's shared.
pub fn Sampler.recall(self, scope: Scope, condition: Size, wanted: Spans) -> Findings {
  proved require scope.is_valid() and @is_valid(scope.search)
  proved require condition < scope.search.conditions.size
  claim scope.contains(result.met) and @knows(scope, condition, result)
  claim every verdict: Verdict {
    every time: Int {
      if wanted.has(time) and scope.has(time) and @says(condition, verdict, time) {
        result.say(verdict, time)
      }
    }
  }

  claim every world: World {
    if world.fits_one(scope.search, condition, @samples) {
      result.are_true_of_condition(world, condition)
    }
  }

  shared = @shared else return Findings { met: Spans(), unmet: Spans() }
  shared[condition].recall(scope, wanted)
}

// How many samples a shared condition has had.
pub fn Sampler.count_of(self, condition: Int) -> Size {
  @shared?.get(condition)?.sample_count() else panic("the condition is shared")
}

// Checks a shared condition's rate limit, once it has had all its uses.
pub fn Sampler.check_limit(edit self, search: Search, condition: Size, measure: fn(Int, Int) -> F64)
    fails Problem {
  proved require search.is_valid() and condition < search.conditions.size and @is_valid(search)
  claim before ask(index, time, _) { index < search.conditions.size and search.has(time) }
  claim if fails problem {
    search.is_stopped_by(problem, (old @samples).size, ask.calls)
  }

  claim if succeeds { search.records(ask.calls, old @samples, @samples) }
  claim if succeeds { @follows(old self, search) }
  claim if succeeds { adds_samples_of(condition, old @samples, @samples) }
  claim if succeeds {
    every index: Int { @finest(index) == (old self).finest(index) }
  }

  if edit @shared is some(shared) {
    shared[condition].check_limit(search, edit @samples, measure)
  }
}

pub fn Sampler.into_samples(take self) -> List<Sample> { take @samples }
