// What the walk of a rule needs in order to measure a condition.
//
// `find` gives it a `LoneSampler`, which scans and checks each use of a condition by itself. `plan`
// gives it a `SharedSampler`, with which a sample serves every use.

must only panic explicitly

import ./scan { Findings, Verdict }
import ./search { Problem, Sample, Scope, Search, adds_samples_of, starts_with }
import ./spans { Spans }

pub trait Sampler {
  // Settles the wanted moments for one condition, apart from those that are too close to call.
  // Each sampler makes its own claims about the calls of `ask`, since Stet refuses them here.
  look(
    edit self,
    scope: Scope,
    condition: Size,
    wanted: Spans,
    measure: fn(Int, Int) -> F64,
  ) -> Findings fails Problem
    proved require scope.is_valid() and scope.contains(wanted)
    proved require condition < scope.search.conditions.size and @is_valid(scope.search)
    proved require @finest(condition) <= scope.resolution
    claim if succeeds { @follows(old self, scope.search) }
    claim if succeeds { adds_samples_of(condition, (old self).taken(), @taken()) }
    claim if succeeds {
      every index: Int {
        @finest(index)
          <= if index == condition { scope.resolution } else { (old self).finest(index) }
      }
    }
    claim if succeeds {
      scope.contains(result.met) and result.answer(wanted, scope, condition, @taken())
    }
    claim if succeeds { @knows(scope, condition, result) }

  // Every answer that the models have given, in order.
  spec taken(self) -> [Sample]

  spec is_valid(self, search: Search) -> Bool

  // No use of this condition may be finer than this, since it would share an earlier use's doubts.
  spec finest(self, condition: Int) -> Int

  // It stands by this verdict, for a use that has this scope.
  spec backs(self, scope: Scope, condition: Int, verdict: Verdict, time: Int) -> Bool
}

// It backs all of these findings.
pub spec fn Sampler.knows(self, scope: Scope, condition: Int, found: Findings) -> Bool {
  every verdict: Verdict {
    every time: Int {
      if found.say(verdict, time) { @backs(scope, condition, verdict, time) }
    }
  }
}

// It has forgotten nothing since `earlier`.
pub spec fn Sampler.remembers(self, earlier: Self) -> Bool {
  every scope: Scope {
    every condition: Int {
      every verdict: Verdict {
        every time: Int {
          if earlier.backs(scope, condition, verdict, time) {
            @backs(scope, condition, verdict, time)
          }
        }
      }
    }
  }
}

// It's `earlier` with perhaps some more samples, and is still valid.
pub spec fn Sampler.follows(self, earlier: Self, search: Search) -> Bool {
  starts_with(@taken(), earlier.taken()) and @is_valid(search) and @remembers(earlier)
}
