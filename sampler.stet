// Measures a condition for each use of it in a rule, and keeps the samples.

must only panic explicitly

import ./knowledge { Knowledge }
import ./scan { Findings, scan }
import ./search { Problem, Sample, Scope, Search, World, ask }
import ./spans { Spans }
import ./spot_check { spot_check }

pub type Sampler {
  // Every answer that the models have given, in order.
  pub readonly samples: List<Sample>,
  // What's known of each condition, if its uses share their samples.
  shared: List<Knowledge>?,
}

// Each use of a condition is scanned and checked by itself.
pub fn Sampler.new() -> Sampler { Sampler { samples: [], shared: none } }

pub fn Sampler.sharing(search: Search) -> Sampler {
  Sampler { samples: [], shared: List.filled_by(search.conditions.size, index => Knowledge(index)) }
}

// Settles the wanted moments for one condition, apart from those that are too close to call.
pub fn Sampler.look(
  edit self,
  scope: Scope,
  condition: Size,
  wanted: Spans,
  measure: fn(Int, Int) -> F64,
) -> Findings fails Problem {
  if edit @shared is some(shared) {
    return shared[condition].look(scope, wanted, edit @samples, measure)
  }

  count_before = @samples.size
  found = scan(scope, condition, wanted, edit @samples, measure)
  asked = @samples[count_before..].map(sample => sample.time)
  spot_check(scope.search, condition, wanted, asked, edit @samples, measure)
  found
}

// Checks a shared condition's rate limit, once it has had all its uses.
pub fn Sampler.check(edit self, search: Search, condition: Size, measure: fn(Int, Int) -> F64)
    fails Problem {
  if @shared is some(shared) { shared[condition].check(search, edit @samples, measure) }
}

pub fn Sampler.into_samples(take self) -> List<Sample> { take @samples }
