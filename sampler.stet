// Measures a condition for one use of it in a rule, and keeps the samples.

must only panic explicitly

import ./scan { Findings, scan }
import ./search { Problem, Sample, Scope, World, ask }
import ./spans { Spans }
import ./spot_check { spot_check }

pub type Sampler {
  // Every answer that the models have given, in order.
  pub readonly samples: List<Sample>,
}

pub fn Sampler.new() -> Sampler { Sampler { samples: [] } }

// Settles the wanted moments for one condition, apart from those that are too close to call, and
// then checks its rate limit.
pub fn Sampler.look(
  edit self,
  scope: Scope,
  condition: Size,
  wanted: Spans,
  measure: fn(Int, Int) -> F64,
) -> Findings fails Problem {
  count_before = @samples.size
  found = scan(scope, condition, wanted, edit @samples, measure)
  asked = @samples[count_before..].map(sample => sample.time)
  spot_check(scope.search, condition, wanted, asked, edit @samples, measure)
  found
}

pub fn Sampler.into_samples(take self) -> List<Sample> { take @samples }
