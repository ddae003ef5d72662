// The sampler of `plan`. All the uses of a condition share its samples, and its limit is checked
// once, after the last of them.

must only panic explicitly

import ./knowledge { Knowledge }
import ./sampler { Sampler }
import ./scan { Findings, Verdict }
import ./search { Problem, Sample, Scope, Search, World, adds_samples_of, are_distinct, ask }
import ./spans { Spans }

pub type SharedSampler {
  pub readonly samples: List<Sample>,
  // One for each of the search's conditions.
  pub readonly known: List<Knowledge>,
}

pub fn SharedSampler.new(search: Search) -> SharedSampler {
  claim result.samples.is_empty() and result.is_valid(search)
  claim every index: Int { result.finest(index) == 0 }

  known = List.filled_by(search.conditions.size, index => Knowledge(index))
  SharedSampler { samples: [], known }
}

pub SharedSampler is Sampler {
  fn look(
    edit self,
    scope: Scope,
    condition: Size,
    wanted: Spans,
    measure: fn(Int, Int) -> F64,
  ) -> Findings fails Problem {
    claim before ask(index, time, _) { index < scope.search.conditions.size and scope.has(time) }
    claim if fails problem {
      scope.search.is_stopped_by(problem, (old @samples).size, ask.calls)
    }

    claim if succeeds { scope.search.records(ask.calls, old @samples, @samples) }

    // `is_valid` rules this out, but Stet won't prove an index from a claim in a trait's member.
    edit knowledge = @known.get(condition) else panic("the rule was validated")
    knowledge.look(scope, wanted, edit @samples, measure)
  }

  spec fn taken(self) -> [Sample] { @samples }

  spec fn is_valid(self, search: Search) -> Bool { @accounts_for_samples(search) }

  spec fn finest(self, condition: Int) -> Int {
    if 0 <= condition < @known.size { @known[condition].resolution } else { 0 }
  }

  // It backs just what it can recall.
  spec fn backs(self, scope: Scope, condition: Int, verdict: Verdict, time: Int) -> Bool {
    scope.has(time) and 0 <= condition < @known.size and @known[condition].says(verdict, time)
  }
}

spec fn SharedSampler.accounts_for_samples(self, search: Search) -> Bool {
  opaque

  claim if result {
    search.includes(@samples) and are_distinct(@samples) and @known.size == search.conditions.size
  }

  search.includes(@samples)
    and are_distinct(@samples)
    and @known.size == search.conditions.size
    and every index, each in @known { each.condition == index and each.is_valid(search, @samples) }
}

// What's already known of a condition at the wanted moments.
pub fn SharedSampler.recall(self, scope: Scope, condition: Size, wanted: Spans) -> Findings {
  proved require scope.is_valid() and @is_valid(scope.search)
  proved require condition < scope.search.conditions.size
  claim scope.contains(result.met) and @knows(scope, condition, result)
  claim every verdict: Verdict {
    every time: Int {
      if wanted.has(time) and @backs(scope, condition, verdict, time) { result.say(verdict, time) }
    }
  }

  claim every world: World {
    if world.fits_one(scope.search, condition, @samples) {
      result.are_true_of_condition(world, condition)
    }
  }

  @known[condition].recall(scope, wanted)
}

// Checks a condition's rate limit, once it has had all its uses.
pub fn SharedSampler.check_limit(
  edit self,
  search: Search,
  condition: Size,
  measure: fn(Int, Int) -> F64,
) fails Problem {
  proved require search.is_valid() and condition < search.conditions.size and @is_valid(search)
  claim before ask(index, time, _) { index < search.conditions.size and search.has(time) }
  claim if fails problem {
    search.is_stopped_by(problem, (old @samples).size, ask.calls)
  }

  claim if succeeds { search.records(ask.calls, old @samples, @samples) }
  claim if succeeds { @follows(old self, search) }
  claim if succeeds { adds_samples_of(condition, old @samples, @samples) }
  claim if succeeds {
    every index: Int { @finest(index) == (old self).finest(index) }
  }

  @known[condition].check_limit(search, edit @samples, measure)
}

pub fn SharedSampler.into_samples(take self) -> List<Sample> { take @samples }
