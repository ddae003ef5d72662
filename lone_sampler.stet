// The sampler of `find`. Each use of a condition is scanned afresh, and then its limit is checked.

must only panic explicitly

import ./sampler { Sampler }
import ./scan { Findings, Verdict, scan }
import ./search { Problem, Sample, Scope, Search, ask }
import ./spans { Spans }
import ./spot_check { spot_check, spread_pairs }
import ./timeline { Timeline }

pub data LoneSampler { samples: List<Sample> = [] }

pub LoneSampler is Sampler {
  fn look(
    edit self,
    scope: Scope,
    condition: Size,
    wanted: Spans,
    measure: fn(Int, Int) -> F64,
  ) -> Findings fails Problem {
    claim before ask(index, time, _) { index < scope.search.conditions.size and scope.has(time) }
    claim if fails problem {
      scope.search.is_stopped_by(problem, (old @samples).size, ask.calls)
    }

    claim if succeeds { scope.search.records(ask.calls, old @samples, @samples) }

    count_before = @samples.size
    found = scan(scope, condition, wanted, edit @samples, measure)
    var asked = @samples[count_before..].map(sample => sample.time)
    pairs = spread_pairs(Timeline.of(wanted))
    spot_check(scope.search, condition, pairs, edit asked, edit @samples, measure)
    found
  }

  spec fn taken(self) -> [Sample] { @samples }

  spec fn is_valid(self, search: Search) -> Bool { search.includes(@samples) }

  // Nothing is carried from one use to the next, so these two ask nothing of a use.
  spec fn finest(self, _condition: Int) -> Int { 0 }

  spec fn backs(self, _scope: Scope, _condition: Int, _verdict: Verdict, _time: Int) -> Bool {
    true
  }
}
