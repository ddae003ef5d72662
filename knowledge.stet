// What a plan has learned about one condition, which serves every use of it.

must only panic explicitly

import ./need { Need }
import ./scan { Findings, Verdict, scan, stretch_around }
import ./search {
  Problem, Sample, Scope, Search, World, adds_samples_of, are_distinct, ask, stays_too_close,
}
import ./span_index { SpanIndex }
import ./spans { Cause, Span, Spans, Time }
import ./spot_check { lists_all, spot_check }

pub type Knowledge {
  pub readonly condition: Size,
  met: SpanIndex = SpanIndex(),
  unmet: SpanIndex = SpanIndex(),
  // The moments that needn't be scanned again: those above, and those that are too close to call.
  judged: SpanIndex = SpanIndex(),
  // Where its limit may be checked. Every use adds to this, even one that measures nothing.
  needed: Need = Need(),
  // The time of each of its samples.
  asked: List<Time> = [],
  // The resolution of its last use, or 0 before the first. Its doubts are too wide for a finer one.
  pub readonly resolution: ProofOnly<Int> = proof_only(0),
}

// It accounts for every sample of its condition, and what it says is true if the limit is.
pub spec fn Knowledge.is_valid(self, search: Search, samples: [Sample]) -> Bool {
  @condition < search.conditions.size
    and (every time: Int {
      if @needed.has(time) { search.has(time) and @judged.has(time) }
    })
    and lists_all(@asked, @condition, samples)
    and (every time in @asked { @judged.has(time) })
    and every world: World {
      if world.fits_one(search, @condition, samples) { @is_true(world, search) }
    }
}

spec fn Knowledge.is_true(self, world: World, search: Search) -> Bool {
  every time: Int {
    (if world.margin(@condition, time) >= 0.0 { not @unmet.has(time) } else { not @met.has(time) })
      and if @judged.has(time) {
        @met.has(time)
          or @unmet.has(time)
          or world.is_too_close(search, @resolution, @condition, time)
      }
  }
}

pub spec fn Knowledge.says(self, verdict: Verdict, time: Int) -> Bool {
  match verdict {
    :met => @met.has(time)
    :unmet => @unmet.has(time)
  }
}

pub fn Knowledge.new(condition: Size) -> Knowledge { Knowledge { condition } }

// Settles the wanted moments, apart from those that are too close to call. It only scans those that
// are still unjudged, so its uses have to come finest first.
pub fn Knowledge.look(
  edit self,
  scope: Scope,
  wanted: Spans,
  edit samples: List<Sample>,
  measure: fn(Int, Int) -> F64,
) -> Findings fails Problem {
  spec search = scope.search

  proved require scope.is_valid() and scope.contains(wanted)
  proved require search.includes(samples) and are_distinct(samples) and @is_valid(search, samples)
  proved require @resolution <= scope.resolution
  claim before ask(index, time, _) { index < search.conditions.size and scope.has(time) }
  claim if fails problem { search.is_stopped_by(problem, (old samples).size, ask.calls) }
  claim if succeeds { search.records(ask.calls, old samples, samples) }
  claim if succeeds { @follows(old self, search, old samples, samples) }
  claim if succeeds { @resolution == scope.resolution }
  claim if succeeds {
    scope.contains(result.met) and result.answer(wanted, scope, @condition, samples)
  }

  claim if succeeds {
    every verdict: Verdict {
      every time: Int {
        if result.say(verdict, time) { scope.has(time) and @says(verdict, time) }
      }
    }
  }

  proof stays_too_close(search, @resolution, scope.resolution, @condition)
  @resolution = proof_only(scope.resolution)

  count_before = samples.size
  fresh = @unjudged(wanted)
  scanned = scan(scope, @condition, fresh, edit samples, measure)
  @learn(scanned.met, :met)
  @learn(scanned.unmet, :unmet)
  @judged.add(fresh)
  @needed.add(wanted)

  prove every world: World {
    if world.fits_one(search, @condition, samples) { @is_true(world, search) }
  }

  found = @recall(scope, wanted)

  // A sample also speaks for moments that its scan didn't want. They're only learned now, so that
  // a first use is told exactly what `find` would be, and goes on to the same edges.
  for at in count_before..samples.size {
    invariant @condition == old @condition and lists_all(@asked, @condition, samples[..at])
    invariant every time in @asked { @judged.has(time) }
    invariant every time: Int {
      if @needed.has(time) { search.has(time) and @judged.has(time) }
    }

    invariant every world: World {
      if world.fits_one(search, @condition, samples) { @is_true(world, search) }
    }

    sample = samples[at]
    stretch = stretch_around(sample, scope.search.whole_at(scope.resolution))
    @learn(Spans.of(stretch.span(@condition)), stretch.verdict)
    @asked.push(sample.time)
  }

  found
}

// What's been settled about the wanted moments, with the rest of each span that's in the scope.
pub fn Knowledge.recall(self, scope: Scope, wanted: Spans) -> Findings {
  proved require scope.is_valid()
  claim every verdict: Verdict {
    every time: Int {
      is_known = scope.has(time) and @says(verdict, time)
      if result.say(verdict, time) { is_known } else { not (is_known and wanted.has(time)) }
    }
  }

  period = Spans.of(Span { ..scope.period(), opened_by: @cause(), closed_by: @cause() })
  Findings {
    met: @met.around(wanted, @cause()).intersection(period),
    unmet: @unmet.around(wanted, @cause()).intersection(period),
  }
}

pub fn Knowledge.sample_count(self) -> Size { @asked.size }

// Checks the rate limit, over all the time that was needed. It comes after the last use.
pub fn Knowledge.check_limit(
  edit self,
  search: Search,
  edit samples: List<Sample>,
  measure: fn(Int, Int) -> F64,
) fails Problem {
  proved require search.is_valid()
  proved require search.includes(samples) and are_distinct(samples) and @is_valid(search, samples)
  claim before ask(index, time, _) { index < search.conditions.size and search.has(time) }
  claim if fails problem { search.is_stopped_by(problem, (old samples).size, ask.calls) }
  claim if succeeds { search.records(ask.calls, old samples, samples) }
  claim if succeeds { @follows(old self, search, old samples, samples) }
  claim @resolution == old @resolution

  spot_check(search, @condition, @needed.choose_pairs(), edit @asked, edit samples, measure)
}

// It's still valid after some more samples of its condition, none of which is a repeat.
pub spec fn Knowledge.follows(
  self,
  earlier: Knowledge,
  search: Search,
  before: [Sample],
  after: [Sample],
) -> Bool {
  @condition == earlier.condition
    and adds_samples_of(@condition, before, after)
    and search.includes(after)
    and are_distinct(after)
    and @is_valid(search, after)
    and every verdict: Verdict {
      every time: Int {
        if earlier.says(verdict, time) { @says(verdict, time) }
      }
    }
}

// The first word on a moment stands, so that all the uses agree about it.
fn Knowledge.learn(edit self, spans: Spans, verdict: Verdict?) {
  claim @condition == old @condition
    and @resolution == old @resolution
    and identical(@needed, old @needed)
    and identical(@asked, old @asked)
  claim every time: Int {
    is_new = spans.has(time) and not (old @judged).has(time)
    @judged.has(time) == ((old @judged).has(time) or is_new)
      and @met.has(time) == ((old @met).has(time) or (is_new and verdict is some(:met)))
      and @unmet.has(time) == ((old @unmet).has(time) or (is_new and verdict is some(:unmet)))
  }

  fresh = @unjudged(spans)
  @judged.add(fresh)
  match verdict {
    some(:met) => @met.add(fresh)
    some(:unmet) => @unmet.add(fresh)
    none => {}
  }
}

fn Knowledge.unjudged(self, spans: Spans) -> Spans {
  spans.without(@judged.around(spans, @cause()))
}

fn Knowledge.cause(self) -> Cause { :condition(@condition) }
