// What a plan has learned about one condition, which serves every use of it.

must only panic explicitly

import ./scan { Findings, Verdict, scan, stretch_around }
import ./search { Problem, Sample, Scope, Search }
import ./span_index { SpanIndex }
import ./spans { Cause, Span, Spans, Time }
import ./spot_check { spot_check }

pub type Knowledge {
  condition: Size,
  met: SpanIndex = SpanIndex(),
  unmet: SpanIndex = SpanIndex(),
  // The moments that have a verdict: those above, and those that are too close to call.
  judged: SpanIndex = SpanIndex(),
  // The moments that any use has wanted, whether or not it had to measure them.
  needed: SpanIndex = SpanIndex(),
  // The times of the scans' samples.
  asked: List<Time> = [],
}

pub fn Knowledge.new(condition: Size) -> Knowledge { Knowledge { condition } }

// Settles the wanted moments, apart from those that are too close to call. It only scans those that
// have no verdict yet.
pub fn Knowledge.look(
  edit self,
  scope: Scope,
  wanted: Spans,
  edit samples: List<Sample>,
  measure: fn(Int, Int) -> F64,
) -> Findings fails Problem {
  count_before = samples.size
  fresh = @unjudged(wanted)
  scanned = scan(scope, @condition, fresh, edit samples, measure)
  @learn(scanned.met, :met)
  @learn(scanned.unmet, :unmet)
  @judged.add(fresh)
  @needed.add(wanted)

  period = Spans.of(Span { ..scope.period(), opened_by: @cause(), closed_by: @cause() })
  found = Findings {
    met: @met.around(wanted, @cause()).intersection(period),
    unmet: @unmet.around(wanted, @cause()).intersection(period),
  }

  // A sample also speaks for moments that its scan didn't want. They're only learned now, so that
  // a first use is told exactly what `find` would be, and goes on to the same edges.
  for sample in samples[count_before..] {
    stretch = stretch_around(sample, scope.search.whole())
    @learn(Spans.of(stretch.span(@condition)), stretch.verdict)
    @asked.push(sample.time)
  }

  found
}

// Checks the rate limit, over all the time that was needed. It comes after the last use.
pub fn Knowledge.check(
  self,
  search: Search,
  edit samples: List<Sample>,
  measure: fn(Int, Int) -> F64,
) fails Problem {
  needed = @needed.around(Spans.of(search.whole().period()), @cause())
  spot_check(search, @condition, needed, @asked, edit samples, measure)
}

// The first verdict on a moment stands, so that all the uses agree about it.
fn Knowledge.learn(edit self, spans: Spans, verdict: Verdict) {
  fresh = @unjudged(spans)
  @judged.add(fresh)
  match verdict {
    :met => @met.add(fresh)
    :unmet => @unmet.add(fresh)
    :too_close => {}
  }
}

fn Knowledge.unjudged(self, spans: Spans) -> Spans {
  spans.without(@judged.around(spans, @cause()))
}

fn Knowledge.cause(self) -> Cause { :condition(@condition) }
