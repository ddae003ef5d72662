// Steps through time for one condition, as far at each step as its rate limit allows.

must only panic explicitly

import ./condition { Interval, keeps_its_side }
import ./search { Problem, Sample, Scope, World, adds_samples_of, are_distinct, ask }
import ./spans { Cause, Span, Spans, Time, max_time }

// What's been settled about a condition or a rule. A moment that's in neither set is open: it was
// too close to call, or wasn't looked at.
pub data Findings { met: Spans, unmet: Spans }

pub type Verdict = met | unmet

pub fn Findings.with_verdict(self, verdict: Verdict) -> read Spans {
  match verdict {
    :met => @met
    :unmet => @unmet
  }
}

// What one sample says of the moments around it, from `start` up to `end`. There's no verdict if
// they're too close to call.
pub data Stretch { start: Time, end: Time, verdict: Verdict? }

// The findings don't contradict the truth about this moment.
pub spec fn Findings.agrees(self, time: Int, is_met: Bool) -> Bool {
  if is_met { not @unmet.has(time) } else { not @met.has(time) }
}

pub spec fn Findings.settle(self, time: Int) -> Bool { @met.has(time) or @unmet.has(time) }

pub spec fn Findings.say(self, verdict: Verdict, time: Int) -> Bool {
  match verdict {
    :met => @met.has(time)
    :unmet => @unmet.has(time)
  }
}

pub spec fn Findings.extend(self, earlier: Findings) -> Bool {
  every time: Int {
    (@met.has(time) or not earlier.met.has(time))
      and (@unmet.has(time) or not earlier.unmet.has(time))
  }
}

pub spec fn Findings.are_true_of_condition(self, world: World, condition: Int) -> Bool {
  every time: Int { @agrees(time, world.margin(condition, time) >= 0.0) }
}

// If the limit is true, so are the findings, and they settle each wanted moment that can be.
pub spec fn Findings.answer(
  self,
  wanted: Spans,
  scope: Scope,
  condition: Int,
  samples: [Sample],
) -> Bool {
  every world: World {
    if world.fits_one(scope.search, condition, samples) {
      @are_true_of_condition(world, condition) and every time: Int {
        if wanted.has(time) {
          @settle(time) or world.is_too_close(scope.search, scope.resolution, condition, time)
        }
      }
    }
  }
}

pub spec fn Stretch.is_true(self, world: World, scope: Scope, condition: Int) -> Bool {
  every time: Int {
    if @start <= time < @end {
      match @verdict {
        some(:met) => world.margin(condition, time) >= 0.0
        some(:unmet) => not world.margin(condition, time) >= 0.0
        none => world.is_too_close(scope.search, scope.resolution, condition, time)
      }
    }
  }
}

pub fn Findings.joined(self, other: Findings) -> Findings {
  claim every time: Int {
    result.met.has(time) == (@met.has(time) or other.met.has(time))
      and result.unmet.has(time) == (@unmet.has(time) or other.unmet.has(time))
  }

  Findings { met: @met.union(other.met), unmet: @unmet.union(other.unmet) }
}

// Settles the wanted moments for one condition, apart from those that are too close to call.
//
// A sample speaks for the time on both sides of it, so each is taken some way beyond `done`. If it
// turns out not to reach back that far, it waits in `ahead` while the gap is bisected. Reaches
// shrink with the margin, so the same steps close in on a crossing.
pub fn scan(
  scope: Scope,
  condition: Size,
  wanted: Spans,
  edit samples: List<Sample>,
  measure: fn(Int, Int) -> F64,
) -> Findings fails Problem {
  spec search = scope.search

  proved require scope.is_valid() and condition < search.conditions.size
  proved require search.includes(samples) and scope.contains(wanted)
  claim if succeeds { search.includes(samples) and scope.contains(result.met) }
  claim if succeeds { search.records(ask.calls, old samples, samples) }
  claim if fails problem { search.is_stopped_by(problem, (old samples).size, ask.calls) }
  claim before ask(index, time, _) { index < search.conditions.size and scope.has(time) }
  claim if succeeds {
    adds_samples_of(condition, old samples, samples)
      and every new in (old samples).size..samples.size { wanted.has(samples[new].time) }
  }

  claim if succeeds { are_distinct(samples[(old samples).size..]) }
  claim if succeeds { result.answer(wanted, scope, condition, samples) }

  prove every span in wanted.list { scope.start <= span.start and span.end <= scope.end } by {
    prove wanted.has(span.start) and wanted.has(span.end - 1)
  }

  var findings = Findings { met: Spans(), unmet: Spans() }
  var ahead = List<Stretch>()  // The nearest is last.
  var done = scope.period().start, stride: Interval = 0
  for at, span in wanted.list {
    invariant every earlier in wanted.list[..at] { earlier.end <= done }
    invariant scope.start <= done and findings.start_by(done)
    invariant scope.contains(findings.met) and every each in ahead { each.end <= scope.end }
    invariant search.includes(samples)
    invariant search.records(ask.calls, old samples, samples)
    invariant are_all_passed(samples[(old samples).size..], done, ahead)
    invariant every world: World {
      if world.fits_one(search, condition, samples) {
        world.gave(old samples)
          and is_progress_true(findings, ahead, wanted, done, world, scope, condition)
      }
    }

    done = max(done, span.start)
    while done < span.end {
      decreases (max(search.max_samples - samples.size, 0), ahead.size)
      invariant span.start <= done
      invariant scope.start <= done and findings.start_by(done)
      invariant scope.contains(findings.met) and every each in ahead { each.end <= scope.end }
      invariant search.includes(samples)
      invariant search.records(ask.calls, old samples, samples)
      invariant are_all_passed(samples[(old samples).size..], done, ahead)
      invariant every world: World {
        if world.fits_one(search, condition, samples) {
          world.gave(old samples)
            and is_progress_true(findings, ahead, wanted, done, world, scope, condition)
        }
      }

      if ahead.last() is some(next) and next.start <= done {
        _ = ahead.pop()
        if next.end <= done { continue }

        findings.record(Stretch { ..next, start: done }, condition)
        (done, stride) = (next.end, next.stride())
      } else {
        gap = min(ahead.last()?.start else span.end, span.end) - done
        sample =
          scope.search.take_sample(condition, done + min(stride, gap / 2), edit samples, measure)
        ahead.push(stretch_around(sample, scope))
      }
    }
  }

  findings
}

spec fn Findings.start_by(self, time: Int) -> Bool {
  (every span in @met.list { span.start <= time })
    and every span in @unmet.list { span.start <= time }
}

// The next sample is from `done` up to the nearest stretch ahead, where none of these can be.
spec fn are_all_passed(samples: [Sample], done: Int, ahead: [Stretch]) -> Bool {
  are_distinct(samples)
    and (every near in 0..ahead.size {
      every far in 0..near { ahead[near].start <= ahead[far].start }
    })
    and every sample in samples {
      sample.time < done or any stretch in ahead { stretch.start <= sample.time < stretch.end }
    }
}

spec fn is_progress_true(
  findings: Findings,
  ahead: [Stretch],
  wanted: Spans,
  done: Int,
  world: World,
  scope: Scope,
  condition: Int,
) -> Bool {
  findings.are_true_of_condition(world, condition)
    and (every stretch in ahead { stretch.is_true(world, scope, condition) })
    and every time: Int {
      if wanted.has(time) and time < done {
        findings.settle(time) or world.is_too_close(scope.search, scope.resolution, condition, time)
      }
    }
}

pub fn stretch_around(sample: Sample, scope: Scope) -> Stretch {
  proved require scope.is_valid() and sample.condition < scope.search.conditions.size
  proved require scope.start <= sample.time < scope.end and sample.margin.is_finite()
  claim scope.start <= result.start <= sample.time < result.end <= scope.end
  claim every world: World {
    if world.obeys_limit(scope.search, sample.condition)
        and world.margin(sample.condition, sample.time) == sample.margin {
      result.is_true(world, scope, sample.condition)
    }
  }

  // A shorter reach isn't used, or steps would shrink without limit, and a crossing would be
  // fringed with tiny windows.
  least_reach = min(scope.resolution / 2, 2 * max_time)
  condition = scope.search.conditions[sample.condition]
  var radius = least_reach, verdict: Verdict? = none
  if condition.drift(least_reach) < sample.margin.abs() {
    reach = max(condition.reach(sample.margin) else 0, least_reach)
    (radius, verdict) = (reach, if sample.margin >= 0.0 { :met } else { :unmet })

    prove every other: F64 {
      every apart: Interval {
        if apart <= reach and condition.allows(sample.margin, other, apart) {
          (other >= 0.0) == (sample.margin >= 0.0)
        }
      }
    } by {
      keeps_its_side(condition, sample.margin, reach, other, apart)
    }
  } else if condition.reach_of_doubt(sample.margin) is some(reach) {
    radius = max(reach, least_reach)
  }

  start = max(sample.time - radius, scope.start)
  Stretch { start, end: min(sample.time + radius + 1, scope.end), verdict }
}

// How far beyond this stretch to try the next sample. It's a guess that only affects speed, and is
// short of this one's reach because the margin may be falling.
fn Stretch.stride(self) -> Interval {
  proved require @start <= @end

  (@end - @start) / 8 * 3
}

pub fn Stretch.span(self, condition: Size) -> Span {
  cause = Cause.condition(condition)
  Span { start: @start, end: @end, opened_by: cause, closed_by: cause }
}

fn Findings.record(edit self, stretch: Stretch, condition: Size) {
  proved require @start_by(stretch.start)

  match stretch.verdict {
    some(:met) => @met.add(stretch.span(condition))
    some(:unmet) => @unmet.add(stretch.span(condition))
    none => {}
  }
}
