// What the caller asks for, and the samples that are taken to answer it.

must only panic explicitly

import ./condition { Condition }
import ./spans { Span, Spans, Time, max_time }

// Times and durations are in microseconds, from an epoch of the caller's choice.
pub data Search {
  // A condition is known by its index here.
  conditions: [Condition],
  // The first moment to search.
  start: Int,
  // The moment after the last one.
  end: Int,
  // A margin is only too close to call if its rate limit and noise let it reach zero in this time,
  // or if it's within twice its noise of zero. A request may have its own.
  resolution: Int,
  // The search fails if it needs more samples than this in all. That includes up to 16 to check a
  // rate limit, for each use of a condition in `find`, and for each condition in `plan`.
  max_samples: Int,
}

// One answer from the caller's models.
pub data Sample { condition: Size, time: Time, margin: F64 }

// Why a search gave no answer.
pub type Problem =
  // A period ends before it starts, or a time is more than `max_time` from the epoch.
  | bad_period
  // The search's or a request's resolution is less than one microsecond.
  | bad_resolution
  // `max_samples` is less than one.
  | bad_max_samples
  // This condition's `max_rate` isn't a finite number above zero.
  | bad_rate(Size)
  // This condition's `noise` is negative or isn't finite.
  | bad_noise(Size)
  // The rule names this index, and the search has no such condition.
  | no_such_condition(Int)
  // A rule has this `min_duration`, which is negative.
  | bad_duration(Int)
  // The rule is more than 100 levels deep.
  | rule_too_deep
  // A model returned an infinity or a NaN.
  | not_finite(Sample)
  // `max_samples` ran out while this condition was being measured.
  | too_many_samples(Size)

pub spec fn Search.is_valid(self) -> Bool {
  -max_time <= @start <= @end <= max_time
    and @resolution >= 1
    and @max_samples >= 1
    and every condition in @conditions {
      condition.has_valid_rate() and condition.has_valid_noise()
    }
}

pub fn Search.validate(self) fails Problem {
  claim succeeds == @is_valid()

  validate_period(@start, @end)
  if @resolution < 1 { fail :bad_resolution }
  if @max_samples < 1 { fail :bad_max_samples }

  for index, condition in @conditions {
    if not condition.has_valid_rate() { fail :bad_rate(index) }
    if not condition.has_valid_noise() { fail :bad_noise(index) }
  }
}

pub fn validate_period(start: Int, end: Int) fails Problem {
  if not -max_time <= start <= end <= max_time { fail :bad_period }
}

pub spec fn Search.has(self, time: Int) -> Bool { @start <= time < @end }

// The part of a search in which one rule is wanted, and how finely. To that rule, these take the
// place of the search's own edges and resolution.
pub data Scope { search: Search, start: Int, end: Int, resolution: Int }

pub fn Search.whole(self) -> Scope { @whole_at(@resolution) }

pub fn Search.whole_at(self, resolution: Int) -> Scope {
  Scope { search: self, start: @start, end: @end, resolution }
}

pub spec fn Scope.is_valid(self) -> Bool {
  @search.is_valid() and @search.start <= @start <= @end <= @search.end and @resolution >= 1
}

pub fn Scope.period(self) -> Span {
  proved require @is_valid()

  Span { start: @start, end: @end, opened_by: :search_start, closed_by: :search_end }
}

pub spec fn Scope.has(self, time: Int) -> Bool { @start <= time < @end }

pub spec fn Scope.contains(self, spans: Spans) -> Bool {
  every time: Int {
    if spans.has(time) { @has(time) }
  }
}

// Each sample is of one of the search's conditions, at one of its moments.
pub spec fn Search.includes(self, samples: [Sample]) -> Bool {
  every sample in samples {
    sample.condition < @conditions.size
      and @start <= sample.time < @end
      and sample.margin.is_finite()
  }
}

pub spec fn Search.cost_of(self, sample: Sample) -> Int {
  @conditions.get(sample.condition)?.cost else 0
}

pub spec fn Search.is_cheapest_first(self, samples: [Sample]) -> Bool {
  every later in 0..samples.size {
    every earlier in 0..later { @cost_of(samples[earlier]) <= @cost_of(samples[later]) }
  }
}

// No two are of the same condition at the same moment.
pub spec fn are_distinct(samples: [Sample]) -> Bool {
  every later in 0..samples.size {
    every earlier in 0..later {
      samples[earlier].condition != samples[later].condition
        or samples[earlier].time != samples[later].time
    }
  }
}

// Nothing else calls `measure`. A claim can't name the calls of a parameter, but can name these.
pub fn ask(condition: Size, time: Time, measure: fn(Int, Int) -> F64) -> Sample {
  Sample { condition, time, margin: measure(condition, time) }
}

// `after` is `before` with one more sample for each of these calls, in order, and there was room.
pub spec fn Search.records(self, calls: [CallOf<ask>], before: [Sample], after: [Sample]) -> Bool {
  after.size == before.size + calls.size
    and (calls.size == 0 or after.size <= @max_samples)
    and (every at in 0..before.size { identical(after[at], before[at]) })
    and every at, call in calls { identical(call.result, some(after[before.size + at])) }
}

pub spec fn starts_with(samples: [Sample], earlier: [Sample]) -> Bool {
  earlier.size <= samples.size
    and every at in 0..earlier.size { identical(samples[at], earlier[at]) }
}

// `after` is `before` with some more samples, which are all of this condition.
pub spec fn adds_samples_of(condition: Int, before: [Sample], after: [Sample]) -> Bool {
  starts_with(after, before)
    and every at in before.size..after.size { after[at].condition == condition }
}

// The only reasons for a valid search to fail, once it has made these calls after taking `taken`
// samples: the last answer wasn't finite, or another was needed and there was no room for it.
pub spec fn Search.is_stopped_by(self, problem: Problem, taken: Int, calls: [CallOf<ask>]) -> Bool {
  match problem {
    :not_finite(sample) => not sample.margin.is_finite()
      and calls.size > 0
      and identical(calls[calls.size - 1].result, some(sample))
    :too_many_samples(_) => taken + calls.size >= @max_samples
    else => false
  }
}

// Asks the caller's model for a margin, and adds it to `samples`.
pub fn Search.take_sample(
  self,
  condition: Size,
  time: Time,
  edit samples: List<Sample>,
  measure: fn(Int, Int) -> F64,
) -> Sample fails Problem {
  proved require condition < @conditions.size and @start <= time < @end
  claim if succeeds {
    result.condition == condition
      and result.time == time
      and result.margin.is_finite()
      and identical(samples, old samples + [result])
  }

  claim if succeeds { @records(ask.calls, old samples, samples) }
  claim if fails problem { @is_stopped_by(problem, (old samples).size, ask.calls) }

  if samples.size >= @max_samples { fail :too_many_samples(condition) }

  sample = ask(condition, time, measure)
  if not sample.margin.is_finite() { fail :not_finite(sample) }

  samples.push(sample)
  sample
}

// What each margin really is at each moment. The library only sees samples of it, so its claims
// are about every world that those samples could have come from.
pub spec data World { margins: SpecMap<(Int, Int), F64> }

pub spec fn World.margin(self, condition: Int, time: Int) -> F64 {
  @margins.get((condition, time)) else 0.0
}

pub spec fn World.gave(self, samples: [Sample]) -> Bool {
  every sample in samples { @margin(sample.condition, sample.time) == sample.margin }
}

// This condition's rate limit is true from the search's start to its end. Outside it, anything may
// happen.
pub spec fn World.obeys_limit(self, search: Search, index: Int) -> Bool {
  0 <= index < search.conditions.size and every first: Time {
    every second: Time {
      if search.start <= first < search.end and search.start <= second < search.end {
        search.conditions[index].allows(
          @margin(index, first),
          @margin(index, second),
          (first - second).abs(),
        )
      }
    }
  }
}

pub spec fn World.obeys(self, search: Search) -> Bool {
  every index in 0..search.conditions.size { @obeys_limit(search, index) }
}

pub spec fn World.fits(self, search: Search, samples: [Sample]) -> Bool {
  @gave(samples) and @obeys(search)
}

// The same, whatever the other conditions' limits are.
pub spec fn World.fits_one(self, search: Search, index: Int, samples: [Sample]) -> Bool {
  @gave(samples) and @obeys_limit(search, index)
}

// Within half the resolution of this moment, the margin is so small that it could reach zero in
// another half. Or else it's lost in the noise at this moment.
pub spec fn World.is_too_close(
  self,
  search: Search,
  resolution: Int,
  index: Int,
  time: Int,
) -> Bool {
  half = min(max(resolution / 2, 0), 2 * max_time)
  0 <= index < search.conditions.size
    and (search.conditions[index].is_lost_in_noise(@margin(index, time)) or any near: Time {
      search.has(near)
        and (near - time).abs() <= half
        and search.conditions[index].allows(@margin(index, near), 0.0, half)
    })
}

// It doesn't hold the other way round, so a coarse verdict can't serve a finer request.
pub proof fn stays_too_close(search: Search, fine: Int, coarse: Int, index: Int) {
  require search.is_valid() and fine <= coarse
  claim every world: World {
    every time: Int {
      if world.is_too_close(search, fine, index, time) {
        world.is_too_close(search, coarse, index, time)
      }
    }
  }

  if not 0 <= index < search.conditions.size { return }

  condition = search.conditions[index]
  prove condition.drift(min(max(fine / 2, 0), 2 * max_time))
    <= condition.drift(min(max(coarse / 2, 0), 2 * max_time))
}
