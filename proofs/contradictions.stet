// Why a sample that agrees with the ceiling and the floor agrees with every earlier one, but for
// rounding.
//
// In exact arithmetic, the line that rises from the ceiling at the rate limit is below the line
// from each other sample. Each new ceiling can lose a few roundings of that, which `growth` allows
// for. The floor is the ceiling of the margins with their signs changed.

part of contradictions

type Side = ceiling | floor

spec fn height(side: Side, sample: Sample) -> F64 {
  if side == :ceiling { sample.margin } else { -sample.margin }
}

spec fn growth(count: Int) -> F64 { 1.0 + F64(min(max(count, 0), 2_000_000_000)) * 1e-13 }

spec fn padding(condition: Condition, search: Search) -> F64 {
  change(condition, search.end - search.start) * 6e-14 + 1e-24
}

// After `count` samples, `limit` speaks for `sample`. Either it came later and is nearly within the
// sample's limit, or it came earlier and the sample was too high to replace it.
spec fn speaks_for(side: Side, limit: Sample, sample: Sample, count: Int, search: Search) -> Bool {
  opaque
  condition = search.conditions.get(sample.condition) else return false
  allowed = change(condition, (limit.time - sample.time).abs())
  (sample.time <= limit.time
      and height(side, limit) - height(side, sample)
        <= (allowed + padding(condition, search)) * growth(count))
    or (limit.time <= sample.time and height(side, sample) - height(side, limit) > allowed)
}

// Each of the first `count` samples has limits that speak for it, and that no later sample is
// before.
spec fn limit_all(all_limits: [Limits?], samples: [Sample], count: Int, search: Search) -> Bool {
  0 <= count <= samples.size
    and all_limits.size == search.conditions.size
    and (every at in 0..count {
      all_limits.get(samples[at].condition) is some(some(limits))
        and speaks_for(:ceiling, limits.ceiling, samples[at], count, search)
        and speaks_for(:floor, limits.floor, samples[at], count, search)
    })
    and every index in 0..all_limits.size {
      if all_limits[index] is some(limits) {
        is_ordinary(search, limits.ceiling)
          and is_ordinary(search, limits.floor)
          and every at in count..samples.size {
            max(limits.ceiling.time, limits.floor.time) <= samples[at].time
          }
      }
    }
}

spec fn are_in_time_order(samples: [Sample]) -> Bool {
  every later in 0..samples.size {
    every earlier in 0..later { samples[earlier].time <= samples[later].time }
  }
}

proof fn limits_stay_true(
  before: [Limits?],
  after: [Limits?],
  samples: [Sample],
  count: Size,
  search: Search,
) {
  require search.is_valid() and are_ordinary(search, samples) and are_in_time_order(samples)
  require count < samples.size and limit_all(before, samples, count, search)

  spec next = samples[count]
  spec condition = search.conditions[next.condition]
  spec limits = before[next.condition] else Limits { ceiling: next, floor: next }

  require identical(
    after,
    before.with_item_at(next.condition, some(limits.tightened(condition, next))),
  )

  claim limit_all(after, samples, count + 1, search)

  tight = limits.tightened(condition, next)
  signs_change(limits.floor, next)
  prove identical(tight.ceiling, tighter(:ceiling, condition, limits.ceiling, next))
  prove identical(tight.floor, tighter(:floor, condition, limits.floor, next))
  prove every at in 0..count + 1 {
    after.get(samples[at].condition) is some(some(new))
      and speaks_for(:ceiling, new.ceiling, samples[at], count + 1, search)
      and speaks_for(:floor, new.floor, samples[at], count + 1, search)
  } by {
    sample = samples[at]
    if at == count {
      speaks_for_new(:ceiling, limits.ceiling, next, count + 1, search)
      speaks_for_new(:floor, limits.floor, next, count + 1, search)
    } else if sample.condition == next.condition {
      speaks_after_tightening(:ceiling, limits.ceiling, sample, next, count, search)
      speaks_after_tightening(:floor, limits.floor, sample, next, count, search)
    } else if before[sample.condition] is some(other) {
      keeps_speaking(:ceiling, other.ceiling, sample, count, search)
      keeps_speaking(:floor, other.floor, sample, count, search)  // Its limits haven't changed.
    }
  }
}

proof fn nothing_is_missed(
  all_limits: [Limits?],
  before: [Contradiction],
  after: [Contradiction],
  samples: [Sample],
  count: Size,
  search: Search,
) {
  require search.is_valid() and are_ordinary(search, samples) and are_in_time_order(samples)
  require count < samples.size and limit_all(all_limits, samples, count, search)
  require are_all_reported(search, samples[..count], before)
  require before.size <= after.size
    and every at in 0..before.size { identical(after[at], before[at]) }

  spec next = samples[count]
  spec condition = search.conditions[next.condition]

  require if all_limits[next.condition] is some(limits) and not reports(after, next) {
    not disagree(condition, limits.ceiling, next) and not disagree(condition, limits.floor, next)
  }

  claim are_all_reported(search, samples[..count + 1], after)

  prove every at in 0..count + 1 {
    reports(after, next)
      or not (clearly_disagree(search, samples[at], next)
        or clearly_disagree(search, next, samples[at]))
  } by {
    sample = samples[at]
    if at < count
        and sample.condition == next.condition
        and all_limits[next.condition] is some(limits)
        and not reports(after, next) {
      limits_imply_agreement(limits, sample, next, count, search)
    }
  }
}

spec fn tighter(side: Side, condition: Condition, limit: Sample, next: Sample) -> Sample {
  if height(side, next) - height(side, limit) <= change(condition, next.time - limit.time) {
    next
  } else {
    limit
  }
}

proof fn signs_change(first: Sample, second: Sample) {
  require first.margin.abs() <= 1e20 and second.margin.abs() <= 1e20
  claim height(:floor, second) - height(:floor, first) == first.margin - second.margin
}

// The prover doesn't know that `a - b` rounds just as `b - a` does, so this allows for a
// difference.
spec fn either_way(drift: F64) -> F64 { drift * 1.000000000000001 + 1e-40 }

proof fn order_hardly_matters(first: F64, second: F64, drift: F64) {
  require first.abs() <= 1e20 and second.abs() <= 1e20 and 0.0 <= drift <= 1e34
  require not (first - second).abs() > drift
  claim first - second <= either_way(drift) and second - first <= either_way(drift) by {
    cases first - second >= 0.0, second - first >= 0.0
  }
}

proof fn speaks_for_new(side: Side, limit: Sample, next: Sample, count: Size, search: Search) {
  require search.is_valid()
    and is_ordinary(search, limit)
    and is_ordinary(search, next)
    and limit.time <= next.time
  claim speaks_for(
    side,
    tighter(side, search.conditions[next.condition], limit, next),
    next,
    count,
    search,
  )

  condition = search.conditions[next.condition]
  has_bounds(condition, next.time - limit.time, search)
  has_bounds(condition, 0, search)
  grows(count)
  unfold speaks_for(side, tighter(side, condition, limit, next), next, count, search)
}

proof fn keeps_speaking(side: Side, limit: Sample, sample: Sample, count: Size, search: Search) {
  require search.is_valid() and is_ordinary(search, limit) and is_ordinary(search, sample)
  require count <= 1_000_000_000 and speaks_for(side, limit, sample, count, search)
  claim speaks_for(side, limit, sample, count + 1, search)

  grows(count)
}

proof fn speaks_after_tightening(
  side: Side,
  limit: Sample,
  sample: Sample,
  next: Sample,
  count: Size,
  search: Search,
) {
  require search.is_valid()
    and is_ordinary(search, limit)
    and is_ordinary(search, sample)
    and is_ordinary(search, next)
  require count <= 1_000_000_000 and speaks_for(side, limit, sample, count, search)
  require max(limit.time, sample.time) <= next.time

  spec condition = search.conditions[sample.condition]
  claim speaks_for(side, tighter(side, condition, limit, next), sample, count + 1, search)

  keeps_speaking(side, limit, sample, count, search)
  step = change(condition, next.time - limit.time)
  if not height(side, next) - height(side, limit) <= step { return }

  (gap, span) = (
    change(condition, (limit.time - sample.time).abs()),
    change(condition, next.time - sample.time),
  )
  (whole, pad) = (change(condition, search.end - search.start), padding(condition, search))
  has_bounds(condition, (limit.time - sample.time).abs(), search)
  has_bounds(condition, next.time - limit.time, search)
  has_bounds(condition, next.time - sample.time, search)
  grows(count)
  unfold speaks_for(side, limit, sample, count, search)
  unfold speaks_for(side, next, sample, count + 1, search)
  if sample.time <= limit.time
      and height(side, limit) - height(side, sample) <= (gap + pad) * growth(count) {
    changes_add(condition, limit.time - sample.time, next.time - limit.time)
    rises_add(
      height(side, sample),
      height(side, limit),
      height(side, next),
      (gap + pad) * growth(count),
      step,
    )
    growth_covers_step(gap, step, span, pad, growth(count), growth(count + 1))
  } else {
    changes_add(condition, sample.time - limit.time, next.time - sample.time)
    rises_subtract(height(side, sample), height(side, limit), height(side, next), gap, step, span)
    padding_covers_step(gap, span, whole, growth(count + 1))
  }
}

proof fn limits_imply_agreement(
  limits: Limits,
  sample: Sample,
  next: Sample,
  count: Size,
  search: Search,
) {
  require search.is_valid()
    and is_ordinary(search, limits.ceiling)
    and is_ordinary(search, limits.floor)
  require is_ordinary(search, sample)
    and is_ordinary(search, next)
    and sample.condition == next.condition
  require count <= 1_000_000_000
    and max(max(limits.ceiling.time, limits.floor.time), sample.time) <= next.time
  require speaks_for(:ceiling, limits.ceiling, sample, count, search)
  require speaks_for(:floor, limits.floor, sample, count, search)

  spec condition = search.conditions[sample.condition]

  require not disagree(condition, limits.ceiling, next)
    and not disagree(condition, limits.floor, next)

  claim not clearly_disagree(search, sample, next) and not clearly_disagree(search, next, sample)

  signs_change(limits.floor, next)
  signs_change(sample, next)
  has_bounds(condition, next.time - limits.ceiling.time + 1, search)
  has_bounds(condition, next.time - limits.floor.time + 1, search)
  order_hardly_matters(
    limits.ceiling.margin,
    next.margin,
    condition.drift(next.time - limits.ceiling.time),
  )
  order_hardly_matters(
    limits.floor.margin,
    next.margin,
    condition.drift(next.time - limits.floor.time),
  )
  stays_under(:ceiling, limits.ceiling, sample, next, count, search)
  stays_under(:floor, limits.floor, sample, next, count, search)
}

proof fn stays_under(
  side: Side,
  limit: Sample,
  sample: Sample,
  next: Sample,
  count: Size,
  search: Search,
) {
  require search.is_valid()
    and is_ordinary(search, limit)
    and is_ordinary(search, sample)
    and is_ordinary(search, next)
  require count <= 1_000_000_000 and speaks_for(side, limit, sample, count, search)
  require max(limit.time, sample.time) <= next.time

  spec condition = search.conditions[sample.condition]
  spec (step, span) =
    (change(condition, next.time - limit.time + 1), change(condition, next.time - sample.time + 1))
  spec (whole, noise) = (change(condition, search.end - search.start), condition.noise)

  require height(side, next) - height(side, limit) <= either_way(step + noise)

  claim height(side, next) - height(side, sample) <= (span + noise) * 1.001 + whole * 1e-13

  (gap, pad) = (change(condition, (limit.time - sample.time).abs()), padding(condition, search))
  has_bounds(condition, (limit.time - sample.time).abs(), search)
  has_bounds(condition, next.time - limit.time + 1, search)
  has_bounds(condition, next.time - sample.time + 1, search)
  grows(count)
  unfold speaks_for(side, limit, sample, count, search)
  if sample.time <= limit.time
      and height(side, limit) - height(side, sample) <= (gap + pad) * growth(count) {
    changes_add(condition, limit.time - sample.time, next.time - limit.time + 1)
    rises_add(
      height(side, sample),
      height(side, limit),
      height(side, next),
      (gap + pad) * growth(count),
      either_way(step + noise),
    )
    tolerance_covers_growth(gap, step, span, whole, noise, growth(count))
  } else {
    changes_add(condition, sample.time - limit.time, next.time - sample.time + 1)
    tolerance_covers_padding(gap, step, span, whole, noise)
    rises_subtract(
      height(side, sample),
      height(side, limit),
      height(side, next),
      gap,
      either_way(step + noise),
      span + noise,
    )
  }
}

// The rest is about rounding alone. `gap`, `step` and `span` are what a margin may change between a
// sample and its limit, between that limit and the next sample, and between the two samples.

const hair = 1.00000000000001

proof fn has_bounds(condition: Condition, apart: Int, search: Search) {
  require search.is_valid()
    and 1e-12 <= condition.max_rate <= 1e20
    and 0 <= apart <= search.end - search.start
  claim 0.0 <= change(condition, apart) <= change(condition, search.end - search.start) <= 1e33
  claim if apart > 0 { change(condition, apart) >= 9e-19 }
  claim 1e-24 <= padding(condition, search) <= 1e33
}

proof fn grows(count: Size) {
  claim 1.0 <= growth(count) <= growth(count + 1) <= 1.0003
  claim if count <= 1_000_000_000 { growth(count) + 9e-14 <= growth(count + 1) }
}

proof fn changes_add(condition: Condition, first: Int, second: Int) {
  require 1e-12 <= condition.max_rate <= 1e20
    and 0 <= first
    and 0 <= second
    and first + second <= 2 * max_time + 1
  claim change(condition, first) + change(condition, second)
    <= change(condition, first + second) * hair + 1e-40
  claim change(condition, first + second)
    <= (change(condition, first) + change(condition, second)) * hair + 1e-40
}

proof fn rises_add(sample: F64, limit: F64, next: F64, gap: F64, step: F64) {
  require sample.abs() <= 1e20 and limit.abs() <= 1e20 and next.abs() <= 1e20
  require 0.0 <= gap <= 1e40
    and 0.0 <= step <= 1e40
    and limit - sample <= gap
    and next - limit <= step
  claim next - sample <= (gap + step) * hair + 1e-40 by {
    cases limit - sample >= 0.0, next - limit >= 0.0, next - sample >= 0.0
  }
}

proof fn rises_subtract(sample: F64, limit: F64, next: F64, gap: F64, step: F64, span: F64) {
  require sample.abs() <= 1e20 and limit.abs() <= 1e20 and next.abs() <= 1e20
  require 0.0 <= gap <= 1e40 and 0.0 <= step <= 1e40 and 0.0 <= span <= 1e40
  require sample - limit > gap
    and next - limit <= step
    and step <= (gap + span) * 1.00000000000002 + 1e-39
  claim next - sample <= span + (gap + span) * 2.5e-14 + 1e-38 by {
    cases sample - limit >= 0.0, next - limit >= 0.0, next - sample >= 0.0
  }
}

proof fn growth_covers_step(gap: F64, step: F64, span: F64, pad: F64, before: F64, after: F64) {
  require 0.0 <= gap <= 1e33
    and 0.0 <= step <= 1e33
    and 0.0 <= span <= 1e33
    and 1e-24 <= pad <= 1e33
  require 1.0 <= before <= 2.0
    and before + 9e-14 <= after <= 2.0
    and gap + step <= span * hair + 1e-40
  claim ((gap + pad) * before + step) * hair + 1e-40 <= (span + pad) * after
}

proof fn padding_covers_step(gap: F64, span: F64, whole: F64, after: F64) {
  require 0.0 <= gap <= whole <= 1e33 and 0.0 <= span <= whole and 1.0 <= after <= 2.0
  claim span + (gap + span) * 2.5e-14 + 1e-38 <= (span + (whole * 6e-14 + 1e-24)) * after
}

proof fn tolerance_covers_growth(
  gap: F64,
  step: F64,
  span: F64,
  whole: F64,
  noise: F64,
  factor: F64,
) {
  require 0.0 <= gap <= 1e33
    and 0.0 <= step <= 1e33
    and 9e-19 <= span <= 1e33
    and 0.0 <= whole <= 1e33
  require 0.0 <= noise <= 1e20 and 1.0 <= factor <= 1.0003 and gap + step <= span * hair + 1e-40
  claim ((gap + (whole * 6e-14 + 1e-24)) * factor + either_way(step + noise)) * hair + 1e-40
    <= (span + noise) * 1.001 + whole * 1e-13
}

proof fn tolerance_covers_padding(gap: F64, step: F64, span: F64, whole: F64, noise: F64) {
  require 0.0 <= gap <= whole <= 1e33 and 0.0 <= step <= 1e33 and 9e-19 <= span <= 1e33
  require 0.0 <= noise <= 1e20 and step <= (gap + span) * hair + 1e-40
  claim either_way(step + noise) <= (gap + (span + noise)) * 1.00000000000002 + 1e-39
  claim span + noise + (gap + (span + noise)) * 2.5e-14 + 1e-38
    <= (span + noise) * 1.001 + whole * 1e-13
}
