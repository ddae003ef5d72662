// Finds the samples that show a rate limit to be wrong.

part proofs/contradictions

must only panic explicitly

import ./condition { Condition }
import ./search { Sample, Search, World }
import ./spans { max_time }

// Two samples of one condition whose margins are further apart than its rate limit allows.
pub data Contradiction { earlier: Sample, later: Sample }

pub spec fn Contradiction.is_real(self, search: Search, samples: [Sample]) -> Bool {
  samples.has(@earlier)
    and samples.has(@later)
    and @earlier.condition == @later.condition < search.conditions.size
    and not search.conditions[@later.condition].allows(
      @earlier.margin,
      @later.margin,
      (@later.time - @earlier.time).abs(),
    )
}

// Two samples break their limit by more than the rounding of `find_contradictions` could hide: by
// a thousandth of it, plus 1e-13 of what the margin may change in the whole search.
pub spec fn clearly_disagree(search: Search, first: Sample, second: Sample) -> Bool {
  condition = search.conditions.get(first.condition) else return false
  limit = change(condition, (second.time - first.time).abs() + 1) + condition.noise
  most = limit * 1.001 + change(condition, search.end - search.start) * 1e-13
  first.condition == second.condition
    and (second.margin - first.margin > most or first.margin - second.margin > most)
}

pub spec fn change(condition: Condition, microseconds: Int) -> F64 {
  condition.max_rate * (F64(min(max(microseconds, 0), 2 * max_time + 1)) / 1e6)
}

// Within these bounds nothing overflows, and rounding errors stay as small as they're taken to be.
pub spec fn are_ordinary(search: Search, samples: [Sample]) -> Bool {
  samples.size <= 1_000_000_000 and every sample in samples { is_ordinary(search, sample) }
}

pub spec fn is_ordinary(search: Search, sample: Sample) -> Bool {
  search.has(sample.time)
    and sample.margin.abs() <= 1e20
    and sample.condition < search.conditions.size
    and 1e-12 <= search.conditions[sample.condition].max_rate <= 1e20
    and 0.0 <= search.conditions[sample.condition].noise <= 1e20
}

// The later of each two samples that clearly disagree is in some contradiction.
pub spec fn are_all_reported(search: Search, samples: [Sample], found: [Contradiction]) -> Bool {
  every first in samples {
    every second in samples {
      if first.time <= second.time and clearly_disagree(search, first, second) {
        reports(found, second)
      }
    }
  }
}

pub spec fn reports(found: [Contradiction], sample: Sample) -> Bool {
  any each in found {
    each.later.condition == sample.condition and each.later.time == sample.time
  }
}

pub proof fn shows_a_false_limit(
  found: Contradiction,
  search: Search,
  samples: [Sample],
  world: World,
) {
  require search.includes(samples) and found.is_real(search, samples) and world.gave(samples)
  claim not world.obeys_limit(search, found.later.condition)

  index = found.later.condition
  (first, second) = (world.margin(index, found.earlier.time), world.margin(index, found.later.time))
  prove first == found.earlier.margin and second == found.later.margin
  prove (first - second).abs() == (found.earlier.margin - found.later.margin).abs()
  prove search.start <= found.earlier.time < search.end
    and search.start <= found.later.time < search.end
  prove not search.conditions[index].allows(
    first,
    second,
    (found.earlier.time - found.later.time).abs(),
  )
}

// Of a condition's samples so far, the two that limit its later margins the most, from above and
// from below. A sample that agrees with these agrees with all the others. Comparing neighbors
// wouldn't do, since each step could then use up the noise again.
data Limits { ceiling: Sample, floor: Sample }

// Gives one contradiction for each sample that disagrees with an earlier one, in order of time.
pub fn find_contradictions(search: Search, samples: [Sample]) -> List<Contradiction> {
  proved require search.is_valid() and search.includes(samples)
  claim every contradiction in result { contradiction.is_real(search, samples) }
  claim if are_ordinary(search, samples) { are_all_reported(search, samples, result) }

  var in_time_order = copy samples
  in_time_order.sort_by_int(sample => sample.time)

  var found = List<Contradiction>()
  var all_limits: List<Limits?> = List.filled(search.conditions.size, none)
  for at, sample in in_time_order {
    invariant every index in 0..all_limits.size {
      if all_limits[index] is some(limits) {
        samples.has(limits.ceiling)
          and limits.ceiling.condition == index
          and samples.has(limits.floor)
          and limits.floor.condition == index
      }
    }

    // The limits stand in for all the samples so far, and none of those has been missed.
    invariant if are_ordinary(search, samples) {
      limit_all(all_limits, in_time_order, at, search)
        and are_all_reported(search, in_time_order[..at], found)
    }

    spec (limits_before, found_before) = (all_limits, found)
    condition = search.conditions[sample.condition]
    limits = all_limits[sample.condition] else Limits { ceiling: sample, floor: sample }
    if disagree(condition, limits.ceiling, sample) {
      found.push(Contradiction { earlier: limits.ceiling, later: sample })
    } else if disagree(condition, limits.floor, sample) {
      found.push(Contradiction { earlier: limits.floor, later: sample })
    }

    all_limits[sample.condition] = limits.tightened(condition, sample)
    proof if are_ordinary(search, samples) {
      limits_stay_true(limits_before, all_limits, in_time_order, at, search)
      nothing_is_missed(limits_before, found_before, found, in_time_order, at, search)
    }
  }

  found
}

fn disagree(condition: Condition, earlier: Sample, later: Sample) -> Bool {
  (earlier.margin - later.margin).abs() > condition.drift((later.time - earlier.time).abs())
}

fn Limits.tightened(self, condition: Condition, sample: Sample) -> Limits {
  rise = condition.max_rate * (F64(sample.time - @ceiling.time) / 1e6)
  fall = condition.max_rate * (F64(sample.time - @floor.time) / 1e6)
  Limits {
    ceiling: if sample.margin - @ceiling.margin <= rise { sample } else { @ceiling },
    floor: if @floor.margin - sample.margin <= fall { sample } else { @floor },
  }
}
