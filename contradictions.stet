// Finds the samples that show a rate limit to be wrong.

must only panic explicitly

import ./condition { Condition }
import ./search { Sample, Search, World }

// Two samples of one condition whose margins are further apart than its rate limit allows.
pub data Contradiction { earlier: Sample, later: Sample }

pub spec fn Contradiction.is_real(self, search: Search, samples: [Sample]) -> Bool {
  samples.has(@earlier)
    and samples.has(@later)
    and @earlier.condition == @later.condition < search.conditions.size
    and not search.conditions[@later.condition].allows(
      @earlier.margin,
      @later.margin,
      (@later.time - @earlier.time).abs(),
    )
}

pub proof fn shows_a_false_limit(
  found: Contradiction,
  search: Search,
  samples: [Sample],
  world: World,
) {
  require search.includes(samples) and found.is_real(search, samples) and world.gave(samples)
  claim not world.obeys(search)

  index = found.later.condition
  (first, second) = (world.margin(index, found.earlier.time), world.margin(index, found.later.time))
  prove first == found.earlier.margin and second == found.later.margin
  prove (first - second).abs() == (found.earlier.margin - found.later.margin).abs()
  prove search.start <= found.earlier.time < search.end
    and search.start <= found.later.time < search.end
  prove not search.conditions[index].allows(
    first,
    second,
    (found.earlier.time - found.later.time).abs(),
  )
}

// Of a condition's samples so far, the two that limit its later margins the most, from above and
// from below. A sample that agrees with these agrees with all the others. Comparing neighbors
// wouldn't do, since each step could then use up the noise again.
data Limits { ceiling: Sample, floor: Sample }

// Gives one contradiction for each sample that disagrees with an earlier one, in order of time.
pub fn find_contradictions(search: Search, samples: [Sample]) -> List<Contradiction> {
  proved require search.includes(samples)
  claim every contradiction in result { contradiction.is_real(search, samples) }

  var in_time_order = copy samples
  in_time_order.sort_by_int(sample => sample.time)

  var found = List<Contradiction>()
  var all_limits: List<Limits?> = List.filled(search.conditions.size, none)
  for sample in in_time_order {
    invariant every index in 0..all_limits.size {
      if all_limits[index] is some(limits) {
        samples.has(limits.ceiling)
          and limits.ceiling.condition == index
          and samples.has(limits.floor)
          and limits.floor.condition == index
      }
    }

    condition = search.conditions[sample.condition]
    limits = all_limits[sample.condition] else Limits { ceiling: sample, floor: sample }
    if disagree(condition, limits.ceiling, sample) {
      found.push(Contradiction { earlier: limits.ceiling, later: sample })
    } else if disagree(condition, limits.floor, sample) {
      found.push(Contradiction { earlier: limits.floor, later: sample })
    }

    all_limits[sample.condition] = limits.tightened(condition, sample)
  }

  found
}

fn disagree(condition: Condition, earlier: Sample, later: Sample) -> Bool {
  (earlier.margin - later.margin).abs() > condition.drift((later.time - earlier.time).abs())
}

fn Limits.tightened(self, condition: Condition, sample: Sample) -> Limits {
  rise = condition.max_rate * (F64(sample.time - @ceiling.time) / 1e6)
  fall = condition.max_rate * (F64(sample.time - @floor.time) / 1e6)
  Limits {
    ceiling: if sample.margin - @ceiling.margin <= rise { sample } else { @ceiling },
    floor: if @floor.margin - sample.margin <= fall { sample } else { @floor },
  }
}
