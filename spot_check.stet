// Spends a few samples on giving a wrong rate limit the chance to show.
//
// A scan can't be left to do that. The lower the limit, the longer its steps, so one that's far too
// low leaves it with a few samples that are far apart, and those may happen to agree.

must only panic explicitly

import ./search { Problem, Sample, Search, adds_samples_of, are_distinct, ask }
import ./spans { Time }
import ./timeline { Timeline }

// Two moments to sample. A check has eight such pairs.
pub data Pair { earlier: Time, later: Time }

pub spec fn have_time(pairs: [Pair], time: Int) -> Bool {
  any pair in pairs { time == pair.earlier or time == pair.later }
}

// Where a pair goes on the timeline of the moments at which a condition is needed.
data Placement {
  // How far through that time they are, from 0 to 1.
  place: F64,
  // The microseconds between them are those of the whole time, raised to this power.
  spread: F64,
}

// Close samples show a fast margin's slope, and distant ones show a slow change that noise hides.
// In a day, these are from 24 ms to 2 hours apart. The places aren't round, so that a margin that
// repeats doesn't keep step with them, and the closest pairs are kept away from each other.
const placements = [
  Placement { place: 0.0707106781, spread: 0.69 },
  Placement { place: 0.1732050808, spread: 0.47 },
  Placement { place: 0.3316624790, spread: 0.83 },
  Placement { place: 0.4358898944, spread: 0.61 },
  Placement { place: 0.6082762530, spread: 0.40 },
  Placement { place: 0.6855654600, spread: 0.76 },
  Placement { place: 0.8888194417, spread: 0.54 },
  Placement { place: 1.0, spread: 0.90 },
]

// Samples a condition that has been scanned, at the times of a check's pairs. It leaves out those
// that are in `asked`, and adds the rest there. It returns nothing, since what it sees must only be
// compared with the other samples, and never move an edge.
pub fn spot_check(
  search: Search,
  condition: Size,
  pairs: [Pair],
  edit asked: List<Time>,
  edit samples: List<Sample>,
  measure: fn(Int, Int) -> F64,
) fails Problem {
  proved require condition < search.conditions.size
  proved require search.includes(samples)
  proved require pairs.size <= 8
  proved require every pair in pairs { search.has(pair.earlier) and search.has(pair.later) }
  claim if succeeds {
    search.includes(samples) and search.records(ask.calls, old samples, samples)
  }

  claim if fails problem { search.is_stopped_by(problem, (old samples).size, ask.calls) }
  claim before ask(index, time, _) { index == condition and have_time(pairs, time) }
  claim ask.calls.size <= 16
  claim if succeeds {
    adds_samples_of(condition, old samples, samples)
      and every new in (old samples).size..samples.size { have_time(pairs, samples[new].time) }
  }

  claim every time in asked { (old asked).has(time) or have_time(pairs, time) }
  claim if succeeds and lists_all(old asked, condition, old samples) {
    lists_all(asked, condition, samples) and if are_distinct(old samples) { are_distinct(samples) }
  }

  for at, pair in pairs {
    invariant ask.calls.size <= 2 * at
    invariant search.includes(samples) and search.records(ask.calls, old samples, samples)

    for done, time in [pair.earlier, pair.later] {
      invariant ask.calls.size <= 2 * at + done

      if asked.has(time) { continue }

      _ = search.take_sample(condition, time, edit samples, measure)
      asked.push(time)
    }
  }
}

// It has the time of each sample of this condition.
pub spec fn lists_all(asked: [Time], condition: Size, samples: [Sample]) -> Bool {
  every sample in samples { sample.condition != condition or asked.has(sample.time) }
}

// Eight pairs of the needed moments, which end with the last, or none if there are no moments.
pub fn spread_pairs(needed: Timeline) -> List<Pair> {
  claim result.size is 0 | 8
  claim every pair in result { needed.has(pair.earlier) and needed.has(pair.later) }

  var pairs = List<Pair>()
  last = needed.duration() - 1
  if last < 0 { return pairs }

  pairs.reserve(placements.size)
  for placement in placements {
    apart = F64(last).pow(placement.spread).to_int_clamped(0, last)
    later = last - (F64(last - apart) * (1.0 - placement.place)).to_int_clamped(0, last - apart)
    pairs.push(Pair { earlier: needed.moment_at(later - apart), later: needed.moment_at(later) })
  }

  pairs
}
