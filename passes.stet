// Finds the periods when several smooth conditions hold together, such as when a satellite can
// photograph a target. The caller keeps the models, and says how fast each one can change.

must only panic explicitly

import ./rule { Rule }
import ./search { Problem, Sample, Search, World }
import ./spans { Span, Spans, covers, in_order }

// What a search found. Free it with `passes_drop_Report`.
pub data Report {
  // The periods in which every moment qualifies, in order.
  windows: List<Span>,
  // The periods that may or may not qualify, in order.
  uncertain: List<Span>,
  // Every answer that the models gave, in the order that they were asked.
  samples: List<Sample>,
}

// Finds the windows in which `rule` is met. `measure` is given a condition's index and a time, and
// returns that condition's margin then. It's only asked about times that are in the search.
export fn find(search: Search, rule: Rule, measure: fn(Int, Int) -> F64) -> Report fails Problem {
  // **No chance is missed, and no window is false,** if the rate limits are true.
  claim if succeeds {
    every world: World {
      if world.fits(search, result.samples) {
        every time in search.start..search.end {
          if rule.is_met(world, time) {
            covers(result.windows, time) or covers(result.uncertain, time)
          } else {
            not covers(result.windows, time)
          }
        }
      }
    }
  }

  // **The schedule is in order,** whatever the models return.
  claim if succeeds { in_order(result.windows) and in_order(result.uncertain) }
  claim if succeeds {
    every time: Int {
      not (covers(result.windows, time) and covers(result.uncertain, time))
        and if covers(result.windows, time) or covers(result.uncertain, time) {
          search.start <= time < search.end
        }
    }
  }

  search.check()
  rule.check(search.conditions.size)

  period = Spans.of(search.period())
  var samples = List<Sample>()
  found = rule.settle(search, period, edit samples, measure)
  Report {
    windows: period.intersection(found.met).list,
    uncertain: period.without(found.met).without(found.unmet).list,
    samples,
  }
}
