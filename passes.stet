// Finds the periods when several smooth conditions hold together, such as when a satellite can
// photograph a target. The caller keeps the models, and says how fast each one can change.

must only panic explicitly
must terminate

import ./contradictions {
  Contradiction, are_all_reported, are_ordinary, clearly_disagree, find_contradictions,
  shows_a_false_limit,
}
import ./lone_sampler { LoneSampler }
import ./request { Request }
import ./rule { Rule, names_only_real_conditions }
import ./schedule { Schedule }
import ./search { Problem, Sample, Search, World, are_distinct, ask }
import ./settle { settle_requests, settle_rule }
import ./shared_sampler { SharedSampler }
import ./spans { Span, covers, in_order }

// What a search found. Free it with `passes_drop_Report`.
pub data Report {
  // False if there are any contradictions. The windows may then be wrong, and some may be missing.
  // True doesn't confirm the rate limits, since a few samples can't catch every wrong one.
  is_guaranteed: Bool,
  // The periods in which every moment qualifies, in order.
  windows: List<Span>,
  // The periods that may or may not qualify, in order.
  uncertain: List<Span>,
  // One for each sample that disagrees with an earlier one about a rate limit, in order of time.
  contradictions: List<Contradiction>,
  // Every answer that the models gave, in the order that they were asked.
  samples: List<Sample>,
}

// Finds the windows in which `rule` is met. `measure` is given a condition's index and a time, and
// returns that condition's margin then. It's only asked about times that are in the search.
export fn find(search: Search, rule: Rule, measure: fn(Int, Int) -> F64) -> Report fails Problem {
  // **No chance is missed, and no window is false,** if the rate limits are true.
  claim if succeeds {
    every world: World {
      if world.fits(search, result.samples) {
        every time in search.start..search.end {
          if rule.is_met(world, time) {
            covers(result.windows, time) or covers(result.uncertain, time)
          } else {
            not covers(result.windows, time)
          }
        }
      }
    }
  }

  // **Uncertain means too close to call,** if the rate limits are true. Whether an uncertain moment
  // qualifies turns on margins that are too close to zero, or on time outside the search.
  claim if succeeds {
    every world: World {
      if world.fits(search, result.samples) {
        every time in search.start..search.end {
          if covers(result.uncertain, time) {
            rule.is_met_if(true, world, search.whole(), time)
              and not rule.is_met_if(false, world, search.whole(), time)
          }
        }
      }
    }
  }

  // **No window is shorter than the rule's minimum duration,** whatever the models return.
  claim if succeeds {
    every window in result.windows { window.end - window.start >= rule.min_duration }
  }

  // **The schedule is in order,** whatever the models return.
  claim if succeeds { in_order(result.windows) and in_order(result.uncertain) }
  claim if succeeds {
    every time: Int {
      not (covers(result.windows, time) and covers(result.uncertain, time))
        and if covers(result.windows, time) or covers(result.uncertain, time) {
          search.start <= time < search.end
        }
    }
  }

  // **Samples that contradict a rate limit are reported, and the guarantee is withdrawn,** unless
  // they're within rounding of it.
  claim if succeeds and are_ordinary(search, result.samples) {
    are_all_reported(search, result.samples, result.contradictions)
      and every first in result.samples {
        every second in result.samples {
          if first.time <= second.time and clearly_disagree(search, first, second) {
            not result.is_guaranteed
          }
        }
      }
  }

  // **The guarantee is only withdrawn for samples that do contradict a rate limit.**
  claim if succeeds {
    result.is_guaranteed == result.contradictions.is_empty()
      and every each in result.contradictions { each.is_real(search, result.samples) }
  }

  claim if succeeds {
    every world: World {
      if world.fits(search, result.samples) { result.is_guaranteed }
    }
  }

  // **The samples are just the models' answers,** in the order that they were asked.
  claim if succeeds { search.records(ask.calls, [], result.samples) }

  // **The models are only asked about moments in the search,** even if it then fails.
  claim before ask(condition, time, _) { condition < search.conditions.size and search.has(time) }
  claim if succeeds { search.includes(result.samples) }

  // **No model is called before a cheaper one,** however the rule is nested.
  claim if succeeds { search.is_cheapest_first(result.samples) }

  // **A bad search or rule is refused before any model is called.** A good one only fails for a
  // margin that isn't finite, or once it has used all its samples, and it never uses more.
  spec is_good = search.is_valid() and rule.is_valid(search.conditions.size) and rule.fits_in(100)
  claim if not is_good { fails and ask never called }
  claim if is_good and fails problem { search.is_stopped_by(problem, 0, ask.calls) }
  claim if succeeds { result.samples.size <= search.max_samples }

  search.validate()
  rule.validate(search.conditions.size)
  proof names_only_real_conditions(rule, search.conditions.size)

  var sampler = LoneSampler {}
  found = settle_rule(rule, search.whole(), edit sampler, measure)
  samples = take sampler.samples
  contradictions = find_contradictions(search, samples)
  prove every world: World {
    if world.gave(samples) and contradictions.size > 0 { not world.obeys(search) }
  } by {
    shows_a_false_limit(contradictions[0], search, samples, world)
  }

  Schedule { is_guaranteed, windows, uncertain } =
    Schedule.of(found, search.whole(), is_guaranteed: contradictions.is_empty())
  Report { is_guaranteed, windows, uncertain, contradictions, samples }
}

// What a search for many requests found. Free it with `passes_drop_Plan`.
pub data Plan {
  // False if there are any contradictions. Each schedule says whether they affect it.
  is_guaranteed: Bool,
  // One for each request, in the order given.
  schedules: List<Schedule>,
  // One for each sample that disagrees with an earlier one about a rate limit, in order of time.
  contradictions: List<Contradiction>,
  // Every answer that the models gave, in the order that they were asked.
  samples: List<Sample>,
}

// Why there's no plan.
pub data Failure {
  problem: Problem,
  // The position of the first bad request, from 0. It's unset if the problem isn't in a request.
  request: Size? = none,
}

// Finds a schedule for each of the requests, in one search. `measure` is as it is for `find`, but
// each sample serves every request that can use it, so it's never asked the same thing twice.
export fn plan(search: Search, requests: [Request], measure: fn(Int, Int) -> F64) -> Plan
    fails Failure {
  claim if succeeds { result.schedules.size == requests.size }

  // **No request misses a chance or has a false window, and uncertain means too close to call,** if
  // the limits that it names are true. The others may be wrong.
  claim if succeeds {
    every at, request in requests {
      every world: World {
        if request.rule.admits(world, search, result.samples) {
          result.schedules[at].is_right(request.rule, request.scope(search), world)
            and result.schedules[at].has_only_fair_doubts(
              request.rule,
              request.scope(search),
              world,
            )
        }
      }
    }
  }

  // **Each schedule is in order,** whatever the models return.
  claim if succeeds {
    every at, request in requests {
      result.schedules[at].is_in_order(request.rule, request.scope(search))
    }
  }

  // **No model is asked twice about the same moment.** The samples are just the models' answers.
  claim if succeeds { are_distinct(result.samples) }
  claim if succeeds { search.records(ask.calls, [], result.samples) }

  // **A request loses its guarantee exactly when it names a condition that has a contradiction.**
  claim if succeeds {
    every at, request in requests {
      result.schedules[at].is_guaranteed
        == every each in result.contradictions { not request.rule.names(each.later.condition) }
    }
  }

  // **So it keeps it if the limits that it names are true.**
  claim if succeeds {
    every at, request in requests {
      every world: World {
        if request.rule.admits(world, search, result.samples) { result.schedules[at].is_guaranteed }
      }
    }
  }

  // **The contradictions are real, and none is missed** unless it's within rounding of its limit.
  claim if succeeds {
    result.is_guaranteed == result.contradictions.is_empty()
      and every each in result.contradictions { each.is_real(search, result.samples) }
  }

  claim if succeeds and are_ordinary(search, result.samples) {
    are_all_reported(search, result.samples, result.contradictions)
  }

  // **The models are only asked about moments in the search, and never before a cheaper one.**
  claim before ask(condition, time, _) { condition < search.conditions.size and search.has(time) }
  claim if succeeds { search.is_cheapest_first(result.samples) }

  // **A bad search is refused, or else the first bad request, before any model is called.** A good
  // plan only fails as `find` does, and has one budget for all its requests.
  spec count = search.conditions.size
  spec is_good = search.is_valid() and every request in requests { request.is_valid(count) }
  claim if not is_good { fails and ask never called }
  claim if fails failure {
    if failure.request is some(at) {
      search.is_valid()
        and at < requests.size
        and not requests[at].is_valid(count)
        and every earlier in requests[..at] { earlier.is_valid(count) }
    } else {
      is_good or not search.is_valid()
    }
  }

  claim if is_good and fails failure { search.is_stopped_by(failure.problem, 0, ask.calls) }
  claim if succeeds { result.samples.size <= search.max_samples }

  search.validate() catch problem { fail Failure { problem } }
  for at, request in requests {
    request.validate(search.conditions.size) catch problem { fail Failure { problem, request: at } }
  }

  var sampler = SharedSampler(search)
  found = settle_requests(requests, search, edit sampler, measure) catch problem {
    fail Failure { problem }
  }

  samples = sampler.into_samples()
  contradictions = find_contradictions(search, samples)
  prove every each in contradictions {
    every world: World {
      if world.gave(samples) { not world.obeys_limit(search, each.later.condition) }
    }
  } by {
    shows_a_false_limit(each, search, samples, world)
  }

  contradicted = Set.of(contradictions.map(each => Int(each.later.condition)))
  var schedules = List<Schedule>()
  for at, request in requests {
    invariant schedules.size == at and every done in 0..at {
      schedules[done].answers(requests[done].rule, requests[done].scope(search), samples)
        and schedules[done].is_guaranteed
          == every each in contradictions { not requests[done].rule.names(each.later.condition) }
    }

    is_guaranteed = not request.rule.conditions().any(index => contradicted.has(index))
    schedules.push(Schedule.of(found[at], request.scope(search), is_guaranteed))
  }

  Plan { is_guaranteed: contradictions.is_empty(), schedules, contradictions, samples }
}
