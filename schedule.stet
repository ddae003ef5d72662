// The answer to one request.

must only panic explicitly

import ./rule { Rule }
import ./scan { Findings }
import ./search { Sample, Scope, World }
import ./settle { is_settled }
import ./spans { Span, Spans, covers, in_order, runs_make_long_spans }

// What a plan found for one request. It's freed with the plan.
pub data Schedule {
  // False if a condition that the request names has a contradiction. The windows may then be wrong,
  // and some may be missing. True doesn't confirm the rate limits.
  is_guaranteed: Bool,
  // The periods in which every moment qualifies, in order.
  windows: List<Span>,
  // The periods that may or may not qualify, in order.
  uncertain: List<Span>,
}

// Every qualifying moment is in a window or an uncertain stretch, and no other is in a window.
pub spec fn Schedule.is_right(self, rule: Rule, scope: Scope, world: World) -> Bool {
  every time in scope.start..scope.end {
    if rule.is_met(world, time) {
      covers(@windows, time) or covers(@uncertain, time)
    } else {
      not covers(@windows, time)
    }
  }
}

// Whether an uncertain moment qualifies turns on margins that are too close to zero, or on time
// outside the scope.
pub spec fn Schedule.has_only_fair_doubts(self, rule: Rule, scope: Scope, world: World) -> Bool {
  every time in scope.start..scope.end {
    if covers(@uncertain, time) {
      rule.is_met_if(true, world, scope, time) and not rule.is_met_if(false, world, scope, time)
    }
  }
}

// Its spans are sorted, are in the scope and never overlap, and no window is too short.
pub spec fn Schedule.is_in_order(self, rule: Rule, scope: Scope) -> Bool {
  in_order(@windows)
    and in_order(@uncertain)
    and (every window in @windows { window.end - window.start >= rule.min_duration })
    and every time: Int {
      not (covers(@windows, time) and covers(@uncertain, time))
        and if covers(@windows, time) or covers(@uncertain, time) { scope.has(time) }
    }
}

pub spec fn Schedule.answers(self, rule: Rule, scope: Scope, samples: [Sample]) -> Bool {
  @is_in_order(rule, scope) and every world: World {
    if rule.admits(world, scope.search, samples) {
      @is_right(rule, scope, world) and @has_only_fair_doubts(rule, scope, world)
    }
  }
}

pub fn Schedule.of(found: Findings, scope: Scope, is_guaranteed: Bool) -> Schedule {
  proved require scope.is_valid()
  claim result.is_guaranteed == is_guaranteed
  claim every rule: Rule {
    every samples: List<Sample> {
      if is_settled(found, rule, scope, samples) { result.answers(rule, scope, samples) }
    }
  }

  period = Spans.of(scope.period())
  windows = period.intersection(found.met)
  prove every rule: Rule {
    if every time: Int {
      if windows.has(time) { windows.has_run_through(time, rule.min_duration) }
    } {
      every window in windows.list { window.end - window.start >= rule.min_duration }
    }
  } by {
    runs_make_long_spans(windows, rule.min_duration)
  }

  Schedule {
    is_guaranteed,
    windows: windows.list,
    uncertain: period.without(found.met).without(found.unmet).list,
  }
}
