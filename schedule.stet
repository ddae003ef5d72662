// The answer to one request.

must only panic explicitly

import ./scan { Findings }
import ./search { Scope }
import ./spans { Span, Spans }

// What a plan found for one request. It's freed with the plan.
pub data Schedule {
  // False if a condition that the request names has a contradiction. The windows may then be wrong,
  // and some may be missing. True doesn't confirm the rate limits.
  is_guaranteed: Bool,
  // The periods in which every moment qualifies, in order.
  windows: List<Span>,
  // The periods that may or may not qualify, in order.
  uncertain: List<Span>,
}

pub fn Schedule.of(found: Findings, scope: Scope, is_guaranteed: Bool) -> Schedule {
  proved require scope.is_valid()

  period = Spans.of(scope.period())
  Schedule {
    is_guaranteed,
    windows: period.intersection(found.met).list,
    uncertain: period.without(found.met).without(found.unmet).list,
  }
}
