// One of the things that a plan is asked to find.

must only panic explicitly

import ./rule { Rule }
import ./search { Scope, Search }

pub data Request {
  rule: Rule,
  // When the rule is wanted. It's cut to the search's period, and is all of that if it's unset.
  period: Period? = none,
}

// The moments from `start` up to, but not including, `end`.
pub data Period { start: Int, end: Int }

// What's left of its period in this search, which may be nothing.
pub fn Request.scope(self, search: Search) -> Scope {
  period = @period else return search.whole()
  start = min(max(period.start, search.start), search.end)
  Scope { search, start, end: max(min(period.end, search.end), start) }
}
