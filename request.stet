// One of the things that a plan is asked to find.

must only panic explicitly

import ./rule { Rule }
import ./search { Problem, Scope, Search, validate_period }
import ./spans { max_time }

pub data Request {
  rule: Rule,
  // When the rule is wanted. It's cut to the search's period, and is all of that if it's unset.
  period: Period? = none,
  // In microseconds. It takes the place of the search's resolution, and is that if it's unset.
  resolution: Int? = none,
}

// The moments from `start` up to, but not including, `end`.
pub data Period { start: Int, end: Int }

pub spec fn Request.is_valid(self, condition_count: Int) -> Bool {
  @rule.is_valid(condition_count)
    and @rule.fits_in(100)
    and (if @period is some(period) { -max_time <= period.start <= period.end <= max_time })
    and if @resolution is some(resolution) { resolution >= 1 }
}

pub fn Request.validate(self, condition_count: Size) fails Problem {
  claim succeeds == @is_valid(condition_count)

  if @period is some(period) { validate_period(period.start, period.end) }
  if @resolution is some(resolution) and resolution < 1 { fail :bad_resolution }
  @rule.validate(condition_count)
}

// What's left of its period in this search, which may be nothing, and its resolution.
pub fn Request.scope(self, search: Search) -> Scope {
  claim identical(result.search, search)
  claim if search.is_valid() and result.resolution >= 1 { result.is_valid() }
  claim result.resolution == (@resolution else search.resolution)
  claim every time: Int {
    result.has(time)
      == (search.has(time) and if @period is some(period) { period.start <= time < period.end })
  }

  resolution = @resolution else search.resolution
  period = @period else return search.whole_at(resolution)
  start = min(max(period.start, search.start), search.end)
  Scope { search, start, end: max(min(period.end, search.end), start), resolution }
}
