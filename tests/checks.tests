// Lists the moments of a check, for spot_check.tests and need.tests.

import ../spans { Spans, Time }
import ../spot_check { Pair, spread_pairs }
import ../timeline { Timeline }

pub fn times_in(pairs: [Pair]) -> List<Time> {
  var times = List<Time>()
  for pair in pairs { times.extend([pair.earlier, pair.later]) }
  times
}

// Where `find` checks a use that's needed at these moments.
pub fn check_times(wanted: Spans) -> List<Time> { times_in(spread_pairs(Timeline.of(wanted))) }
