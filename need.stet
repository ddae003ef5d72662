// The time in which a plan has needed one condition, which says where to check its rate limit.
//
// A use may be needed in a span for each crossing of a cheaper, shared condition. That's too many
// to keep for every request, so such a use only leaves the times at which it would be checked
// alone.

must only panic explicitly

import ./span_index { SpanIndex }
import ./spans { Span, Spans, Time, max_time }
import ./spot_check { times_to_check }

const max_spans = 64

pub type Need {
  // All that was needed by the uses that had at most `max_spans`.
  spans: SpanIndex = SpanIndex(),
  // One for each of the others.
  checks: List<Check> = [],
}

// The pairs of times that would check some moments, and how many moments those were.
type Check { times: List<Time>, duration: F64 }
  claim @times.size == 16

// It may be checked at this moment.
pub spec fn Need.has(self, time: Int) -> Bool {
  @spans.has(time) or any check in @checks {
    any each in check.times { each == time }
  }
}

pub fn Need.new() -> Need {
  claim every time: Int { not result.has(time) }

  Need {}
}

pub fn Need.add(edit self, wanted: Spans) {
  claim every time: Int {
    if @has(time) { (old self).has(time) or wanted.has(time) }
  }

  if wanted.list.size <= max_spans { @spans.add(wanted) } else { add_check(edit @checks, wanted) }
}

// Which eighth of the checks' total duration each pair is taken from, counting back from the check
// that ends last. They're shuffled, so that a check which gives several has them far apart.
const eighths = [7.0, 3.0, 5.0, 1.0, 6.0, 2.0, 4.0, 0.0]

// Each check gives its share of the pairs, and the last moment that was needed is among them.
pub fn Need.times_to_check(self) -> List<Time> {
  claim result.size <= 16 and every time in result { @has(time) }

  always = Span {
    start: -max_time,
    end: max_time,
    opened_by: :search_start,
    closed_by: :search_end,
  }

  var checks = copy @checks
  add_check(edit checks, @spans.around(Spans.of(always), :search_start))
  checks.sort_by(check => check.times[15])

  var total = 0.0, times = List<Time>()
  for check in checks { total += check.duration }
  for pair, eighth in eighths {
    var left = total * eighth / 8.0
    for check in reverse checks {
      left -= check.duration
      if left < 0.0 {
        times.extend(check.times[2 * pair..2 * pair + 2])
        break
      }
    }
  }

  times
}

fn add_check(edit checks: List<Check>, wanted: Spans) {
  times = times_to_check(wanted)
  if not times.is_empty() {
    checks.push(Check { times, duration: F64(wanted.duration()) })
  }
}
