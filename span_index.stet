// A set of moments that's added to and read a little at a time.
//
// Each operation on a `Spans` goes through all of it. That would make a plan quadratic, since
// what's known of a shared condition can grow with each request. These only visit the spans they
// touch.

must only panic explicitly

import sorted { SortedMap }
import ./spans { Cause, Span, Spans, Time, max_time }

data Bounds { start: Time, end: Time }

// It keeps each span under its end. No two of them touch.
pub type SpanIndex { by_end: SortedMap<Int, Bounds> }

pub fn SpanIndex.new() -> SpanIndex { SpanIndex { by_end: SortedMap.new() } }

pub fn SpanIndex.add(edit self, spans: Spans) {
  for span in spans.list { @add_span(span.start, span.end) }
}

fn SpanIndex.add_span(edit self, from: Time, to: Time) {
  var start = from, end = to
  while @first_ending_after(start - 1) is some(next) and next.start <= end {
    _ = @by_end.remove(next.end)
    (start, end) = (min(start, next.start), max(end, next.end))
  }

  _ = @by_end.put(end, Bounds { start, end })
}

// The whole of each span that has a wanted moment, with this cause at both of its edges.
pub fn SpanIndex.around(self, wanted: Spans, cause: Cause) -> Spans {
  var found = Spans(), done: Time = -max_time
  for span in wanted.list {
    done = max(done, span.start)
    while @first_ending_after(done) is some(next) and next.start < span.end {
      found.add(Span { start: next.start, end: next.end, opened_by: cause, closed_by: cause })
      done = next.end
    }
  }

  found
}

fn SpanIndex.first_ending_after(self, time: Int) -> Bounds? {
  @by_end.iter().greater_than(time).first()?.value
}
