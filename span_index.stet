// A set of moments that's added to and read a little at a time.
//
// Each operation on a `Spans` goes through all of it. That would make a plan quadratic, since
// what's known of a shared condition can grow with each request. These only visit the spans they
// touch.

must only panic explicitly

import sorted { Entry, SortedMap }
import ./spans { Cause, Span, Spans, Time, covers, max_time }
import ./timeline { Bounds, Timeline }

// It keeps each span under its end. No two of them touch.
pub type SpanIndex { by_end: SortedMap<Int, Bounds> }
  claim @by_end.is_valid() and are_apart(@by_end.entries())

spec fn are_apart(entries: [Entry<Int, Bounds>]) -> Bool {
  every first in entries {
    first.value.start < first.value.end == first.key and every second in entries {
      if first.key < second.key { first.key < second.value.start }
    }
  }
}

pub spec fn SpanIndex.has(self, time: Int) -> Bool {
  any entry in @by_end.entries() { entry.value.start <= time < entry.value.end }
}

pub fn SpanIndex.new() -> SpanIndex {
  claim every time: Int { not result.has(time) }

  SpanIndex { by_end: SortedMap.new() }
}

pub fn SpanIndex.add(edit self, spans: Spans) {
  claim every time: Int { @has(time) == ((old self).has(time) or spans.has(time)) }

  for span in spans.list { @add_span(span.start, span.end) }
}

fn SpanIndex.add_span(edit self, from: Time, to: Time) {
  proved require from < to
  claim every time: Int { @has(time) == ((old self).has(time) or from <= time < to) }

  var start = from, end = to
  while @first_ending_after(start - 1) is some(next) and next.start <= end {
    decreases @by_end.size
    invariant start < end and @by_end.is_valid() and are_apart(@by_end.entries())
    invariant every time: Int {
      (@has(time) or start <= time < end) == ((old self).has(time) or from <= time < to)
    }

    _ = @by_end.remove(next.end)
    (start, end) = (min(start, next.start), max(end, next.end))
  }

  _ = @by_end.put(end, Bounds { start, end })
}

pub fn SpanIndex.timeline(self) -> Timeline {
  claim every time: Int { result.has(time) == @has(time) }

  Timeline(@by_end.values())
}

// The whole of each span that has a wanted moment, with this cause at both of its edges.
pub fn SpanIndex.around(self, wanted: Spans, cause: Cause) -> Spans {
  claim every time: Int {
    if result.has(time) { @has(time) }
  }

  claim every time: Int {
    if wanted.has(time) and @has(time) { result.has(time) }
  }

  var found = Spans(), done: Time = -max_time
  for at, span in wanted.list {
    invariant @has_spans_of(found, done) and @has_found_all(found, wanted, done)
    invariant every earlier in wanted.list[..at] { @has_found_all(found, wanted, earlier.end) }

    if span.end <= done { continue }

    done = max(done, span.start)
    for entry in @by_end.iter().greater_than(done) {
      invariant _rest.is_valid() and span.start <= done
      invariant every each in @by_end.entries() { each.key <= done or _rest.entries().has(each) }
      invariant every each in _rest.entries() { each.key > done and @by_end.entries().has(each) }

      next = entry.value
      if next.start >= span.end { break }

      found.add(Span { start: next.start, end: next.end, opened_by: cause, closed_by: cause })
      done = next.end
    }
  }

  found
}

// Each of its moments that's wanted, and is before this time, has been found.
spec fn SpanIndex.has_found_all(self, found: Spans, wanted: Spans, before: Int) -> Bool {
  every time: Int {
    if wanted.has(time) and @has(time) and time < before { found.has(time) }
  }
}

// It has all that was found, and no span that ends after this time starts before one of those.
spec fn SpanIndex.has_spans_of(self, found: Spans, time: Int) -> Bool {
  (every moment: Int {
    if found.has(moment) { @has(moment) }
  })
    and every span in found.list {
      every entry in @by_end.entries() {
        if entry.key > time { span.start <= entry.value.start }
      }
    }
}

fn SpanIndex.first_ending_after(self, time: Int) -> Bounds? {
  claim if result is some(found) {
    found.end > time and any entry in @by_end.entries() { entry.value == found }
  }

  claim every entry in @by_end.entries() {
    if entry.key > time { result is some(found) and found.end <= entry.key }
  }

  @by_end.iter().greater_than(time).first()?.value
}
