// Sets of moments, kept as sorted spans whose edges remember what caused them.

part proofs/spans

must only panic explicitly

import ./condition { Condition }

// How far a time may be from the epoch, in microseconds. It's about 31,000 years, so that a sum or
// a difference of a few times fits in 64 bits.
export const max_time = 1_000_000_000_000_000_000

// Microseconds from an epoch of the caller's choice.
pub type Time = Int where -max_time <= it <= max_time

// What makes a span begin or end: an edge of the search, or the condition with this index.
pub type Cause = search_start | search_end | condition(Size)

// The moments from `start` up to, but not including, `end`.
pub data Span { start: Time, end: Time, opened_by: Cause, closed_by: Cause }

pub spec fn covers(spans: [Span], time: Int) -> Bool {
  any span in spans { span.start <= time < span.end }
}

// No span is empty, and each ends before the next begins, so they don't even touch.
pub spec fn in_order(spans: [Span]) -> Bool {
  (every span in spans { span.start < span.end }) and every i in 0..spans.size {
    every j in i + 1..spans.size { spans[i].end < spans[j].start }
  }
}

pub type Spans { pub readonly list: List<Span> }
  claim in_order(@list)

pub spec fn Spans.has(self, time: Int) -> Bool { covers(@list, time) }

// It has every moment of some run of this duration that includes `time`.
pub spec fn Spans.has_run_through(self, time: Int, duration: Int) -> Bool {
  length = max(duration, 1)
  any start in time - length + 1..time + 1 { @has_all(start, length) }
}

// It has some moment of every such run.
pub spec fn Spans.breaks_runs_through(self, time: Int, duration: Int) -> Bool {
  length = max(duration, 1)
  every start in time - length + 1..time + 1 { @has_any(start, length) }
}

pub spec fn Spans.has_all(self, start: Int, length: Int) -> Bool {
  every moment in start..start + length { @has(moment) }
}

pub spec fn Spans.has_any(self, start: Int, length: Int) -> Bool {
  any moment in start..start + length { @has(moment) }
}

pub fn Spans.new() -> Spans {
  claim result.list.is_empty()

  Spans { list: [] }
}

pub fn Spans.of(span: Span) -> Spans {
  claim every time: Int { result.has(time) == (span.start <= time < span.end) }

  var spans = Spans()
  spans.add(span)
  spans
}

// All the time from its first moment to its last.
pub fn Spans.extent(self) -> Spans {
  claim every time: Int {
    if @has(time) { result.has(time) }
  }

  if @list.is_empty() { return Spans() }

  Spans.of(Span { ..@list[0], end: @list[@list.size - 1].end })
}

// Adds a span that begins no earlier than the last one does, and joins the two if they meet.
pub fn Spans.add(edit self, span: Span) {
  proved require every earlier in @list { earlier.start <= span.start }
  claim every time: Int {
    @has(time) == ((old self).has(time) or span.start <= time < span.end)
  }

  claim every each in @list { each.start <= span.start }

  if span.start >= span.end { return }

  if edit @list.last() is some(last) and span.start <= last.end {
    if span.end > last.end { (last.end, last.closed_by) = (span.end, span.closed_by) }
  } else {
    @list.push(span)
  }
}

// The moments that are in both. Where two edges coincide, the result keeps the cause from `self`,
// unless the other one is the cheaper of these `conditions`. So does `union`.
pub fn Spans.intersection(self, other: Spans, conditions: [Condition] = []) -> Spans {
  claim every time: Int { result.has(time) == (@has(time) and other.has(time)) }

  var both = Spans(), i = 0, j = 0
  while i < @list.size and j < other.list.size {
    invariant if i < @list.size and j < other.list.size {
      every span in both.list { span.start <= max(@list[i].start, other.list[j].start) }
    }

    invariant every time: Int {
      (@has(time) and other.has(time))
        == (both.has(time) or (covers(@list[i..], time) and covers(other.list[j..], time)))
    }

    (mine, theirs) = (@list[i], other.list[j])
    both.add(overlap(mine, theirs, conditions))
    if mine.end <= theirs.end { i += 1 } else { j += 1 }
  }

  both
}

pub fn Spans.union(self, other: Spans, conditions: [Condition] = []) -> Spans {
  claim every time: Int { result.has(time) == (@has(time) or other.has(time)) }

  @complement().intersection(other.complement(), conditions).complement()
}

pub fn Spans.without(self, other: Spans) -> Spans {
  claim every time: Int { result.has(time) == (@has(time) and not other.has(time)) }

  @intersection(other.complement())
}

// Leaves out the spans that are shorter than `duration`.
pub fn Spans.lasting(self, duration: Int) -> Spans {
  claim every time: Int {
    result.has(time) == any span in @list {
      span.start <= time < span.end and span.end - span.start >= duration
    }
  }

  claim every time: Int { result.has(time) == @has_run_through(time, duration) } by {
    long_spans_are_runs(self, time, duration)
  }

  Spans { list: @list.filter(span => span.end - span.start >= duration) }
}

// Fills each gap between two spans that's shorter than `duration`.
pub fn Spans.bridged(self, duration: Int) -> Spans {
  claim every time: Int {
    result.has(time) == (@has(time) or @has_short_gap_at(time, duration))
  }

  claim every time: Int { result.has(time) == @breaks_runs_through(time, duration) } by {
    short_gaps_break_runs(self, time, duration)
  }

  var joined = Spans()
  for at, span in @list {
    is_near = at > 0 and span.start - @list[at - 1].end < duration
    joined.add(if is_near { Span { ..span, start: @list[at - 1].end } } else { span })
  }

  joined
}

pub spec fn Spans.has_short_gap_at(self, time: Int, duration: Int) -> Bool {
  any at in 1..@list.size {
    @list[at - 1].end <= time < @list[at].start and @list[at].start - @list[at - 1].end < duration
  }
}

// Moves each edge outward by `distance`, but not out of the span of `bounds` that it's in.
pub fn Spans.widened(self, distance: Int, bounds: Spans) -> Spans {
  proved require distance >= 0
  claim every time: Int {
    result.has(time) == is_within_reach(time, @list, distance, bounds.list)
  }

  claim every time: Int {
    every from: Int {
      if @has(from) and bounds.links(from, time, distance) { result.has(time) }
    }
  } by {
    links_keep_to_one_span(bounds, from, time, distance)
  }

  var wide = Spans(), i = 0, j = 0
  while i < @list.size and j < bounds.list.size {
    invariant if i < @list.size and j < bounds.list.size {
      every each in wide.list {
        each.start <= max(@list[i].start - distance, bounds.list[j].start)
      }
    }

    invariant every time: Int {
      is_within_reach(time, @list, distance, bounds.list)
        == (wide.has(time) or is_within_reach(time, @list[i..], distance, bounds.list[j..]))
    }

    (span, bound) = (@list[i], bounds.list[j])
    if span.start < bound.end and bound.start < span.end {
      start = span.start - min(distance, span.start - bound.start)
      wide.add(Span { ..span, start, end: span.end + min(distance, bound.end - span.end) })
    }

    if span.end <= bound.end { i += 1 } else { j += 1 }
  }

  wide
}

// The two moments are at most this far apart, and it has them both and all that's between them.
pub spec fn Spans.links(self, from: Int, to: Int, distance: Int) -> Bool {
  (to - from).abs() <= distance and every time in min(from, to)..max(from, to) + 1 { @has(time) }
}

pub spec fn is_within_reach(time: Int, spans: [Span], distance: Int, bounds: [Span]) -> Bool {
  any bound in bounds {
    bound.start <= time < bound.end and any span in spans {
      span.start < bound.end
        and bound.start < span.end
        and span.start - distance <= time < span.end + distance
    }
  }
}

// All other moments. What closes a span opens the gap after it.
fn Spans.complement(self) -> Spans {
  claim every time: Int {
    result.has(time) == (-max_time <= time < max_time and not @has(time))
  }

  var gaps = Spans(), start: Time = -max_time, opened_by = Cause.search_start
  for at, span in @list {
    invariant start == if at == 0 { -max_time } else { @list[at - 1].end }
    invariant every time: Int {
      gaps.has(time) == (-max_time <= time < start and not @has(time))
    }

    gaps.add(Span { start, end: span.start, opened_by, closed_by: span.opened_by })
    (start, opened_by) = (span.end, span.closed_by)
  }

  gaps.add(Span { start, end: max_time, opened_by, closed_by: :search_end })
  gaps
}

// This is empty if the two don't overlap.
fn overlap(first: Span, second: Span, conditions: [Condition]) -> Span {
  second_opens = second.start > first.start
    or (second.start == first.start and is_cheaper(second.opened_by, first.opened_by, conditions))
  second_closes = second.end < first.end
    or (second.end == first.end and is_cheaper(second.closed_by, first.closed_by, conditions))
  opener = if second_opens { second } else { first }
  closer = if second_closes { second } else { first }
  Span { ..opener, end: closer.end, closed_by: closer.closed_by }
}

fn is_cheaper(cause: Cause, other: Cause, conditions: [Condition]) -> Bool {
  cause is :condition(index)
    and other is :condition(other_index)
    and conditions.get(index) is some(condition)
    and conditions.get(other_index) is some(other_condition)
    and condition.cost < other_condition.cost
}
