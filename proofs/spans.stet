// Why the lengths of spans and gaps say which runs of moments a set has, and which it breaks.

part of spans

// Spans don't touch, so a run can't go on from one into the next.
proof fn long_spans_are_runs(spans: Spans, time: Int, duration: Int) {
  claim spans.has_run_through(time, duration) == any span in spans.list {
    span.start <= time < span.end and span.end - span.start >= duration
  }

  length = max(duration, 1)
  prove every span in spans.list {
    if span.start <= time < span.end and span.end - span.start >= duration {
      spans.has_all(min(time, span.end - length), length)
    }
  }

  prove every span in spans.list { not spans.has(span.start - 1) and not spans.has(span.end) }
}

proof fn short_gaps_break_runs(spans: Spans, time: Int, duration: Int) {
  claim spans.breaks_runs_through(time, duration)
    == (spans.has(time) or spans.has_short_gap_at(time, duration))

  length = max(duration, 1)
  list = spans.list
  prove every span in list { spans.has(span.start) and spans.has(span.end - 1) }
  if not spans.has(time) and not spans.has_short_gap_at(time, duration) {
    // A run fits between the spans on either side.
    next = list.find_where(span => span.start > time) else list.size
    start = if next == 0 { time - length + 1 } else { max(list[next - 1].end, time - length + 1) }
    prove not spans.has_any(start, length)  // So this run isn't broken.
  }
}

proof fn links_keep_to_one_span(spans: Spans, from: Int, to: Int, distance: Int) {
  claim if spans.links(from, to, distance) {
    any span in spans.list {
      span.start <= from < span.end and span.start <= to < span.end
    }
  }

  prove every span in spans.list { not spans.has(span.start - 1) and not spans.has(span.end) }
}

pub proof fn runs_make_long_spans(spans: Spans, duration: Int) {
  require every time: Int {
    if spans.has(time) { spans.has_run_through(time, duration) }
  }

  claim every span in spans.list { span.end - span.start >= duration } by {
    long_spans_are_runs(spans, span.start, duration)
  }
}
