// A set of moments with its gaps closed up, so that they can be counted off from first to last.

must only panic explicitly

import ./spans { Spans, Time, max_time }

// The moments from `start` up to, but not including, `end`. Unlike a `Span`, it has no causes.
pub data Bounds { start: Time, end: Time }

pub type Timeline { pub readonly pieces: List<Bounds> }
  claim are_in_order(@pieces)

pub spec fn are_in_order(pieces: [Bounds]) -> Bool {
  (every piece in pieces { piece.start < piece.end })
    and every at in 1..pieces.size { pieces[at - 1].end < pieces[at].start }
}

pub spec fn Timeline.has(self, time: Int) -> Bool {
  any piece in @pieces { piece.start <= time < piece.end }
}

pub fn Timeline.new(take pieces: List<Bounds>) -> Timeline {
  proved require are_in_order(pieces)

  Timeline { pieces }
}

pub fn Timeline.of(spans: Spans) -> Timeline {
  claim every time: Int { result.has(time) == spans.has(time) }

  Timeline(spans.list.map(span => Bounds { start: span.start, end: span.end }))
}

// How many moments it has.
pub fn Timeline.duration(self) -> Int {
  claim result == duration_of(@pieces) and 0 <= result <= 2 * max_time

  var total = 0
  for at, piece in @pieces {
    // The pieces don't overlap, so the total can't overflow.
    invariant 0 <= total <= if at == 0 { 0 } else { @pieces[at - 1].end + max_time }

    total += piece.end - piece.start
  }

  total
}

pub spec fn duration_of(pieces: [Bounds]) -> Int { pieces.sum(piece => piece.end - piece.start) }

// The moment that has this many others before it.
pub fn Timeline.moment_at(self, position: Int) -> Time {
  proved require 0 <= position < duration_of(@pieces)
  claim @has(result)

  var left = position, at = 0
  while left >= @pieces[at].end - @pieces[at].start {
    invariant at < @pieces.size and left >= 0 and left == position - duration_of(@pieces[..at])

    left -= @pieces[at].end - @pieces[at].start
    at += 1
  }

  @pieces[at].start + left
}
