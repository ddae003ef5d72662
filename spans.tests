import ./tests/helpers { edges, spans_of }

fn span(start: Time, end: Time, opener: Size, closer: Size) -> Span {
  Span { start, end, opened_by: :condition(opener), closed_by: :condition(closer) }
}

test "spans that meet are joined, and empty ones are left out" {
  var spans = spans_of([(0, 5), (2, 3), (7, 7), (8, 9)])
  spans.add(span(9, 12, 1, 1))
  expect spans.list == [span(0, 5, 0, 0), span(8, 12, 0, 1)]
}

test "each edge keeps its cause" {
  first = spans_of([(0, 10), (20, 30)])
  second = spans_of([(5, 25)], condition: 1)
  expect first.intersection(second).list == [span(5, 10, 1, 0), span(20, 25, 0, 1)]
  expect first.without(second).list == [span(0, 5, 0, 1), span(25, 30, 1, 0)]
  expect second.union(spans_of([(0, 10)])).list == [span(0, 25, 0, 1)]
}

test "where edges coincide, the first set's cause is kept" {
  first = spans_of([(0, 10)])
  expect first.intersection(spans_of([(0, 10)], condition: 1)).list == first.list
  expect first.union(spans_of([(0, 10)], condition: 1)).list == first.list
  expect first.without(spans_of([(-5, 0), (10, 15)], condition: 1)).list == first.list
}

test "a set can reach both ends of time" {
  always = spans_of([(-max_time, max_time)])
  expect always.without(always).list == []
  expect edges(always.union(Spans()).list) == [(-max_time, max_time)]
}

test "a span of exactly the duration lasts" {
  expect spans_of([(0, 4), (10, 15), (20, 26)]).lasting(5).list
    == spans_of([(10, 15), (20, 26)]).list
}

test "a gap of exactly the duration isn't bridged" {
  expect spans_of([(0, 1), (5, 6), (11, 12), (13, 14)]).bridged(5).list
    == spans_of([(0, 6), (11, 14)]).list
}

test "widened spans join, and stop at the ends of time" {
  (spans, always) = (spans_of([(0, 1), (5, 6), (11, 12)]), spans_of([(-max_time, max_time)]))
  expect spans.widened(2, always).list == spans_of([(-2, 8), (9, 14)]).list
  expect spans.widened(Int.max_value(), always).list == always.list
}

test "a widened span doesn't jump a gap in its bounds" {
  bounds = spans_of([(0, 4), (5, 30), (31, 40)])
  expect spans_of([(6, 7), (28, 30)]).widened(5, bounds).list == spans_of([(5, 12), (23, 30)]).list
}
