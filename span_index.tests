import ./tests/helpers { edges, spans_of }

fn SpanIndex.pairs_around(self, wanted: [(Time, Time)]) -> List<(Int, Int)> {
  edges(@around(spans_of(wanted), :condition(7)).list)
}

test "spans that meet are joined, in whatever order they come" {
  var index = SpanIndex()
  index.add(spans_of([(20, 30), (40, 50), (60, 70)]))
  index.add(spans_of([(0, 10), (30, 40), (62, 65)]))
  expect index.pairs_around([(0, 100)]) == [(0, 10), (20, 50), (60, 70)]

  index.add(spans_of([(-max_time, max_time)]))
  expect index.pairs_around([(0, 1)]) == [(-max_time, max_time)]
}

test "a span is given whole if it has a wanted moment, and not if it's only beside one" {
  var index = SpanIndex()
  index.add(spans_of([(0, 10), (20, 30), (40, 50)]))
  expect index.pairs_around([(10, 20), (30, 40)]) == []
  expect index.pairs_around([(2, 3), (9, 20), (39, 41)]) == [(0, 10), (40, 50)]
}

// Each pair is a start and a length.
fn drawn(pairs: [(i8, u8)]) -> Spans {
  spans_of(pairs.map(((start, length)) => (Time(start), Time(Int(start) + length % 20))))
}

test "an index agrees with a plain union" (batches: List<List<(i8, u8)>>, pairs: List<(i8, u8)>) {
  var index = SpanIndex(), all = Spans()
  for batch in batches {
    index.add(drawn(batch))
    all = all.union(drawn(batch))
  }

  expect index.timeline() == Timeline.of(all)

  wanted = drawn(pairs)
  touched = all.list.filter(
    span => wanted.list.any(each => each.start < span.end and span.start < each.end)
  )
  expect edges(index.around(wanted, :condition(7)).list) == edges(touched)
}
