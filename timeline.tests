import ./tests/helpers { spans_of }

test "moments are counted across the gaps" {
  timeline = Timeline.of(spans_of([(-3, -1), (5, 6), (10, 13)]))
  expect List.filled_by(6, position => Int(timeline.moment_at(position))) == [-3, -2, 5, 10, 11, 12]
  expect timeline.duration() == 6 and Timeline.of(Spans()).duration() == 0
}
