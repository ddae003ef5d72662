import ./tests/checks { check_times, times_in }
import ./tests/helpers { spans_of }

// This many spans of 600 microseconds, one in each thousand.
fn comb(start: Int, count: Int) -> Spans {
  spans_of(List.filled_by(count, at => (Time(start + 1000 * at), Time(start + 1000 * at + 600))))
}

fn times_for(uses: [Spans]) -> List<Time> {
  var need = Need()
  for wanted in uses { need.add(wanted) }
  times_in(need.choose_pairs())
}

test "uses that need the same time are checked just where find would be" {
  wanted = comb(0, each(0, 1, max_pooled_spans, max_pooled_spans + 1, 5000))
  expect times_for(List.filled(each(1, 2, 11), wanted)) == check_times(wanted)
}

test "uses with few spans are checked as one" {
  (first, second) = (comb(0, max_pooled_spans), comb(30_300, max_pooled_spans))
  expect times_for([first, second]) == check_times(first.union(second))
}

test "uses with many spans share the check by how long they were needed" {
  (early_count, late_count, expected) = each((100, 100, 8), (300, 100, 12), (30, 90, 4))
  (early, late) = (comb(0, early_count), comb(1_000_000, late_count))
  times = times_for(each([early, late], [late, early]))
  expect times.size == 16 and times.count(time => time < 1_000_000) == expected
}

test "a check has 16 needed moments, and ends with the last" (drawn: List<(i16, u8)>) {
  uses = drawn.map(((start, count)) => comb(7 * Int(start), count))
  var all = Spans()
  for wanted in uses { all = all.union(wanted) }

  times = times_for(uses)
  expect times.size == if all.list.is_empty() { 0 } else { 16 }
  expect times.all(time => all.list.any(span => span.start <= time < span.end))
  if all.list.last() is some(last) { expect times[15] == last.end - 1 }
}
