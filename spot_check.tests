import ./condition { Condition }
import ./passes { find }
import ./lone_sampler { LoneSampler }
import ./spans { Spans, max_time }
import ./tests/checks { check_times }
import ./tests/helpers { day, only, second, spans_of }

const slow = [Condition { max_rate: 1e-9, noise: 0.0, cost: 0 }]

fn search_of(end: Int, max_samples: Int = 1000) -> Search {
  Search { conditions: slow, start: 0, end, resolution: 1000, max_samples }
}

test "some checks are close together and some far apart, and no two gaps are alike" {
  (start, end) = each((0, second), (-day, 0), (day, 366 * day), (-max_time, max_time))
  times = check_times(spans_of([(start, end)])).sorted()
  gaps = List.filled_by(times.size - 1, at => times[at + 1] - times[at])
  expect times.size == 16 and times.last() == end - 1 and Set.of(gaps).size == 15
  expect gaps.count(gap => gap < (end - start) / 200) >= 4
  expect gaps.count(gap => gap > (end - start) / 20) >= 4
  expect gaps.all(gap => gap < (end - start) / 4)
}

test "checks are spread over the passes by their length, and slivers don't use them up" {
  var pairs: List<(Time, Time)> = [(0, 300 * second), (day, day + 300 * second)]
  for at in 0..50 {
    pairs.push((2 * day + at * second, 2 * day + at * second + 1000))
  }

  times = check_times(spans_of(pairs))
  expect times.count(time => time < 300 * second) == 8
  expect times.count(time => day <= time < day + 300 * second) == 7
}

test "a condition that's needed for only a few moments is asked about each at most once" {
  length = each(1..40)
  times = find(search_of(length), only(0), (_, _) => 1.0).samples.map(sample => sample.time)
  expect Set.of(times).size == times.size and times.has(0) and times.has(length - 1)
}

test "the checks count toward max_samples, and aren't cut short to fit" {
  rule = only(0)
  expect find(search_of(day, 17), rule, (_, _) => 1.0).samples.size == 17
  expect find(search_of(day, 16), rule, (_, _) => 1.0) fails :too_many_samples(0)
}

test "a check that isn't finite stops the search" {
  expect find(search_of(day), only(0), (_, time) => {
    if time == 0 { 1.0 } else { F64.nan() }
  }) fails :not_finite(_)
}

test "what the checks see doesn't change the findings" {
  wanted = spans_of([(0, 300 * second), (day / 2, day)])
  checks = check_times(wanted)
  [honest, wild] = [none, some(each(-1.0, 0.0, 1.0))].map(answer => {
    var sampler = LoneSampler {}
    found = sampler.look(search_of(day).whole(), 0, wanted, (_, time) => {
      margin = 1e-5 * (F64(time) / 2e10).sin() + 3e-6
      if checks.has(time) { answer else margin } else { margin }
    })

    expect sampler.samples.last_items(16).map(sample => sample.time) == checks
    (found.met.list, found.unmet.list)
  }) else panic("two scans")

  expect wild == honest and honest.0.size > 0 and honest.1.size > 0
}
