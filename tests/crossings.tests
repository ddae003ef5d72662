// Examples of plans whose requests share a condition that crosses zero hundreds of times.

import ./helpers { all_of, described, only, second, steady }
import ../condition { Condition }
import ../passes { find, plan }
import ../request { Period, Request }
import ../search { Search }

// The shared condition is #0. It holds within 2 s of each multiple of 10 s.
fn shared_margin(time: Int) -> F64 {
  t = F64(time) / 1e6
  2.0 - (t - 10.0 * (t / 10.0).round()).abs()
}

fn search_of(conditions: [Condition], seconds: Int) -> Search {
  Search { conditions, start: 0, end: seconds * second, resolution: 1000, max_samples: 1_000_000 }
}

const costly = Condition { ..steady, cost: 5 }

// Each of the other conditions holds for one pass of 20 s.
fn margin_with_passes(condition: Int, time: Int) -> F64 {
  if condition == 0 { return shared_margin(time) }
  10.0 - (F64(time) / 1e6 - F64(50 * condition - 30)).abs()
}

test "each request gets the shared crossings in its own pass, and alone gets what find does" {
  conditions = List.filled_by(21, index => if index == 0 { steady } else { costly })
  search = search_of(conditions, 1000)
  requests = List.filled_by(20, at => Request { rule: all_of([only(0), only(at + 1)]) })
  found = plan(search, requests, margin_with_passes)
  expect found.is_guaranteed and found.samples.size == 1474

  for at, request in requests {
    (own, crest) = (at + 1, 50 * at + 20)
    expect described(found.schedules[at].windows) == [
      "#{own} {crest - 10}..{crest - 8} #0",
      "#0 {crest - 2}..{crest + 2} #0",
      "#0 {crest + 8}..{crest + 10} #{own}",
    ]

    [alone] = plan(search, [request], margin_with_passes).schedules else panic("one schedule")
    report = find(search, request.rule, margin_with_passes)
    expect alone.windows == report.windows and alone.uncertain == report.uncertain
    expect alone.is_guaranteed and report.is_guaranteed
  }
}

test "two uses that are needed in many spans take turns at the pairs of one check" {
  requests = [(0, 1005), (1005, 2000)].map(((start, end)) => Request {
    rule: all_of([only(0), only(1)]),
    period: Period { start: start * second, end: end * second },
  })

  found = plan(search_of([steady, costly], 2000), requests, (condition, time) => {
    if condition == 0 { shared_margin(time) } else { 5000.0 }
  })

  expect found.is_guaranteed and found.schedules.map(each => each.windows.size) == [101, 100]

  times = found.samples.filter(each => each.condition == 1).map(each => each.time)
  expect times.size == 17 and times[0] == 0
  expect List.filled_by(8, pair => times[1 + 2 * pair] / second)
    == [70, 1178, 320, 1439, 610, 1680, 891, 1861]
}
