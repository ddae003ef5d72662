// Tests how many samples it takes to cross the time in which a margin is within its noise of zero.

import ../condition { Condition }
import ../passes { find, plan }
import ../request { Period, Request }
import ../rule { Rule }
import ../search { Search }
import ../spans { Span }

const second = 1_000_000
const noisy = [Condition { max_rate: 1.0, noise: 100.0, cost: 0 }]

fn holds() -> Rule { Rule { test: :condition(0) } }

fn hill(_condition: Int, time: Int) -> F64 {
  min(F64(time) / 1e6 - 1000.0, 3000.0 - F64(time) / 1e6)
}

fn hill_search(resolution: Int) -> Search {
  Search { conditions: noisy, start: 0, end: 4000 * second, resolution, max_samples: 1000 }
}

// The edges are in seconds, and the tolerance is in microseconds.
fn expect_edges(spans: [Span], edges: [(Int, Int)], tolerance: Int = 10_000) {
  expect spans.size == edges.size
  for at, (start, end) in edges {
    expect (spans[at].start - start * second).abs() <= tolerance
    expect (spans[at].end - end * second).abs() <= tolerance
  }
}

test "a wide band of noise is crossed in a few samples, and its edges are found" {
  report = find(hill_search(each(1000, 1)), holds(), hill)
  expect report.is_guaranteed
  expect_edges(report.windows, [(1100, 2900)])
  expect_edges(report.uncertain, [(900, 1100), (2900, 3100)])
}

test "so it is for a rough and a fine request that share it" {
  requests = [
    Request { rule: holds(), resolution: second },
    Request { rule: holds(), period: Period { start: 0, end: 2000 * second } },
  ]

  [rough, fine] = plan(hill_search(1000), requests, hill).schedules else panic("two schedules")
  expect rough.is_guaranteed and fine.is_guaranteed
  expect_edges(rough.windows, [(1100, 2900)], tolerance: 2 * second)
  expect_edges(fine.windows, [(1100, 2000)])
  expect fine.windows[0].end == 2000 * second and fine.windows[0].closed_by == :search_end
}

test "a margin that rests at zero with no noise runs out of samples" {
  conditions = [Condition { max_rate: 1.0, noise: 0.0, cost: 0 }]
  search = Search {
    conditions,
    start: 0,
    end: 86_400 * second,
    resolution: 1000,
    max_samples: 10_000,
  }

  expect find(search, holds(), (_, _) => 0.0) fails :too_many_samples(0)
}
