// Gives `find` rate limits that are far too low, as one in the wrong units is.

import math { tau }
import ../condition { Condition }
import ../passes { find }
import ../rule { Rule }
import ../search { Search }

const second = 1_000_000
const hour = 3600 * second
const day = 24 * hour

// How many of 96 searches of a daily wave keep their guarantee. Its true limit is 0.00655.
fn guaranteed_count(max_rate: F64) -> Int {
  conditions = [Condition { max_rate, noise: 0.0, cost: 0 }]
  var count = 0
  for days in [1, 3, 14, 365] {
    for start in 0..day by hour {
      end = start + days * day
      search = Search { conditions, start, end, resolution: 1000, max_samples: 100_000 }
      report = find(search, Rule { test: :condition(0) }, (_, time) => {
        90.0 * (tau * F64(time) / F64(day)).sin() - 20.0
      })

      if report.is_guaranteed { count += 1 }
    }
  }

  count
}

test "a daily wave's limit in radians is caught, whenever the search starts" {
  expect guaranteed_count(0.000115) == 0
}

test "so is one that's ten times too low" { expect guaranteed_count(0.00066) == 0 }

test "its true limit always keeps the guarantee" { expect guaranteed_count(0.0066) == 96 }

test "a margin that never changes is checked in a few samples" {
  conditions = [Condition { max_rate: 1e-9, noise: 0.0, cost: 0 }]
  search = Search { conditions, start: 0, end: day, resolution: 1000, max_samples: 100 }
  report = find(search, Rule { test: :condition(0) }, (_, _) => 1.0)
  expect report.windows is [window] and window.start == 0 and window.end == day
  expect report.is_guaranteed and report.uncertain == []
  expect 2 < report.samples.size <= 17
}
