// Cuts a period to a search from 0 to 100.
fn cut(period: Period?) -> (Int, Int) {
  search = Search { conditions: [], start: 0, end: 100, resolution: 1, max_samples: 1 }
  scope = Request { rule: Rule { test: :all([]) }, period }.scope(search)
  (scope.start, scope.end)
}

test "a request with no period has the search's" { expect cut(none) == (0, 100) }

test "a period is cut to the search's" {
  expect cut(Period { start: 20, end: 30 }) == (20, 30)
  expect cut(Period { start: -5, end: 30 }) == (0, 30)
  expect cut(Period { start: 20, end: 200 }) == (20, 100)
  expect cut(Period { start: -9, end: -5 }) == (0, 0)
  expect cut(Period { start: 200, end: 300 }) == (100, 100)
}
