import ./tests/helpers { steady }

fn search_of(conditions: [Condition]) -> Search {
  Search { conditions, start: 0, end: 100, resolution: 1, max_samples: 2 }
}

test "a search's numbers are checked" {
  conditions = [steady]
  search = search_of(conditions)
  expect search.validate() succeeds
  expect Search { ..search, start: -max_time, end: max_time }.validate() succeeds
  expect Search { ..search, start: 100 }.validate() succeeds
  expect Search { ..search, start: 101 }.validate() fails :bad_period
  expect Search { ..search, start: -max_time - 1 }.validate() fails :bad_period
  expect Search { ..search, end: max_time + 1 }.validate() fails :bad_period
  expect Search { ..search, resolution: 0 }.validate() fails :bad_resolution
  expect Search { ..search, max_samples: 0 }.validate() fails :bad_max_samples
}

test "a bad condition is named" {
  bad = each(-1.0, F64.nan(), F64.infinity())
  expect search_of([steady, Condition { ..steady, max_rate: 0.0 }]).validate() fails :bad_rate(1)
  expect search_of([steady, Condition { ..steady, max_rate: bad }]).validate() fails :bad_rate(1)
  expect search_of([steady, Condition { ..steady, noise: bad }]).validate() fails :bad_noise(1)
}

test "samples are kept as the model gave them, up to the limit" {
  conditions = [steady, steady]
  search = search_of(conditions)
  var samples = List<Sample>()
  for time in [7, 3] {
    _ = search.take_sample(1, time, edit samples, (index, at) => F64(index * 100 + at))
  }

  expect search.take_sample(0, 9, edit samples, (_, _) => 0.0) fails :too_many_samples(0)
  expect samples == [
    Sample { condition: 1, time: 7, margin: 107.0 },
    Sample { condition: 1, time: 3, margin: 103.0 },
  ]
}

test "a margin has to be a finite number" {
  conditions = [steady]
  bad = each(F64.nan(), F64.infinity(), -F64.infinity())
  var samples = List<Sample>()
  expect search_of(conditions).take_sample(0, 9, edit samples, (_, _) => bad) fails :not_finite(
    Sample { condition: 0, time: 9, .. }
  )
}
