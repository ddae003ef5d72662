import math { tau }
import ./search { Search }
import ./tests/helpers { all_of, only, second, steady }

const conditions = [steady; 2]

fn scope() -> Scope {
  Search { conditions, start: 0, end: 100 * second, resolution: 1000, max_samples: 9999 }.whole()
}

fn both() -> Rule { all_of([only(0), only(1)]) }

// Condition 0 holds for ten spans and fails for ten, and condition 1 always holds.
fn margin(condition: Int, time: Int) -> F64 {
  if condition == 0 { (tau * F64(time) / 1e7).sin() } else { 1000.0 }
}

fn progress_of_both(edit sampler: SharedSampler) -> Progress {
  var parts = List<Progress>()
  for index in 0..2 {
    found = sampler.look(scope(), index, Spans.of(scope().period()), margin)
    parts.push(Progress { of_test: found, of_rule: found, parts: [] })
  }

  found = combine_all(parts, scope())
  Progress { of_test: found, of_rule: found, parts }
}

test "only a use with too many spans is dropped, with its group, and all of it comes back" {
  var sampler = SharedSampler(scope().search)
  progress = progress_of_both(edit sampler)
  expect Shelved.trimmed(progress, both(), 20).kept is :whole(_)

  var shelved = Shelved.trimmed(progress, both(), 19)
  expect shelved.kept is :parts([:extent(_), :whole(_)])
  expect shelved.take_out(both(), scope(), sampler) == progress
}

test "a condition's samples are shared out among all its uses" {
  var sampler = SharedSampler(scope().search)
  _ = progress_of_both(edit sampler)
  count = sampler.known[0].sample_count()
  expect count > 100 and sampler.known[1].sample_count() == 1

  use_counts = count_uses([both(), only(0), only(0)].map(rule => Request { rule }))
  expect fair_share(only(0), use_counts, sampler) == count / 3
  expect fair_share(both(), use_counts, sampler) == (count / 3 + 1) / 2
  expect fair_share(all_of([]), use_counts, sampler) == 0
}
