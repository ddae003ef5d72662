import math { tau }
import ./search { Search }
import ./tests/helpers { all_of, any_of, only, second, steady }

const conditions = [steady; 2]

fn scope() -> Scope {
  Search { conditions, start: 0, end: 100 * second, resolution: 1000, max_samples: 9999 }.whole()
}

fn both() -> Rule { all_of([only(0), only(1)]) }

// Condition 0 holds for ten spans and fails for ten, and condition 1 always holds.
fn margin(condition: Int, time: Int) -> F64 {
  if condition == 0 { (tau * F64(time) / 1e7).sin() } else { 1000.0 }
}

fn progress_of_both(edit sampler: SharedSampler) -> Progress {
  var parts = List<Progress>()
  for index in 0..2 {
    found = sampler.look(scope(), index, Spans.of(scope().period()), margin)
    parts.push(Progress { of_test: found, of_rule: found, parts: [] })
  }

  Progress.of_group(both(), parts, scope())
}

test "only a use with too many spans is dropped, with its group, and all of it comes back" {
  var sampler = SharedSampler(scope().search)
  progress = progress_of_both(edit sampler)
  expect trim(progress, both(), 20) is :whole(_)

  kept = trim(progress, both(), 19)
  expect kept is :parts([:extent(0, _), :whole(_)])
  expect restore(kept, proof_only(progress), both(), scope(), sampler) == progress
}

// The other uses are never measured, and make the fair share almost nothing.
test "a request that's over its share is only trimmed if there's another" {
  rule = any_of(List.filled_by(100, at => only(min(at, 1))))
  var sampler = SharedSampler(scope().search), parts = Progress(rule, scope()).parts
  parts[0] = progress_of_both(edit sampler).parts[0]
  progress = Progress.of_group(rule, parts, scope())

  count = each(1, 2)
  var shelf = Shelf(List.filled(count, Request { rule }), scope().search, spare_spans: 0)
  shelf.put_back(0, progress, rule, sampler)
  expect (shelf.slots[0].kept is some(:whole(_))) == (count == 1)
  expect shelf.take_out(0, rule, scope(), sampler) == progress and shelf.slots[0].kept is none
}

test "a condition's samples are shared out among all its uses" {
  var sampler = SharedSampler(scope().search)
  _ = progress_of_both(edit sampler)
  count = sampler.known[0].sample_count()
  expect count > 100 and sampler.known[1].sample_count() == 1

  use_counts = count_uses([both(), only(0), only(0)].map(rule => Request { rule }))
  expect fair_share(only(0), use_counts, sampler) == count / 3
  expect fair_share(both(), use_counts, sampler) == (count / 3 + 1) / 2
  expect fair_share(all_of([]), use_counts, sampler) == 0
}
