import ./tests/helpers { edges, second, steady }

const conditions = [steady]

fn search() -> Search {
  Search { conditions, start: 0, end: 100 * second, resolution: 1000, max_samples: 1000 }
}

// A condition that holds from 30 s to 60 s, and the samples of it so far.
data Trial { knowledge: Knowledge = Knowledge(0), samples: List<Sample> = [] }

fn margin(_condition: Int, time: Int) -> F64 { min(F64(time) / 1e6 - 30.0, 60.0 - F64(time) / 1e6) }

// Looks at all of a scope, which is given in seconds.
fn Trial.look(edit self, start: Int, end: Int, resolution: Int = 1000) -> Findings {
  scope = Scope { search: search(), start: start * second, end: end * second, resolution }
  @knowledge.look(scope, Spans.of(scope.period()), edit @samples, margin)
}

fn lists(found: Findings) -> (List<Span>, List<Span>) { (found.met.list, found.unmet.list) }

test "the first use gets just what a scan does, and the next gets it with no samples" {
  (start, end) = each((0, 100), (20, 45), (45, 46))
  scope = Scope { ..search().whole(), start: start * second, end: end * second }
  var samples = List<Sample>(), trial = Trial {}
  scanned = scan(scope, 0, Spans.of(scope.period()), edit samples, margin)

  for _ in 0..2 { expect lists(trial.look(start, end)) == lists(scanned) }
  expect trial.samples == samples
}

test "a sample serves other uses as far as it reaches, on both sides" {
  var trial = Trial {}
  _ = trial.look(45, 46)
  expect trial.look(31, 40).met.list is [span]
    and span.start == 31 * second
    and span.end == 40 * second
  expect edges(trial.look(50, 59).met.list) == [(50 * second, 59 * second)]
  expect trial.samples.size == 1
}

test "a use is scanned at its scope's resolution, and not at the search's" {
  resolution = each(1, second)
  scope = Search { ..search(), resolution }.whole()
  var samples = List<Sample>(), trial = Trial {}
  scanned = scan(scope, 0, Spans.of(scope.period()), edit samples, margin)
  expect lists(trial.look(0, 100, resolution)) == lists(scanned) and trial.samples == samples
}

// The first sample is at the crossing, and the second use begins a second before it.
test "what's too close to call reaches beyond a scope by that scope's resolution" {
  var trial = Trial {}
  for (start, end) in [(30, 31), (29, 30)] { _ = trial.look(start, end, resolution: 2 * second) }
  expect trial.samples.map(sample => sample.time) == [30 * second]
}

test "only the moments that are still unjudged are scanned" {
  var trial = Trial {}
  _ = trial.look(0, 45)
  count = trial.samples.size
  found = trial.look(0, 100)
  expect trial.samples[count..].all(sample => sample.time >= 45 * second)
  expect found.met.list.size == 1 and found.unmet.list.size == 2
}

test "the check is spread over all that was needed, and leaves out what was asked" {
  var trial = Trial {}
  for (start, end) in [(45, 46), (50, 51), (45, 46)] { _ = trial.look(start, end) }
  trial.knowledge.check_limit(search(), edit trial.samples, margin)
  expect trial.samples.map(sample => sample.time / second)
    == [45] + List.filled(8, 45) + List.filled(8, 50)

  var brief = Trial {}
  scope = Scope { ..search().whole(), start: 7, end: 8 }
  _ = brief.knowledge.look(scope, Spans.of(scope.period()), edit brief.samples, margin)
  brief.knowledge.check_limit(search(), edit brief.samples, margin)
  expect brief.samples.size == 1
}
