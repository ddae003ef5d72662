// Measures conditions in rounds, one for each cost, so that a cheap condition comes before a costly
// one wherever in the requests' rules the two are.

part proofs/settle

must only panic explicitly

import ./advance {
  advance, all_stay_looked_at, can_serve, has_looked, leaves_only_doubt, rounds_settle_rule,
  uses_cost,
}
import ./lone_sampler { LoneSampler }
import ./progress { Progress, is_known, is_true_of_rule, stays_known }
import ./request { Request }
import ./rule { Rule }
import ./sampler { Sampler }
import ./scan { Findings }
import ./search { Problem, Sample, Scope, Search, World, ask }
import ./shared_sampler { SharedSampler }
import ./shelf { Shelf, default_spare_spans }
import ./spans { Spans }
import ./turns { Turn, turns_of }

// Settles every moment of the scope for `find`, apart from those that are too close to call.
pub fn settle_rule(
  rule: Rule,
  scope: Scope,
  edit sampler: LoneSampler,
  measure: fn(Int, Int) -> F64,
) -> Findings fails Problem {
  spec search = scope.search

  proved require scope.is_valid() and rule.is_valid(search.conditions.size)
  proved require sampler.samples.is_empty()
  claim before ask(index, time, _) { index < search.conditions.size and search.has(time) }
  claim if fails problem { search.is_stopped_by(problem, 0, ask.calls) }
  claim if succeeds { search.records(ask.calls, [], sampler.samples) }
  claim if succeeds {
    search.includes(sampler.samples) and search.is_cheapest_first(sampler.samples)
  }

  claim if succeeds { is_settled(result, rule, scope, sampler.samples) }

  var progress = Progress(rule, scope)
  costs = rule.costs(scope.search)
  for count, cost in costs {
    invariant search.records(ask.calls, [], sampler.samples) and search.includes(sampler.samples)
    invariant search.is_cheapest_first(sampler.samples) and every sample in sampler.samples {
      every later in costs[count..] { search.cost_of(sample) <= later }
    }

    invariant is_sound(progress, rule, scope, sampler.samples)
      and is_known(progress, rule, scope, sampler)
    invariant every done in costs[..count] {
      has_had_round(done, progress, rule, scope, sampler.samples)
    }

    spec earlier = progress
    advance(rule, scope, cost, Spans.of(scope.period()), edit progress, edit sampler, measure)
    proof all_stay_looked_at(progress, earlier, rule, scope)
  }

  proof is_settled_at_last(progress, rule, scope, sampler.samples)
  take progress.of_rule
}

// Does the same for `plan`, in each request's scope. The requests take turns in each round.
pub fn settle_requests(
  requests: [Request],
  search: Search,
  edit sampler: SharedSampler,
  measure: fn(Int, Int) -> F64,
  spare_spans: Size = default_spare_spans,
) -> List<Findings> fails Problem {
  proved require search.is_valid() and sampler.is_valid(search) and sampler.samples.is_empty()
  proved require every request in requests { request.is_valid(search.conditions.size) }
  proved require every index: Int { sampler.finest(index) == 0 }
  claim before ask(index, time, _) { index < search.conditions.size and search.has(time) }
  claim if fails problem { search.is_stopped_by(problem, 0, ask.calls) }
  claim if succeeds {
    search.records(ask.calls, (old sampler).samples, sampler.samples)
  }

  claim if succeeds { sampler.follows(old sampler, search) }
  claim if succeeds { search.is_cheapest_first(sampler.samples) }
  claim if succeeds {
    result.size == requests.size and every at, request in requests {
      is_settled(result[at], request.rule, request.scope(search), sampler.samples)
    }
  }

  var shelf = Shelf(requests, search, spare_spans)
  turns = turns_of(requests, search)
  for count, turn in turns {
    invariant search.records(ask.calls, (old sampler).samples, sampler.samples)
    invariant sampler.follows(old sampler, search)
    invariant search.is_cheapest_first(sampler.samples) and every sample in sampler.samples {
      every later in turns[count..] { search.cost_of(sample) <= later.cost }
    }

    invariant every later in turns[count..] {
      if later.task is :advance(at, _) {
        can_serve(sampler, requests[at].rule, requests[at].scope(search), later.cost)
      }
    }

    invariant shelf.slots.size == requests.size and every at, request in requests {
      has_had(
        turns[..count],
        at,
        shelf.slots[at].progress,
        request.rule,
        request.scope(search),
        sampler.samples,
      )
    }

    invariant every at, request in requests {
      shelf.slots[at].is_intact(request.rule)
        and is_known(shelf.slots[at].progress, request.rule, request.scope(search), sampler)
    }

    spec before = sampler
    match turn.task {
      :advance(at, _) => {
        (rule, scope) = (requests[at].rule, requests[at].scope(search))
        period = Spans.of(scope.period())
        spec shelved = shelf.slots[at].progress
        var progress = shelf.take_out(at, rule, scope, sampler)
        proof all_stay_looked_at(progress, shelved, rule, scope)
        spec earlier = progress
        advance(rule, scope, turn.cost, period, edit progress, edit sampler, measure)
        proof all_stay_looked_at(progress, earlier, rule, scope)
        shelf.put_back(at, progress, rule, sampler)
      }
      :check_limit(condition) => sampler.check_limit(search, condition, measure)
    }

    prove every at, request in requests {
      is_known(shelf.slots[at].progress, request.rule, request.scope(search), sampler)
    } by {
      stays_known(shelf.slots[at].progress, request.rule, request.scope(search), sampler, before)
    }
  }

  var found = List<Findings>()
  spec finished = shelf.slots
  for at, request in requests {
    invariant shelf.slots.size == requests.size
      and every later in at..shelf.slots.size { identical(shelf.slots[later], finished[later]) }
    invariant found.size == at and every done in 0..at {
      is_settled(found[done], requests[done].rule, requests[done].scope(search), sampler.samples)
    }

    progress = shelf.take_out(at, request.rule, request.scope(search), sampler)
    proof all_stay_looked_at(progress, finished[at].progress, request.rule, request.scope(search))
    proof is_settled_at_last(progress, request.rule, request.scope(search), sampler.samples)
    found.push(take progress.of_rule)
  }

  found
}

// What's met is whole runs in the scope. If the limits are true, so is all that was found, and all
// that was left open is in doubt.
pub spec fn is_settled(found: Findings, rule: Rule, scope: Scope, samples: [Sample]) -> Bool {
  scope.contains(found.met)
    and (every time: Int {
      if found.met.has(time) { found.met.has_run_through(time, rule.min_duration) }
    })
    and every world: World {
      if rule.admits(world, scope.search, samples) {
        is_true_of_rule(found, rule, world) and every time in scope.start..scope.end {
          leaves_only_doubt(found, rule, world, scope, time)
        }
      }
    }
}
