// Measures conditions in rounds, one for each cost, so that a cheap condition comes before a costly
// one wherever in the requests' rules the two are.

part proofs/settle

must only panic explicitly

import ./progress {
  Progress, apply_duration, combine_all, combine_any, follows, follows_from_parts, is_all_of,
  is_any_of, is_applied, is_combined, is_known, is_true_of_rule, is_true_of_test, stays_known,
  where_every,
}
import ./request { Request }
import ./rule { Rule, Test, names_only_real_conditions }
import ./sampler { Sampler }
import ./scan { Findings }
import ./search { Problem, Sample, Scope, Search, World, ask }
import ./shelf { Shelved, can_restore, count_uses, fair_share }
import ./spans { Spans }

// Settles every moment of each request's scope, apart from those that are too close to call.
// Between turns, a use of a condition keeps up to `spare_spans` more than its fair share, since a
// few cost less to keep than to recall.
pub fn settle(
  requests: [Request],
  search: Search,
  edit sampler: Sampler,
  measure: fn(Int, Int) -> F64,
  spare_spans: Size = 64,
) -> List<Findings> fails Problem {
  proved require search.is_valid() and sampler.is_valid(search) and sampler.samples.is_empty()
  proved require every request in requests { request.is_valid(search.conditions.size) }
  proved require every index: Int { sampler.finest(index) == 0 }
  claim before ask(index, time, _) { index < search.conditions.size and search.has(time) }
  claim if fails problem { search.is_stopped_by(problem, 0, ask.calls) }
  claim if succeeds {
    search.records(ask.calls, (old sampler).samples, sampler.samples)
  }

  claim if succeeds { sampler.follows(old sampler, search) }
  claim if succeeds { search.is_cheapest_first(sampler.samples) }
  claim if succeeds {
    result.size == requests.size and every at, request in requests {
      is_settled(result[at], request.rule, request.scope(search), sampler.samples)
    }
  }

  var shelf = requests.map(request => Shelved.whole(Progress(request.rule, request.scope(search))))
  use_counts = count_uses(requests)
  turns = turns_of(requests, search)
  for count, turn in turns {
    invariant search.records(ask.calls, (old sampler).samples, sampler.samples)
    invariant sampler.follows(old sampler, search)
    invariant search.is_cheapest_first(sampler.samples) and every sample in sampler.samples {
      every later in turns[count..] { search.cost_of(sample) <= later.cost }
    }

    invariant every later in turns[count..] {
      if later.task is :advance(at) {
        can_serve(sampler, requests[at].rule, requests[at].scope(search), later.cost)
      }
    }

    invariant shelf.size == requests.size and every at, request in requests {
      has_had(
        turns[..count],
        at,
        shelf[at].progress,
        request.rule,
        request.scope(search),
        sampler.samples,
      )
    }

    invariant every at, request in requests {
      shelf[at].is_intact(request.rule, sampler.is_sharing())
        and is_known(shelf[at].progress, request.rule, request.scope(search), sampler)
    }

    spec before = sampler
    match turn.task {
      :advance(at) => {
        (rule, scope) = (requests[at].rule, requests[at].scope(search))
        period = Spans.of(scope.period())
        spec shelved = shelf[at].progress
        var progress = shelf[at].take_out(rule, scope, sampler)
        proof all_stay_looked_at(progress, shelved, rule, scope)
        spec earlier = progress
        advance(rule, scope, turn.cost, period, edit progress, edit sampler, measure)
        proof all_stay_looked_at(progress, earlier, rule, scope)
        shelf[at] = if requests.size > 1 and sampler.is_sharing() {
          Shelved.trimmed(progress, rule, fair_share(rule, use_counts, sampler) + spare_spans)
        } else {
          Shelved.whole(progress)
        }
      }
      :check_limit(condition) => sampler.check_limit(search, condition, measure)
    }

    prove every at, request in requests {
      is_known(shelf[at].progress, request.rule, request.scope(search), sampler)
    } by {
      stays_known(shelf[at].progress, request.rule, request.scope(search), sampler, before)
    }
  }

  var found = List<Findings>()
  spec finished = shelf
  for at, request in requests {
    invariant shelf.size == requests.size
      and every later in at..shelf.size { identical(shelf[later], finished[later]) }
    invariant found.size == at and every done in 0..at {
      is_settled(found[done], requests[done].rule, requests[done].scope(search), sampler.samples)
    }

    progress = shelf[at].take_out(request.rule, request.scope(search), sampler)
    proof all_stay_looked_at(progress, finished[at].progress, request.rule, request.scope(search))
    proof turns_settle_rule(
      turns,
      at,
      progress,
      request.rule,
      request.scope(search),
      sampler.samples,
    )
    found.push(take progress.of_rule)
  }

  found
}

// A part of the round for one cost, in which the lowest rank goes first.
data Turn { cost: Int, rank: Int, task: Task }

// It's either for the request at this position, or for the condition with this index.
type Task = advance(Size) | check_limit(Size)

// In each round the requests go in order, or finest first where they have to, and then the
// conditions are checked. A request only has turns at the costs that it uses, since there may be a
// cost for each request.
fn turns_of(requests: [Request], search: Search) -> List<Turn> {
  proved require every request in requests { request.rule.is_valid(search.conditions.size) }
  claim every later in 0..result.size {
    every earlier in 0..later { result[earlier].cost <= result[later].cost }
  }

  claim every turn in result { turn.is_valid(requests.size, search) }
  claim every at, request in requests { has_turns(result, at, request.rule, search) }
  claim are_finest_first(result, requests, search)

  finest_first = finest_first_costs(requests, search)
  var turns = List<Turn>()
  for at, request in requests {
    invariant every turn in turns { turn.is_valid(requests.size, search) }
    invariant every done in 0..at { has_turns(turns, done, requests[done].rule, search) }
    invariant every turn in turns { turn.is_ranked(finest_first, requests, search) }

    proof names_only_real_conditions(request.rule, search.conditions.size)
    var costs = request.rule.conditions().map(index => search.conditions[index].cost).sorted()
    costs.dedup()
    spec before = turns
    resolution = request.scope(search).resolution
    turns.append(costs.map(cost => {
      Turn { cost, rank: if finest_first.has(cost) { resolution } else { at }, task: :advance(at) }
    }))

    prove every turn in before { turns.has(turn) }
    prove every cost in costs {
      any turn in turns { turn.cost == cost and turn.task == :advance(at) }
    }

    prove every index, condition in search.conditions {
      if request.rule.names(index) { costs.has(condition.cost) }
    }
  }

  for index, condition in search.conditions {
    turns.push(Turn { cost: condition.cost, rank: Int.max_value(), task: :check_limit(index) })
  }

  prove every turn in turns { turn.is_ranked(finest_first, requests, search) }
  turns.sort_by(turn => (turn.cost, turn.rank))
  proof ranks_put_finest_first(turns, finest_first, requests, search)
  turns
}

// The cost of each condition that one request names before a finer one does. What's too close to
// call isn't measured again, so in the order given, the finer one would be left with wider doubts
// than it asked for.
fn finest_first_costs(requests: [Request], search: Search) -> Set<Int> {
  proved require every request in requests { request.rule.is_valid(search.conditions.size) }
  claim may_keep_order(requests, search, except: result)

  var costs = Set<Int>(), coarsest = List.filled(search.conditions.size, 0)
  for at, request in requests {
    invariant coarsest.size == search.conditions.size
      and are_no_coarser(requests[..at], coarsest, search)
    invariant may_keep_order(requests[..at], search, except: costs)

    proof names_only_real_conditions(request.rule, search.conditions.size)
    (resolution, named) = (request.scope(search).resolution, request.rule.conditions())
    spec before = costs
    for count, index in named {
      invariant every cost in before { costs.has(cost) }
      invariant every done in named[..count] {
        resolution >= coarsest[done] or costs.has(search.conditions[done].cost)
      }

      if resolution < coarsest[index] { costs.add(search.conditions[index].cost) }
    }

    prove every earlier in requests[..at] {
      every cost: Int {
        costs.has(cost) or may_precede(earlier, request, search, cost)
      }
    }

    for index in named { coarsest[index] = max(coarsest[index], resolution) }
  }

  costs
}

// What's met is whole runs in the scope. If the limits are true, so is all that was found, and all
// that was left open is in doubt.
pub spec fn is_settled(found: Findings, rule: Rule, scope: Scope, samples: [Sample]) -> Bool {
  scope.contains(found.met)
    and (every time: Int {
      if found.met.has(time) { found.met.has_run_through(time, rule.min_duration) }
    })
    and every world: World {
      if rule.admits(world, scope.search, samples) {
        is_true_of_rule(found, rule, world) and every time in scope.start..scope.end {
          leaves_only_doubt(found, rule, world, scope, time)
        }
      }
    }
}

// What's met beyond doubt has been found to be met, and what's ruled out has been found unmet.
pub spec fn leaves_only_doubt(
  found: Findings,
  rule: Rule,
  world: World,
  scope: Scope,
  time: Int,
) -> Bool {
  (found.met.has(time) or not rule.is_met_if(false, world, scope, time))
    and (found.unmet.has(time) or rule.is_met_if(true, world, scope, time))
}

// Measures the conditions that have this cost, where they can still matter to a wanted moment.
fn advance(
  rule: Rule,
  scope: Scope,
  cost: Int,
  wanted: Spans,
  edit progress: Progress,
  edit sampler: Sampler,
  measure: fn(Int, Int) -> F64,
) fails Problem {
  spec search = scope.search

  proved require can_advance(rule, scope, cost, progress, sampler)
  claim before ask(index, time, _) { index < search.conditions.size and scope.has(time) }
  claim if fails problem {
    search.is_stopped_by(problem, (old sampler).samples.size, ask.calls)
  }

  claim if succeeds {
    search.records(ask.calls, (old sampler).samples, sampler.samples)
  }

  claim if succeeds { has_served(sampler, old sampler, rule, scope, cost) }
  claim if succeeds { is_known(progress, rule, scope, sampler) }
  claim if succeeds {
    all_cost(cost, search, sampler.samples, from: (old sampler).samples.size)
  }

  claim if succeeds {
    follows(progress, old progress, rule, scope, sampler.samples)
  }

  claim if succeeds {
    every world: World {
      every time: Int {
        if rule.admits(world, search, sampler.samples) and wanted.has(time) {
          has_looked(progress, rule, world, scope, cost, time)
        }
      }
    }
  }

  if not uses_cost(rule, scope, cost) { return }

  // Whether a moment is in a long enough run depends on the time around it, as far as the nearest
  // moment that's ruled out.
  possible = Spans.of(scope.period()).without(progress.of_rule.unmet)
  around = wanted.without(progress.of_rule.met).widened(max(rule.min_duration - 1, 0), possible)
  progress.of_test = match rule.test {
    :condition(index) => progress.of_test.joined(sampler.look(scope, index, around, measure))
    :all(_) => advance_all(rule, scope, cost, around, edit progress, edit sampler, measure)
    :any(_) => advance_any(rule, scope, cost, around, edit progress, edit sampler, measure)
  }

  progress.of_rule = apply_duration(rule, progress.of_test)
  proof follows_from_parts(progress, old progress, rule, scope, sampler.samples)
  proof has_looked_around(
    progress,
    old progress,
    wanted,
    possible,
    rule,
    scope,
    cost,
    sampler.samples,
  )
}

// Each part is only asked about the moments that aren't ruled out, and not about runs that are
// already too short for the group.
fn advance_all(
  group: Rule,
  scope: Scope,
  cost: Int,
  wanted: Spans,
  edit progress: Progress,
  edit sampler: Sampler,
  measure: fn(Int, Int) -> F64,
) -> Findings fails Problem {
  spec search = scope.search

  proved require can_advance(group, scope, cost, progress, sampler) and group.test is :all(_)
  claim before ask(index, time, _) { index < search.conditions.size and scope.has(time) }
  claim if fails problem {
    search.is_stopped_by(problem, (old sampler).samples.size, ask.calls)
  }

  claim if succeeds {
    search.records(ask.calls, (old sampler).samples, sampler.samples)
  }

  claim if succeeds { has_served(sampler, old sampler, group, scope, cost) }
  claim if succeeds { is_known(progress, group, scope, sampler) }
  claim if succeeds {
    all_cost(cost, search, sampler.samples, from: (old sampler).samples.size)
  }

  claim if succeeds {
    parts_follow(progress, old progress, group, scope, sampler.samples)
  }

  claim if succeeds { is_all_of(result, progress.parts, scope) }
  claim if succeeds {
    every world: World {
      every time: Int {
        if group.admits(world, search, sampler.samples)
            and wanted.has(time)
            and not result.unmet.breaks_runs_through(time, group.min_duration) {
          have_looked(progress.parts, group.parts(), world, scope, cost, time)
        }
      }
    }
  }

  var unmet = copy progress.of_test.unmet
  for at, part in group.parts() {
    invariant search.records(ask.calls, (old sampler).samples, sampler.samples)
    invariant has_served(sampler, old sampler, group, scope, cost)
    invariant is_known(progress, group, scope, sampler)
    invariant all_cost(cost, search, sampler.samples, from: (old sampler).samples.size)
    invariant parts_follow(progress, old progress, group, scope, sampler.samples)
    invariant every later in at..progress.parts.size {
      identical(progress.parts[later], (old progress).parts[later])
    }

    invariant every time: Int {
      unmet.has(time) == any each in progress.parts { each.of_rule.unmet.has(time) }
    }

    invariant every world: World {
      every time: Int {
        if group.admits(world, search, sampler.samples)
            and wanted.has(time)
            and not unmet.breaks_runs_through(time, group.min_duration) {
          every done in 0..at {
            has_looked(progress.parts[done], group.parts()[done], world, scope, cost, time)
          }
        }
      }
    }

    if not uses_cost(part, scope, cost) { continue }

    open = wanted.without(unmet.bridged(group.min_duration))
    spec before = sampler
    advance(part, scope, cost, open, edit progress.parts[at], edit sampler, measure)
    prove every other, each in group.parts() {
      is_known(progress.parts[other], each, scope, sampler)
    } by {
      stays_known(progress.parts[other], each, scope, sampler, before)
    }

    unmet = unmet.union(progress.parts[at].of_rule.unmet)
  }

  // `unmet` is already right but for its labels, which only matter in the last round.
  if has_later_round(group, scope.search, cost) {
    return Findings { met: where_every(progress.parts, :met, scope), unmet }
  }

  combine_all(progress.parts, scope)
}

// Each part is only asked about the moments that no other has met.
fn advance_any(
  group: Rule,
  scope: Scope,
  cost: Int,
  wanted: Spans,
  edit progress: Progress,
  edit sampler: Sampler,
  measure: fn(Int, Int) -> F64,
) -> Findings fails Problem {
  spec search = scope.search

  proved require can_advance(group, scope, cost, progress, sampler) and group.test is :any(_)
  claim before ask(index, time, _) { index < search.conditions.size and scope.has(time) }
  claim if fails problem {
    search.is_stopped_by(problem, (old sampler).samples.size, ask.calls)
  }

  claim if succeeds {
    search.records(ask.calls, (old sampler).samples, sampler.samples)
  }

  claim if succeeds { has_served(sampler, old sampler, group, scope, cost) }
  claim if succeeds { is_known(progress, group, scope, sampler) }
  claim if succeeds {
    all_cost(cost, search, sampler.samples, from: (old sampler).samples.size)
  }

  claim if succeeds {
    parts_follow(progress, old progress, group, scope, sampler.samples)
  }

  claim if succeeds { is_any_of(result, progress.parts, scope) }
  claim if succeeds {
    every world: World {
      every time: Int {
        if group.admits(world, search, sampler.samples)
            and wanted.has(time)
            and not result.met.has(time) {
          have_looked(progress.parts, group.parts(), world, scope, cost, time)
        }
      }
    }
  }

  var met = copy progress.of_test.met
  for at, part in group.parts() {
    invariant search.records(ask.calls, (old sampler).samples, sampler.samples)
    invariant has_served(sampler, old sampler, group, scope, cost)
    invariant is_known(progress, group, scope, sampler)
    invariant all_cost(cost, search, sampler.samples, from: (old sampler).samples.size)
    invariant parts_follow(progress, old progress, group, scope, sampler.samples)
    invariant every later in at..progress.parts.size {
      identical(progress.parts[later], (old progress).parts[later])
    }

    invariant every time: Int {
      met.has(time) == any each in progress.parts { each.of_rule.met.has(time) }
    }

    invariant every world: World {
      every time: Int {
        if group.admits(world, search, sampler.samples) and wanted.has(time) and not met.has(time) {
          every done in 0..at {
            has_looked(progress.parts[done], group.parts()[done], world, scope, cost, time)
          }
        }
      }
    }

    if not uses_cost(part, scope, cost) { continue }

    open = wanted.without(met)
    spec before = sampler
    advance(part, scope, cost, open, edit progress.parts[at], edit sampler, measure)
    prove every other, each in group.parts() {
      is_known(progress.parts[other], each, scope, sampler)
    } by {
      stays_known(progress.parts[other], each, scope, sampler, before)
    }

    met = met.union(progress.parts[at].of_rule.met)
  }

  if has_later_round(group, scope.search, cost) {
    return Findings { met, unmet: where_every(progress.parts, :unmet, scope) }
  }

  combine_any(progress.parts, scope)
}

fn uses_cost(rule: Rule, scope: Scope, cost: Int) -> Bool {
  claim if result {
    any index in 0..scope.search.conditions.size {
      rule.names(index) and scope.search.conditions[index].cost == cost
    }
  }

  claim if not result {
    every progress: Progress {
      every world: World {
        every time: Int {
          if progress.adds_up(rule, scope) { has_looked(progress, rule, world, scope, cost, time) }
        }
      }
    }
  }

  match rule.test {
    :condition(index) => scope.search.conditions.get(index)?.cost == cost
    :all(parts) | :any(parts) => parts.any(part => uses_cost(part, scope, cost))
  }
}

fn has_later_round(rule: Rule, search: Search, cost: Int) -> Bool {
  match rule.test {
    :condition(index) => search.conditions.get(index) is some(condition) and condition.cost > cost
    :all(parts) | :any(parts) => parts.any(part => has_later_round(part, search, cost))
  }
}
