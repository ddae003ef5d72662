// Decides the order in which a plan's requests take their turns and its limits are checked.

part proofs/turns

must only panic explicitly

import ./advance { measures }
import ./request { Request }
import ./rule { Rule, names_only_real_conditions }
import ./search { Search }

// A part of the round for one cost.
pub data Turn { cost: Int, task: Task }

pub type Task =
  // Advance the request that has this position and this resolution.
  | advance(Size, Int)
  // Check the limit of the condition with this index.
  | check_limit(Size)

// All the turns, in order. A request only has turns at the costs that it uses, since there may be a
// cost for each request.
pub fn turns_of(requests: [Request], search: Search) -> List<Turn> {
  proved require every request in requests { request.rule.is_valid(search.conditions.size) }
  claim every later in 0..result.size {
    every earlier in 0..later { result[earlier].cost <= result[later].cost }
  }

  claim every turn in result { turn.is_valid(requests, search) }
  claim every at, request in requests { has_turns(result, at, request.rule, search) }
  claim are_finest_first(result, requests, search)

  var turns = List<Turn>()
  for at, request in requests {
    invariant every turn in turns { turn.is_valid(requests, search) }
    invariant every done in 0..at { has_turns(turns, done, requests[done].rule, search) }

    (costs, resolution) = (request.rule.costs(search), request.scope(search).resolution)
    spec before = turns
    turns.append(costs.map(cost => Turn { cost, task: :advance(at, resolution) }))
    prove every turn in before { turns.has(turn) }
    prove every cost in costs {
      any turn in turns { turn.cost == cost and turn.is_for(at) }
    }
  }

  for index, condition in search.conditions {
    turns.push(Turn { cost: condition.cost, task: :check_limit(index) })
  }

  finest_first = finest_first_costs(requests, search)
  turns.sort_with((first, second) => first.goes_before(second, finest_first))
  turns
}

// In each round the requests go in the order given, or finest first at the costs where they have
// to. Then the limits are checked, in the order of the conditions.
fn Turn.goes_before(self, other: Turn, finest_first: Set<Int>) -> Bool {
  if @cost != other.cost { return @cost < other.cost }

  match (@task, other.task) {
    (:advance(at, resolution), :advance(other_at, other_resolution)) => {
      goes_by_resolution = resolution != other_resolution and finest_first.has(@cost)
      if goes_by_resolution { resolution < other_resolution } else { at < other_at }
    }
    (:advance(_, _), :check_limit(_)) => true
    (:check_limit(_), :advance(_, _)) => false
    (:check_limit(index), :check_limit(other_index)) => index < other_index
  }
}

// The cost of each condition that one request names before a finer one does. What's too close to
// call isn't measured again, so in the order given, the finer one would be left with wider doubts
// than it asked for.
fn finest_first_costs(requests: [Request], search: Search) -> Set<Int> {
  proved require every request in requests { request.rule.is_valid(search.conditions.size) }
  claim may_keep_order(requests, search, except: result)

  var costs = Set<Int>(), coarsest = List.filled(search.conditions.size, 0)
  for at, request in requests {
    invariant coarsest.size == search.conditions.size
      and are_no_coarser(requests[..at], coarsest, search)
    invariant may_keep_order(requests[..at], search, except: costs)

    proof names_only_real_conditions(request.rule, search.conditions.size)
    (resolution, named) = (request.scope(search).resolution, request.rule.conditions())
    spec before = costs
    for count, index in named {
      invariant every cost in before { costs.has(cost) }
      invariant every done in named[..count] {
        resolution >= coarsest[done] or costs.has(search.conditions[done].cost)
      }

      if resolution < coarsest[index] { costs.add(search.conditions[index].cost) }
    }

    prove every earlier in requests[..at] {
      every cost: Int {
        costs.has(cost) or may_precede(earlier, request, search, cost)
      }
    }

    for index in named { coarsest[index] = max(coarsest[index], resolution) }
  }

  costs
}
