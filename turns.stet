// Decides the order in which a plan's requests take their turns and its limits are checked.

part proofs/turns

must only panic explicitly

import ./advance { measures }
import ./request { Request }
import ./rule { Rule, names_only_real_conditions }
import ./search { Search }

// A part of the round for one cost, in which the lowest rank goes first.
pub data Turn { cost: Int, rank: Int, task: Task }

// It's either for the request at this position, or for the condition with this index.
pub type Task = advance(Size) | check_limit(Size)

// In each round the requests go in order, or finest first where they have to, and then the
// conditions are checked. A request only has turns at the costs that it uses, since there may be a
// cost for each request.
pub fn turns_of(requests: [Request], search: Search) -> List<Turn> {
  proved require every request in requests { request.rule.is_valid(search.conditions.size) }
  claim every later in 0..result.size {
    every earlier in 0..later { result[earlier].cost <= result[later].cost }
  }

  claim every turn in result { turn.is_valid(requests.size, search) }
  claim every at, request in requests { has_turns(result, at, request.rule, search) }
  claim are_finest_first(result, requests, search)

  finest_first = finest_first_costs(requests, search)
  var turns = List<Turn>()
  for at, request in requests {
    invariant every turn in turns { turn.is_valid(requests.size, search) }
    invariant every done in 0..at { has_turns(turns, done, requests[done].rule, search) }
    invariant every turn in turns { turn.is_ranked(finest_first, requests, search) }

    proof names_only_real_conditions(request.rule, search.conditions.size)
    var costs = request.rule.conditions().map(index => search.conditions[index].cost).sorted()
    costs.dedup()
    spec before = turns
    resolution = request.scope(search).resolution
    turns.append(costs.map(cost => {
      Turn { cost, rank: if finest_first.has(cost) { resolution } else { at }, task: :advance(at) }
    }))

    prove every turn in before { turns.has(turn) }
    prove every cost in costs {
      any turn in turns { turn.cost == cost and turn.task == :advance(at) }
    }

    prove every index, condition in search.conditions {
      if request.rule.names(index) { costs.has(condition.cost) }
    }
  }

  for index, condition in search.conditions {
    turns.push(Turn { cost: condition.cost, rank: Int.max_value(), task: :check_limit(index) })
  }

  prove every turn in turns { turn.is_ranked(finest_first, requests, search) }
  turns.sort_by(turn => (turn.cost, turn.rank))
  proof ranks_put_finest_first(turns, finest_first, requests, search)
  turns
}

// The cost of each condition that one request names before a finer one does. What's too close to
// call isn't measured again, so in the order given, the finer one would be left with wider doubts
// than it asked for.
fn finest_first_costs(requests: [Request], search: Search) -> Set<Int> {
  proved require every request in requests { request.rule.is_valid(search.conditions.size) }
  claim may_keep_order(requests, search, except: result)

  var costs = Set<Int>(), coarsest = List.filled(search.conditions.size, 0)
  for at, request in requests {
    invariant coarsest.size == search.conditions.size
      and are_no_coarser(requests[..at], coarsest, search)
    invariant may_keep_order(requests[..at], search, except: costs)

    proof names_only_real_conditions(request.rule, search.conditions.size)
    (resolution, named) = (request.scope(search).resolution, request.rule.conditions())
    spec before = costs
    for count, index in named {
      invariant every cost in before { costs.has(cost) }
      invariant every done in named[..count] {
        resolution >= coarsest[done] or costs.has(search.conditions[done].cost)
      }

      if resolution < coarsest[index] { costs.add(search.conditions[index].cost) }
    }

    prove every earlier in requests[..at] {
      every cost: Int {
        costs.has(cost) or may_precede(earlier, request, search, cost)
      }
    }

    for index in named { coarsest[index] = max(coarsest[index], resolution) }
  }

  costs
}
