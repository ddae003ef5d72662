// Why no request takes its turn at a condition after a coarser one has.

part of turns

pub spec fn Turn.is_valid(self, requests: [Request], search: Search) -> Bool {
  match @task {
    :advance(at, resolution) =>
      at < requests.size and resolution == requests[at].scope(search).resolution
    :check_limit(index) => search.conditions.get(index)?.cost == @cost
  }
}

// If both requests measure a condition at this cost, the first is at least as fine.
spec fn may_precede(first: Request, second: Request, search: Search, cost: Int) -> Bool {
  first.scope(search).resolution <= second.scope(search).resolution or every index: Int {
    not (measures(first.rule, search, cost, index) and second.rule.names(index))
  }
}

spec fn may_keep_order(requests: [Request], search: Search, except: Set<Int>) -> Bool {
  every later in 0..requests.size {
    every earlier in 0..later {
      every cost: Int {
        except.has(cost) or may_precede(requests[earlier], requests[later], search, cost)
      }
    }
  }
}

// No request is coarser than what's listed for a condition that it names.
spec fn are_no_coarser(requests: [Request], coarsest: [Int], search: Search) -> Bool {
  every request in requests {
    every index in 0..coarsest.size {
      if request.rule.names(index) { request.scope(search).resolution <= coarsest[index] }
    }
  }
}

pub spec fn Turn.is_for(self, request: Size) -> Bool { @task is :advance(at, _) and at == request }

pub spec fn are_finest_first(turns: [Turn], requests: [Request], search: Search) -> Bool {
  every later in 0..turns.size {
    every earlier in 0..later {
      if turns[earlier].task is :advance(first, _)
          and turns[later].task is :advance(second, _)
          and first < requests.size
          and second < requests.size
          and turns[earlier].cost == turns[later].cost {
        may_precede(requests[first], requests[second], search, turns[later].cost)
      }
    }
  }
}

// This request has a turn at the cost of each condition that its rule names.
pub spec fn has_turns(turns: [Turn], request: Size, rule: Rule, search: Search) -> Bool {
  every index, condition in search.conditions {
    if rule.names(index) {
      any turn in turns { turn.is_for(request) and turn.cost == condition.cost }
    }
  }
}
