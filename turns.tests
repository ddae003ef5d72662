import ./condition { Condition }
import ./tests/helpers { all_of, only, second, steady }

// Writes a request's turn as its position, and the check of a limit as in "#0".
fn order_of(requests: [Request], costs: [Int]) -> Text {
  conditions = costs.map(cost => Condition { ..steady, cost })
  search = Search { conditions, start: 0, end: second, resolution: 1000, max_samples: 1 }
  words = turns_of(requests, search).map(turn => match turn.task {
    :advance(at, _) => "{at}"
    :check_limit(index) => "#{index}"
  })

  words.join(" ")
}

test "a request has one turn at each of its costs, and each round ends with its checks" {
  requests = [Request { rule: all_of([only(0), only(1)]) }, Request { rule: only(2) }]
  expect order_of(requests, [1, 9, 5]) == "0 #0 1 #2 0 #1"
  expect order_of(requests, [1, 9, 1]) == "0 1 #0 #2 0 #1"
  expect order_of(requests, [1, 1, 1]) == "0 1 #0 #1 #2"
}

test "turns go finest first only where they must, and a tie keeps the order given" {
  rough = Request { rule: only(0), resolution: each(second, Int.max_value()) }
  apart: List<Request> = [
    rough,
    Request { rule: only(1) },
    Request { rule: only(2), resolution: 1 },
  ]
  expect order_of(apart + [rough], [1, 1, 1]) == "0 1 2 3 #0 #1 #2"

  shared = apart + [Request { rule: only(0) }]
  expect order_of(shared, [1, 1, 1]) == "2 1 3 0 #0 #1 #2"
  expect order_of(shared, [0, 1, 1]) == "3 0 #0 1 2 #1 #2"
}
