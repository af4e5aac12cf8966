import ./exact
import ./samples { any_route, random_problem }

test "the search for long lists finds the best order of these short ones" {
  costs = Costs.new(random_problem(each(0..20), 10))
  route = any_route(costs) else return
  best = exact.best_order(costs) else panic("there's a route")
  found = good_order(costs, route, rounds: 16, moves_per_round: 10_000)
  expect costs.allowed_score(found) == costs.allowed_score(best)
}

test "a further round keeps the jobs as they are, and is never worse" (seed: Int, size: u8) {
  costs = Costs.new(random_problem(seed, 1 + size % 20))
  route = any_route(costs) else return
  shorter = good_order(costs, route, rounds: 1, moves_per_round: 100)
  longer = good_order(costs, route, rounds: 2, moves_per_round: 100)
  expect longer.sorted_by(task => task.job) == costs.tasks
  expect not costs.allowed_score(shorter).is_better_than(costs.allowed_score(longer))
}
