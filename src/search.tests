import ./exact
import ./problem { MoldChange, Problem }
import ./samples { allow, any_route, job, random_problem, shop }

test "the search for long lists finds the best order of these short ones" {
  costs = Costs.new(random_problem(each(0..20), 10))
  route = any_route(costs) else return
  best = exact.best_order(costs) else panic("there's a route")
  found = good_order(costs, route, rounds: 16, moves_per_round: 10_000)
  expect costs.allowed_score(found) == costs.allowed_score(best)
}

test "a further round keeps the jobs as they are, and is never worse" (seed: Int, size: u8) {
  costs = Costs.new(random_problem(seed, 1 + size % 20))
  route = any_route(costs) else return
  shorter = good_order(costs, route, rounds: 1, moves_per_round: 100)
  longer = good_order(costs, route, rounds: 2, moves_per_round: 100)
  expect longer.sorted_by(task => task.job) == costs.tasks
  expect not costs.allowed_score(shorter).is_better_than(costs.allowed_score(longer))
}

// Every length of time is as long as it can be, and the due dates are at both ends of the calendar.
fn extreme_problem(job_count: Size) -> Problem {
  var problem = shop(List.filled_by(job_count, at => {
    due = if at % 7 == 0 { max_minutes } else { -max_minutes }
    job("j{at}", "m{at % 3}", ["black", "clear"][at % 2], max_minutes, due)
  }))

  problem.start = max_minutes
  problem.mold_changes[MoldChange { from: none, to: none }] = max_minutes
  allow(edit problem, "black", "clear", max_minutes)
  allow(edit problem, "clear", "black", max_minutes)
  problem
}

test "the largest times that are accepted don't overflow in the search" {
  set_time_limit(120s)
  expect Costs.new(extreme_problem(8_539)) fails :too_long
  costs = Costs.new(extreme_problem(each(200, 8_538)))
  route = any_route(costs) else panic("either resin can follow the other")
  order = good_order(costs, route, rounds: 1, moves_per_round: 10_000)
  expect costs.allowed_score(order).late_jobs == costs.tasks.size
}
