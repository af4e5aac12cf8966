import ./samples { job, random_order, random_problem, shop }

test "a late job is pulled far forward, but not past a job that it would make late" {
  var jobs = List.filled_by(500, at => job("j{at}", "cup", "black", 10))
  jobs[0].due = 10
  jobs.push(job("late", "cup", "black", 10, due: 20))
  costs = Costs.new(shop(jobs))
  var order = copy costs.tasks
  pull_forward(costs, edit order, 10_000)
  expect order[1].job == 500 and costs.score(order) == Score {}
}

test "a rescue keeps the jobs, stays allowed and is never worse" (seed: Int, size: u8) {
  costs = Costs.new(random_problem(seed, size % 25))
  first = random_order(costs, seed) else return
  var order = copy first
  pull_forward(costs, edit order, 10_000)
  expect order.sorted_by(task => task.job) == costs.tasks
  expect not costs.allowed_score(first).is_better_than(costs.allowed_score(order))
}
