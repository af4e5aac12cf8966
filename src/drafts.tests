import ./samples { any_route, job, random_problem, shop }

// Returns none if no order is allowed.
fn draft_for(costs: Costs) -> List<Task>? { best_draft(costs, try any_route(costs)) }

test "with time to spare, each mold is mounted once" {
  jobs = List.filled_by(60, at => job("j{at}", "m{at % 5}", "black", due: 10_000 + at))
  costs = Costs.new(shop(jobs))
  expect draft_for(costs).map(order => costs.allowed_score(order).changeover_minutes) == 5 * 30
}

test "a long job that would make the rest late goes last" {
  var jobs = List.filled_by(30, at => job("j{at}", "cup", "black", 10, due: 1001 + at))
  jobs.push(job("long", "cup", "black", 1000, due: 1000))
  costs = Costs.new(shop(jobs))
  expect draft_for(costs).map(order => costs.allowed_score(order).late_jobs) == 1
}

test "a draft is an allowed order, and no worse than going by due date" (seed: Int, size: u8) {
  costs = Costs.new(random_problem(seed, size % 40))
  order = draft_for(costs) else return
  expect order.sorted_by(task => task.job) == costs.tasks
  score = costs.allowed_score(order)
  if costs.score(costs.tasks.sorted_by(task => task.due)) is some(plain) {
    expect not plain.is_better_than(score)
  }
}
