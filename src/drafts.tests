import ./problem { Job }
import ./samples { any_route, job, random_order, random_problem, shop }
import ./timeline

// Returns none if no order is allowed.
fn draft_for(costs: Costs) -> List<Task>? { best_draft(costs, try any_route(costs)) }

test "with time to spare, each mold is mounted once" {
  jobs = List.filled_by(60, at => job("j{at}", "m{at % 5}", "black", due: 10_000 + at))
  costs = Costs.new(shop(jobs))
  expect draft_for(costs).map(order => costs.allowed_score(order).changeover_minutes) == 5 * 30
}

test "a long job that would make the rest late goes last" {
  var jobs = List.filled_by(30, at => job("j{at}", "cup", "black", 10, due: 1001 + at))
  jobs.push(job("long", "cup", "black", 1000, due: 1000))
  costs = Costs.new(shop(jobs))
  expect draft_for(costs).map(order => costs.allowed_score(order).late_jobs) == 1
}

test "a draft is an allowed order, and no worse than going by due date" (seed: Int, size: u8) {
  costs = Costs.new(random_problem(seed, size % 40))
  order = draft_for(costs) else return
  expect order.sorted_by(task => task.job) == costs.tasks
  score = costs.allowed_score(order)
  if costs.score(costs.tasks.sorted_by(task => task.due)) is some(plain) {
    expect not plain.is_better_than(score)
  }
}

test "a draft is no worse than the jobs as they're listed" (seed: Int, size: u8) {
  // The jobs are listed in an allowed order, and each is due at the end of the shift it ends in.
  var problem = random_problem(seed, size % 40)
  order = random_order(Costs.new(problem), seed) else return
  entries = timeline.lay_out(problem, order.map(task => task.job)).entries
  problem.jobs = entries.map(entry => Job { ..entry.job, due: entry.run.end.ceil_div(480) * 480 })
  costs = Costs.new(problem)
  expect draft_for(costs).map(draft => costs.allowed_score(draft).late_jobs) == 0
}
