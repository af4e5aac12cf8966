import random
import ./problem { MoldChange, max_minutes }
import ./samples { job, random_problem, shop }
import ./timeline

test "an order scores what its timeline shows" (seed: Int, size: u8) {
  problem = random_problem(seed, size % 9)
  costs = Costs.new(problem)
  var order = copy costs.tasks, rng = random.new(seed)
  rng.shuffle(edit order)

  laid_out = timeline.lay_out(problem, order.map(task => task.job)) catch :forbidden(_, _) {
    expect costs.score(order) is none
    return
  }

  expect costs.score(order) == Score {
    late_jobs: laid_out.late_jobs.size,
    minutes_late: laid_out.late_jobs.sum(late => late.minutes_late),
    changeover_minutes: laid_out.changeover_minutes,
  }
}

test "two jobs can't share an id" {
  problem = shop([job("a", "cup", "black"), job("a", "lid", "black")])
  expect Costs.new(problem) fails :duplicate_job("a")
}

test "a mold change needs a time only if some order would make it" {
  var problem = shop([job("a", "lid", "black")])
  problem.mold_changes = Map.of_pairs([(MoldChange { from: none, to: "lid" }, 5)])
  expect Costs.new(problem).tasks.size == 1

  problem.jobs.push(job("b", "cup", "black"))
  expect Costs.new(problem) fails :no_mold_change_time("lid", "cup")
}

test "times that could overflow are refused" {
  jobs = List.filled_by(20_000, at => job("j{at}", "cup", "black", max_minutes))
  expect Costs.new(shop(jobs)) fails :too_long
}
