import random
import ./src/brute_force { Totals }
import ./src/samples { allow, job, random_problem, resin_puzzle, shop }

fn Plan.ids(self) -> List<Text> { @timeline.entries.map(entry => entry.job.id) }

fn Plan.totals(self) -> Totals {
  late = @timeline.late_jobs
  (late.size, late.sum(late_job => late_job.minutes_late), @timeline.changeover_minutes)
}

test "no jobs make an empty timeline" { expect plan(shop([])).totals() == (0, 0, 0) }

test "with time to spare, the order saves changeover" {
  jobs = [job("w", "lid", "white"), job("c", "lid", "clear"), job("b", "cup", "black")]
  expect plan(shop(jobs)).ids() == ["b", "c", "w"]
}

test "a due date is met even if that takes more changeover" {
  jobs = [job("b", "cup", "black"), job("c", "lid", "clear", due: 165)]
  planned = plan(shop(jobs))
  expect planned.ids() == ["c", "b"] and planned.totals() == (0, 0, 140)
}

test "one job is made very late to keep two on time" {
  planned = plan(shop([
    job("long", "cup", "black", 1000, due: 1000),
    job("a", "cup", "black", 10, due: 1001),
    job("b", "cup", "black", 10, due: 1002),
  ]))
  expect planned.timeline.late_jobs.map(late => late.id) == ["long"]
}

test "a forbidden transition isn't made to meet a due date" {
  var problem = shop([job("c", "cup", "clear", due: 200), job("b", "cup", "black", 500)])
  problem.setup.resin = "white"
  planned = plan(problem)
  expect planned.ids() == ["b", "c"] and planned.totals() == (1, 445, 85)
}

test "short and long lists both say what stands in the way" {
  copies = each(1, 20)
  expect plan(resin_puzzle("ab".repeat(copies), "sa ba")) fails NoOrder.impossible(
    :unreachable("b")
  )
  expect plan(
    resin_puzzle("abc".repeat(copies) + "n", "sa an na bn nb cn nc")
  ) fails NoOrder.impossible(none)
}

test "a short list gets the best of all orders" (seed: Int, size: u8) {
  problem = random_problem(seed, size % 7)
  if brute_force.best_totals(problem) is some(best) {
    planned = plan(problem)
    expect planned.is_optimal and planned.totals() == best
  } else {
    expect plan(problem) fails NoOrder.impossible(_)
  }
}

test "a long list is planned, and isn't called optimal" {
  planned = plan(resin_puzzle("abc".repeat(10), "sa ab bc"), effort: 0)
  expect not planned.is_optimal and planned.totals() == (0, 0, 30)
}

// 17 to 22 jobs in ten resins. Most transitions go to or from r0, r1 or r2, whose jobs may run out.
fn sparse_problem(seed: Int) -> Problem {
  var rng = random.new(seed)
  var problem =
    shop(List.filled_by(rng.between(17, 22), at => job("j{at}", "cup", "r{rng.below(10)}")))
  problem.setup.resin = "r0"
  for from in 0..10 {
    for to in 0..10 {
      share = if (from < 3) != (to < 3) { 0.7 } else { 0.02 }
      if from != to and rng.chance(share) { allow(edit problem, "r{from}", "r{to}", 10) }
    }
  }

  problem
}

test "a long list is refused just when no order is allowed" {
  set_time_limit(120s)
  var planned = 0, with_obstacle = 0, without_obstacle = 0
  for seed in 0..100 {
    problem = sparse_problem(seed)
    _ = plan(problem, effort: 0) catch NoOrder.impossible(obstacle) {
      expect not brute_force.has_an_order(problem)
      if obstacle is none { without_obstacle += 1 } else { with_obstacle += 1 }
      continue
    }

    expect brute_force.has_an_order(problem)
    planned += 1
  }

  // Without an obstacle, the answer rests on the search's shortcuts alone.
  expect planned >= 10 and with_obstacle >= 10 and without_obstacle >= 10
}
