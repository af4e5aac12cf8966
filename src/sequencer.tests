import ./brute_force { Totals }
import ./samples { job, random_problem, resin_puzzle, shop }

fn Plan.ids(self) -> List<Text> { @timeline.entries.map(entry => entry.job.id) }

fn Plan.totals(self) -> Totals {
  late = @timeline.late_jobs
  (late.size, late.sum(late_job => late_job.minutes_late), @timeline.changeover_minutes)
}

test "no jobs make an empty timeline" { expect plan(shop([])).totals() == (0, 0, 0) }

test "with time to spare, the order saves changeover" {
  jobs = [job("w", "lid", "white"), job("c", "lid", "clear"), job("b", "cup", "black")]
  expect plan(shop(jobs)).ids() == ["b", "c", "w"]
}

test "a due date is met even if that takes more changeover" {
  jobs = [job("b", "cup", "black"), job("c", "lid", "clear", due: 165)]
  planned = plan(shop(jobs))
  expect planned.ids() == ["c", "b"] and planned.totals() == (0, 0, 140)
}

test "one job is made very late to keep two on time" {
  planned = plan(shop([
    job("long", "cup", "black", 1000, due: 1000),
    job("a", "cup", "black", 10, due: 1001),
    job("b", "cup", "black", 10, due: 1002),
  ]))
  expect planned.timeline.late_jobs.map(late => late.id) == ["long"]
}

test "a forbidden transition isn't made to meet a due date" {
  var problem = shop([job("c", "cup", "clear", due: 200), job("b", "cup", "black", 500)])
  problem.setup.resin = "white"
  planned = plan(problem)
  expect planned.ids() == ["b", "c"] and planned.totals() == (1, 445, 85)
}

test "short and long lists both say what stands in the way" {
  copies = each(1, 20)
  expect plan(resin_puzzle("ab".repeat(copies), "sa ba")) fails NoOrder.impossible(
    :unreachable("b")
  )
  expect plan(
    resin_puzzle("abc".repeat(copies) + "n", "sa an na bn nb cn nc")
  ) fails NoOrder.impossible(none)
}

test "a short list gets the best of all orders" (seed: Int, size: u8) {
  problem = random_problem(seed, size % 7)
  if brute_force.best_totals(problem) is some(best) {
    planned = plan(problem)
    expect planned.is_optimal and planned.totals() == best
  } else {
    expect plan(problem) fails NoOrder.impossible(_)
  }
}

test "a long list is planned, and isn't called optimal" {
  planned = plan(resin_puzzle("abc".repeat(10), "sa ab bc"), effort: 0)
  expect not planned.is_optimal and planned.totals() == (0, 0, 30)
}
