import random
import ./samples { allow, any_route, job, random_problem, resin_puzzle, shop }

// Returns none if no order is allowed.
fn repaired(costs: Costs, draft: [Task]) -> List<Task>? {
  closest_allowed(costs, draft, try any_route(costs))
}

fn repaired_resins(draft: Str, allowed: Str) -> Text? {
  costs = Costs.new(resin_puzzle(draft, allowed))
  (try repaired(costs, costs.tasks)).map(task => costs.resins[task.state.resin]).join("")
}

test "a later job is pulled forward as a bridge" {
  expect repaired_resins("abna", "sa an nb ba") == "anba"
}

test "a resin that can't be returned to is finished first" {
  expect repaired_resins("abcabc", "sa sb sc ab bc ac") == "aabbcc"
}

test "a bridge is kept back until it's needed" {
  expect repaired_resins("nnab", "sn na an nb") == "nanb"
}

test "any draft becomes an allowed order of the same jobs" (seed: Int, size: u8) {
  costs = Costs.new(random_problem(seed, size % 40, resin_count: 6))
  var draft = copy costs.tasks, rng = random.new(seed)
  rng.shuffle(edit draft)

  order = repaired(costs, draft) else return
  expect costs.score(order) is not none
  expect order.sorted_by(task => task.job) == costs.tasks
}

test "a long draft in a sparse table is followed to its end" {
  // Forty resins form a ring, which the draft goes around, but for one swapped pair.
  var problem = shop(List.filled_by(4000, at => job("j{at}", "cup", "r{at % 40}")))
  problem.setup.resin = "r0"
  for at in 0..40 {
    allow(edit problem, "r{at}", "r{(at + 1) % 40}", 10)
    allow(edit problem, "r{(at + 1) % 40}", "r{at}", 10)
  }

  costs = Costs.new(problem)
  var draft = copy costs.tasks
  draft.swap(1, 2)
  expect repaired(costs, draft) == costs.tasks
}
