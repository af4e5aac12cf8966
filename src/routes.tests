import ./brute_force
import ./problem { Problem }
import ./samples { random_problem, resin_puzzle }

fn search(costs: Costs, budget: Int = 1_000_000) -> Outcome {
  var left = budget
  find(costs, initial_state.resin, jobs_per_resin(costs), edit left)
}

// Spells out the route, or says why there's none.
fn describe(problem: Problem, budget: Int = 1_000_000) -> Text {
  costs = Costs.new(problem)
  match search(costs, budget) {
    :found(route) => route.map(resin => costs.resins[resin]).join("")
    :impossible => "impossible"
    :gave_up => "gave up"
  }
}

test "a resin is a bridge as many times as it has jobs" {
  hub = "sa an na bn nb cn nc"
  expect describe(resin_puzzle("abcnn", hub)) == "anbnc"
  expect describe(resin_puzzle("abcn", hub)) == "impossible"
}

test "a job in the starting resin can be kept back as a bridge" {
  expect describe(resin_puzzle("sab", "sa as sb")) == "asb"
}

test "a search that runs out of budget doesn't call the problem impossible" {
  expect describe(resin_puzzle("abc", "sa ab bc"), budget: 5) == "gave up"
}

test "an obstacle names the resins at fault" {
  expect find_obstacle(Costs.new(resin_puzzle("ab", "sa ba"))) == :unreachable("b")
  expect find_obstacle(Costs.new(resin_puzzle("ab", "sa sb"))) == :exclusive("a", "b")

  // There's no job in x, so the machine has no reason to hold it.
  expect find_obstacle(Costs.new(resin_puzzle("a", "sx xa"))) == :unreachable("a")
}

test "a route is found just when some order is allowed" (seed: Int, size: u8) {
  problem = random_problem(seed, size % 8, resin_count: 5)
  costs = Costs.new(problem)
  if brute_force.best_totals(problem) is none {
    expect search(costs) is :impossible
    return
  }

  expect find_obstacle(costs) is none
  :found(route) = search(costs) else panic("an order exists")
  for at, resin in route {
    expect costs.allows(if at == 0 { initial_state.resin } else { route[at - 1] }, resin)
  }

  for resin, count in jobs_per_resin(costs) {
    expect min(count, 1) <= route.count(stop => stop == resin) <= count
  }
}

test "bridges take the shortest way that has spare jobs" {
  costs = Costs.new(resin_puzzle("abcd", "sa ab bd sc cd"))  // These are resins 1 to 4.
  var budget = 1000
  expect bridges(costs, 0, 4, [0, 1, 1, 1, 0], edit budget) == [3]
  expect bridges(costs, 0, 4, [0, 1, 1, 0, 0], edit budget) == [1, 2]
  expect bridges(costs, 0, 4, [0, 1, 0, 0, 0], edit budget) is none
}

// The resins that listed transitions lead to from `from`, through resins that have jobs.
fn reachable(problem: Problem, from: Str) -> Set<Text> {
  var reached = Set<Text>()
  reached.add(from)
  for _ in problem.jobs {
    for transition, _ in problem.purges {
      if reached.has(transition.from) and problem.has_job_in(transition.to) {
        reached.add(transition.to)
      }
    }
  }

  reached
}

fn Problem.has_job_in(self, resin: Str) -> Bool { @jobs.any(job => job.resin == resin) }

test "what an obstacle says of its resins is true" {
  var unreachable = 0, exclusive = 0
  for seed in 0..1000 {
    problem = random_problem(seed, 6, resin_count: 6)
    match find_obstacle(Costs.new(problem)) {
      some(:unreachable(resin)) => {
        expect problem.has_job_in(resin) and not reachable(problem, problem.setup.resin).has(resin)
        unreachable += 1
      }
      some(:exclusive(first, second)) => {
        expect problem.has_job_in(first) and not reachable(problem, second).has(first)
        expect problem.has_job_in(second) and not reachable(problem, first).has(second)
        exclusive += 1
      }
      none => {}
    }
  }

  expect unreachable >= 10 and exclusive >= 10
}
