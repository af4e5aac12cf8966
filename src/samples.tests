// Problems that the tests of several modules share.
import random
import ./costs { Costs, Task, initial_state }
import ./problem {
  Job, Minutes, MoldChange, Problem, Purge, PurgeMaterial, Setup, Time, Transition,
}
import ./repair
import ./routes

pub fn job(id: Str, mold: Str, resin: Str, run_minutes: Minutes = 60, due: Time = 100_000) -> Job {
  Job { id, mold, resin, run_minutes, due }
}

pub fn allow(edit problem: Problem, from: Str, to: Str, minutes: Minutes) {
  problem.purges[Transition { from, to }] = Purge { load_minutes: minutes }
}

// A machine that holds the cup mold and black resin at time 0. Any mold change takes 30 minutes.
// Going from black to clear takes two purge materials, and white can't be followed by clear.
pub fn shop(jobs: [Job]) -> Problem {
  var problem = Problem {
    jobs,
    start: 0,
    setup: Setup { mold: "cup", resin: "black" },
    mold_changes: Map.of_pairs([(MoldChange { from: none, to: none }, 30)]),
    purges: Map(),
  }

  problem.purges[Transition { from: "black", to: "clear" }] = Purge {
    materials: [
      PurgeMaterial { name: "scrub", minutes: 40 },
      PurgeMaterial { name: "natural", minutes: 20 },
    ],
    load_minutes: 15,
  }

  allow(edit problem, "clear", "black", 5)
  allow(edit problem, "clear", "white", 10)
  allow(edit problem, "black", "white", 50)
  allow(edit problem, "white", "black", 10)
  problem
}

// A problem with few enough molds and resins that jobs share them. The seed also decides how many
// transitions are forbidden and how tight the due dates are.
pub fn random_problem(seed: Int, job_count: Size, resin_count: Size = 4) -> Problem {
  var rng = random.new(seed), problem = shop([])
  problem.start = rng.between(-500, 500)
  problem.setup = Setup { mold: "m{rng.below(5)}", resin: "r{rng.below(resin_count + 1)}" }
  for _ in 0..rng.below(8) {
    from: Text? = if rng.chance(0.3) { none } else { "m{rng.below(5)}" }
    to: Text? = if rng.chance(0.3) { none } else { "m{rng.below(5)}" }
    problem.mold_changes[MoldChange { from, to }] = rng.below(90)
  }

  share_allowed = [0.35, 0.6, 0.85, 1.0][rng.below(4)]
  for from in 0..=resin_count {
    for to in 0..=resin_count {
      if not rng.chance(if from == to { 0.1 } else { share_allowed }) { continue }
      materials = List.filled_by(rng.below(3), at => {
        PurgeMaterial { name: "p{at}", minutes: rng.below(30) }
      })

      purge = Purge { materials, load_minutes: rng.below(40) }
      problem.purges[Transition { from: "r{from}", to: "r{to}" }] = purge
    }
  }

  horizon = 1 + job_count * [40, 100, 160, 400][rng.below(4)]
  for at in 0..job_count {
    due = problem.start + rng.between(-30, horizon)
    mold = "m{rng.below(4)}"
    problem.jobs.push(job("j{at}", mold, "r{rng.below(resin_count)}", rng.below(120), due))
  }

  problem
}

// One job for each letter of `resins`, on a machine that holds resin "s". Each word of `allowed` is
// a transition, such as "ab" for a to b.
pub fn resin_puzzle(resins: Str, allowed: Str) -> Problem {
  var problem = shop([])
  problem.setup.resin = "s"
  for at, resin in resins.char_list() { problem.jobs.push(job("j{at}", "cup", "{resin}")) }
  for pair in allowed.words() { allow(edit problem, pair[..1], pair[1..], 10) }
  problem
}

// Returns none if no order is allowed.
pub fn any_route(costs: Costs) -> List<Size>? {
  var budget = 1_000_000
  outcome = routes.find(costs, initial_state.resin, routes.jobs_per_resin(costs), edit budget)
  if outcome is :found(route) { route } else { none }
}

// Returns an allowed order, or none if there isn't one.
pub fn random_order(costs: Costs, seed: Int) -> List<Task>? {
  var draft = copy costs.tasks, rng = random.new(seed)
  rng.shuffle(edit draft)
  repair.closest_allowed(costs, draft, try any_route(costs))
}
