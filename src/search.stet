// Finds a good order for a list that's too long to solve exactly.
import ./anneal { Annealer }
import ./costs { Costs, Task }
import ./drafts
import ./problem { max_minutes }
import ./rescue
import ./routes
import ./settle

// The widths of annealing's windows, in jobs. Narrow ones concentrate on a short tight stretch.
const wide = 200
const narrow = 40

// Looking at a place to rescue a job to is about this much quicker than trying a move.
const places_per_move = 20

// A further round never makes it worse.
pub fn good_order(costs: Costs, route: [Size], rounds: Int, moves_per_round: Int) -> List<Task> {
  require not costs.tasks.is_empty()
  proved require routes.serves(costs, costs.tasks, route)
  claim costs.is_solution(result) and drafts.matches_plain_orders(costs, result)
  claim if rounds > 0 and costs.tasks.size <= settle.max_jobs { settle.is_settled(costs, result) }

  var best = drafts.best_draft(costs, route), annealer = Annealer.new(costs)

  // Once a job has been given up on, others fill its place and it seldom gets back. So a second
  // order gives up on none that has a chance, and takes over whenever it's better.
  reachable = with_reachable_dues(costs)
  var hopeful = drafts.least_behind(costs, reachable, route)
  for round in 0..rounds {
    invariant costs.is_solution(best) and drafts.matches_plain_orders(costs, best)
    invariant round == 0 or best.size > settle.max_jobs or settle.is_settled(costs, best)
    invariant is_permutation(hopeful, reachable) and costs.is_allowed(hopeful)

    if costs.allowed_score(best).late_jobs > 0 {
      width = if round % 2 == 0 { wide } else { narrow }
      annealer.catch_up(costs, edit hopeful, moves_per_round / 2, width)
      caught_up = with_real_dues(costs, hopeful, proof_only(reachable))
      costs.keep_better(edit best, caught_up)
      costs.keep_better(edit best, drafts.with_late_jobs_last(costs, caught_up, route))
    }

    // These go by a window's running score, so their result is scored afresh before it's kept.
    var improved = copy best
    annealer.sweep(costs, edit improved, moves_per_round, wide)
    rescue.pull_forward(costs, edit improved, places_per_move * moves_per_round)
    costs.keep_better(edit best, improved)
    if best.size <= settle.max_jobs { settle.settle(costs, edit best) }
  }

  best
}

// Lifts the due date of each job that would be late even if it ran first.
fn with_reachable_dues(costs: Costs) -> List<Task> {
  claim has_the_same_jobs(costs, result)
  claim routes.resin_counts(costs, result) == routes.resin_counts(costs, costs.tasks)

  costs.tasks.map(task => if task.due < task.run_minutes {
    Task { ..task, due: max_minutes }
  } else {
    task
  })
}

// The tasks are the problem's, but for their due dates.
spec fn has_the_same_jobs(costs: Costs, tasks: [Task]) -> Bool {
  tasks.size == costs.tasks.size
    and every at, task in tasks { task.job == at and task.state == costs.tasks[at].state }
}

fn with_real_dues(costs: Costs, order: [Task], tasks: ProofOnly<List<Task>>) -> List<Task> {
  proved require has_the_same_jobs(costs, tasks)
    and is_permutation(order, tasks)
    and costs.is_allowed(order)
  claim costs.is_solution(result)

  prove every task in order {
    task.job < costs.tasks.size and task.state == costs.tasks[task.job].state
  }

  prove identical(tasks.map(task => costs.tasks[task.job]), costs.tasks)
  order.map(task => costs.tasks[task.job])
}
