// Pulls late jobs forward into whatever slack the order has, however far away that is. Annealing
// frees that slack, but only moves a job within a window.
import ./bugs { ruled_out }
import ./costs { Costs, Task }
import ./score { Score }
import ./window { Move, Window }

// Looks at about `budget` places in all. The order is never made worse.
pub fn pull_forward(costs: Costs, edit order: List<Task>, budget: Int) {
  proved require costs.is_allowed(order)
  claim is_permutation(order, old order) and costs.is_allowed(order)

  var window = Window.new(costs, order, 0, order.size, cap: 0)

  // Jobs that can be on time get the slack first.
  for must_be_on_time in [true, false] {
    var unspent = budget / 2
    for at in 0..order.size {
      if unspent <= 0 { break }
      if window.lateness[at] <= 0 { continue }
      unspent -= order.size
      move = best_move(costs, window, at, must_be_on_time) else continue
      shifts = window.shifts(costs, move) else ruled_out("best_move only returns an allowed move")
      if window.change(move, shifts).score.is_better_than(Score {}) { window.apply(costs, move) }
    }
  }

  order = window.tasks
}

// Finds the most promising earlier place for a late job, of those that leave on time all the jobs
// that it passes.
fn best_move(costs: Costs, window: Window, at: Size, must_be_on_time: Bool) -> Move? {
  proved require window.is_allowed(costs)
  claim if result is some(move) { window.allows(costs, move) }

  var best: Move? = none, best_estimate = Score {}, slack = Int.max_value(), late_passed = 0
  for place in reverse 0..at {
    passed = window.lateness[place]
    if passed > 0 { late_passed += 1 } else { slack = min(slack, -passed) }

    move = Move { a: place, b: at, c: at, d: at + 1 }
    shifts = window.shifts(costs, move) else continue
    lateness = max(window.lateness[at] + shifts.second, 0)
    if shifts.first > slack or (must_be_on_time and lateness > 0) { continue }

    estimate = Score {
      late_jobs: -Int(lateness == 0),
      minutes_late: lateness - window.lateness[at] + late_passed * shifts.first,
      changeover_minutes: shifts.rest,
    }

    if estimate.is_better_than(best_estimate) { (best, best_estimate) = (move, estimate) }
  }

  best
}
