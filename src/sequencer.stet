// The library's entry point: orders one machine's jobs, and returns their timeline.
import ./agreement
import ./bugs { ruled_out }
import ./costs { BadInput, Costs, Task, initial_state }
import ./exact
import ./problem { Problem }
import ./routes
import ./search
import ./timeline { Timeline }

// The lookups that the search for a route may make, on top of what an easy case takes.
const route_budget = 300_000_000

// The moves that one round of improvement tries.
const moves_per_job = 10_000
const max_moves_per_round = 8_000_000

// A shorter list's rounds are quick, so it gets several for each unit of effort.
const min_moves_per_effort = 1_000_000

// How long to search, for a list that's too long to solve exactly. With 0, it gets just a quick
// draft, and the most would take days.
pub type Effort = Int where 0 <= it <= 1_000_000

pub const default_effort = 4

// `is_optimal` says that no order is better. If it's false, one may be.
pub data Plan { timeline: Timeline, is_optimal: Bool }

pub type NoOrder =
  | impossible(obstacle: routes.Obstacle?)  // Every order makes a forbidden transition.
  | gave_up                                 // No allowed order was found, but there may be one.

pub fn plan(problem: Problem, effort: Effort = default_effort) -> Plan fails BadInput | NoOrder {
  claim if succeeds { timeline.is_faithful(problem, result.timeline) }
  claim if succeeds { result.is_optimal == (problem.jobs.size <= 16) }
  claim if succeeds and result.is_optimal { is_the_best(problem, result.timeline) }
  claim if problem.jobs.size <= 16 and fails NoOrder(_) { has_no_timeline(problem) }

  costs = Costs.new(problem)
  if costs.tasks.size <= exact.max_jobs {
    Plan { timeline: best_timeline(problem, costs), is_optimal: true }
  } else {
    Plan { timeline: timeline_of(problem, costs, good_order(costs, effort)), is_optimal: false }
  }
}

// No timeline that keeps the rules has fewer late jobs, or as many and fewer minutes late, or the
// same lateness and less changeover.
pub spec fn is_the_best(problem: Problem, best: Timeline) -> Bool {
  every other: Timeline {
    if timeline.is_faithful(problem, other) { not other.totals().beats(best.totals()) }
  }
}

pub spec fn has_no_timeline(problem: Problem) -> Bool {
  every other: Timeline { not timeline.is_faithful(problem, other) }
}

fn best_timeline(problem: Problem, costs: Costs) -> Timeline {
  proved require costs.describes(problem)
  claim if succeeds {
    timeline.is_faithful(problem, result) and is_the_best(problem, result)
  }

  claim if fails { has_no_timeline(problem) }

  best = exact.best_order(costs)
  prove every other: Timeline {
    if timeline.is_faithful(problem, other) {
      best is some(order) and not other.totals().beats(costs.totals(order))
    }
  } by {
    agreement.is_searchable(problem, costs, other)
  }

  timeline_of(problem, costs, best else fail NoOrder.impossible(routes.find_obstacle(costs)))
}

fn timeline_of(problem: Problem, costs: Costs, order: [Task]) -> Timeline {
  proved require costs.describes(problem) and costs.is_solution(order)
  claim timeline.is_faithful(problem, result)

  // The score that the search compared is the timeline's.
  claim result.totals() == costs.totals(order)

  proof agreement.can_be_laid_out(problem, costs, order)
  laid_out = timeline.lay_out(problem, order.map(task => task.job)) catch _ {
    ruled_out("the search proposed an order that isn't allowed")
  }

  proof agreement.scores_agree(problem, costs, laid_out, order)
  laid_out
}

fn good_order(costs: Costs, effort: Effort) -> List<Task> {
  claim if succeeds { costs.is_solution(result) }

  moves_per_round = min(moves_per_job * costs.tasks.size, max_moves_per_round)
  rounds = effort * min_moves_per_effort.ceil_div(moves_per_round)
  search.good_order(costs, first_route(costs), rounds, moves_per_round)
}

fn first_route(costs: Costs) -> List<Size> {
  var budget = route_budget + costs.resins.size.pow(3)
  outcome = routes.find(costs, initial_state.resin, routes.jobs_per_resin(costs), edit budget)
  if outcome is :found(route) { return route }
  obstacle = routes.find_obstacle(costs)
  fail if outcome is :gave_up and obstacle is none {
    NoOrder.gave_up
  } else {
    NoOrder.impossible(obstacle)
  }
}
