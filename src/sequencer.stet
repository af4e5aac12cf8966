// The library's entry point: orders one machine's jobs, and returns their timeline.
import ./agreement
import ./costs { BadInput, Costs, Task, initial_state }
import ./exact
import ./problem { Problem }
import ./routes
import ./search
import ./timeline { Timeline }

// The lookups that the search for a route may make, on top of what an easy case takes.
const route_budget = 300_000_000

// The moves that one round of improvement tries.
const moves_per_job = 10_000
const max_moves_per_round = 8_000_000

// A shorter list's rounds are quick, so it gets several for each unit of effort.
const min_moves_per_effort = 1_000_000

// How long to search, for a list that's too long to solve exactly. With 0, it gets just a quick
// draft, and the most would take days.
pub type Effort = Int where 0 <= it <= 1_000_000

pub const default_effort = 4

// `is_optimal` says that no order is better. If it's false, one may be.
pub data Plan { timeline: Timeline, is_optimal: Bool }

pub type NoOrder =
  | impossible(obstacle: routes.Obstacle?)  // Every order makes a forbidden transition.
  | gave_up                                 // No allowed order was found, but there may be one.

pub fn plan(problem: Problem, effort: Effort = default_effort) -> Plan fails BadInput | NoOrder {
  claim if succeeds { timeline.is_faithful(problem, result.timeline) }

  costs = Costs.new(problem)
  is_optimal = costs.tasks.size <= exact.max_jobs
  order = if is_optimal { best_order(costs) } else { good_order(costs, effort) }
  Plan { timeline: timeline_of(problem, costs, order), is_optimal }
}

fn timeline_of(problem: Problem, costs: Costs, order: [Task]) -> Timeline {
  proved require costs.describes(problem)
  claim timeline.is_faithful(problem, result)

  // The score that the search compared is the timeline's.
  claim if is_permutation(order, costs.tasks) { result.totals() == costs.totals(order) }

  laid_out = timeline.lay_out(problem, order.map(task => task.job)) catch _ {
    panic("the search proposed an order that isn't allowed")
  }

  proof if is_permutation(order, costs.tasks) {
    agreement.scores_agree(problem, costs, laid_out, order)
  }

  laid_out
}

fn best_order(costs: Costs) -> List<Task> {
  exact.best_order(costs) else fail NoOrder.impossible(routes.find_obstacle(costs))
}

fn good_order(costs: Costs, effort: Effort) -> List<Task> {
  moves_per_round = min(moves_per_job * costs.tasks.size, max_moves_per_round)
  rounds = effort * min_moves_per_effort.ceil_div(moves_per_round)
  search.good_order(costs, first_route(costs), rounds, moves_per_round)
}

fn first_route(costs: Costs) -> List<Size> {
  var budget = route_budget + costs.resins.size.pow(3)
  outcome = routes.find(costs, initial_state.resin, routes.jobs_per_resin(costs), edit budget)
  if outcome is :found(route) { return route }
  obstacle = routes.find_obstacle(costs)
  fail if outcome is :gave_up and obstacle is none {
    NoOrder.gave_up
  } else {
    NoOrder.impossible(obstacle)
  }
}
