// The library's entry point: orders one machine's jobs, and returns their timeline.
import ./costs { BadInput, Costs, Task, initial_state }
import ./drafts
import ./exact
import ./problem { Problem }
import ./routes
import ./timeline { Timeline }

// The lookups that the search for a route may make, on top of what an easy case takes.
const route_budget = 300_000_000

// `is_optimal` says that no order is better. If it's false, one may be.
pub data Plan { timeline: Timeline, is_optimal: Bool }

pub type NoOrder =
  | impossible(obstacle: routes.Obstacle?)  // Every order makes a forbidden transition.
  | gave_up                                 // No allowed order was found, but there may be one.

pub fn plan(problem: Problem) -> Plan fails BadInput | NoOrder {
  claim if succeeds { timeline.is_faithful(problem, result.timeline) }

  costs = Costs.new(problem)
  is_optimal = costs.tasks.size <= exact.max_jobs
  order = if is_optimal { best_order(costs) } else { good_order(costs) }
  laid_out = timeline.lay_out(problem, order.map(task => task.job)) catch _ {
    panic("the search proposed an order that isn't allowed")
  }

  Plan { timeline: laid_out, is_optimal }
}

fn best_order(costs: Costs) -> List<Task> {
  exact.best_order(costs) else fail NoOrder.impossible(routes.find_obstacle(costs))
}

fn good_order(costs: Costs) -> List<Task> { drafts.best_draft(costs, first_route(costs)) }

fn first_route(costs: Costs) -> List<Size> {
  var budget = route_budget + costs.resins.size.pow(3)
  outcome = routes.find(costs, initial_state.resin, routes.jobs_per_resin(costs), edit budget)
  if outcome is :found(route) { return route }
  obstacle = routes.find_obstacle(costs)
  fail if outcome is :gave_up and obstacle is none {
    NoOrder.gave_up
  } else {
    NoOrder.impossible(obstacle)
  }
}
