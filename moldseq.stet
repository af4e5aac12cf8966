// The library's entry point: orders one machine's jobs, and returns their timeline.
pub module

part src/proofs/moldseq

import ./src/agreement
import ./src/bugs { ruled_out }
import ./src/costs { Costs, Task, initial_state }
import ./src/drafts
import ./src/exact
import ./src/problem
import ./src/routes
import ./src/score
import ./src/search
import ./src/settle { moved }
import ./src/timeline

// What the scheduler supplies.
pub type Problem = problem.Problem
pub type Job = problem.Job
pub type Setup = problem.Setup
pub type MoldChange = problem.MoldChange
pub type Transition = problem.Transition
pub type Purge = problem.Purge
pub type PurgeMaterial = problem.PurgeMaterial
pub type Minutes = problem.Minutes
pub type Time = problem.Time

pub const max_minutes = problem.max_minutes

// What comes back.
pub type Timeline = timeline.Timeline
pub type Entry = timeline.Entry
pub type Span = timeline.Span
pub type PurgeStep = timeline.PurgeStep
pub type LateJob = timeline.LateJob
pub type Totals = score.Totals

// Why a call fails.
pub type BadInput = costs.BadInput
pub type BadOrder = timeline.BadOrder
pub type Obstacle = routes.Obstacle

// The lookups that the search for a route may make, on top of what an easy case takes.
const route_budget = 300_000_000

// The moves that one round of improvement tries.
const moves_per_job = 10_000
const max_moves_per_round = 8_000_000

// A shorter list's rounds are quick, so it gets several for each unit of effort.
const min_moves_per_effort = 1_000_000

// How long to search, for a list that's too long to solve exactly. With 0, it gets just a quick
// draft, and the most would take days.
pub type Effort = Int where 0 <= it <= 1_000_000

pub const default_effort = 4

// `is_optimal` says that no order is better. If it's false, one may be.
pub data Plan { timeline: Timeline, is_optimal: Bool }

pub type NoOrder =
  | impossible(obstacle: routes.Obstacle?)  // Every order makes a forbidden transition.
  | gave_up                                 // No allowed order was found, but there may be one.

pub fn plan(problem: Problem, effort: Effort = default_effort) -> Plan fails BadInput | NoOrder {
  claim if succeeds { timeline.is_faithful(problem, result.timeline) }
  claim if succeeds { result.is_optimal == (problem.jobs.size <= 16) }
  claim if succeeds and result.is_optimal { is_the_best(problem, result.timeline) }
  claim if fails NoOrder.impossible(_) { has_no_timeline(problem) }
  claim if fails NoOrder.gave_up { problem.jobs.size > 16 and has_no_plain_timeline(problem) }
  claim if fails BadInput(why) { why.is_true_of(problem) }
  claim if succeeds { matches_plain_orders(problem, result.timeline) }
  claim if succeeds and effort > 0 and problem.jobs.size <= 1000 {
    no_move_is_less_late(problem, result.timeline)
  }

  costs = Costs.new(problem)
  if costs.tasks.size <= exact.max_jobs {
    Plan { timeline: best_timeline(problem, costs), is_optimal: true }
  } else {
    Plan { timeline: good_timeline(problem, costs, effort), is_optimal: false }
  }
}

// The timeline of an order that you chose. `order` lists positions in `problem.jobs`.
pub fn lay_out(problem: Problem, order: [Int]) -> Timeline fails BadOrder {
  claim if timeline.is_possible(problem, order) { succeeds }
  claim if fails BadOrder(why) { why.is_true_of(problem, order) }
  claim if succeeds {
    timeline.is_faithful(problem, result) and result.jobs() == order.map(at => problem.jobs[at])
  }

  timeline.lay_out(problem, order)
}

// No timeline that keeps the rules has fewer late jobs, or as many and fewer minutes late, or the
// same lateness and less changeover.
pub spec fn is_the_best(problem: Problem, best: Timeline) -> Bool {
  every other: Timeline {
    if timeline.is_faithful(problem, other) { not other.totals().beats(best.totals()) }
  }
}

pub spec fn has_no_timeline(problem: Problem) -> Bool {
  every other: Timeline { not timeline.is_faithful(problem, other) }
}

// The timeline keeps the rules, and runs the jobs as they're listed or by due date.
pub spec fn is_plain(problem: Problem, plain: Timeline) -> Bool {
  timeline.is_faithful(problem, plain)
    and (plain.jobs() == problem.jobs or problem.is_by_due_date(plain.jobs()))
}

pub spec fn has_no_plain_timeline(problem: Problem) -> Bool {
  every other: Timeline { not is_plain(problem, other) }
}

pub spec fn matches_plain_orders(problem: Problem, planned: Timeline) -> Bool {
  every plain: Timeline {
    if is_plain(problem, plain) { not plain.totals().beats(planned.totals()) }
  }
}

// Moving one job to another place is never less late, whatever changeover it would be worth.
pub spec fn no_move_is_less_late(problem: Problem, planned: Timeline) -> Bool {
  every other: Timeline {
    every from in 0..planned.entries.size {
      every to in 0..planned.entries.size {
        if timeline.is_faithful(problem, other)
            and other.jobs() == moved(planned.jobs(), from, to) {
          not other.totals().is_less_late_than(planned.totals())
        }
      }
    }
  }
}

fn best_timeline(problem: Problem, costs: Costs) -> Timeline {
  proved require costs.describes(problem)
  claim if succeeds {
    timeline.is_faithful(problem, result) and is_the_best(problem, result)
  }

  claim if fails { fails NoOrder.impossible(_) and has_no_timeline(problem) }

  best = exact.best_order(costs)
  prove every other: Timeline {
    if timeline.is_faithful(problem, other) {
      best is some(order) and not other.totals().beats(costs.totals(order))
    }
  } by {
    agreement.is_searchable(problem, costs, other)
  }

  timeline_of(problem, costs, best else fail NoOrder.impossible(routes.find_obstacle(costs)))
}

fn timeline_of(problem: Problem, costs: Costs, order: [Task]) -> Timeline {
  proved require costs.describes(problem) and costs.is_solution(order)
  claim timeline.is_faithful(problem, result)
    and agreement.shows(problem, costs, result.entries, order)

  // The score that the search compared is the timeline's.
  claim result.totals() == costs.totals(order)

  proof agreement.can_be_laid_out(problem, costs, order)
  laid_out = timeline.lay_out(problem, order.map(task => task.job)) catch _ {
    ruled_out("the search proposed an order that isn't allowed")
  }

  proof agreement.scores_agree(problem, costs, laid_out, order)
  laid_out
}

fn good_timeline(problem: Problem, costs: Costs, effort: Effort) -> Timeline {
  proved require costs.describes(problem)
  claim if succeeds {
    timeline.is_faithful(problem, result) and matches_plain_orders(problem, result)
  }

  claim if succeeds and effort > 0 and problem.jobs.size <= settle.max_jobs {
    no_move_is_less_late(problem, result)
  }

  claim if fails NoOrder.impossible(_) { has_no_timeline(problem) } by {
    no_route_carries_over(problem, costs)
  }

  claim if fails NoOrder.gave_up { has_no_plain_timeline(problem) } by {
    no_plain_order_carries_over(problem, costs)
  }

  moves_per_round = min(moves_per_job * costs.tasks.size, max_moves_per_round)
  rounds = effort * min_moves_per_effort.ceil_div(moves_per_round)
  order = search.good_order(costs, first_route(costs), rounds, moves_per_round)
  planned = timeline_of(problem, costs, order)
  prove matches_plain_orders(problem, planned) by {
    plain_orders_carry_over(problem, costs, order, planned)
  }

  proof if settle.is_settled(costs, order) { settling_carries_over(problem, costs, order, planned) }
  planned
}

fn first_route(costs: Costs) -> List<Size> {
  claim if succeeds { routes.serves(costs, costs.tasks, result) }
  claim if fails NoOrder.impossible(_) {
    routes.has_no_route(costs, initial_state.resin, routes.resin_counts(costs, costs.tasks))
  }

  claim if fails NoOrder.gave_up { drafts.has_no_plain_order(costs) }

  var budget = route_budget + costs.resins.size.pow(3)
  outcome = routes.find(costs, initial_state.resin, routes.jobs_per_resin(costs), edit budget)
  if outcome is :found(route) { return route }

  // In a sparse table, the search can miss a route that the list itself shows.
  if drafts.plain_order(costs) is some(order) { return routes.route_of(costs, order) }
  obstacle = routes.find_obstacle(costs)
  fail if outcome is :gave_up and obstacle is none {
    NoOrder.gave_up
  } else {
    NoOrder.impossible(obstacle)
  }
}
