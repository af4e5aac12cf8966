// Moves one job at a time, until no such move makes the order less late. Annealing and rescue only
// try likely moves, so without this a job could stay late just because another sits in its batch.
import ./costs { Costs, Task }
import ./score { Score }
import ./window { Move, Shifts, Window }

// Each pass tries every job in every place, so its time grows with the square of the jobs.
pub const max_jobs = 1000

// Enough about some jobs to rule out most moves of them without reading them all.
data Summary {
  late_jobs: Int = 0,
  least_late: Int = Int.max_value(),   // The fewest minutes by which one of them is late.
  least_slack: Int = Int.max_value(),  // The fewest minutes by which one of the others is early.
}

pub fn settle(costs: Costs, edit order: List<Task>) {
  proved require costs.is_allowed(order)
  claim is_permutation(order, old order) and costs.is_allowed(order)

  var window = Window.new(costs, order, 0, order.size, cap: 0), is_settled = false
  while not is_settled and window.lateness.any(minutes => minutes > 0) {
    invariant window.is_on(costs, order, 0, order.size)

    is_settled = true
    for from in 0..order.size {
      invariant window.is_on(costs, order, 0, order.size)

      move = best_move(costs, window, from) else continue
      window.apply(costs, move)
      is_settled = false
    }
  }

  order = window.tasks
}

// Returns none if there's no place for the job at `from` that makes the order less late.
fn best_move(costs: Costs, window: Window, from: Size) -> Move? {
  proved require window.is_allowed(costs)
  claim if result is some(move) { window.allows(costs, move) }

  lateness = window.lateness
  job = Summary {}.with_job(lateness[from])
  rests = suffix_summaries(lateness)
  var best: Move? = none, best_change = Score {}, passed = Summary {}
  for to in reverse 0..from {
    invariant if best is some(move) { window.allows(costs, move) }

    passed = passed.with_job(lateness[to])
    move = Move { a: to, b: from, c: from, d: from + 1 }
    change = improvement(costs, window, move, passed, job, rests[move.d]) else continue
    if change.is_better_than(best_change) { (best, best_change) = (move, change) }
  }

  passed = Summary {}
  for to in from + 1..lateness.size {
    invariant if best is some(move) { window.allows(costs, move) }

    passed = passed.with_job(lateness[to])
    move = Move { a: from, b: from + 1, c: from + 1, d: to + 1 }
    change = improvement(costs, window, move, job, passed, rests[move.d]) else continue
    if change.is_better_than(best_change) { (best, best_change) = (move, change) }
  }

  best
}

// What swapping two stretches that touch adds to the score, or none unless that's allowed and makes
// the order less late. The summaries are of the two, and of the jobs after them.
fn improvement(
  costs: Costs,
  window: Window,
  move: Move,
  first: Summary,
  second: Summary,
  rest: Summary,
) -> Score? {
  proved require window.is_allowed(costs)
  claim if result is not none { window.allows(costs, move) }

  shifts = try window.shifts(costs, move)
  at_best = first.best_case(shifts.first)
    .plus(second.best_case(shifts.second))
    .plus(rest.best_case(shifts.rest))
  if not cuts_lateness(at_best) { return none }

  late_jobs = added_late_jobs(window.lateness[move.a..move.b], shifts.first)
    + added_late_jobs(window.lateness[move.c..move.d], shifts.second)
    + added_late_jobs(window.lateness[move.d..], shifts.rest)
  if late_jobs > 0 { return none }

  minutes_late = added_minutes(window.lateness[move.a..move.b], shifts.first)
    + added_minutes(window.lateness[move.c..move.d], shifts.second)
    + added_minutes(window.lateness[move.d..], shifts.rest)
  change = Score { late_jobs, minutes_late, changeover_minutes: shifts.rest }
  if cuts_lateness(change) { change } else { none }
}

fn cuts_lateness(change: Score) -> Bool { (change.late_jobs, change.minutes_late) < (0, 0) }

simd fn added_late_jobs(lateness: [Int], shift: Int) -> Int {
  limit = -shift
  lateness.count(minutes => minutes > limit) - lateness.count(minutes => minutes > 0)
}

fn added_minutes(lateness: [Int], shift: Int) -> Int {
  lateness.sum(minutes => max(minutes + shift, 0) - max(minutes, 0))
}

// The summary at each position is of the jobs from there on.
fn suffix_summaries(lateness: [Int]) -> List<Summary> {
  var summaries = List.filled(lateness.size + 1, Summary {})
  for at, minutes in reverse lateness { summaries[at] = summaries[at + 1].with_job(minutes) }
  summaries
}

fn Summary.with_job(self, lateness: Int) -> Summary {
  if lateness > 0 {
    Summary { ..self, late_jobs: @late_jobs + 1, least_late: min(@least_late, lateness) }
  } else {
    Summary { ..self, least_slack: min(@least_slack, -lateness) }
  }
}

// Making these jobs `shift` minutes later adds at least this many late jobs and minutes late.
fn Summary.best_case(self, shift: Int) -> Score {
  late_jobs = if shift > @least_slack { 1 } else if -shift >= @least_late { -@late_jobs } else { 0 }
  Score { late_jobs, minutes_late: shift * @late_jobs }
}
