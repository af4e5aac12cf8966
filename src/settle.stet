// Moves one job at a time, until no such move makes the order less late. Annealing and rescue only
// try likely moves, so without this a job could stay late just because another sits in its batch.
part proofs/settle

import ./costs { Costs, Task }
import ./score { Score }
import ./window { Move, Shifts, Window, shifted }

// Each pass tries every job in every place, so its time grows with the square of the jobs.
pub const max_jobs = 1000

// Enough about some jobs to rule out most moves of them without reading them all.
data Summary {
  late_jobs: Int = 0,
  least_late: Int = Int.max_value(),   // The fewest minutes by which one of them is late.
  least_slack: Int = Int.max_value(),  // The fewest minutes by which one of the others is early.
}

// The list with its item at `from` taken out, and put back so that it's at `to`.
pub spec fn moved<T: Exact>(items: [T], from: Int, to: Int) -> [T] {
  if not (0 <= from < items.size and 0 <= to < items.size) { return items }
  others = items[..from] + items[from + 1..]
  others[..to] + [items[from]] + others[to..]
}

pub spec fn is_less_late(costs: Costs, other: [Task], order: [Task]) -> Bool {
  costs.is_allowed(other) and costs.totals(other).is_less_late_than(costs.totals(order))
}

pub spec fn has_no_better_place(costs: Costs, order: [Task], from: Int) -> Bool {
  every to in 0..order.size { not is_less_late(costs, moved(order, from, to), order) }
}

pub spec fn is_settled(costs: Costs, order: [Task]) -> Bool {
  every from in 0..order.size { has_no_better_place(costs, order, from) }
}

pub fn settle(costs: Costs, edit order: List<Task>) {
  proved require costs.is_allowed(order)
  claim is_permutation(order, old order) and costs.is_allowed(order)
  claim is_settled(costs, order)
  claim not costs.totals(old order).beats(costs.totals(order))

  var window = Window.new(costs, order, 0, order.size, cap: 0), has_moved = true
  while has_moved and window.lateness.any(minutes => minutes > 0) {
    // A pass that moves nothing has tried every job in the order as it stands.
    invariant has_moved or is_settled(costs, window.tasks)

    has_moved = false
    for from in 0..order.size {
      invariant has_moved
        or every tried in 0..from { has_no_better_place(costs, window.tasks, tried) }

      move = best_move(costs, window, from) else continue
      window.apply(costs, move)
      has_moved = true
    }
  }

  proof if has_moved { on_time_is_settled(costs, window.tasks) }
  order = window.tasks
}

// Returns none if there's no place for the job at `from` that makes the order less late.
fn best_move(costs: Costs, window: Window, from: Size) -> Move? {
  proved require window.is_allowed(costs) and window.is_whole(costs)
  claim if result is some(move) {
    helps(costs, window, move)
  } else {
    has_no_better_place(costs, window.tasks, from)
  }

  lateness = window.lateness
  job = Summary {}.with_job(lateness[from])
  rests = suffix_summaries(lateness)
  var best: Move? = none, best_change = Score {}, passed = Summary {}
  for to in reverse 0..from {
    invariant if best is some(move) { helps(costs, window, move) } else { best_change == Score {} }
    invariant best is not none or every tried in to..from {
      not is_less_late(costs, moved(window.tasks, from, tried), window.tasks)
    }

    passed = passed.with_job(lateness[to])
    move = Move { a: to, b: from, c: from, d: from + 1 }
    prove move.applied_to(window.tasks) == moved(window.tasks, from, to)
    change = improvement(costs, window, move, passed, job, rests[move.d]) else continue
    if change.is_better_than(best_change) { (best, best_change) = (move, change) }
  }

  passed = Summary {}
  for to in from + 1..lateness.size {
    invariant if best is some(move) { helps(costs, window, move) } else { best_change == Score {} }
    invariant best is not none or every tried in 0..to {
      not is_less_late(costs, moved(window.tasks, from, tried), window.tasks)
    }

    passed = passed.with_job(lateness[to])
    move = Move { a: from, b: from + 1, c: from + 1, d: to + 1 }
    prove move.applied_to(window.tasks) == moved(window.tasks, from, to)
    change = improvement(costs, window, move, job, passed, rests[move.d]) else continue
    if change.is_better_than(best_change) { (best, best_change) = (move, change) }
  }

  best
}

// What swapping two stretches that touch adds to the score, or none unless that's allowed and makes
// the order less late. The summaries are of the two, and of the jobs after them.
fn improvement(
  costs: Costs,
  window: Window,
  move: Move,
  first: Summary,
  second: Summary,
  rest: Summary,
) -> Score? {
  proved require window.is_allowed(costs) and window.is_whole(costs)
  proved require move.b == move.c and move.d <= window.tasks.size
  proved require first.describes(window.lateness[move.a..move.b])
  proved require second.describes(window.lateness[move.c..move.d])
  proved require rest.describes(window.lateness[move.d..])
  claim (result is not none) == helps(costs, window, move)
  claim if result is some(change) { cuts_lateness(change) }

  shifts = try window.shifts(costs, move)
  proof {
    changes_add_up(costs, window, move, shifts)
    bounds_a_shift(first, window.lateness[move.a..move.b], shifts.first)
    bounds_a_shift(second, window.lateness[move.c..move.d], shifts.second)
    bounds_a_shift(rest, window.lateness[move.d..], shifts.rest)
  }

  at_best = first.best_case(shifts.first)
    .plus(second.best_case(shifts.second))
    .plus(rest.best_case(shifts.rest))
  if not cuts_lateness(at_best) { return none }

  late_jobs = added_late_jobs(window.lateness[move.a..move.b], shifts.first)
    + added_late_jobs(window.lateness[move.c..move.d], shifts.second)
    + added_late_jobs(window.lateness[move.d..], shifts.rest)
  if late_jobs > 0 { return none }

  minutes_late = added_minutes(window.lateness[move.a..move.b], shifts.first)
    + added_minutes(window.lateness[move.c..move.d], shifts.second)
    + added_minutes(window.lateness[move.d..], shifts.rest)
  change = Score { late_jobs, minutes_late, changeover_minutes: shifts.rest }
  if cuts_lateness(change) { change } else { none }
}

fn cuts_lateness(change: Score) -> Bool { (change.late_jobs, change.minutes_late) < (0, 0) }

simd fn added_late_jobs(lateness: [Int], shift: Int) -> Int {
  claim result == count_late(shifted(lateness, shift)) - count_late(lateness)

  limit = -shift
  lateness.count(minutes => minutes > limit) - lateness.count(minutes => minutes > 0)
}

fn added_minutes(lateness: [Int], shift: Int) -> Int {
  claim result == sum_late(shifted(lateness, shift)) - sum_late(lateness)

  lateness.sum(minutes => max(minutes + shift, 0) - max(minutes, 0))
}

// The summary at each position is of the jobs from there on.
fn suffix_summaries(lateness: [Int]) -> List<Summary> {
  claim result.size == lateness.size + 1
  claim every at, summary in result { summary.describes(lateness[at..]) }

  var summaries = List.filled(lateness.size + 1, Summary {})
  for at, minutes in reverse lateness { summaries[at] = summaries[at + 1].with_job(minutes) }

  summaries
}

fn Summary.with_job(self, lateness: Int) -> Summary {
  if lateness > 0 {
    Summary { ..self, late_jobs: @late_jobs + 1, least_late: min(@least_late, lateness) }
  } else {
    Summary { ..self, least_slack: min(@least_slack, -lateness) }
  }
}

// Making these jobs `shift` minutes later adds at least this many late jobs and minutes late.
fn Summary.best_case(self, shift: Int) -> Score {
  late_jobs = if shift > @least_slack { 1 } else if -shift >= @least_late { -@late_jobs } else { 0 }
  Score { late_jobs, minutes_late: shift * @late_jobs }
}
