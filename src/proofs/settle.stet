// Proves that a move is only passed over if it wouldn't make the order less late.
part of settle

spec fn count_late(lateness: [Int]) -> Int { lateness.count(minutes => minutes > 0) }
spec fn sum_late(lateness: [Int]) -> Int { lateness.sum(minutes => max(minutes, 0)) }

spec fn helps(costs: Costs, window: Window, move: Move) -> Bool {
  window.allows(costs, move) and is_less_late(costs, move.applied_to(window.tasks), window.tasks)
}

spec fn Summary.describes(self, lateness: [Int]) -> Bool {
  @late_jobs == count_late(lateness)
    and every minutes in lateness { minutes <= 0 or minutes >= @least_late }
    and @least_slack >= 0
    and (@least_slack == Int.max_value() or lateness.has(-@least_slack))
}

proof fn totals_are_the_lateness(costs: Costs, order: [Task]) {
  claim costs.totals(order).late_jobs == count_late(costs.lateness_of(order))
  claim costs.totals(order).minutes_late == sum_late(costs.lateness_of(order))

  if order.size > 0 { totals_are_the_lateness(costs, order[..order.size - 1]) }
}

proof fn on_time_is_settled(costs: Costs, order: [Task]) {
  require every minutes in costs.lateness_of(order) { minutes <= 0 }
  claim is_settled(costs, order)

  totals_are_the_lateness(costs, order)
  prove every from in 0..order.size {
    every to in 0..order.size { not is_less_late(costs, moved(order, from, to), order) }
  } by {
    totals_are_the_lateness(costs, moved(order, from, to))
  }
}

spec fn more_late(lateness: [Int], shift: Int) -> Int {
  count_late(shifted(lateness, shift)) - count_late(lateness)
}

spec fn more_minutes(lateness: [Int], shift: Int) -> Int {
  sum_late(shifted(lateness, shift)) - sum_late(lateness)
}

proof fn changes_add_up(costs: Costs, window: Window, move: Move, shifts: Shifts) {
  require window.is_whole(costs), move.b == move.c, move.d <= window.tasks.size

  spec lateness = window.lateness

  require costs.lateness_of(move.applied_to(window.tasks)) == shifts.applied_to(lateness, move)

  spec before = costs.totals(window.tasks)
  spec after = costs.totals(move.applied_to(window.tasks))
  claim after.late_jobs - before.late_jobs
    == more_late(lateness[move.a..move.b], shifts.first)
      + more_late(lateness[move.c..move.d], shifts.second)
      + more_late(lateness[move.d..], shifts.rest)
  claim after.minutes_late - before.minutes_late
    == more_minutes(lateness[move.a..move.b], shifts.first)
      + more_minutes(lateness[move.c..move.d], shifts.second)
      + more_minutes(lateness[move.d..], shifts.rest)

  totals_are_the_lateness(costs, window.tasks)
  totals_are_the_lateness(costs, move.applied_to(window.tasks))
  prove lateness
    == lateness[..move.a] + lateness[move.a..move.b] + lateness[move.c..move.d] + lateness[move.d..]
}

proof fn limits_of_a_shift(lateness: [Int], shift: Int) {
  claim more_minutes(lateness, shift) >= shift * count_late(lateness)
  claim if every minutes in lateness { minutes <= 0 or minutes + shift > 0 } {
    more_late(lateness, shift) >= Int(any minutes in lateness { minutes <= 0 < minutes + shift })
  }

  if lateness.size > 0 { limits_of_a_shift(lateness[..lateness.size - 1], shift) }
}

proof fn bounds_a_shift(summary: Summary, lateness: [Int], shift: Int) {
  require summary.describes(lateness), shift <= Int.max_value()
  claim more_minutes(lateness, shift) >= shift * summary.late_jobs
  claim more_late(lateness, shift) >= -summary.late_jobs
  claim if -shift < summary.least_late { more_late(lateness, shift) >= 0 }
  claim if shift > summary.least_slack { more_late(lateness, shift) >= 1 }

  limits_of_a_shift(lateness, shift)
}
