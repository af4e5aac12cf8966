import ./samples { random_order, random_problem }

test "a sweep keeps the jobs, stays allowed and is never worse" (seed: Int, size: u8, width: u8) {
  costs = Costs.new(random_problem(seed, 1 + size % 25))
  first = random_order(costs, seed) else return
  var order = copy first, annealer = Annealer.new(costs)
  annealer.sweep(costs, edit order, 300, 2 + width % 30)
  expect order.sorted_by(task => task.job) == costs.tasks
  expect not costs.allowed_score(first).is_better_than(costs.allowed_score(order))
}

test "catching up never adds to the minutes late" (seed: Int, size: u8, width: u8) {
  costs = Costs.new(random_problem(seed, 1 + size % 25))
  first = random_order(costs, seed) else return
  var order = copy first, annealer = Annealer.new(costs)
  annealer.catch_up(costs, edit order, 300, 2 + width % 30)
  expect order.sorted_by(task => task.job) == costs.tasks
  expect costs.allowed_score(order).minutes_late <= costs.allowed_score(first).minutes_late
}

test "windows overlap, and reach the last job" {
  expect window_spans(3, 4) == [(0, 3)]
  expect window_spans(7, 4) == [(0, 4), (2, 6), (4, 7)]
  expect window_spans(1_000_000, 4).size <= max_windows
}
