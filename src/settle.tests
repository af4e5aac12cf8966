import ./samples { job, random_order, random_problem, shop }

// Scores every order that moves one job, from scratch.
fn has_less_late_neighbor(costs: Costs, order: [Task]) -> Bool {
  score = costs.allowed_score(order)
  for from in 0..order.size {
    for to in 0..order.size {
      var moved = copy order
      moved.insert(to, moved.remove(from))
      other = costs.score(moved) else continue
      if (other.late_jobs, other.minutes_late) < (score.late_jobs, score.minutes_late) {
        return true
      }
    }
  }

  false
}

test "a job with time to spare leaves its batch, so that others are on time" {
  costs = Costs.new(shop([
    job("spare", "cup", "black"),
    job("a", "lid", "black", due: 90),
    job("b", "lid", "black", due: 150),
  ]))
  var order = copy costs.tasks
  settle(costs, edit order)
  expect order.map(task => task.job) == [1, 2, 0]
  expect costs.score(order) == Score { changeover_minutes: 60 }
}

test "no move of one job makes a settled order less late" (seed: Int, size: u8) {
  costs = Costs.new(random_problem(seed, size % 25))
  first = random_order(costs, seed) else return
  var order = copy first
  settle(costs, edit order)
  expect order.sorted_by(task => task.job) == costs.tasks
  expect not costs.allowed_score(first).is_better_than(costs.allowed_score(order))
  expect not has_less_late_neighbor(costs, order)
}
