import random
import ./samples { random_order, random_problem }

fn capped_minutes(costs: Costs, order: [Task], cap: Int) -> Int {
  var total = 0, state = initial_state, now = 0
  for task in order {
    now += costs.allowed_changeover(state, task.state) + task.run_minutes
    total += (now - task.due).clamp(0, cap)
    state = task.state
  }

  total
}

test "a move changes the whole order's score by what the window said" (seed: Int, cap: u8) {
  costs = Costs.new(random_problem(seed, 12))
  var order = random_order(costs, seed) else return
  var rng = random.new(seed)
  from = rng.below(5)
  to = rng.between(8, 12)
  var window = Window.new(costs, order, from, to, cap)

  for _ in 0..20 {
    [a, b, c, d] = List.filled_by(4, _ => rng.between(0, to - from)).sorted() else panic("4 cuts")
    if a == b or c == d { continue }
    move = Move { a, b, c, d }
    tasks = copy window.tasks
    swapped = tasks[..a] + tasks[c..d] + tasks[b..c] + tasks[a..b] + tasks[d..]
    moved = order[..from] + swapped + order[to..]
    shifts = window.shifts(costs, move) else {
      expect costs.score(moved) is none
      continue
    }

    change = window.change(move, shifts)
    expect costs.score(moved) == costs.allowed_score(order).plus(change.score)
    expect change.capped_minutes
      == capped_minutes(costs, moved, cap) - capped_minutes(costs, order, cap)

    expected = window.score.plus(change.score)
    window.apply(costs, move)
    expect window.tasks == swapped and window.score == expected
    order = moved
  }
}
