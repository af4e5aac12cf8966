// Proves that the shifts that a window works out for a move are exact.
part of window

proof fn lateness_at(costs: Costs, order: [Task], at: Int) {
  require 0 <= at < order.size
  claim costs.lateness_of(order)[at] == costs.end_of(order[..at + 1]) - order[at].due
  claim costs.lateness_of(order)[..at] == costs.lateness_of(order[..at])

  if at < order.size - 1 { lateness_at(costs, order[..order.size - 1], at) }
}

spec fn Window.end_at(self, at: Int) -> Int {
  (@lateness.get(at) else 0) + (@tasks.get(at)?.due else 0)
}

// How much later the job at `at` ends, if it follows a job in `state` that ends at `now`.
spec fn Window.shift_after(self, costs: Costs, state: State, now: Int, at: Int) -> Int {
  task = @tasks.get(at) else return 0
  now + costs.gap(state, task.state) + task.run_minutes - @end_at(at)
}

// A stretch that's run somewhere else has all its jobs shifted alike.
proof fn shifts_alike(costs: Costs, window: Window, done: [Task], from: Int, to: Int, shift: Int) {
  require window.is_whole(costs), 0 <= from <= to <= window.tasks.size
  require from == to
    or shift
      == window.shift_after(costs, state_after(done, initial_state), costs.end_of(done), from)

  spec longer = done + window.tasks[from..to]
  claim costs.lateness_of(longer)
    == costs.lateness_of(done) + shifted(window.lateness[from..to], shift)
  claim from == to or costs.end_of(longer) == window.end_at(to - 1) + shift

  decreases to - from

  if from < to {
    shifts_alike(costs, window, done, from, to - 1, shift)
    lateness_at(costs, window.tasks, to - 1)
  }
}

proof fn shifts_are_exact(costs: Costs, window: Window, move: Move, shifts: Shifts) {
  require window.is_whole(costs), move.d <= window.tasks.size

  spec tasks = window.tasks
  spec start = window.end_at(move.a) - tasks[move.a].run_minutes - window.changeovers[move.a]

  require shifts.second
    == window.shift_after(costs, state_after(tasks[..move.a], initial_state), start, move.c)

  spec second_end = window.end_at(move.d - 1) + shifts.second

  require if move.b == move.c {
    shifts.first == window.shift_after(costs, tasks[move.d - 1].state, second_end, move.a)
  } else {
    shifts.middle == window.shift_after(costs, tasks[move.d - 1].state, second_end, move.b)
      and shifts.first == window.shift_after(
        costs,
        tasks[move.c - 1].state,
        window.end_at(move.c - 1) + shifts.middle,
        move.a,
      )
  }

  require move.d == tasks.size
    or shifts.rest == window.shift_after(
      costs,
      tasks[move.b - 1].state,
      window.end_at(move.b - 1) + shifts.first,
      move.d,
    )

  claim costs.lateness_of(move.applied_to(tasks)) == shifts.applied_to(window.lateness, move)

  Move { a, b, c, d } = move
  lateness_at(costs, tasks, a)
  shifts_alike(costs, window, tasks[..a], c, d, shifts.second)
  shifts_alike(costs, window, tasks[..a] + tasks[c..d], b, c, shifts.middle)
  shifts_alike(costs, window, tasks[..a] + tasks[c..d] + tasks[b..c], a, b, shifts.first)
  shifts_alike(
    costs,
    window,
    tasks[..a] + tasks[c..d] + tasks[b..c] + tasks[a..b],
    d,
    tasks.size,
    shifts.rest,
  )
}
