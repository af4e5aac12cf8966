// Proves that moves in a window keep the order's jobs, and keep it allowed.
part of window

proof fn keeps_the_jobs(move: Move, tasks: [Task]) {
  require move.d <= tasks.size
  claim is_permutation(move.applied_to(tasks), tasks)

  Move { a, b, c, d } = move
  prove tasks == tasks[..a] + tasks[a..b] + tasks[b..c] + tasks[c..d] + tasks[d..]
}

proof fn splice(costs: Costs, window: Window, order: [Task], from: Int, to: Int) {
  require costs.is_allowed(order), window.is_on(costs, order, from, to)
  claim is_permutation(order[..from] + window.tasks + order[to..], order)
  claim costs.is_allowed(order[..from] + window.tasks + order[to..])

  prove order == order[..from] + order[from..to] + order[to..]

  costs.runs_in_turn(order[..from], window.tasks, initial_state)
  costs.runs_in_turn(order[..from] + window.tasks, order[to..], initial_state)
}

// A stretch of an allowed order can run after anything that its first job can.
proof fn append_stretch(
  costs: Costs,
  before: State,
  tasks: [Task],
  done: [Task],
  from: Int,
  to: Int,
) {
  require costs.can_run(tasks, before), 0 <= from <= to <= tasks.size
  claim costs.can_run(done + tasks[from..to], before)
    == (costs.can_run(done, before)
      and (from == to
        or costs.can_follow(state_after(done, before).resin, tasks[from].state.resin)))
  claim state_after(done + tasks[from..to], before)
    == if from == to { state_after(done, before) } else { tasks[to - 1].state }

  costs.runs_in_turn(done, tasks[from..to], before)
}

spec fn joins(costs: Costs, from: State, to: State?) -> Bool {
  to is none or to is some(next) and costs.can_follow(from.resin, next.resin)
}

proof fn only_the_joints_matter(costs: Costs, window: Window, move: Move) {
  require window.is_allowed(costs), move.d <= window.tasks.size

  spec tasks = window.tasks
  claim window.allows(costs, move)
    == (joins(costs, state_after(tasks[..move.a], window.before), tasks[move.c].state)
      and (move.b == move.c or joins(costs, tasks[move.d - 1].state, tasks[move.b].state))
      and joins(
        costs,
        tasks[(if move.b == move.c { move.d } else { move.c }) - 1].state,
        tasks[move.a].state,
      )
      and joins(
        costs,
        tasks[move.b - 1].state,
        if move.d < tasks.size { tasks[move.d].state } else { window.after },
      ))

  Move { a, b, c, d } = move
  prove costs.can_run(tasks[..a], window.before)
  append_stretch(costs, window.before, tasks, tasks[..a], c, d)
  append_stretch(costs, window.before, tasks, tasks[..a] + tasks[c..d], b, c)
  append_stretch(costs, window.before, tasks, tasks[..a] + tasks[c..d] + tasks[b..c], a, b)
  append_stretch(
    costs,
    window.before,
    tasks,
    tasks[..a] + tasks[c..d] + tasks[b..c] + tasks[a..b],
    d,
    tasks.size,
  )
}

proof fn lateness_at(costs: Costs, order: [Task], at: Int) {
  require 0 <= at < order.size
  claim costs.lateness_of(order)[at] == costs.end_of(order[..at + 1]) - order[at].due
  claim costs.lateness_of(order)[..at] == costs.lateness_of(order[..at])

  if at < order.size - 1 {
    lateness_at(costs, order[..order.size - 1], at)
    prove order[..order.size - 1][..at + 1] == order[..at + 1]
      and order[..order.size - 1][..at] == order[..at]
  }
}

spec fn Window.end_at(self, at: Int) -> Int {
  (@lateness.get(at) else 0) + (@tasks.get(at)?.due else 0)
}

// How much later the job at `at` ends, if it follows a job in `state` that ends at `now`.
spec fn Window.shift_after(self, costs: Costs, state: State, now: Int, at: Int) -> Int {
  task = @tasks.get(at) else return 0
  now + costs.gap(state, task.state) + task.run_minutes - @end_at(at)
}

// A stretch that's run somewhere else has all its jobs shifted alike.
proof fn shifts_alike(costs: Costs, window: Window, done: [Task], from: Int, to: Int, shift: Int) {
  require window.is_whole(costs), 0 <= from <= to <= window.tasks.size
  require from == to
    or shift
      == window.shift_after(costs, state_after(done, initial_state), costs.end_of(done), from)

  spec longer = done + window.tasks[from..to]
  claim costs.lateness_of(longer)
    == costs.lateness_of(done) + shifted(window.lateness[from..to], shift)
  claim from == to or costs.end_of(longer) == window.end_at(to - 1) + shift

  decreases to - from

  if from < to {
    shifts_alike(costs, window, done, from, to - 1, shift)
    lateness_at(costs, window.tasks, to - 1)
    if from < to - 1 { lateness_at(costs, window.tasks, to - 2) }
    prove longer[..longer.size - 1] == done + window.tasks[from..to - 1]
    prove costs.end_of(longer) == window.end_at(to - 1) + shift
  }
}

proof fn shifts_are_exact(costs: Costs, window: Window, move: Move, shifts: Shifts) {
  require window.is_whole(costs), move.d <= window.tasks.size

  spec tasks = window.tasks
  spec start = window.end_at(move.a) - tasks[move.a].run_minutes - window.changeovers[move.a]

  require shifts.second
    == window.shift_after(costs, state_after(tasks[..move.a], initial_state), start, move.c)

  spec second_end = window.end_at(move.d - 1) + shifts.second

  require if move.b == move.c {
    shifts.first == window.shift_after(costs, tasks[move.d - 1].state, second_end, move.a)
  } else {
    shifts.middle == window.shift_after(costs, tasks[move.d - 1].state, second_end, move.b)
      and shifts.first == window.shift_after(
        costs,
        tasks[move.c - 1].state,
        window.end_at(move.c - 1) + shifts.middle,
        move.a,
      )
  }

  require move.d == tasks.size
    or shifts.rest == window.shift_after(
      costs,
      tasks[move.b - 1].state,
      window.end_at(move.b - 1) + shifts.first,
      move.d,
    )

  claim costs.lateness_of(move.applied_to(tasks)) == shifts.applied_to(window.lateness, move)

  Move { a, b, c, d } = move
  lateness_at(costs, tasks, a)
  prove start == costs.end_of(tasks[..a])
  shifts_alike(costs, window, tasks[..a], c, d, shifts.second)
  shifts_alike(costs, window, tasks[..a] + tasks[c..d], b, c, shifts.middle)
  shifts_alike(costs, window, tasks[..a] + tasks[c..d] + tasks[b..c], a, b, shifts.first)
  shifts_alike(
    costs,
    window,
    tasks[..a] + tasks[c..d] + tasks[b..c] + tasks[a..b],
    d,
    tasks.size,
    shifts.rest,
  )
}
