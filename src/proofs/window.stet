// Proves that moves in a window keep the order's jobs, and keep it allowed.
part of window

proof fn keeps_the_jobs(move: Move, tasks: [Task]) {
  require move.d <= tasks.size
  claim is_permutation(move.applied_to(tasks), tasks)

  Move { a, b, c, d } = move
  prove tasks == tasks[..a] + tasks[a..b] + tasks[b..c] + tasks[c..d] + tasks[d..]
}

proof fn splice(costs: Costs, window: Window, order: [Task], from: Int, to: Int) {
  require costs.is_allowed(order), window.is_on(costs, order, from, to)
  claim is_permutation(order[..from] + window.tasks + order[to..], order)
  claim costs.is_allowed(order[..from] + window.tasks + order[to..])

  prove order == order[..from] + order[from..to] + order[to..]

  costs.runs_in_turn(order[..from], window.tasks, initial_state)
  costs.runs_in_turn(order[..from] + window.tasks, order[to..], initial_state)
}

// A stretch of an allowed order can run after anything that its first job can.
proof fn append_stretch(
  costs: Costs,
  before: State,
  tasks: [Task],
  done: [Task],
  from: Int,
  to: Int,
) {
  require costs.can_run(tasks, before), 0 <= from <= to <= tasks.size
  claim costs.can_run(done + tasks[from..to], before)
    == (costs.can_run(done, before)
      and (from == to
        or costs.can_follow(state_after(done, before).resin, tasks[from].state.resin)))
  claim state_after(done + tasks[from..to], before)
    == if from == to { state_after(done, before) } else { tasks[to - 1].state }

  costs.runs_in_turn(done, tasks[from..to], before)
}

spec fn joins(costs: Costs, from: State, to: State?) -> Bool {
  to is none or to is some(next) and costs.can_follow(from.resin, next.resin)
}

proof fn only_the_joints_matter(costs: Costs, window: Window, move: Move) {
  require window.is_allowed(costs), move.d <= window.tasks.size

  spec tasks = window.tasks
  claim window.allows(costs, move)
    == (joins(costs, state_after(tasks[..move.a], window.before), tasks[move.c].state)
      and (move.b == move.c or joins(costs, tasks[move.d - 1].state, tasks[move.b].state))
      and joins(
        costs,
        tasks[(if move.b == move.c { move.d } else { move.c }) - 1].state,
        tasks[move.a].state,
      )
      and joins(
        costs,
        tasks[move.b - 1].state,
        if move.d < tasks.size { tasks[move.d].state } else { window.after },
      ))

  Move { a, b, c, d } = move
  prove costs.can_run(tasks[..a], window.before)
  append_stretch(costs, window.before, tasks, tasks[..a], c, d)
  append_stretch(costs, window.before, tasks, tasks[..a] + tasks[c..d], b, c)
  append_stretch(costs, window.before, tasks, tasks[..a] + tasks[c..d] + tasks[b..c], a, b)
  append_stretch(
    costs,
    window.before,
    tasks,
    tasks[..a] + tasks[c..d] + tasks[b..c] + tasks[a..b],
    d,
    tasks.size,
  )
}
