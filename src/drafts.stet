// Builds a first order for a long list. It drafts many quickly, and keeps the best.
import ./costs { Costs, State, Task, initial_state }
import ./repair

// How many setups are compared to choose the next. It keeps a draft's time linear in the jobs.
const lookahead = 512

// Jobs with the same setup, which run one after another.
data Batch { state: State, tasks: List<Task>, run_minutes: Int, due: Int }

// Jobs that are due together stay as they were listed.
pub fn by_due_date(tasks: [Task]) -> List<Task> { tasks.sorted_by(task => (task.due, task.job)) }

// The candidates include the jobs as they're listed, so a user's own order is never made worse.
// `route` is any route from the machine's starting resin.
pub fn best_draft(costs: Costs, route: [Size]) -> List<Task> {
  var best = repair.closest_allowed(costs, by_due_date(costs.tasks), route)
  if costs.score(costs.tasks) is not none { costs.keep_better(edit best, costs.tasks) }
  each_draft(costs, costs.tasks, route, draft => {
    costs.keep_better(edit best, draft)
    costs.keep_better(edit best, with_late_jobs_last(costs, draft, route))
  })

  best
}

// The draft with the fewest minutes late, however many jobs share them. `tasks` are the problem's,
// and may have other due dates.
pub fn least_behind(costs: Costs, tasks: [Task], route: [Size]) -> List<Task> {
  var best = List<Task>(), least = Int.max_value()
  each_draft(costs, tasks, route, draft => {
    minutes_late = costs.allowed_score(draft).minutes_late
    if minutes_late < least { (best, least) = (draft, minutes_late) }
  })

  best
}

// Each draft cuts the jobs, in order of due date, into groups, and saves changeover within a group.
// Small groups follow the due dates closely and large ones save more time, so all sizes are tried.
fn each_draft(costs: Costs, tasks: [Task], route: [Size], visit: fn([Task])) {
  by_due = by_due_date(tasks)
  var group_size = 1
  loop {
    var draft = List<Task>()
    for group in by_due.chunks(group_size) {
      append_batches(costs, edit draft, group, (_, changeover) => changeover)
    }

    visit(repair.closest_allowed(costs, draft, route))
    if group_size >= by_due.size { return }
    group_size += 1 + group_size / 3
  }
}

// Adds the tasks in batches. The next batch is always the one with the lowest `price`, which is
// given its changeover minutes, and then the one that's due first.
fn append_batches(
  costs: Costs,
  edit order: List<Task>,
  tasks: [Task],
  price: fn(Batch, Int) -> Int,
) {
  var waiting = tasks.group_by(task => task.state).map((state, members) => Batch {
    state,
    tasks: members,
    run_minutes: members.sum(task => task.run_minutes),
    due: members[0].due,
  })

  // Batches of one mold come into view together.
  waiting.sort_by_int(batch => batch.state.mold)
  var in_view = List<Batch>()
  loop {
    while in_view.size < lookahead and waiting.pop() is some(batch) { in_view.push(batch) }
    from = order.last()?.state else initial_state
    next = in_view.find_min_by(batch => {
      changeover = costs.changeover(from, batch.state)
      (changeover.map(minutes => price(batch, minutes)) else Int.max_value(), batch.due)
    }) else return

    order.append(in_view.swap_remove(next).tasks)
  }
}

// A job that's still meant to be on time, by its position in the order.
data Kept { at: Size, run_minutes: Int }

fn is_longer(a: Kept, b: Kept) -> Bool { a.run_minutes > b.run_minutes }

// Moore and Hodgson's rule for the fewest late jobs: when a job would be late, give up on the
// longest one so far, if that saves it. The jobs given up go last, with the batches that finish
// jobs fastest first.
pub fn with_late_jobs_last(costs: Costs, order: [Task], route: [Size]) -> List<Task> {
  var kept = Heap<Kept>(), deferred = List<Task>(), state = initial_state, now = 0
  for at, task in order {
    changeover = costs.changeover(state, task.state) else {
      deferred.push(task)
      continue
    }

    var end = now + changeover + task.run_minutes
    if end > task.due {
      longest = kept.peek()?.run_minutes else 0
      if longest <= task.run_minutes or end - longest > task.due {
        deferred.push(task)
        continue
      }

      dropped = kept.pop(is_longer) else panic("the heap has a longest job")
      deferred.push(order[dropped.at])
      end -= longest
    }

    kept.push(Kept { at, run_minutes: task.run_minutes }, is_longer)
    (state, now) = (task.state, end)
  }

  var result = kept.unordered().sorted_by(job => job.at).map(job => order[job.at])
  deferred.sort_by_int(task => task.run_minutes)
  append_batches(costs, edit result, deferred, (batch, changeover) => {
    (changeover + batch.run_minutes) / batch.tasks.size
  })

  repair.closest_allowed(costs, result, route)
}
