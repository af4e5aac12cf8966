// Builds a first order for a long list. It drafts many quickly, and keeps the best.
import ./costs { Costs, State, Task, initial_state }
import ./repair
import ./routes { serves }

// How many setups are compared to choose the next. It keeps a draft's time linear in the jobs.
const lookahead = 512

// Jobs with the same setup, which run one after another.
data Batch { state: State, tasks: List<Task>, run_minutes: Int, due: Int }

// Jobs that are due together stay as they were listed.
fn by_due_date(tasks: [Task]) -> List<Task> { tasks.sorted_by(task => (task.due, task.job)) }

spec fn is_due_before(task: Task, other: Task) -> Bool {
  (task.due, task.job) < (other.due, other.job)
}

pub spec fn is_by_due_date(order: [Task]) -> Bool {
  every at in 1..order.size { is_due_before(order[at - 1], order[at]) }
}

// The order is allowed, and has the jobs as they're listed or by due date.
pub spec fn is_plain(costs: Costs, order: [Task]) -> Bool {
  costs.is_solution(order) and (order == costs.tasks or is_by_due_date(order))
}

pub spec fn matches_plain_orders(costs: Costs, order: [Task]) -> Bool {
  every plain: List<Task> {
    if is_plain(costs, plain) { not costs.totals(plain).beats(costs.totals(order)) }
  }
}

pub spec fn has_no_plain_order(costs: Costs) -> Bool {
  every order: List<Task> { not is_plain(costs, order) }
}

// The jobs as they're listed, or else by due date. Returns none if neither is allowed.
pub fn plain_order(costs: Costs) -> List<Task>? {
  claim if result is some(order) { costs.is_solution(order) } else { has_no_plain_order(costs) }

  if costs.score(costs.tasks) is not none { return costs.tasks }
  by_due = by_due_date(costs.tasks)
  prove every plain: List<Task> {
    if is_permutation(plain, costs.tasks) and is_by_due_date(plain) { plain == by_due }
  }

  if costs.score(by_due) is not none { by_due } else { none }
}

// The candidates include the jobs as they're listed, so a user's own order is never made worse.
pub fn best_draft(costs: Costs, route: [Size]) -> List<Task> {
  proved require serves(costs, costs.tasks, route)
  claim costs.is_solution(result)
  claim matches_plain_orders(costs, result)

  by_due = by_due_date(costs.tasks)
  prove every plain: List<Task> {
    if is_permutation(plain, costs.tasks) and is_by_due_date(plain) { plain == by_due }
  }

  var best = repair.closest_allowed(costs, by_due, route)
  if costs.score(costs.tasks) is not none { costs.keep_better(edit best, costs.tasks) }
  each_draft(costs, costs.tasks, route, draft => {
    invariant costs.is_solution(best) and matches_plain_orders(costs, best)

    costs.keep_better(edit best, draft)
    costs.keep_better(edit best, with_late_jobs_last(costs, draft, route))
  })

  best
}

// The draft with the fewest minutes late, however many jobs share them. `tasks` are the problem's,
// and may have other due dates.
pub fn least_behind(costs: Costs, tasks: [Task], route: [Size]) -> List<Task> {
  proved require serves(costs, tasks, route)
  claim is_permutation(result, tasks) and costs.is_allowed(result)

  var best = repair.closest_allowed(costs, by_due_date(tasks), route)
  var least = costs.allowed_score(best).minutes_late
  each_draft(costs, tasks, route, draft => {
    minutes_late = costs.allowed_score(draft).minutes_late
    if minutes_late < least { (best, least) = (draft, minutes_late) }
  })

  best
}

// Each draft cuts the jobs, in order of due date, into groups, and saves changeover within a group.
// Small groups follow the due dates closely and large ones save more time, so all sizes are tried.
fn each_draft(costs: Costs, tasks: [Task], route: [Size], visit: fn([Task])) {
  proved require serves(costs, tasks, route)

  by_due = by_due_date(tasks)
  var group_size = 1
  loop {
    visit(draft_in_groups(costs, by_due, group_size, route))
    if group_size >= by_due.size { return }
    group_size += 1 + group_size / 3
  }
}

fn draft_in_groups(costs: Costs, tasks: [Task], group_size: Int, route: [Size]) -> List<Task> {
  proved require serves(costs, tasks, route)
  claim is_permutation(result, tasks) and costs.is_allowed(result)

  var draft = List<Task>()
  for group in tasks.chunks(group_size) {
    invariant is_permutation(draft + _rest.remaining().flat_map(left => left), tasks)

    append_batches(costs, edit draft, group, (_, changeover) => changeover)
  }

  repair.closest_allowed(costs, draft, route)
}

// Adds the tasks in batches. The next batch is always the one with the lowest `price`, which is
// given its changeover minutes, and then the one that's due first.
fn append_batches(
  costs: Costs,
  edit order: List<Task>,
  tasks: [Task],
  price: fn(Batch, Int) -> Int,
) {
  claim every task: Task {
    order.count_of(task) == (old order).count_of(task) + tasks.count_of(task)
  }

  var waiting = batches_of(tasks), in_view = List<Batch>()
  loop {
    invariant every task: Task {
      order.count_of(task) + batched(waiting, task) + batched(in_view, task)
        == (old order).count_of(task) + tasks.count_of(task)
    }

    while in_view.size < lookahead and waiting.pop() is some(batch) {
      invariant every task: Task {
        order.count_of(task) + batched(waiting, task) + batched(in_view, task)
          == (old order).count_of(task) + tasks.count_of(task)
      }

      in_view.push(batch)
    }

    from = order.last()?.state else initial_state
    next = in_view.find_min_by(batch => {
      changeover = costs.changeover(from, batch.state)
      (changeover.map(minutes => price(batch, minutes)) else Int.max_value(), batch.due)
    }) else return

    order.append(in_view.swap_remove(next).tasks)
  }
}

// How many times the task is in the batches.
spec fn batched(batches: [Batch], task: Task) -> Int {
  batches.sum(batch => batch.tasks.count_of(task))
}

fn batches_of(tasks: [Task]) -> List<Batch> {
  claim every task: Task { batched(result, task) == tasks.count_of(task) }

  groups = tasks.group_by(task => task.state)
  var batches = groups.map((state, members) => Batch {
    state,
    tasks: members,
    run_minutes: members.sum(task => task.run_minutes),
    due: members[0].due,
  })

  prove every task: Task { batched(batches, task) == tasks.count_of(task) } by {
    sum_by_groups(tasks, other => other.state, groups, other => Int(other == task))
  }

  // Batches of one mold come into view together.
  batches.sort_by_int(batch => batch.state.mold)
  batches
}

// A job that's still meant to be on time, by its position in the order.
data Kept { at: Size, run_minutes: Int }

fn is_longer(a: Kept, b: Kept) -> Bool { a.run_minutes > b.run_minutes }

fn kept_tasks(order: [Task], kept: [Kept]) -> List<Task> {
  claim every task: Task {
    result.count_of(task) == kept.count(job => order.get(job.at) == task)
  }

  kept.sorted_by(job => job.at).map(job => order[job.at])
}

// Moore and Hodgson's rule for the fewest late jobs: when a job would be late, give up on the
// longest one so far, if that saves it. The jobs given up go last, with the batches that finish
// jobs fastest first.
pub fn with_late_jobs_last(costs: Costs, order: [Task], route: [Size]) -> List<Task> {
  proved require serves(costs, order, route)
  claim is_permutation(result, order) and costs.is_allowed(result)

  var kept = Heap<Kept>(), deferred = List<Task>(), state = initial_state, now = 0
  for at, task in order {
    invariant every other: Task {
      kept.items().count(job => order.get(job.at) == other) + deferred.count_of(other)
        == order[..at].count_of(other)
    }

    changeover = costs.changeover(state, task.state) else {
      deferred.push(task)
      continue
    }

    var end = now + changeover + task.run_minutes
    if end > task.due {
      longest = kept.peek()?.run_minutes else 0
      if longest <= task.run_minutes or end - longest > task.due {
        deferred.push(task)
        continue
      }

      dropped = kept.pop(is_longer) else panic("the heap has a longest job")
      deferred.push(order[dropped.at])

      // The dropped job has only changed sides.
      prove every other: Task {
        kept.items().count(job => order.get(job.at) == other) + deferred.count_of(other)
          == order[..at].count_of(other)
      }

      end -= longest
    }

    kept.push(Kept { at, run_minutes: task.run_minutes }, is_longer)
    (state, now) = (task.state, end)
  }

  var draft = kept_tasks(order, kept.unordered())
  deferred.sort_by_int(task => task.run_minutes)
  append_batches(costs, edit draft, deferred, (batch, changeover) => {
    (changeover + batch.run_minutes) / batch.tasks.size
  })

  repair.closest_allowed(costs, draft, route)
}
