// Proves that repairing a draft neither loses nor repeats a job, and never meets a dead end.
part of repair

spec fn is_queued_by_resin(queues: [List<Size>], draft: [Task]) -> Bool {
  every resin, queue in queues {
    every at in queue { at < draft.size and draft[at].state.resin == resin }
  }
}

// How many times the task is still waiting.
spec fn queued(queues: [List<Size>], draft: [Task], task: Task) -> Int {
  (queues.get(task.state.resin) else []).count(at => draft.get(at) == task)
}

// The queues have just the draft's jobs that aren't in the order yet.
spec fn holds_the_rest(queues: [List<Size>], draft: [Task], order: [Task]) -> Bool {
  is_queued_by_resin(queues, draft)
    and every task in draft { task.state.resin < queues.size }
    and every task: Task {
      order.count_of(task) + queued(queues, draft, task) == draft.count_of(task)
    }
}

proof fn taking_a_job(queues: [List<Size>], draft: [Task], order: [Task], at: Int) {
  require holds_the_rest(queues, draft, order), 0 <= at < draft.size
  require queues[draft[at].state.resin].last() == at

  spec resin = draft[at].state.resin
  claim holds_the_rest(
    queues.with_item_at(resin, queues[resin][..queues[resin].size - 1]),
    draft,
    order + [draft[at]],
  )
}

// A part of the draft that's as long as the draft is all of it.
proof fn nothing_is_left(order: [Task], draft: [Task]) {
  require order.size == draft.size
  require every task in order { order.count_of(task) <= draft.count_of(task) }
  claim is_permutation(order, draft)

  if order.last() is some(last) {
    at = draft.find(last) else 0
    nothing_is_left(order[..order.size - 1], draft[..at] + draft[at + 1..])
  }
}

// While a job is left, the route goes on to a resin that has one.
proof fn route_has_a_stop(
  costs: Costs,
  queues: [List<Size>],
  draft: [Task],
  order: [Task],
  from: Size,
  route: [Size],
) {
  require holds_the_rest(queues, draft, order), order.size < draft.size
  require queues.size == costs.resins.size,
    is_route(costs, from, queues.map(queue => queue.size), route)
  claim route.size > 0 and route[0] < queues.size and queues[route[0]].size > 0
  claim is_route(costs, route[0], queues.map(queue => queue.size), route)

  if route.size == 0 { prove is_permutation(order, draft) }
}

// The route is one for the jobs as they were before one of this resin was taken.
spec fn WayOut.has_just_run(self, costs: Costs, resin: Size) -> Bool {
  @jobs_left.size == costs.resins.size
    and resin < @jobs_left.size
    and @jobs_left[resin] >= 0
    and @route.size > 0
    and is_route(costs, @route[0], @jobs_left.with_item_at(resin, @jobs_left[resin] + 1), @route)
}
