// Turns a draft, which may have forbidden transitions, into an allowed order that's close to it.
part proofs/repair

import ./bugs { ruled_out }
import ./costs { Costs, Task, initial_state, state_after }
import ./routes { is_route }

// How many lookups may be spent on finding new routes. With none left, the order keeps closer to
// the last route found, and is still allowed.
const base_budget = 1_000_000
const budget_per_job = 5_000

// A route from the machine's resin through all the jobs that are left. Always having one is what
// keeps the order out of dead ends.
type WayOut {
  route: List<Size>,
  jobs_left: List<Int>,
  is_ruled_out: List<Bool>,  // No route was found from this resin, and it's too soon to look again.
  budget: Int,
}

// At each step, takes the draft's earliest job that's allowed next and leaves a way to finish.
pub fn closest_allowed(costs: Costs, draft: [Task], route: [Size]) -> List<Task> {
  proved require routes.serves(costs, draft, route)
  claim is_permutation(result, draft) and costs.is_allowed(result)
  claim if costs.is_allowed(draft) { result == draft }

  if costs.score(draft) is not none { return draft }

  var queues = queues_of(costs, draft)

  var way_out = WayOut {
    route,
    jobs_left: queues.map(queue => queue.size),
    is_ruled_out: List.filled(costs.resins.size, false),
    budget: base_budget + budget_per_job * draft.size,
  }

  var order = List<Task>(), resin = initial_state.resin
  while order.size < draft.size {
    invariant costs.is_allowed(order) and resin == state_after(order, initial_state).resin
    invariant way_out.jobs_left == queues.map(queue => queue.size)
      and queues.size == costs.resins.size

    // There's always a way to finish, so some job can run next.
    invariant is_route(costs, resin, way_out.jobs_left, way_out.route)

    proof route_has_a_stop(costs, queues, draft, order, resin, way_out.route)
    var earliest = draft.size
    for next, queue in queues {
      invariant earliest == draft.size
        or (0 <= earliest < draft.size
          and queues[draft[earliest].state.resin].last() == earliest
          and costs.can_follow(resin, draft[earliest].state.resin))
      invariant next <= way_out.route[0] or earliest < draft.size

      if way_out.is_ruled_out[next] and next != way_out.route[0] { continue }
      if queue.last() is some(at) and costs.allows(resin, next) { earliest = min(earliest, at) }
    }

    task = draft.get(earliest) else ruled_out("the route's first stop is always open")
    if not way_out.try_to_run(costs, task.state.resin) { continue }
    resin = task.state.resin
    proof taking_a_job(queues, draft, order, earliest)
    _ = queues[resin].pop()
    order.push(task)
  }

  proof nothing_is_left(order, draft)
  order
}

// Each queue has the positions in the draft of one resin's jobs, with the earliest last.
fn queues_of(costs: Costs, draft: [Task]) -> List<List<Size>> {
  claim result.size == costs.resins.size and holds_the_rest(result, draft, [])
  claim result.map(queue => queue.size) == routes.resin_counts(costs, draft)

  var queues = List.filled(costs.resins.size, List<Size>())
  for at, task in reverse draft {
    invariant every resin, queue in queues {
      queue.size == draft[at..].count(other => other.state.resin == resin)
    }

    invariant every other: Task { queued(queues, draft, other) == draft[at..].count_of(other) }

    queues[task.state.resin].push(at)
  }

  queues
}

// Uses up a job of this resin, or rules the resin out if no way to finish from it is found.
fn WayOut.try_to_run(edit self, costs: Costs, resin: Size) -> Bool {
  proved require @jobs_left.size == costs.resins.size
    and resin < @jobs_left.size
    and @jobs_left[resin] > 0
  proved require @route.size > 0 and is_route(costs, @route[0], @jobs_left, @route)
  claim if result {
    @jobs_left == (old @jobs_left).with_item_at(resin, (old @jobs_left)[resin] - 1)
      and is_route(costs, resin, @jobs_left, @route)
  } else {
    @jobs_left == old @jobs_left and @route == old @route and resin != @route[0]
  }

  @jobs_left[resin] -= 1
  if not @reroute(costs, resin) {
    @jobs_left[resin] += 1
    @is_ruled_out[resin] = true
    return false
  }

  // Using up jobs only closes routes, until a resin is finished and no longer needs a stop.
  if @jobs_left[resin] == 0 { @is_ruled_out.fill(false) }
  true
}

// Makes the route start from `resin`, whose job has already been taken from `jobs_left`.
fn WayOut.reroute(edit self, costs: Costs, resin: Size) -> Bool {
  proved require @has_just_run(costs, resin)
  claim if result {
    is_route(costs, resin, @jobs_left, @route)
  } else {
    @route == old @route and resin != @route[0]
  }

  stops = @route.count(stop => stop == resin)
  if @route[0] == resin {
    // A resin keeps its last stop for as long as it has jobs.
    if stops > 1 or @jobs_left[resin] == 0 { _ = @route.remove(0) }
    return true
  }

  if stops <= @jobs_left[resin] and costs.allows(resin, @route[0]) { return true }
  if @budget <= 0 { return false }
  if @rejoin(costs, resin) { return true }

  // One hard case mustn't spend it all.
  allowance = @budget / 8
  var unspent = allowance
  outcome = routes.find(costs, resin, @jobs_left, edit unspent)
  @budget -= allowance - unspent
  :found(route) = outcome else return false
  @route = route
  true
}

// Looks for bridges from `resin` back to the route. In a sparse table nearly every step leaves the
// route, and finding a whole new one each time would soon spend the budget.
fn WayOut.rejoin(edit self, costs: Costs, resin: Size) -> Bool {
  proved require @has_just_run(costs, resin)
  claim if result { is_route(costs, resin, @jobs_left, @route) } else { @route == old @route }

  var stops = List.filled(@jobs_left.size, 0), first = 0
  for at, stop in @route {
    invariant stops.size == @jobs_left.size
      and every other, count in stops { count == @route[..at].count_of(other) }

    stops[stop] += 1
  }

  // The route's first stops aren't needed if it comes back to their resins.
  while stops[@route[first]] > 1 {
    invariant every other, count in stops {
      count == @route[first..].count_of(other)
        and min(@route.count_of(other), 1) <= count <= @route.count_of(other)
    }

    stops[@route[first]] -= 1
    first += 1
  }

  spare = List.filled_by(stops.size, other => @jobs_left[other] - stops[other])
  if spare[resin] < 0 { return false }
  bridges = routes.bridges(costs, resin, @route[first], spare, edit @budget) else return false
  @route = bridges + @route[first..]
  true
}
