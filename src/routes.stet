// Finds a way through the resins that makes no forbidden transition.
//
// A route is a list of resins, in which every resin that has jobs appears. Each stop takes one job,
// so a resin can be a bridge between others as many times as it has jobs. Its other jobs can join
// any of its stops. This includes the Hamiltonian path problem, so the search has a budget.
part proofs/routes

import ./costs { Costs, Task, initial_state }

// The search recurses for each stop, and this many fit well within a program's stack.
const max_stops = 50_000

pub type Outcome = found(List<Size>) | impossible | gave_up

// Why there's no route, in terms that point to the missing entries.
pub type Obstacle = unreachable(resin: Text) | exclusive(first: Text, second: Text)

type Search {
  jobs_left: List<Int>,
  is_pending: List<Bool>,  // The resin has jobs, and isn't on the route yet.
  pending_count: Int,
  ways_in: List<Int>,  // How many pending resins can come just before this one.
  route: List<Size> = [],
  dead_ends: Set<List<Int>> = Set(),
  budget: Int,
}
  claim @route.size <= max_stops

pub spec fn is_walk(costs: Costs, from: Int, stops: [Size]) -> Bool {
  every at, stop in stops {
    costs.can_follow(if at == 0 { from } else { stops[at - 1] }, stop)
  }
}

pub spec fn is_route(costs: Costs, from: Int, jobs_left: [Int], route: [Size]) -> Bool {
  is_walk(costs, from, route)
    and every stop in route { stop < jobs_left.size }
    and every resin, count in jobs_left { min(count, 1) <= route.count_of(resin) <= count }
}

pub spec fn has_no_route(costs: Costs, from: Int, jobs_left: [Int]) -> Bool {
  every route: List<Size> { not is_route(costs, from, jobs_left, route) }
}

pub spec fn resin_counts(costs: Costs, tasks: [Task]) -> [Int] {
  range_list(0, costs.resins.size).map(resin => tasks.count(task => task.state.resin == resin))
}

// It's a route through these tasks' resins, from the machine's starting resin.
pub spec fn serves(costs: Costs, tasks: [Task], route: [Size]) -> Bool {
  is_route(costs, initial_state.resin, resin_counts(costs, tasks), route)
}

pub proof fn serves_any_order(costs: Costs, tasks: [Task], order: [Task], route: [Size]) {
  about serves(costs, tasks, route), serves(costs, order, route)
  claim if is_permutation(order, tasks) and serves(costs, tasks, route) {
    serves(costs, order, route)
  }
}

pub fn jobs_per_resin(costs: Costs) -> List<Int> {
  claim result == resin_counts(costs, costs.tasks)

  var counts = List.filled(costs.resins.size, 0)
  for task in costs.tasks { counts[task.state.resin] += 1 }

  counts
}

// `budget` counts lookups in the purge table, and is reduced by what the search spends.
pub fn find(costs: Costs, from: Size, jobs_left: [Int], edit budget: Int) -> Outcome {
  require every count in jobs_left { count >= 0 }
  claim if result is :found(route) { is_route(costs, from, jobs_left, route) }
  claim if result is :impossible { has_no_route(costs, from, jobs_left) }

  var search = Search {
    jobs_left,
    is_pending: List.filled(jobs_left.size, false),
    pending_count: 0,
    ways_in: List.filled(jobs_left.size, 0),
    budget,
  }

  for resin, count in jobs_left {
    invariant every other, is_pending in search.is_pending {
      is_pending == (other < resin and jobs_left[other] > 0)
    }

    if count > 0 { search.set_pending(costs, resin, true) }
  }

  is_found = search.finish_from(costs, from)
  budget = search.budget
  if is_found { :found(search.route) } else if budget < 0 { :gave_up } else { :impossible }
}

fn Search.set_pending(edit self, costs: Costs, resin: Size, is_pending: Bool) {
  claim @is_pending == (old @is_pending).with_item_at(resin, is_pending)
  claim @pending_count == old @pending_count + if is_pending { 1 } else { -1 }
  claim @budget <= old @budget

  change = if is_pending { 1 } else { -1 }
  @is_pending[resin] = is_pending
  @pending_count += change
  for next, edit ways in @ways_in {
    if costs.allows(resin, next) { ways += change }
  }

  @budget -= @ways_in.size
}

// Extends the route to all pending resins, or returns false and leaves it as it was.
fn Search.finish_from(edit self, costs: Costs, resin: Size) -> Bool {
  proved require @is_sound(costs)
  claim @budget <= old @budget
  claim if result { @has_finished(costs, old self, resin) } else { @is_back_at(costs, old self) }
  claim result or @budget < 0 or is_stuck(costs, resin, old @jobs_left, old @is_pending)

  if @pending_count == 0 { return true }
  position = @position(resin)
  proof position_decides(costs, self, resin, position)
  if @dead_ends.has(position) { return false }
  cut_off = unreached(costs, resin, @jobs_left, edit @budget)
  if cut_off.any(other => @is_pending[other]) {
    proof cut_off_is_stuck(costs, resin, @jobs_left, @is_pending, cut_off)
    return false
  }

  // allow(may-not-terminate): each level adds a stop, and there are at most `max_stops`
  if @cross_to_pending(costs, resin, []) { return true }
  @dead_ends.add(position)
  false
}

// All that decides whether the route can be finished. A resin is a bridge at most once for each
// pending resin, so any more jobs than that make no difference.
fn Search.position(self, resin: Size) -> List<Int> {
  claim @is_position(resin, result)

  var position = List.filled_by(@jobs_left.size, other => {
    min(@jobs_left[other], @pending_count) * if @is_pending[other] { -1 } else { 1 }
  })

  position.push(resin)
  position
}

// Goes on to a pending resin, either directly or over bridges. `behind` has the earlier resins of
// this crossing. Whatever one of those leads to directly is skipped, since getting there from here
// would only use up more jobs.
fn Search.cross_to_pending(edit self, costs: Costs, resin: Size, behind: [Size]) -> Bool {
  proved require @is_sound(costs) and @pending_count > 0
  claim @budget <= old @budget
  claim if result { @has_finished(costs, old self, resin) } else { @is_back_at(costs, old self) }
  claim result or @budget < 0 or cannot_cross(costs, resin, old @jobs_left, old @is_pending, behind)

  @budget -= @jobs_left.size * (1 + behind.size)
  choices = @choices(costs, resin, behind)
  for at, next in choices {
    invariant @is_back_at(costs, old self) and @budget <= old @budget
    invariant @budget < 0 or every tried in choices[..at] {
      is_bad_step(costs, resin, old @jobs_left, old @is_pending, behind, tried)
    }

    if @budget < 0 { return false }
    if @step_to(costs, resin, behind, next) { return true }
  }

  proof if @budget >= 0 {
    no_step_is_left(costs, resin, old @jobs_left, old @is_pending, behind)
  }

  false
}

fn Search.choices(self, costs: Costs, resin: Size, behind: [Size]) -> List<Size> {
  proved require @is_sound(costs)
  claim every next in result {
    is_choice(costs, resin, @jobs_left, @is_pending, behind, next)
  }

  claim every next in 0..@jobs_left.size {
    if is_choice(costs, resin, @jobs_left, @is_pending, behind, next) { result.has(next) }
  }

  var choices = List<Size>()
  for next, count in @jobs_left {
    invariant every other in 0..next {
      if is_choice(costs, resin, @jobs_left, @is_pending, behind, other) { choices.has(other) }
    }

    if count == 0 or not costs.allows(resin, next) { continue }
    if next == resin and not @is_pending[next] { continue }
    if not behind.any(earlier => costs.allows(earlier, next)) { choices.push(next) }
  }

  // The resin that's hardest to get to later goes first.
  choices.sort_by(next => (not @is_pending[next], @ways_in[next]))
  choices
}

// Finishes the route by way of `next`, or returns false and leaves it as it was.
fn Search.step_to(edit self, costs: Costs, resin: Size, behind: [Size], next: Size) -> Bool {
  proved require @is_sound(costs) and @pending_count > 0
  proved require is_choice(costs, resin, @jobs_left, @is_pending, behind, next)
  claim @budget <= old @budget
  claim if result { @has_finished(costs, old self, resin) } else { @is_back_at(costs, old self) }
  claim result
    or @budget < 0
    or is_bad_step(costs, resin, old @jobs_left, old @is_pending, behind, next)

  if @route.size >= max_stops {
    @budget = min(@budget, -1)  // The search gives up, since a longer route may exist.
    return false
  }

  was_pending = @is_pending[next]
  @jobs_left[next] -= 1
  @route.push(next)
  if was_pending { @set_pending(costs, next, false) }
  spec stepped = self
  is_found = if was_pending {
    @finish_from(costs, next)
  } else {
    @cross_to_pending(costs, next, behind + [resin])
  }

  if is_found {
    proof one_more_stop(costs, old self, stepped, self, resin, next)
    return true
  }

  if was_pending { @set_pending(costs, next, true) }
  _ = @route.pop()
  @jobs_left[next] += 1
  false
}

// Lists the resins with jobs that can't come after `from`, by way of any resins with jobs.
fn unreached(costs: Costs, from: Size, jobs_left: [Int], edit budget: Int) -> List<Size> {
  claim is_cut_off(costs, from, jobs_left, result) and budget <= old budget

  var remaining = List<Size>(), frontier: List<Size> = [from]
  for resin, count in jobs_left {
    invariant every other in remaining { other < resin and jobs_left[other] > 0 }
    invariant every other in 0..resin {
      if jobs_left[other] > 0 { remaining.has(other) }
    }

    if count > 0 { remaining.push(resin) }
  }

  while frontier.pop() is some(resin) {
    invariant budget <= old budget
    invariant every other in remaining { other < jobs_left.size and jobs_left[other] > 0 }
    invariant frontier.has(from) or leads_to_none(costs, from, remaining)
    invariant every other, count in jobs_left {
      count <= 0
        or remaining.has(other)
        or frontier.has(other)
        or leads_to_none(costs, other, remaining)
    }

    budget -= remaining.size
    frontier.append(remaining.filter(next => costs.allows(resin, next)))
    remaining.retain(next => not costs.allows(resin, next))
  }

  remaining
}

// Returns the fewest stops that lead from `from` to `to`, using only resins with `spare` jobs.
pub fn bridges(costs: Costs, from: Size, to: Size, spare: [Int], edit budget: Int) -> List<Size>? {
  claim if result is some(stops) {
    is_walk(costs, from, stops + [to])
      and every stop in stops { stop < spare.size and stops.count_of(stop) <= spare[stop] }
  }

  var remaining = List<Size>()
  for resin, count in spare {
    if count > 0 and resin != from { remaining.push(resin) }
  }

  // For each resin reached, `came_from` has the position of the one before it.
  var reached: List<Size> = [from], came_from: List<Size> = [0], at = 0
  while not costs.allows(try reached.get(at), to) {
    invariant at >= 0 and is_tree(costs, from, reached, came_from)
    invariant every other in reached[1..] { other < spare.size and spare[other] > 0 }
    invariant every other in remaining { other < spare.size and spare[other] > 0 }
    invariant every other: Size { reached.count_of(other) + remaining.count_of(other) <= 1 }

    resin = reached[at]
    budget -= remaining.size
    reached.append(remaining.filter(next => costs.allows(resin, next)))
    came_from.grow_to(reached.size, at)
    remaining.retain(next => not costs.allows(resin, next))
    at += 1
  }

  var stops = List<Size>()
  while at > 0 {
    invariant 0 <= at < reached.size and is_walk(costs, reached[at], stops + [to])
    invariant every stop: Size { stops.count_of(stop) + reached[..at + 1].count_of(stop) <= 1 }

    stops.insert(0, reached[at])
    at = came_from[at]
  }

  stops
}

// An obstacle shows that there's no route, but there may be no route without one.
pub fn find_obstacle(costs: Costs) -> Obstacle? {
  claim if result is not none {
    has_no_route(costs, initial_state.resin, resin_counts(costs, costs.tasks))
  }

  counts = jobs_per_resin(costs)
  var spent = 0
  unreachable = unreached(costs, initial_state.resin, counts, edit spent)
  if unreachable.first() is some(resin) {
    proof unreachable_has_no_route(costs, initial_state.resin, counts, unreachable)
    return :unreachable(costs.resins[resin])
  }

  var cut_off = List<Set<Size>>()
  for resin in 0..counts.size {
    invariant cut_off.size == resin
      and every from, others in cut_off { is_cut_off(costs, from, counts, others.keys()) }

    cut_off.push(Set.of(unreached(costs, resin, counts, edit spent)))
  }

  for first, others in cut_off {
    for second in others {
      if not cut_off[second].has(first) { continue }
      proof exclusive_has_no_route(
        costs,
        initial_state.resin,
        counts,
        first,
        others.keys(),
        second,
        cut_off[second].keys(),
      )
      return :exclusive(costs.resins[first], costs.resins[second])
    }
  }

  none
}

// An allowed order's resins are a route.
pub fn route_of(costs: Costs, order: [Task]) -> List<Size> {
  proved require costs.is_solution(order)
  claim serves(costs, costs.tasks, result)

  proof resins_are_a_route(costs, order)
  order.map(task => task.state.resin)
}

pub proof fn resins_are_a_route(costs: Costs, order: [Task]) {
  require costs.is_solution(order)
  claim serves(costs, costs.tasks, order.map(task => task.state.resin))

  route = order.map(task => task.state.resin)
  prove every resin in 0..costs.resins.size {
    route.count_of(resin) == costs.tasks.count(task => task.state.resin == resin)
  }
}

pub proof fn no_route_means_no_order(costs: Costs, order: [Task]) {
  require has_no_route(costs, initial_state.resin, resin_counts(costs, costs.tasks))
  require order.size <= costs.tasks.size
  claim not costs.is_solution(order)

  if costs.is_solution(order) { resins_are_a_route(costs, order) }
}
