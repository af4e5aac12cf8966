// Finds a way through the resins that makes no forbidden transition.
//
// A route is a list of resins, in which every resin that has jobs appears. Each stop takes one job,
// so a resin can be a bridge between others as many times as it has jobs. Its other jobs can join
// any of its stops. This includes the Hamiltonian path problem, so the search has a budget.
import ./costs { Costs, initial_state }

pub type Outcome = found(List<Size>) | impossible | gave_up

// Why there's no route, in terms that point to the missing entries.
pub type Obstacle = unreachable(resin: Text) | exclusive(first: Text, second: Text)

type Search {
  jobs_left: List<Int>,
  is_pending: List<Bool>,  // The resin has jobs, and isn't on the route yet.
  pending_count: Int,
  ways_in: List<Int>,  // How many pending resins can come just before this one.
  route: List<Size> = [],
  dead_ends: Set<List<Int>> = Set(),
  budget: Int,
}

pub fn jobs_per_resin(costs: Costs) -> List<Int> {
  var counts = List.filled(costs.resins.size, 0)
  for task in costs.tasks { counts[task.state.resin] += 1 }
  counts
}

// `budget` counts lookups in the purge table, and is reduced by what the search spends.
pub fn find(costs: Costs, from: Size, jobs_left: [Int], edit budget: Int) -> Outcome {
  var search = Search {
    jobs_left,
    is_pending: List.filled(jobs_left.size, false),
    pending_count: 0,
    ways_in: List.filled(jobs_left.size, 0),
    budget,
  }

  for resin, count in jobs_left {
    if count > 0 { search.set_pending(costs, resin, true) }
  }

  is_found = search.finish_from(costs, from)
  budget = search.budget
  if is_found { :found(search.route) } else if budget < 0 { :gave_up } else { :impossible }
}

fn Search.set_pending(edit self, costs: Costs, resin: Size, is_pending: Bool) {
  change = if is_pending { 1 } else { -1 }
  @is_pending[resin] = is_pending
  @pending_count += change
  for next, edit ways in @ways_in {
    if costs.allows(resin, next) { ways += change }
  }

  @budget -= @ways_in.size
}

// Extends the route to all pending resins, or returns false and leaves it as it was.
fn Search.finish_from(edit self, costs: Costs, resin: Size) -> Bool {
  if @pending_count == 0 { return true }
  position = @position(resin)
  if @dead_ends.has(position) { return false }
  if unreached(costs, resin, @jobs_left, edit @budget).any(other => @is_pending[other]) {
    return false
  }

  if @cross_to_pending(costs, resin, []) { return true }
  @dead_ends.add(position)
  false
}

// All that decides whether the route can be finished. A resin is a bridge at most once for each
// pending resin, so any more jobs than that make no difference.
fn Search.position(self, resin: Size) -> List<Int> {
  var position = List.filled_by(@jobs_left.size, other => {
    min(@jobs_left[other], @pending_count) * if @is_pending[other] { -1 } else { 1 }
  })

  position.push(resin)
  position
}

// Goes on to a pending resin, either directly or over bridges. `behind` has the earlier resins of
// this crossing. Whatever one of those leads to directly is skipped, since getting there from here
// would only use up more jobs.
fn Search.cross_to_pending(edit self, costs: Costs, resin: Size, behind: [Size]) -> Bool {
  @budget -= @jobs_left.size * (1 + behind.size)
  var choices = List<Size>()
  for next, count in @jobs_left {
    if count == 0 or not costs.allows(resin, next) { continue }
    if next == resin and not @is_pending[next] { continue }
    if not behind.any(earlier => costs.allows(earlier, next)) { choices.push(next) }
  }

  // The resin that's hardest to get to later goes first.
  choices.sort_by(next => (not @is_pending[next], @ways_in[next]))
  for next in choices {
    if @budget < 0 { return false }
    @jobs_left[next] -= 1
    @route.push(next)
    if @is_pending[next] {
      @set_pending(costs, next, false)
      if @finish_from(costs, next) { return true }
      @set_pending(costs, next, true)
    } else if @cross_to_pending(costs, next, behind + [resin]) {
      return true
    }

    _ = @route.pop()
    @jobs_left[next] += 1
  }

  false
}

// Lists the resins with jobs that can't come after `from`, by way of any resins with jobs.
fn unreached(costs: Costs, from: Size, jobs_left: [Int], edit budget: Int) -> List<Size> {
  var remaining = List<Size>(), frontier: List<Size> = [from]
  for resin, count in jobs_left {
    if count > 0 { remaining.push(resin) }
  }

  while frontier.pop() is some(resin) {
    budget -= remaining.size
    remaining.retain(next => {
      if costs.allows(resin, next) { frontier.push(next) }
      not costs.allows(resin, next)
    })
  }

  remaining
}

// Returns the fewest stops that lead from `from` to `to`, using only resins with `spare` jobs.
pub fn bridges(costs: Costs, from: Size, to: Size, spare: [Int], edit budget: Int) -> List<Size>? {
  var remaining = List<Size>()
  var reached: List<Size> = [from]
  var came_from = List.filled(spare.size, from)
  for resin, count in spare {
    if count > 0 and resin != from { remaining.push(resin) }
  }

  var at = 0
  while not costs.allows(try reached.get(at), to) {
    resin = reached[at]
    budget -= remaining.size
    remaining.retain(next => {
      if not costs.allows(resin, next) { return true }
      came_from[next] = resin
      reached.push(next)
      false
    })

    at += 1
  }

  var stops = List<Size>(), stop = reached[at]
  while stop != from {
    stops.push(stop)
    stop = came_from[stop]
  }

  stops.reversed()
}

// An obstacle shows that there's no route, but there may be no route without one.
pub fn find_obstacle(costs: Costs) -> Obstacle? {
  counts = jobs_per_resin(costs)
  var spent = 0
  if unreached(costs, initial_state.resin, counts, edit spent).first() is some(resin) {
    return :unreachable(costs.resins[resin])
  }

  cut_off =
    List.filled_by(counts.size, resin => Set.of(unreached(costs, resin, counts, edit spent)))
  for first, others in cut_off {
    for second in others {
      if cut_off[second].has(first) { return :exclusive(costs.resins[first], costs.resins[second]) }
    }
  }

  none
}
