// Proves that the search finds only real routes, and that its three shortcuts lose none: giving up
// where a resin is cut off, remembering dead ends, and skipping what an earlier stop leads to.
part of routes

// The stops visit every pending resin, and take no more jobs than are left.
spec fn finishes(
  costs: Costs,
  from: Int,
  jobs_left: [Int],
  is_pending: [Bool],
  stops: [Size],
) -> Bool {
  is_walk(costs, from, stops)
    and every stop in stops { stop < jobs_left.size }
    and every resin, count in jobs_left { stops.count_of(resin) <= count }
    and visits_all(is_pending, stops)
}

spec fn visits_all(is_pending: [Bool], stops: [Size]) -> Bool {
  every resin, is_needed in is_pending {
    if is_needed { stops.has(resin) }
  }
}

spec fn is_stuck(costs: Costs, from: Int, jobs_left: [Int], is_pending: [Bool]) -> Bool {
  every stops: List<Size> { not finishes(costs, from, jobs_left, is_pending, stops) }
}

spec fn Search.is_sound(self, costs: Costs) -> Bool {
  @is_pending.size == @jobs_left.size
    and every resin, count in @jobs_left { count >= Int(@is_pending[resin]) }
    and @pending_count == @is_pending.count_of(true)
    and (@budget < 0 or every position in @dead_ends { is_dead(costs, position) })
}

spec fn Search.is_back_at(self, costs: Costs, earlier: Search) -> Bool {
  @is_sound(costs)
    and @jobs_left == earlier.jobs_left
    and @is_pending == earlier.is_pending
    and @route == earlier.route
}

spec fn Search.has_finished(self, costs: Costs, earlier: Search, from: Int) -> Bool {
  earlier.route.is_prefix_of(@route)
    and finishes(costs, from, earlier.jobs_left, earlier.is_pending, @route[earlier.route.size..])
}

proof fn one_more_stop(
  costs: Costs,
  before: Search,
  stepped: Search,
  after: Search,
  from: Int,
  next: Size,
) {
  require before.is_sound(costs), next < before.jobs_left.size, costs.can_follow(from, next)
  require stepped.route == before.route + [next]
  require stepped.jobs_left == before.jobs_left.with_item_at(next, before.jobs_left[next] - 1)
  require stepped.is_pending == before.is_pending.with_item_at(next, false)
  require after.has_finished(costs, stepped, next)
  claim after.has_finished(costs, before, from)
}

// Resins that are cut off

spec fn leads_to_none(costs: Costs, from: Int, resins: [Size]) -> Bool {
  every resin in resins { not costs.can_follow(from, resin) }
}

// These resins have jobs, and neither `from` nor any other resin with jobs leads to one of them.
spec fn is_cut_off(costs: Costs, from: Int, jobs_left: [Int], resins: [Size]) -> Bool {
  every resin in resins { resin < jobs_left.size and jobs_left[resin] > 0 }
    and leads_to_none(costs, from, resins)
    and every other, count in jobs_left {
      count <= 0 or resins.has(other) or leads_to_none(costs, other, resins)
    }
}

proof fn stays_outside(costs: Costs, from: Int, jobs_left: [Int], resins: [Size], stops: [Size]) {
  require is_cut_off(costs, from, jobs_left, resins), is_walk(costs, from, stops)
  require every stop in stops { stop < jobs_left.size and jobs_left[stop] > 0 }
  claim every stop in stops { not resins.has(stop) }

  if stops.size > 0 {
    stays_outside(costs, from, jobs_left, resins, stops[..stops.size - 1])
  }
}

proof fn cut_off_is_stuck(
  costs: Costs,
  from: Int,
  jobs_left: [Int],
  is_pending: [Bool],
  resins: [Size],
) {
  require is_cut_off(costs, from, jobs_left, resins), is_pending.size == jobs_left.size
  require any resin in resins { is_pending[resin] }
  claim is_stuck(costs, from, jobs_left, is_pending)

  prove every stops: List<Size> { not finishes(costs, from, jobs_left, is_pending, stops) } by {
    stays_outside(costs, from, jobs_left, resins, stops)
  }
}

proof fn unreachable_has_no_route(costs: Costs, from: Int, jobs_left: [Int], resins: [Size]) {
  require is_cut_off(costs, from, jobs_left, resins), resins.size > 0
  claim has_no_route(costs, from, jobs_left)

  prove every route: List<Size> { not is_route(costs, from, jobs_left, route) } by {
    stays_outside(costs, from, jobs_left, resins, route)
  }
}

// Whichever of the two a route came to first, it couldn't go on to the other.
proof fn exclusive_has_no_route(
  costs: Costs,
  from: Int,
  jobs_left: [Int],
  first: Size,
  not_after_first: [Size],
  second: Size,
  not_after_second: [Size],
) {
  require jobs_left.size == costs.resins.size
  require is_cut_off(costs, first, jobs_left, not_after_first), not_after_first.has(second)
  require is_cut_off(costs, second, jobs_left, not_after_second), not_after_second.has(first)
  claim has_no_route(costs, from, jobs_left)

  prove every route: List<Size> { not is_route(costs, from, jobs_left, route) } by {
    prove route.has(first) and route.has(second)
    at_first = route.find(first) else 0
    at_second = route.find(second) else 0
    if at_first < at_second {
      stays_outside(costs, first, jobs_left, not_after_first, route[at_first + 1..])
    } else {
      stays_outside(costs, second, jobs_left, not_after_second, route[at_second + 1..])
    }
  }
}

// Dead ends

spec fn Search.is_position(self, resin: Int, position: [Int]) -> Bool {
  position.size == @jobs_left.size + 1
    and position[@jobs_left.size] == resin
    and every other, count in @jobs_left {
      capped = min(count, @pending_count)
      position[other] == if @is_pending.get(other) == true { -capped } else { capped }
    }
}

spec fn is_dead(costs: Costs, position: [Int]) -> Bool {
  opaque
  from = position.last() else return false
  counts = position[..position.size - 1]
  is_stuck(costs, from, counts.map(count => max(count, -count)), counts.map(count => count < 0))
}

spec fn has_no_pending(is_pending: [Bool], stops: [Size]) -> Bool {
  every stop in stops { is_pending.get(stop) != true }
}

// Leaves out the loops that reach no pending resin, and whatever follows the last one.
spec fn trimmed(is_pending: [Bool], stops: [Size]) -> [Size] {
  decreases stops.size

  if stops.size == 0 or is_pending.count_of(true) == 0 { return [] }
  first = stops[0]
  if is_pending.get(first) == true {
    return [first] + trimmed(is_pending.with_item_at(first, false), stops[1..])
  }

  rest = trimmed(is_pending, stops[1..])
  if rest.count_of(first) < is_pending.count_of(true) {
    [first] + rest
  } else {
    rest[rest.find(first) else 0..]
  }
}

// A resin is used at most once for each pending one, and only that often if it's used on the way to
// the first.
spec fn is_lean(is_pending: [Bool], stops: [Size]) -> Bool {
  every resin in stops {
    stops.count_of(resin) <= is_pending.count_of(true)
      and (stops.count_of(resin) < is_pending.count_of(true)
        or has_no_pending(is_pending, stops[..stops.find(resin) else 0]))
  }
}

spec fn is_shortcut(
  costs: Costs,
  from: Int,
  is_pending: [Bool],
  short: [Size],
  stops: [Size],
) -> Bool {
  short.size <= stops.size
    and every resin in short { short.count_of(resin) <= stops.count_of(resin) }
    and is_walk(costs, from, short)
    and visits_all(is_pending, short)
    and is_lean(is_pending, short)
}

proof fn trimming_loses_nothing(costs: Costs, from: Int, is_pending: [Bool], stops: [Size]) {
  require is_walk(costs, from, stops), visits_all(is_pending, stops)
  claim is_shortcut(costs, from, is_pending, trimmed(is_pending, stops), stops)
  decreases stops.size

  if stops.size > 0 and is_pending.count_of(true) > 0 {
    first = stops[0]
    if is_pending.get(first) == true {
      fewer = is_pending.with_item_at(first, false)
      trimming_loses_nothing(costs, first, fewer, stops[1..])
      adding_a_pending_stop(costs, from, is_pending, first, trimmed(fewer, stops[1..]), stops[1..])
    } else {
      trimming_loses_nothing(costs, first, is_pending, stops[1..])
      rest = trimmed(is_pending, stops[1..])
      if rest.count_of(first) < is_pending.count_of(true) {
        adding_a_bridge(costs, from, is_pending, first, rest, stops[1..])
      } else {
        dropping_a_loop(costs, from, is_pending, first, rest, stops[1..])
      }
    }
  }
}

proof fn adding_a_pending_stop(
  costs: Costs,
  from: Int,
  is_pending: [Bool],
  first: Size,
  short: [Size],
  stops: [Size],
) {
  require costs.can_follow(from, first), is_pending.get(first) == true
  require is_shortcut(costs, first, is_pending.with_item_at(first, false), short, stops)
  claim is_shortcut(costs, from, is_pending, [first] + short, [first] + stops)
}

proof fn adding_a_bridge(
  costs: Costs,
  from: Int,
  is_pending: [Bool],
  first: Size,
  short: [Size],
  stops: [Size],
) {
  require costs.can_follow(from, first), is_pending.get(first) != true
  require is_shortcut(costs, first, is_pending, short, stops),
    short.count_of(first) < is_pending.count_of(true)
  claim is_shortcut(costs, from, is_pending, [first] + short, [first] + stops)
}

proof fn dropping_a_loop(
  costs: Costs,
  from: Int,
  is_pending: [Bool],
  first: Size,
  short: [Size],
  stops: [Size],
) {
  require costs.can_follow(from, first), is_shortcut(costs, first, is_pending, short, stops)
  require short.count_of(first) >= is_pending.count_of(true) > 0
  claim is_shortcut(costs, from, is_pending, short[short.find(first) else 0..], [first] + stops)

  at = short.find(first) else 0
  prove short.has(first) and has_no_pending(is_pending, short[..at])
  prove every resin in short[at..] {
    if short[at..].count_of(resin) == is_pending.count_of(true) {
      has_no_pending(is_pending, short[at..][..short[at..].find(resin) else 0])
    }
  } by {
    prove (short.find(resin) else 0) == at + (short[at..].find(resin) else 0)
  }
}

proof fn position_decides(costs: Costs, search: Search, resin: Int, position: [Int]) {
  require search.is_sound(costs), search.pending_count > 0, search.is_position(resin, position)
  claim is_dead(costs, position) == is_stuck(costs, resin, search.jobs_left, search.is_pending)

  counts = position[..position.size - 1]
  capped = counts.map(count => max(count, -count))
  prove counts.map(count => count < 0) == search.is_pending
  prove every other, count in search.jobs_left { capped[other] == min(count, search.pending_count) }

  if is_stuck(costs, resin, capped, search.is_pending) {
    prove every stops: List<Size> {
      not finishes(costs, resin, search.jobs_left, search.is_pending, stops)
    } by {
      trimming_loses_nothing(costs, resin, search.is_pending, stops)
      prove finishes(costs, resin, capped, search.is_pending, trimmed(search.is_pending, stops))
    }
  }
}

// Crossing to a pending resin

spec fn is_new(costs: Costs, behind: [Size], resin: Int) -> Bool {
  every earlier in behind { not costs.can_follow(earlier, resin) }
}

// Up to the first pending resin, no stop could have been reached directly from behind.
spec fn is_direct(costs: Costs, is_pending: [Bool], behind: [Size], stops: [Size]) -> Bool {
  every at, stop in stops {
    if has_no_pending(is_pending, stops[..at]) { is_new(costs, behind, stop) }
  }
}

spec fn cannot_cross(
  costs: Costs,
  from: Int,
  jobs_left: [Int],
  is_pending: [Bool],
  behind: [Size],
) -> Bool {
  every stops: List<Size> {
    not (finishes(costs, from, jobs_left, is_pending, stops)
      and is_direct(costs, is_pending, behind, stops))
  }
}

spec fn is_choice(
  costs: Costs,
  from: Int,
  jobs_left: [Int],
  is_pending: [Bool],
  behind: [Size],
  next: Int,
) -> Bool {
  0 <= next < jobs_left.size
    and jobs_left[next] > 0
    and costs.can_follow(from, next)
    and (next != from or is_pending.get(next) == true)
    and is_new(costs, behind, next)
}

spec fn is_bad_step(
  costs: Costs,
  from: Size,
  jobs_left: [Int],
  is_pending: [Bool],
  behind: [Size],
  next: Int,
) -> Bool {
  if not 0 <= next < jobs_left.size { return true }
  fewer = jobs_left.with_item_at(next, jobs_left[next] - 1)
  if is_pending.get(next) == true {
    is_stuck(costs, next, fewer, is_pending.with_item_at(next, false))
  } else {
    cannot_cross(costs, next, fewer, is_pending, behind + [from])
  }
}

// If `from` leads directly to a later stop of the crossing, the stops before that can be left out.
// Otherwise the first stop is one of the choices, and the rest was tried from there.
proof fn needs_a_good_step(
  costs: Costs,
  from: Size,
  jobs_left: [Int],
  is_pending: [Bool],
  behind: [Size],
  stops: List<Size>,
) {
  require is_pending.size == jobs_left.size, is_pending.has(true)
  require finishes(costs, from, jobs_left, is_pending, stops),
    is_direct(costs, is_pending, behind, stops)
  claim any next in stops {
    is_choice(costs, from, jobs_left, is_pending, behind, next)
      and not is_bad_step(costs, from, jobs_left, is_pending, behind, next)
  }

  decreases stops.size

  next = stops[0]
  rest = stops[1..]
  prove has_no_pending(is_pending, stops[..0]) and is_new(costs, behind, next)
  fewer = jobs_left.with_item_at(next, jobs_left[next] - 1)
  if is_pending[next] {
    prove finishes(costs, next, fewer, is_pending.with_item_at(next, false), rest)
  } else if range_list(1, stops.size).first_where(
    at => has_no_pending(is_pending, stops[..at]) and costs.can_follow(from, stops[at])
  ) is some(at) {
    // The stops that are left out have no pending resin, so the others still finish.
    prove finishes(costs, from, jobs_left, is_pending, stops[at..])
    needs_a_good_step(costs, from, jobs_left, is_pending, behind, stops[at..])
  } else {
    prove finishes(costs, next, fewer, is_pending, rest)
    prove every at, stop in rest {
      if has_no_pending(is_pending, rest[..at]) { is_new(costs, behind + [from], stop) }
    }

    // The next stop is new from here too, so this one isn't `from` again, and is a choice.
    prove rest.size > 0
      and has_no_pending(is_pending, rest[..0])
      and is_new(costs, behind + [from], rest[0])
    prove not cannot_cross(costs, next, fewer, is_pending, behind + [from])
  }
}

proof fn no_step_is_left(
  costs: Costs,
  from: Size,
  jobs_left: [Int],
  is_pending: [Bool],
  behind: [Size],
) {
  require is_pending.size == jobs_left.size, is_pending.has(true)
  require every next in 0..jobs_left.size {
    if is_choice(costs, from, jobs_left, is_pending, behind, next) {
      is_bad_step(costs, from, jobs_left, is_pending, behind, next)
    }
  }

  claim cannot_cross(costs, from, jobs_left, is_pending, behind)

  prove every stops: List<Size> {
    not (finishes(costs, from, jobs_left, is_pending, stops)
      and is_direct(costs, is_pending, behind, stops))
  } by {
    needs_a_good_step(costs, from, jobs_left, is_pending, behind, stops)
  }
}

// Bridges

spec fn is_tree(costs: Costs, root: Size, reached: [Size], came_from: [Size]) -> Bool {
  reached.size == came_from.size and reached.first() == root and every at in 1..reached.size {
    came_from[at] < at and costs.can_follow(reached[came_from[at]], reached[at])
  }
}
