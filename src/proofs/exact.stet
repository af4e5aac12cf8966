// Proves that the dynamic program is exact: each prefix that it keeps is a real order with the
// score that it says, and every allowed order of a set of jobs is matched by one that's kept.
part of exact

spec fn without(set: Int, job: Int) -> Int {
  if 0 <= job < max_jobs { set - (1 << job) } else { set }
}

proof fn without_clears_one_bit(set: Int, job: Int) {
  require 0 <= set < 1 << max_jobs, has(set, job)
  claim 0 <= without(set, job) < set
  claim every other in 0..16 {
    has(without(set, job), other) == (has(set, other) and other != job)
  } by bits
}

// The order has each job of the set once, and no others.
spec fn runs_set(costs: Costs, order: [Task], set: Int) -> Bool {
  0 <= set < 1 << max_jobs
    and every task in order { costs.tasks.has(task) }
    and every job, task in costs.tasks { order.count_of(task) == Int(has(set, job)) }
}

spec fn Prefix.order(self, costs: Costs) -> [Task] {
  range_list(0, min(@size, max_jobs)).map(at => costs.tasks.get(@jobs[at])
    else Task { job: 0, state: initial_state, run_minutes: 0, due: 0 })
}

// The prefix is an allowed order of the set, and says the truth about it.
spec fn Prefix.is_true(self, costs: Costs, set: Int) -> Bool {
  opaque
  order = @order(costs)
  runs_set(costs, order, set)
    and costs.is_allowed(order)
    and @score.totals() == costs.totals(order)
    and @end == costs.end_of(order)
    and @state == state_after(order, initial_state)
}

spec fn Prefix.matches(self, state: State, end: Int, totals: Totals) -> Bool {
  @state == state and @end <= end and not totals.beats(@score.totals())
}

spec fn Prefix.is_as_good_as(self, costs: Costs, order: [Task]) -> Bool {
  @matches(state_after(order, initial_state), costs.end_of(order), costs.totals(order))
}

// `self` is as good as running `last` after `shorter`.
spec fn Prefix.matches_extension(self, costs: Costs, shorter: Prefix, last: Task) -> Bool {
  gap = costs.gap(shorter.state, last.state)
  end = shorter.end + gap + last.run_minutes
  @matches(last.state, end, shorter.score.totals().with_job(gap, end - last.due))
}

spec fn extends_all(costs: Costs, shorter: [Prefix], last: Task, longer: [Prefix]) -> Bool {
  every prefix in shorter {
    if costs.can_follow(prefix.state.resin, last.state.resin) {
      any kept in longer { kept.matches_extension(costs, prefix, last) }
    }
  }
}

spec fn tries_each_last_job(
  costs: Costs,
  kept: [List<Prefix>],
  set: Int,
  prefixes: [Prefix],
) -> Bool {
  0 <= set < 1 << max_jobs and every job, last in costs.tasks {
    if has(set, job) {
      0 <= without(set, job) < kept.size
        and extends_all(costs, kept[without(set, job)], last, prefixes)
    }
  }
}

spec fn is_filled(costs: Costs, kept: [List<Prefix>]) -> Bool {
  kept.size > 0
    and any prefix in kept[0] { prefix.matches(initial_state, 0, Totals {}) }
    and every set, prefixes in kept {
      every prefix in prefixes { prefix.is_true(costs, set) }
    }
    and every set in 1..kept.size { tries_each_last_job(costs, kept, set, kept[set]) }
}

proof fn extension_is_true(costs: Costs, prefix: Prefix, longer: Prefix, last: Task, set: Int) {
  require costs.tasks.size <= max_jobs, 0 <= set < 1 << max_jobs
  require costs.tasks.has(last), has(set, last.job), prefix.is_true(costs, without(set, last.job))
  require costs.can_follow(prefix.state.resin, last.state.resin)
  require prefix.size < max_jobs,
    longer.size == prefix.size + 1,
    longer.jobs[prefix.size] == last.job
  require every at in 0..prefix.size { longer.jobs[at] == prefix.jobs[at] }
  require longer.state == last.state
  require longer.end == prefix.end + costs.gap(prefix.state, last.state) + last.run_minutes
  require longer.score.totals()
    == prefix.score.totals().with_job(costs.gap(prefix.state, last.state), longer.end - last.due)
  claim longer.is_true(costs, set)

  without_clears_one_bit(set, last.job)
  prove longer.order(costs) == prefix.order(costs) + [last]
}

proof fn offer_loses_nothing(
  costs: Costs,
  shorter: [Prefix],
  last: Task,
  before: [Prefix],
  offered: Prefix,
  after: [Prefix],
) {
  require shorter.size > 0, extends_all(costs, shorter[..shorter.size - 1], last, before)
  require offered.matches_extension(costs, shorter[shorter.size - 1], last)
  require every kept in after { kept.state == last.state }
  require any kept in after { kept.dominates(offered) }
  require every earlier in before {
    any kept in after { kept.dominates(earlier) }
  }

  claim extends_all(costs, shorter, last, after)
}

proof fn only_zero_is_empty(set: Int, count: Int) {
  require 0 <= count <= max_jobs, 0 <= set < 1 << count
  require every job in 0..16 { job >= count or not has(set, job) }
  claim set == 0 by bits
}

// By induction on the order: what matches it without its last job was extended by that job.
proof fn nothing_better_is_lost(costs: Costs, kept: [List<Prefix>], order: [Task], set: Int) {
  require costs.tasks.size <= max_jobs, kept.size == 1 << costs.tasks.size, is_filled(costs, kept)
  require 0 <= set < kept.size, runs_set(costs, order, set), costs.is_allowed(order)
  claim any prefix in kept[set] { prefix.is_as_good_as(costs, order) }
  decreases order.size

  if order.last() is some(last) {
    before = order[..order.size - 1]
    prove costs.tasks[last.job] == last and has(set, last.job)
    without_clears_one_bit(set, last.job)
    smaller = without(set, last.job)
    nothing_better_is_lost(costs, kept, before, smaller)
    prove extends_all(costs, kept[smaller], last, kept[set])
    if kept[smaller].first_where(prefix => prefix.is_as_good_as(costs, before)) is some(shorter) {
      if kept[set].first_where(prefix => prefix.matches_extension(costs, shorter, last))
          is some(longer) {
        prove longer.is_as_good_as(costs, order)
      }
    }
  } else {
    only_zero_is_empty(set, costs.tasks.size)
  }
}

proof fn all_jobs(costs: Costs, order: [Task]) {
  require costs.tasks.size <= max_jobs
  claim runs_set(costs, order, (1 << costs.tasks.size) - 1) == is_permutation(order, costs.tasks)

  prove every task in costs.tasks { costs.tasks.count_of(task) == 1 }
}
