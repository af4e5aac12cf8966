// Proves that the search, which works on numbered tasks, sees what the user sees in a timeline.
import ./costs { Costs, State, Task, initial_state, state_after }
import ./drafts
import ./problem { Job, Problem, PurgeMaterial, Transition }
import ./score { Totals }
import ./settle { moved }
import ./timeline {
  Entry, PurgeStep, Timeline, has_changeovers, is_faithful, is_possible, is_unbroken,
  runs_materials, takes_its_full_time,
}

// The entries run these tasks' jobs, in this order.
pub spec fn shows(problem: Problem, costs: Costs, entries: [Entry], order: [Task]) -> Bool {
  entries.size == order.size and every at, task in order {
    task.job < costs.tasks.size
      and task.job < problem.jobs.size
      and task == costs.tasks[task.job]
      and entries[at].job == problem.jobs[task.job]
  }
}

// The score that the search compares is the timeline's.
pub proof fn scores_agree(problem: Problem, costs: Costs, timeline: Timeline, order: [Task]) {
  require costs.describes(problem), is_faithful(problem, timeline)
  require shows(problem, costs, timeline.entries, order)
  claim costs.is_allowed(order) and costs.totals(order) == timeline.totals()

  entries = timeline.entries
  prove has_same_times(problem, costs, entries, order) by {
    times_agree(problem, costs, entries, order)
  }

  totals_agree(problem.start, costs, entries, order)
}

pub proof fn can_be_laid_out(problem: Problem, costs: Costs, order: [Task]) {
  require costs.describes(problem), costs.is_solution(order)
  claim is_possible(problem, order.map(task => task.job))

  prove identical(costs.tasks.map(task => Int(task.job)), range_list(0, problem.jobs.size))

  jobs = order.map(task => task.job).map(at => problem.jobs[at])
  prove every at, task in order { costs.stands_for(task.state, jobs[at].mold, jobs[at].resin) }
}

spec fn task_of(problem: Problem, costs: Costs, job: Job) -> Task {
  costs.tasks.get(problem.position_of(job))
    else Task { job: 0, state: initial_state, run_minutes: 0, due: 0 }
}

pub spec fn order_of(problem: Problem, costs: Costs, timeline: Timeline) -> [Task] {
  timeline.jobs().map(job => task_of(problem, costs, job))
}

// Every timeline that keeps the rules is one that the search could propose, with the same score.
pub proof fn is_searchable(problem: Problem, costs: Costs, timeline: Timeline) {
  require costs.describes(problem), is_faithful(problem, timeline)
  claim costs.is_solution(order_of(problem, costs, timeline))
  claim shows(problem, costs, timeline.entries, order_of(problem, costs, timeline))
  claim costs.totals(order_of(problem, costs, timeline)) == timeline.totals()

  jobs = timeline.jobs()
  order = order_of(problem, costs, timeline)
  prove identical(problem.jobs.map(job => task_of(problem, costs, job)), costs.tasks)
  permutation_map(jobs, problem.jobs, job => task_of(problem, costs, job))
  scores_agree(problem, costs, timeline, order)
}

// A timeline of the jobs as they're listed, or by due date, is an order that the search tries.
pub proof fn is_plain_order(problem: Problem, costs: Costs, plain: Timeline) {
  require costs.describes(problem), is_faithful(problem, plain)
  require plain.jobs() == problem.jobs or problem.is_by_due_date(plain.jobs())
  claim drafts.is_plain(costs, order_of(problem, costs, plain))
  claim costs.totals(order_of(problem, costs, plain)) == plain.totals()

  is_searchable(problem, costs, plain)
  tasks = order_of(problem, costs, plain)
  prove every at, job in problem.jobs { problem.position_of(job) == at }

  // Either plain order of the jobs is the same plain order of the tasks.
  if plain.jobs() == problem.jobs {
    prove tasks == costs.tasks
  } else {
    prove drafts.is_by_due_date(tasks)
  }
}

pub proof fn is_settled_against(
  problem: Problem,
  costs: Costs,
  order: [Task],
  settled: Timeline,
  other: Timeline,
  from: Int,
  to: Int,
) {
  require costs.describes(problem), shows(problem, costs, settled.entries, order)
  require settle.is_settled(costs, order), 0 <= from < order.size, 0 <= to < order.size
  require is_faithful(problem, other), other.jobs() == moved(settled.jobs(), from, to)
  claim not other.totals().is_less_late_than(costs.totals(order))

  is_searchable(problem, costs, other)
  prove order_of(problem, costs, settled) == order
  prove order_of(problem, costs, other) == moved(order, from, to)
  prove settle.has_no_better_place(costs, order, from)
}

spec fn state_before(order: [Task], at: Int) -> State {
  if 0 < at <= order.size { order[at - 1].state } else { initial_state }
}

spec fn has_times(start: Int, costs: Costs, entries: [Entry], order: [Task]) -> Bool {
  entries.size == order.size and every at, entry in entries {
    entry.mold_change.start == if at == 0 { start } else { entries[at - 1].run.end }
      and entry.run.start
        == entry.mold_change.start + costs.gap(state_before(order, at), order[at].state)
      and entry.run.end == entry.run.start + order[at].run_minutes
      and entry.job.due == start + order[at].due
  }
}

spec fn has_same_times(problem: Problem, costs: Costs, entries: [Entry], order: [Task]) -> Bool {
  costs.is_allowed(order) and has_times(problem.start, costs, entries, order)
}

proof fn times_agree(problem: Problem, costs: Costs, entries: [Entry], order: [Task]) {
  require costs.describes(problem), is_unbroken(problem, entries)
  require every entry in entries { takes_its_full_time(problem, entry) }
  require shows(problem, costs, entries, order)
  claim has_same_times(problem, costs, entries, order)

  prove every at, entry in entries {
    costs.can_follow(state_before(order, at).resin, order[at].state.resin)
      and entry.run.start
        == entry.mold_change.start + costs.gap(state_before(order, at), order[at].state)
  } by {
    changeover_agrees(problem, costs, entry, state_before(order, at), order[at].job)
  }
}

proof fn changeover_agrees(problem: Problem, costs: Costs, entry: Entry, from: State, job: Int) {
  require costs.describes(problem), takes_its_full_time(problem, entry)
  require 0 <= job < problem.jobs.size, entry.job == problem.jobs[job]
  require costs.stands_for(from, entry.from.mold, entry.from.resin)
  claim costs.can_follow(from.resin, costs.tasks[job].state.resin)
  claim entry.run.start == entry.mold_change.start + costs.gap(from, costs.tasks[job].state)

  to = costs.tasks[job].state
  if problem.purges.get(Transition { from: entry.from.resin, to: entry.job.resin }) is some(purge) {
    materials_add_up(
      entry.purge_steps, purge.materials, entry.mold_change.end, entry.resin_load.start,
    )
  }

  prove costs.purge_minutes(from.resin, to.resin) == entry.run.start - entry.mold_change.end
}

proof fn materials_add_up(steps: [PurgeStep], materials: [PurgeMaterial], start: Int, end: Int) {
  require runs_materials(steps, materials, start, end)
  claim end == start + materials.sum(material => material.minutes)

  if steps.size > 0 {
    last = steps.size - 1
    materials_add_up(steps[..last], materials[..last], start, steps[last].span.start)
  }
}

proof fn totals_agree(start: Int, costs: Costs, entries: [Entry], order: [Task]) {
  require has_times(start, costs, entries, order)
  claim start + costs.end_of(order) == (entries.last()?.run.end else start)
  claim costs.totals(order) == Totals {
    late_jobs: entries.filter(entry => entry.run.end > entry.job.due).size,
    minutes_late: entries
      .filter(entry => entry.run.end > entry.job.due)
      .sum(entry => entry.run.end - entry.job.due),
    changeover_minutes: entries.sum(entry => entry.run.start - entry.mold_change.start),
  }

  if order.size > 0 {
    last = order.size - 1
    totals_agree(start, costs, entries[..last], order[..last])
  }
}
