// Turns an order of jobs into a timeline. Every result goes through here, so the rules about purges
// and times hold whatever the search proposes.
import ./problem { Job, Problem, Purge, PurgeMaterial, Setup, Transition }
import ./score { Totals }

pub data Span { start: Int, end: Int }
pub data PurgeStep { material: Text, span: Span }

// A job and the changeover before it, in the order that they happen. A span that isn't needed is
// empty.
pub data Entry {
  from: Setup,
  mold_change: Span,
  purge_steps: List<PurgeStep>,
  resin_load: Span,
  job: Job,
  run: Span,
}

pub data LateJob { id: Text, minutes_late: Int }
pub data Timeline { entries: List<Entry>, late_jobs: List<LateJob>, changeover_minutes: Int }

pub type BadOrder =
  | not_each_job_once
  | forbidden(from: Text, to: Text)
  | no_mold_change_time(from: Text, to: Text)

pub fn Span.minutes(self) -> Int { @end - @start }

// The steps are exactly these materials, back to back from `start` to `end`.
pub spec fn runs_materials(
  steps: [PurgeStep],
  materials: [PurgeMaterial],
  start: Int,
  end: Int,
) -> Bool {
  steps.size == materials.size
    and end == if steps.size == 0 { start } else { steps[steps.size - 1].span.end }
    and every at in 0..steps.size {
      steps[at].material == materials[at].name
        and steps[at].span.start == if at == 0 { start } else { steps[at - 1].span.end }
        and steps[at].span.end == steps[at].span.start + materials[at].minutes
    }
}

// This reads the table itself, so that a slip in `Problem.purge` can't hide behind it.
spec fn purges_by_the_table(problem: Problem, entry: Entry) -> Bool {
  load = entry.resin_load
  if problem.purges.get(Transition { from: entry.from.resin, to: entry.job.resin }) is some(purge) {
    runs_materials(entry.purge_steps, purge.materials, entry.mold_change.end, load.start)
      and load.end == load.start + purge.load_minutes
  } else {
    entry.from.resin == entry.job.resin
      and entry.purge_steps.size == 0
      and entry.mold_change.end == load.start == load.end
  }
}

pub spec fn takes_its_full_time(problem: Problem, entry: Entry) -> Bool {
  change = entry.mold_change
  problem.is_mold_change_time(entry.from.mold, entry.job.mold, change.end - change.start)
    and purges_by_the_table(problem, entry)
    and entry.run.start == entry.resin_load.end
    and entry.run.end == entry.run.start + entry.job.run_minutes
}

// Each entry begins when, and with the setup that, the one before it ended.
pub spec fn is_unbroken(problem: Problem, entries: [Entry]) -> Bool {
  every at in 0..entries.size {
    if at == 0 {
      entries[at].from == problem.setup and entries[at].mold_change.start == problem.start
    } else {
      entries[at].from.mold == entries[at - 1].job.mold
        and entries[at].from.resin == entries[at - 1].job.resin
        and entries[at].mold_change.start == entries[at - 1].run.end
    }
  }
}

spec fn names_the_late_jobs(timeline: Timeline) -> Bool {
  late = timeline.entries.filter(entry => entry.run.end > entry.job.due)
  timeline.late_jobs.size == late.size and every at in 0..late.size {
    timeline.late_jobs[at].id == late[at].job.id
      and timeline.late_jobs[at].minutes_late == late[at].run.end - late[at].job.due
  }
}

// All that a timeline promises about its problem.
pub spec fn is_faithful(problem: Problem, timeline: Timeline) -> Bool {
  is_permutation(timeline.entries.map(entry => entry.job), problem.jobs)
    and is_unbroken(problem, timeline.entries)
    and every entry in timeline.entries { takes_its_full_time(problem, entry) }
    and names_the_late_jobs(timeline)
    and timeline.changeover_minutes
      == timeline.entries.sum(entry => entry.run.start - entry.mold_change.start)
}

pub spec fn Timeline.jobs(self) -> [Job] { @entries.map(entry => entry.job) }

// What a user compares two timelines by.
pub spec fn Timeline.totals(self) -> Totals {
  Totals {
    late_jobs: @late_jobs.size,
    minutes_late: @late_jobs.sum(late => late.minutes_late),
    changeover_minutes: @changeover_minutes,
  }
}

// The tables have every changeover between these jobs.
pub spec fn has_changeovers(problem: Problem, jobs: [Job]) -> Bool {
  every at, job in jobs {
    mold = if at == 0 { problem.setup.mold } else { jobs[at - 1].mold }
    resin = if at == 0 { problem.setup.resin } else { jobs[at - 1].resin }
    problem.mold_change_minutes(mold, job.mold) is not none
      and problem.purge_minutes(resin, job.resin) is not none
  }
}

pub spec fn is_possible(problem: Problem, order: [Int]) -> Bool {
  every at in order { 0 <= at < problem.jobs.size }
    and is_permutation(order, range_list(0, problem.jobs.size))
    and has_changeovers(problem, order.map(at => problem.jobs[at]))
}

// The fault that's named is one that this order has.
pub spec fn BadOrder.is_true_of(self, problem: Problem, order: [Int]) -> Bool {
  if self is :not_each_job_once {
    return not is_permutation(order, range_list(0, problem.jobs.size))
  }

  every at in order { 0 <= at < problem.jobs.size }
    and @is_among(problem, order.map(at => problem.jobs[at]))
}

spec fn BadOrder.is_among(self, problem: Problem, jobs: [Job]) -> Bool {
  any at, job in jobs {
    @is_between(problem, if at == 0 { problem.setup } else { jobs[at - 1].setup() }, job)
  }
}

spec fn BadOrder.is_between(self, problem: Problem, setup: Setup, job: Job) -> Bool {
  match self {
    :not_each_job_once => false
    :forbidden(from, to) =>
      from == setup.resin and to == job.resin and problem.purge_minutes(from, to) is none
    :no_mold_change_time(from, to) =>
      from == setup.mold and to == job.mold and problem.mold_change_minutes(from, to) is none
  }
}

// `order` lists positions in `problem.jobs`.
pub fn lay_out(problem: Problem, order: [Int]) -> Timeline {
  claim if is_possible(problem, order) { succeeds }
  claim if fails BadOrder(why) { why.is_true_of(problem, order) }
  claim if succeeds { is_faithful(problem, result) }
  claim if succeeds {
    result.entries.map(entry => entry.job) == order.map(at => problem.jobs[at])
  }

  entries = lay_out_jobs(problem, jobs_in_order(problem.jobs, order))
  late_jobs = entries
    .filter(entry => entry.run.end > entry.job.due)
    .map(entry => LateJob { id: entry.job.id, minutes_late: entry.run.end - entry.job.due })
  changeover_minutes = entries.sum(entry => entry.run.start - entry.mold_change.start)
  Timeline { entries, late_jobs, changeover_minutes }
}

fn jobs_in_order(jobs: [Job], order: [Int]) -> List<Job> {
  claim if is_permutation(order, range_list(0, jobs.size)) { succeeds }
  claim if fails { fails BadOrder.not_each_job_once }
  claim if succeeds {
    is_permutation(result, jobs) and result == order.map(at => jobs[at])
  }

  positions = List.filled_by(jobs.size, at => at)
  sorted = order.sorted()
  proof if is_permutation(order, positions) {
    permutation_sorted(sorted, positions, (a, b) => a < b)
  }

  if sorted != positions { fail BadOrder.not_each_job_once }
  proof permutation_map(order, positions, at => jobs[at])
  order.map(at => jobs[at])
}

fn lay_out_jobs(problem: Problem, jobs: [Job]) -> List<Entry> {
  claim if has_changeovers(problem, jobs) { succeeds }
  claim if fails BadOrder(why) { why.is_among(problem, jobs) }
  claim if succeeds {
    result.map(entry => entry.job) == jobs
      and is_unbroken(problem, result)
      and every entry in result { takes_its_full_time(problem, entry) }
  }

  var entries = List<Entry>(), setup = problem.setup, now: Int = problem.start
  for at, job in jobs {
    invariant setup == if at == 0 { problem.setup } else { jobs[at - 1].setup() }
    invariant now == if at == 0 { problem.start } else { entries[at - 1].run.end }

    entry = lay_out_job(problem, setup, now, job)
    setup = job.setup()
    now = entry.run.end
    entries.push(entry)
  }

  entries
}

fn lay_out_job(problem: Problem, from: Setup, start: Int, job: Job) -> Entry {
  claim succeeds
    == (problem.mold_change_minutes(from.mold, job.mold) is not none
      and problem.purge_minutes(from.resin, job.resin) is not none)
  claim if succeeds {
    result.from == from and identical(result.job, job) and result.mold_change.start == start
  }

  claim if succeeds { takes_its_full_time(problem, result) }
  claim if fails BadOrder(why) { why.is_between(problem, from, job) }

  mold_minutes = problem.mold_change_minutes(from.mold, job.mold)
    else fail BadOrder.no_mold_change_time(from.mold, job.mold)
  purge = problem.purge(from.resin, job.resin) else fail BadOrder.forbidden(from.resin, job.resin)

  mold_change = Span { start, end: start + mold_minutes }
  (purge_steps, purged_at) = lay_out_materials(purge, mold_change.end)
  resin_load = Span { start: purged_at, end: purged_at + purge.load_minutes }
  run = Span { start: resin_load.end, end: resin_load.end + job.run_minutes }
  Entry { from, mold_change, purge_steps, resin_load, job, run }
}

// Returns the steps, and the time at which they're done.
fn lay_out_materials(purge: Purge, start: Int) -> (List<PurgeStep>, Int) {
  claim runs_materials(result.0, purge.materials, start, result.1)

  var steps = List<PurgeStep>(), now = start
  for material in purge.materials {
    span = Span { start: now, end: now + material.minutes }
    steps.push(PurgeStep { material: material.name, span })
    now = span.end
  }

  (steps, now)
}
