// A slow model, written from the spec's words, that tries every order. It calls none of the code.
import ./problem { Job, MoldChange, Problem, Transition }

// The late jobs, the minutes late and the changeover minutes.
pub type Totals = (Int, Int, Int)

// Returns none if every order makes a forbidden transition.
pub fn best_totals(problem: Problem) -> Totals? {
  best_after(problem, problem.setup.mold, problem.setup.resin, problem.start, problem.jobs)
}

fn best_after(problem: Problem, mold: Str, resin: Str, now: Int, jobs: [Job]) -> Totals? {
  if jobs.is_empty() { return (0, 0, 0) }
  var candidates = List<Totals>()
  for at, job in jobs {
    purge = purge_minutes(problem, resin, job.resin) else continue
    changeover = mold_minutes(problem, mold, job.mold) + purge
    end = now + changeover + job.run_minutes
    rest = best_after(problem, job.mold, job.resin, end, jobs[..at] + jobs[at + 1..]) else continue
    late = if end > job.due { (1, end - job.due) } else { (0, 0) }
    candidates.push((rest.0 + late.0, rest.1 + late.1, rest.2 + changeover))
  }

  candidates.min()
}

fn purge_minutes(problem: Problem, from: Str, to: Str) -> Int? {
  purge = problem.purges.get(Transition { from, to }) else {
    return if from == to { 0 } else { none }
  }

  var minutes: Int = purge.load_minutes
  for material in purge.materials { minutes += material.minutes }
  minutes
}

fn mold_minutes(problem: Problem, from: Str, to: Str) -> Int {
  if from == to { return 0 }
  var best_rank = -1, best = 0
  for change, minutes in problem.mold_changes {
    if (change.from else from) != from or (change.to else to) != to { continue }
    rank = 2 * Int(change.to is not none) + Int(change.from is not none)
    if rank > best_rank { (best_rank, best) = (rank, minutes) }
  }

  if best_rank < 0 { panic("the samples give every mold change a time") }
  best
}

// Asks whether any order is allowed. Only the resins matter to that, so it remembers the resins
// that were left at each dead end, and can answer for a list that's too long for `best_totals`.
pub fn has_an_order(problem: Problem) -> Bool {
  var dead_ends = Set<(Text, List<Text>)>()
  can_run_all(
    problem,
    problem.setup.resin,
    problem.jobs.map(job => job.resin).sorted(),
    edit dead_ends,
  )
}

fn can_run_all(
  problem: Problem,
  resin: Str,
  left: [Text],
  edit dead_ends: Set<(Text, List<Text>)>,
) -> Bool {
  if left.is_empty() { return true }
  position: (Text, List<Text>) = (resin, left)
  if dead_ends.has(position) { return false }
  for at, next in left {
    if left[..at].has(next) or purge_minutes(problem, resin, next) is none { continue }
    if can_run_all(problem, next, left[..at] + left[at + 1..], edit dead_ends) { return true }
  }

  dead_ends.add(position)
  false
}
