// A problem with its molds and resins numbered, so that a search can look up a changeover quickly.
import ./problem { Minutes, Problem }
import ./score { Score }

// A setup by its numbers.
pub data State { mold: Size, resin: Size }

pub const initial_state = State { mold: 0, resin: 0 }

// `job` is a position in the problem's jobs, and `due` counts from the machine's start.
pub data Task { job: Size, state: State, run_minutes: Int, due: Int }

pub type Costs {
  pub readonly tasks: List<Task>,
  pub readonly resins: List<Text>,
  mold_table: MoldTable,
  purge_rows: List<List<Int?>>,
}

// The molds that no entry changes from all share a row. So thousands of molds with one usual change
// time don't need a square table.
type MoldTable { row_of_mold: List<Size>, rows: List<List<Minutes?>> }

pub type BadInput =
  | duplicate_job(id: Text)
  | no_mold_change_time(from: Text, to: Text)
  | too_long  // The minutes late of all the jobs together might not fit in an Int.

pub fn Costs.new(problem: Problem) -> Costs {
  var ids = Set<Text>(), molds = Map<Text, Size>(), resins = Map<Text, Size>(), tasks = List<Task>()
  molds[problem.setup.mold] = initial_state.mold
  resins[problem.setup.resin] = initial_state.resin
  for at, job in problem.jobs {
    if ids.has(job.id) { fail BadInput.duplicate_job(job.id) }
    ids.add(job.id)
    state = State { mold: number(edit molds, job.mold), resin: number(edit resins, job.resin) }
    tasks.push(Task { job: at, state, run_minutes: job.run_minutes, due: job.due - problem.start })
  }

  if not sums_fit(problem) { fail BadInput.too_long }

  names = resins.keys()
  Costs {
    tasks,
    resins: names,
    mold_table: mold_table(problem, molds.keys()),
    purge_rows: names.map(from => names.map(to => problem.purge(from, to)?.total_minutes())),
  }
}

fn number(edit numbers: Map<Text, Size>, name: Str) -> Size {
  next = numbers.size
  numbers.get_or_insert(name, next)
}

// Asks whether the worst order's total lateness fits, with room to add and subtract a few of them.
fn sums_fit(problem: Problem) -> Bool {
  longest_mold_change: i128 = problem.mold_changes.values().max() else 0
  longest_purge: i128 = problem.purges.map((_, purge) => purge.total_minutes()).max() else 0
  var worst_lateness: i128 = problem.jobs.map(job => (problem.start - job.due).abs()).max() else 0
  for job in problem.jobs {
    worst_lateness += longest_mold_change + longest_purge + job.run_minutes
  }

  worst_lateness <= Int.max_value() / 8 / (problem.jobs.size + 1)
}

// Fails unless there's a time for every change that some order would need.
fn mold_table(problem: Problem, molds: [Text]) -> MoldTable {
  named = Set.of(problem.mold_changes.filter_map((change, _) => change.from))
  is_first_mold_used = problem.jobs.any(job => job.mold == problem.setup.mold)
  targets = List.filled_by(molds.size, at => at).filter(at => at > 0 or is_first_mold_used)

  var table = MoldTable { row_of_mold: [], rows: [] }, shared_row: Size? = none
  var gaps_of_row = List<List<Int>>()
  for mold, from in molds {
    row = if not named.has(from) and shared_row is some(existing) {
      existing
    } else {
      table.rows.size
    }

    if row == table.rows.size {
      times = molds.map(to => problem.listed_mold_change(from, to))
      gaps_of_row.push(targets.filter(to => times[to] is none))
      table.rows.push(times)
      if not named.has(from) { shared_row = row }
    }

    if gaps_of_row[row].first_where(to => to != mold) is some(to) {
      fail BadInput.no_mold_change_time(from, molds[to])
    }

    table.row_of_mold.push(row)
  }

  table
}

pub fn Costs.allows(self, from_resin: Size, to_resin: Size) -> Bool {
  @purge_rows[from_resin][to_resin] is not none
}

// Returns the minutes for the mold change and the purge together, or none if that's forbidden.
pub inline fn Costs.changeover(self, from: State, to: State) -> Int? {
  purge = try @purge_rows[from.resin][to.resin]
  if from.mold == to.mold { return purge }
  mold_change = @mold_table.rows[@mold_table.row_of_mold[from.mold]][to.mold]
    else panic("Costs.new refuses a missing mold change")
  mold_change + purge
}

// Returns none if the order has a forbidden transition.
pub fn Costs.score(self, order: [Task]) -> Score? {
  var score = Score {}, state = initial_state, now = 0
  for task in order {
    changeover = try @changeover(state, task.state)
    now += changeover + task.run_minutes
    score = score.with_job(changeover, now - task.due)
    state = task.state
  }

  score
}

pub fn Costs.allowed_score(self, order: [Task]) -> Score {
  @score(order) else panic("this order is known to be allowed")
}

pub inline fn Costs.allowed_changeover(self, from: State, to: State) -> Int {
  @changeover(from, to) else panic("this transition is known to be allowed")
}

// Both orders have to be allowed.
pub fn Costs.keep_better(self, edit best: List<Task>, other: [Task]) {
  if @allowed_score(other).is_better_than(@allowed_score(best)) { best = other }
}
