// A problem with its molds and resins numbered, so that a search can look up a changeover quickly.
import ./bugs { ruled_out }
import ./problem { Minutes, MoldChange, Problem, max_minutes }
import ./score { Score, Totals }

// A setup by its numbers.
pub data State { mold: Size, resin: Size }

pub const initial_state = State { mold: 0, resin: 0 }

// `job` is a position in the problem's jobs, and `due` counts from the machine's start.
pub data Task { job: Size, state: State, run_minutes: Int, due: Int }

pub type Costs {
  pub readonly tasks: List<Task>,
  pub readonly molds: List<Text>,
  pub readonly resins: List<Text>,
  mold_table: MoldTable,
  purge_rows: List<List<Int?>>,
}
  claim every at, task in @tasks { task.job == at and task.state.resin < @resins.size }

  // Staying with a resin is always allowed.
  claim @purge_rows.size == @resins.size
  claim every resin, row in @purge_rows { row.size == @resins.size and row[resin] is not none }

// The molds that no entry changes from all share a row. So thousands of molds with one usual change
// time don't need a square table.
type MoldTable { row_of_mold: List<Size>, rows: List<List<Minutes?>> }

pub type BadInput =
  | duplicate_job(id: Text)
  | no_mold_change_time(from: Text, to: Text)
  | too_long  // The minutes late of all the jobs together might not fit in an Int.

pub spec fn BadInput.is_true_of(self, problem: Problem) -> Bool {
  match self {
    :duplicate_job(id) => problem.jobs.count(job => job.id == id) > 1
    :no_mold_change_time(from, to) => from != to
      and (from == problem.setup.mold or problem.jobs.any(job => job.mold == from))
      and problem.jobs.any(job => job.mold == to)
      and every row, _ in problem.mold_changes { not row.covers(from, to) }
    :too_long => not has_ordinary_times(problem)
  }
}

const half_year = 180 * 24 * 60

// There are at most a million jobs, and no run, mold change or purge takes over half a year.
pub spec fn has_ordinary_times(problem: Problem) -> Bool {
  problem.jobs.size <= 1_000_000
    and every job in problem.jobs { job.run_minutes <= half_year }
    and every _, minutes in problem.mold_changes { minutes <= half_year }
    and every _, purge in problem.purges {
      purge.materials.sum(material => material.minutes) + purge.load_minutes <= half_year
    }
}

// The purge's minutes, or none if the transition is forbidden.
pub spec fn Costs.purge_minutes(self, from_resin: Int, to_resin: Int) -> Int? {
  try (try @purge_rows.get(from_resin)).get(to_resin)
}

pub spec fn Costs.mold_minutes(self, from_mold: Int, to_mold: Int) -> Int? {
  if from_mold == to_mold { 0 } else { @mold_table.listed(from_mold, to_mold) }
}

spec fn MoldTable.listed(self, from: Int, to: Int) -> Int? {
  try (try (try @rows.get(try @row_of_mold.get(from))).get(to))
}

// The tasks are the problem's jobs, and each changeover between them is the problem's.
pub spec fn Costs.describes(self, problem: Problem) -> Bool {
  @tasks.size == problem.jobs.size
    and problem.jobs.all_distinct(job => job.id)
    and @stands_for(initial_state, problem.setup.mold, problem.setup.resin)
    and every at, job in problem.jobs {
      @stands_for(@tasks[at].state, job.mold, job.resin)
        and @tasks[at].run_minutes == job.run_minutes
        and @tasks[at].due == job.due - problem.start
    }
    and every from, from_name in @resins {
      every to, to_name in @resins {
        @purge_minutes(from, to) == problem.purge_minutes(from_name, to_name)
      }
    }
    and every from, from_name in @molds {
      every task in @tasks {
        task.state.mold < @molds.size
          and @mold_minutes(from, task.state.mold) is some(minutes)
          and problem.mold_change_minutes(from_name, @molds[task.state.mold]) == minutes
      }
    }
}

pub spec fn Costs.stands_for(self, state: State, mold: Str, resin: Str) -> Bool {
  state.mold < @molds.size
    and state.resin < @resins.size
    and @molds[state.mold] == mold
    and @resins[state.resin] == resin
}

pub fn Costs.new(problem: Problem) -> Costs {
  claim if succeeds { result.describes(problem) }
  claim if fails BadInput(why) { why.is_true_of(problem) }

  var ids = Set<Text>(), molds = Map<Text, Size>(), resins = Map<Text, Size>(), tasks = List<Task>()
  molds[problem.setup.mold] = initial_state.mold
  resins[problem.setup.resin] = initial_state.resin
  for at, job in problem.jobs {
    invariant is_numbering(molds) and is_numbering(resins)
    invariant molds.get(problem.setup.mold) == 0 and resins.get(problem.setup.resin) == 0
    invariant every done in 0..at { ids.has(problem.jobs[done].id) }
    invariant every id in ids { problem.jobs[..at].any(earlier => earlier.id == id) }
    invariant every name, numbered in molds {
      if numbered == 0 {
        name == problem.setup.mold
      } else {
        problem.jobs.any(other => other.mold == name)
      }
    }

    invariant problem.jobs[..at].all_distinct(earlier => earlier.id)
    invariant tasks.size == at and every done, task in tasks {
      task.job == done
        and molds.get(problem.jobs[done].mold) == task.state.mold
        and resins.get(problem.jobs[done].resin) == task.state.resin
        and task.run_minutes == problem.jobs[done].run_minutes
        and task.due == problem.jobs[done].due - problem.start
    }

    if ids.has(job.id) { fail BadInput.duplicate_job(job.id) }
    ids.add(job.id)
    state = State { mold: number(edit molds, job.mold), resin: number(edit resins, job.resin) }
    tasks.push(Task { job: at, state, run_minutes: job.run_minutes, due: job.due - problem.start })
  }

  if not sums_fit(problem) { fail BadInput.too_long }

  names = resins.keys()
  Costs {
    tasks,
    molds: molds.keys(),
    resins: names,
    mold_table: mold_table(problem, molds.keys()),
    purge_rows: names.map(from => names.map(to => problem.purge(from, to)?.total_minutes())),
  }
}

// Each name's number is its position.
spec fn is_numbering(numbers: Map<Text, Size>) -> Bool {
  every at, entry in numbers.entry_list() { entry.value == at }
}

fn number(edit numbers: Map<Text, Size>, name: Str) -> Size {
  claim if is_numbering(old numbers) { is_numbering(numbers) }
  claim numbers.get(name) == result
  claim every other, kept in old numbers { numbers.get(other) == kept }

  next = numbers.size
  numbers.get_or_insert(name, next)
}

// Asks whether the worst order's total lateness fits, with room to add and subtract a few of them.
fn sums_fit(problem: Problem) -> Bool {
  claim if has_ordinary_times(problem) { result }

  longest_mold_change: i128 = problem.mold_changes.values().max() else 0
  longest_purge: i128 = problem.purges.map((_, purge) => purge.total_minutes()).max() else 0
  var worst_lateness: i128 = problem.jobs.map(job => (problem.start - job.due).abs()).max() else 0
  spec is_ordinary = has_ordinary_times(problem)
  for at, job in problem.jobs {
    invariant if is_ordinary { worst_lateness <= 2 * max_minutes + at * 3 * half_year }

    worst_lateness += longest_mold_change + longest_purge + job.run_minutes
  }

  worst_lateness <= Int.max_value() / 8 / (problem.jobs.size + 1)
}

// Fails unless there's a time for every change that some order would need.
fn mold_table(problem: Problem, molds: [Text]) -> MoldTable {
  proved require molds.first() == problem.setup.mold and molds.all_distinct(name => name)
  proved require every at in 1..molds.size { problem.jobs.any(job => job.mold == molds[at]) }
  claim if fails BadInput(why) { why.is_true_of(problem) }
  claim if succeeds {
    every from in 0..molds.size {
      every to in 0..molds.size {
        result.listed(from, to) == problem.listed_mold_change(molds[from], molds[to])
      }
    }
  }

  claim if succeeds {
    every from in 0..molds.size {
      every to in 0..molds.size {
        if to != from and (to > 0 or problem.jobs.any(job => job.mold == problem.setup.mold)) {
          result.listed(from, to) is not none
        }
      }
    }
  }

  named = Set.of(problem.mold_changes.filter_map((change, _) => change.from))
  is_first_mold_used = problem.jobs.any(job => job.mold == problem.setup.mold)
  targets = List.filled_by(molds.size, at => at).filter(at => at > 0 or is_first_mold_used)

  var table = MoldTable { row_of_mold: [], rows: [] }, shared_row: Size? = none
  var gaps_of_row = List<List<Int>>()
  for mold, from in molds {
    invariant table.row_of_mold.size == mold and gaps_of_row.size == table.rows.size
    invariant every row, times in table.rows {
      times.size == molds.size and every to in targets {
        if times[to] is none { gaps_of_row[row].has(to) }
      }
    }

    invariant every row, gaps in gaps_of_row {
      every to in gaps { targets.has(to) and table.rows[row][to] is none }
    }

    invariant every done, row in table.row_of_mold {
      row < table.rows.size and every to in 0..molds.size {
        table.rows[row][to] == problem.listed_mold_change(molds[done], molds[to])
      }
    }

    invariant every done, row in table.row_of_mold {
      every to in targets { to == done or table.rows[row][to] is not none }
    }

    invariant if shared_row is some(row) {
      row < table.rows.size and every to in 0..molds.size {
        table.rows[row][to]
          == (problem.mold_changes.get(MoldChange { from: none, to: molds[to] })
            else problem.mold_changes.get(MoldChange { from: none, to: none }))
      }
    }

    row = if not named.has(from) and shared_row is some(existing) {
      existing
    } else {
      table.rows.size
    }

    if row == table.rows.size {
      times = molds.map(to => problem.listed_mold_change(from, to))
      gaps_of_row.push(targets.filter(to => times[to] is none))
      table.rows.push(times)
      if not named.has(from) { shared_row = row }
    }

    if gaps_of_row[row].first_where(to => to != mold) is some(to) {
      fail BadInput.no_mold_change_time(from, molds[to])
    }

    table.row_of_mold.push(row)
  }

  table
}

pub spec fn Costs.can_follow(self, from_resin: Int, to_resin: Int) -> Bool {
  opaque
  @purge_minutes(from_resin, to_resin) is not none
}

// The minutes between two jobs, if the second can follow the first.
pub spec fn Costs.gap(self, from: State, to: State) -> Int {
  opaque
  (@mold_minutes(from.mold, to.mold) else 0) + (@purge_minutes(from.resin, to.resin) else 0)
}

pub spec fn state_after(order: [Task], from: State) -> State {
  if order.size == 0 { from } else { order[order.size - 1].state }
}

// No transition is forbidden, if the machine starts in the state `from`.
pub spec fn Costs.can_run(self, order: [Task], from: State) -> Bool {
  every at in 0..order.size {
    @can_follow(if at == 0 { from.resin } else { order[at - 1].state.resin }, order[at].state.resin)
  }
}

pub proof fn Costs.runs_in_turn(self, first: [Task], second: [Task], from: State) {
  claim @can_run(first + second, from)
    == (@can_run(first, from) and @can_run(second, state_after(first, from)))
  claim state_after(first + second, from) == state_after(second, state_after(first, from))
}

pub spec fn Costs.is_allowed(self, order: [Task]) -> Bool { @can_run(order, initial_state) }

// The order has every job once, and no forbidden transition.
pub spec fn Costs.is_solution(self, order: [Task]) -> Bool {
  is_permutation(order, @tasks) and @is_allowed(order)
}

pub spec fn Costs.end_of(self, order: [Task]) -> Int {
  last = order.last() else return 0
  before = order[..order.size - 1]
  @end_of(before) + @gap(state_after(before, initial_state), last.state) + last.run_minutes
}

pub spec fn Costs.totals(self, order: [Task]) -> Totals {
  last = order.last() else return Totals {}
  before = order[..order.size - 1]
  gap = @gap(state_after(before, initial_state), last.state)
  @totals(before).with_job(gap, @end_of(order) - last.due)
}

// How long after it's due each job ends, which is negative for one that's early.
pub spec fn Costs.lateness_of(self, order: [Task]) -> [Int] {
  claim result.size == order.size

  last = order.last() else return []
  @lateness_of(order[..order.size - 1]) + [@end_of(order) - last.due]
}

pub fn Costs.allows(self, from_resin: Size, to_resin: Size) -> Bool {
  claim result == @can_follow(from_resin, to_resin)

  @purge_rows[from_resin][to_resin] is not none
}

// Returns the minutes for the mold change and the purge together, or none if that's forbidden.
pub inline fn Costs.changeover(self, from: State, to: State) -> Int? {
  claim (result is not none) == @can_follow(from.resin, to.resin)
  claim if result is some(minutes) { minutes == @gap(from, to) }

  purge = try @purge_rows[from.resin][to.resin]
  if from.mold == to.mold { return purge }
  mold_change = @mold_table.rows[@mold_table.row_of_mold[from.mold]][to.mold]
    else panic("Costs.new refuses a missing mold change")
  mold_change + purge
}

// Returns none if the order has a forbidden transition.
pub fn Costs.score(self, order: [Task]) -> Score? {
  claim (result is not none) == @is_allowed(order)
  claim if result is some(score) { score.totals() == @totals(order) }

  var score = Score {}, state = initial_state, now = 0
  for at, task in order {
    invariant @is_allowed(order[..at]) and state == state_after(order[..at], initial_state)
    invariant now == @end_of(order[..at]) and score.totals() == @totals(order[..at])

    changeover = try @changeover(state, task.state)
    now += changeover + task.run_minutes
    score = score.with_job(changeover, now - task.due)
    state = task.state
  }

  score
}

pub fn Costs.allowed_score(self, order: [Task]) -> Score {
  proved require @is_allowed(order)

  @score(order) else ruled_out("this order is known to be allowed")
}

pub inline fn Costs.allowed_changeover(self, from: State, to: State) -> Int {
  proved require @can_follow(from.resin, to.resin)
  claim result == @gap(from, to)

  @changeover(from, to) else ruled_out("this transition is known to be allowed")
}

pub fn Costs.keep_better(self, edit best: List<Task>, other: [Task]) {
  proved require @is_allowed(best) and @is_allowed(other)
  claim best == if @totals(other).beats(@totals(old best)) { other } else { old best }

  if @allowed_score(other).is_better_than(@allowed_score(best)) { best = other }
}
