// A stretch of an order that's being rearranged. It works out what a move would do to the whole
// order's score, while reading only the jobs inside it.
part proofs/window

import ./costs { Costs, State, Task, initial_state, state_after }
import ./score { Score }

// Swaps the jobs in `a..b` with those in `c..d`. Neither is empty, but `b..c` may be.
pub data Move { a: Size, b: Size, c: Size, d: Size } where a < b <= c < d

pub spec fn Move.applied_to(self, tasks: [Task]) -> [Task] {
  if @d > tasks.size { return tasks }
  tasks[..@a] + tasks[@c..@d] + tasks[@b..@c] + tasks[@a..@b] + tasks[@d..]
}

// What a move adds to the score. `capped_minutes` counts each job's minutes late up to a cap.
pub data Change { score: Score, capped_minutes: Int }

pub type Window {
  pub readonly tasks: List<Task>,
  // The changeover is the window's, and the lateness includes the tail's.
  pub readonly score: Score,
  pub readonly before: State,
  start: Int,
  pub readonly after: State?,
  cap: Int,
  changeovers: List<Int> = [],            // One before each job, and one before the tail.
  pub readonly lateness: List<Int> = [],  // Negative for a job that's early.
  tail: Tail,
  tail_start: Int = 0,
}

// The jobs after the window, which a move only makes earlier or later all together. `offsets` has
// each one's lateness if the first started at time 0, sorted, and `sums` their running totals.
type Tail { offsets: List<Int>, sums: List<Int> }

data Lateness { jobs: Int = 0, minutes: Int = 0, capped_minutes: Int = 0 }

// The tasks make no forbidden transition, among themselves or with the jobs on either side.
pub spec fn fits(costs: Costs, before: State, tasks: [Task], after: State?) -> Bool {
  costs.can_run(tasks, before)
    and (after is none
      or after is some(next) and costs.can_follow(state_after(tasks, before).resin, next.resin))
}

pub spec fn Window.is_allowed(self, costs: Costs) -> Bool { fits(costs, @before, @tasks, @after) }

// The window has the jobs that it had, in an allowed order.
pub spec fn Window.rearranges(self, costs: Costs, earlier: Window) -> Bool {
  @before == earlier.before
    and @after == earlier.after
    and is_permutation(@tasks, earlier.tasks)
    and @is_allowed(costs)
}

// The window is on `order[from..to]`, whose jobs it has in an allowed order.
pub spec fn Window.is_on(self, costs: Costs, order: [Task], from: Int, to: Int) -> Bool {
  0 <= from <= to <= order.size
    and @before == state_after(order[..from], initial_state)
    and @after == order.get(to)?.state
    and is_permutation(@tasks, order[from..to])
    and @is_allowed(costs)
}

// The window has all of an order, and what it has worked out about it is right.
pub spec fn Window.is_whole(self, costs: Costs) -> Bool {
  @has_nothing_outside()
    and @lateness == costs.lateness_of(@tasks)
    and @changeovers.size > @tasks.size
    and every at, task in @tasks {
      @changeovers[at] == costs.gap(state_after(@tasks[..at], initial_state), task.state)
    }
}

spec fn Window.has_nothing_outside(self) -> Bool {
  @before == initial_state and @start == 0 and @after is none
}

pub fn Window.new(costs: Costs, order: [Task], from: Size, to: Size, cap: Int) -> Window {
  proved require costs.is_allowed(order)
  claim result.is_on(costs, order, from, to) and result.tasks == order[from..to]
  claim if from == 0 and to == order.size { result.is_whole(costs) }

  var before = initial_state, start = 0
  for at, task in order[..from] {
    invariant before == state_after(order[..at], initial_state) and (at > 0 or start == 0)

    start += costs.allowed_changeover(before, task.state) + task.run_minutes
    before = task.state
  }

  var window = Window {
    tasks: order[from..to],
    score: Score {},
    before,
    start,
    after: order.get(to)?.state,
    cap,
    tail: Tail.new(costs, order[to..]),
  }

  window.refresh(costs)
  window
}

// Copies the window's jobs back into the order that it's on.
pub fn Window.write_back(self, costs: Costs, edit order: List<Task>, from: Size, to: Size) {
  proved require costs.is_allowed(order) and @is_on(costs, order, from, to)
  claim is_permutation(order, old order) and costs.is_allowed(order)

  order[from..to].copy_from(@tasks)
}

fn Tail.new(costs: Costs, tasks: [Task]) -> Tail {
  proved require every at in 1..tasks.size {
    costs.can_follow(tasks[at - 1].state.resin, tasks[at].state.resin)
  }

  var offsets = List<Int>(), now = 0
  for at, task in tasks {
    if at > 0 {
      now += costs.allowed_changeover(tasks[at - 1].state, task.state)
    }

    now += task.run_minutes
    offsets.push(now - task.due)
  }

  offsets.sort_by_int(offset => offset)
  var sums: List<Int> = [0]
  for at, offset in offsets { sums.push(sums[at] + offset) }
  Tail { offsets, sums }
}

fn Tail.lateness(self, start: Int, cap: Int) -> Lateness {
  (jobs, minutes) = @late_after(start)
  Lateness { jobs, minutes, capped_minutes: minutes - @late_after(start - cap).1 }
}

// Returns the late jobs and the minutes late, if the tail starts at this time.
fn Tail.late_after(self, start: Int) -> (Int, Int) {
  on_time = @offsets.partition_point(offset => start + offset <= 0)
  jobs = @offsets.size - on_time
  (jobs, jobs * start + @sums[@offsets.size] - @sums[on_time])
}

fn Window.refresh(edit self, costs: Costs) {
  proved require @is_allowed(costs)
  claim if @has_nothing_outside() { @is_whole(costs) }

  @changeovers.clear()
  @lateness.clear()
  var score = Score {}, state = @before, now = @start
  for at, task in @tasks {
    invariant state == state_after(@tasks[..at], @before) and @changeovers.size == at
    invariant if @has_nothing_outside() {
      now == costs.end_of(@tasks[..at])
        and @lateness == costs.lateness_of(@tasks[..at])
        and every done in 0..at {
          @changeovers[done]
            == costs.gap(state_after(@tasks[..done], initial_state), @tasks[done].state)
        }
    }

    changeover = costs.allowed_changeover(state, task.state)
    now += changeover + task.run_minutes
    @changeovers.push(changeover)
    @lateness.push(now - task.due)
    score = score.with_job(changeover, now - task.due)
    state = task.state
  }

  last = if @after is some(after) { costs.allowed_changeover(state, after) } else { 0 }
  @changeovers.push(last)
  @tail_start = now + last
  (late_jobs, minutes_late) = @tail.late_after(@tail_start)
  @score = score.plus(Score { late_jobs, minutes_late, changeover_minutes: last })
}

pub fn Window.restore(edit self, costs: Costs, tasks: [Task]) {
  proved require fits(costs, @before, tasks, @after)
  claim @tasks == tasks and @before == old @before and @after == old @after

  @tasks.copy_from(tasks)
  @refresh(costs)
}

pub fn Window.apply(edit self, costs: Costs, move: Move) {
  proved require @allows(costs, move)
  claim @tasks == move.applied_to(old @tasks) and @rearranges(costs, old self)
  claim if (old self).is_whole(costs) { @is_whole(costs) }

  Move { a, b, c, d } = move
  @tasks[a..d].rotate_left(c - a)
  @tasks[a + d - c..d].rotate_left(b - a)
  @refresh(costs)
}

pub spec fn Window.allows(self, costs: Costs, move: Move) -> Bool {
  move.d <= @tasks.size and fits(costs, @before, move.applied_to(@tasks), @after)
}

// How many minutes later a move makes each part. The last is also the changeover that it adds.
pub data Shifts { first: Int, middle: Int, second: Int, rest: Int }

pub spec fn shifted(lateness: [Int], shift: Int) -> [Int] {
  lateness.map(minutes => minutes + shift)
}

pub spec fn Shifts.applied_to(self, lateness: [Int], move: Move) -> [Int] {
  Move { a, b, c, d } = move
  if d > lateness.size { return lateness }
  lateness[..a]
    + shifted(lateness[c..d], @second)
    + shifted(lateness[b..c], @middle)
    + shifted(lateness[a..b], @first)
    + shifted(lateness[d..], @rest)
}

// Returns none if the move makes a forbidden transition.
pub fn Window.shifts(self, costs: Costs, move: Move) -> Shifts? {
  proved require @is_allowed(costs)
  claim if move.d <= @tasks.size { (result is not none) == @allows(costs, move) }

  claim if result is not none { move.d <= @tasks.size }
  claim if @is_whole(costs) and result is some(shifts) {
    costs.lateness_of(move.applied_to(@tasks)) == shifts.applied_to(@lateness, move)
  }

  Move { a, b, c, d } = move
  var state = if a == 0 { @before } else { @tasks[a - 1].state }
  var now = @run_start(a) - @changeovers[a]
  second = try @place(costs, c, d, edit state, edit now)
  middle = if b < c { try @place(costs, b, c, edit state, edit now) } else { 0 }
  first = try @place(costs, a, b, edit state, edit now)

  rest = if d < @tasks.size {
    try @place(costs, d, @tasks.size, edit state, edit now)
  } else if @after is some(after) {
    now + (try costs.changeover(state, after)) - @tail_start
  } else {
    now - @tail_start
  }

  shifts = Shifts { first, middle, second, rest }
  proof if @is_whole(costs) { shifts_are_exact(costs, self, move, shifts) }
  shifts
}

// Runs the jobs in `from..to` next, and returns how much later than before they are.
inline fn Window.place(
  self,
  costs: Costs,
  from: Size,
  to: Size,
  edit state: State,
  edit now: Int,
) -> Int? {
  shift = now + (try costs.changeover(state, @tasks[from].state)) - @run_start(from)
  state = @tasks[to - 1].state
  now = @run_end(to - 1) + shift
  shift
}

fn Window.run_end(self, at: Size) -> Int { @lateness[at] + @tasks[at].due }
fn Window.run_start(self, at: Size) -> Int { @run_end(at) - @tasks[at].run_minutes }

pub fn Window.change(self, move: Move, shifts: Shifts) -> Change {
  var added = Lateness {}
  added.add_shift(@lateness[move.a..move.b], shifts.first, @cap)
  added.add_shift(@lateness[move.b..move.c], shifts.middle, @cap)
  added.add_shift(@lateness[move.c..move.d], shifts.second, @cap)
  if shifts.rest != 0 {
    added.add_shift(@lateness[move.d..], shifts.rest, @cap)
    was = @tail.lateness(@tail_start, @cap)
    becomes = @tail.lateness(@tail_start + shifts.rest, @cap)
    added.jobs += becomes.jobs - was.jobs
    added.minutes += becomes.minutes - was.minutes
    added.capped_minutes += becomes.capped_minutes - was.capped_minutes
  }

  Change {
    score: Score {
      late_jobs: added.jobs,
      minutes_late: added.minutes,
      changeover_minutes: shifts.rest,
    },
    capped_minutes: added.capped_minutes,
  }
}

// Most of the search's time is spent here. The wrapping operators let the loop be vectorized, and
// nothing wraps, since `Costs.new` refuses a problem whose sums might.
simd fn Lateness.add_shift(edit self, lateness: [Int], shift: Int, cap: Int) {
  var jobs = 0, minutes = 0, capped = 0
  for value in lateness {
    was = max(value, 0)
    becomes = max(value +% shift, 0)
    jobs = jobs +% Int(becomes > 0) -% Int(was > 0)
    minutes = minutes +% becomes -% was
    capped = capped +% min(becomes, cap) -% min(was, cap)
  }

  @jobs += jobs
  @minutes += minutes
  @capped_minutes += capped
}
