// Improves an allowed order by simulated annealing, a window at a time.
//
// Annealing weighs lateness against changeover so that it can cross worse orders on the way to
// better ones. The weights only steer it: `sweep` keeps a result only if its score is better.
import random
import ./costs { Costs, Task }
import ./moves { propose }
import ./score { Score }
import ./window { Change, Window, fits }

// Setting up a window reads the whole order, so a very long order gets wider windows, not more.
const max_windows = 1000

// What a phase charges, in minutes of changeover, and the temperatures that it cools between, in
// typical changeovers. `late_job` is in typical jobs. The numbers were tuned on random problems.
//
// - catch_up tries to get every job on time.
// - save_jobs looks for fewer late jobs. Its charge for a job is capped, so that one that's far
//   behind doesn't push in front of those that can still be on time.
// - polish holds the number of late jobs, and cuts the minutes late and the changeover.
table Phase | late_job: F64 | minute_late: F64 | capped_minute: F64 | hottest: F64 | coldest: F64 {
  catch_up  | 0.0           | 10.0             | 0.0                | 50.0         | 2.0
  save_jobs | 2.0           | 0.0              | 1.0                | 2.0          | 0.4
  polish    | 1.0e30        | 10.0             | 0.0                | 0.2          | 0.02
}

// The cap, in typical jobs, is drawn for each window. A high one pulls a late job toward its due
// date from further away, and a low one is quicker to give up on one job to save two.
const caps_in_jobs = [1, 3, 6]

// The problem's typical minutes, which are at least 1, let the weights suit any size of job.
pub type Annealer { rng: random.Rng, typical_changeover: Int, typical_job: Int }

// The seed is fixed, so that the same problem always gets the same plan.
pub fn Annealer.new(costs: Costs) -> Annealer {
  require not costs.tasks.is_empty()

  tasks = costs.tasks
  var rng = random.new(1), changeovers = List<Int>()
  for _ in 0..200 {
    from = tasks[rng.below(tasks.size)].state
    to = tasks[rng.below(tasks.size)].state
    if costs.changeover(from, to) is some(minutes) { changeovers.push(minutes) }
  }

  typical_changeover = 1 + changeovers.sum() / (changeovers.size + 1)
  typical_job = typical_changeover + tasks.sum(task => task.run_minutes) / tasks.size
  Annealer { rng, typical_changeover, typical_job }
}

// Passes over the order once, trying about `moves` moves in all. The order is never made worse.
pub fn Annealer.sweep(edit self, costs: Costs, edit order: List<Task>, moves: Int, width: Size) {
  proved require costs.is_allowed(order)
  claim is_permutation(order, old order) and costs.is_allowed(order)

  spans = window_spans(order.size, width)
  share = moves / spans.size
  for (from, to) in spans {
    cap = caps_in_jobs[@rng.below(caps_in_jobs.size)] * @typical_job
    var window = Window.new(costs, order, from, to, cap)
    original = window.score
    @cool(costs, edit window, :save_jobs, share * 2 / 3)
    if window.score.late_jobs > original.late_jobs { window.restore(costs, order[from..to]) }
    @cool(costs, edit window, :polish, share / 3)
    if window.score.is_better_than(original) { window.write_back(costs, edit order, from, to) }
  }
}

// Cuts the total minutes late, even if that makes more jobs a little late for now.
pub fn Annealer.catch_up(edit self, costs: Costs, edit order: List<Task>, moves: Int, width: Size) {
  proved require costs.is_allowed(order)
  claim is_permutation(order, old order) and costs.is_allowed(order)

  spans = window_spans(order.size, width)
  var unspent = moves
  for index, (from, to) in spans {
    var window = Window.new(costs, order, from, to, cap: 0)
    if window.lateness.all(minutes => minutes <= 0) { continue }

    // Time that's gained early helps all that follows, so the first late windows get the most.
    share = unspent / min(spans.size - index, 4)
    unspent -= share
    @cool(costs, edit window, :catch_up, share)
    window.write_back(costs, edit order, from, to)
  }
}

// Each window overlaps the last by half, so that jobs can cross between them.
fn window_spans(size: Size, width: Size) -> List<(Size, Size)> {
  require width >= 2

  stride = max(width / 2, size / max_windows)
  count = 1 + max(size - 2 * stride, 0).ceil_div(stride)
  List.filled_by(count, index => (index * stride, min((index + 2) * stride, size)))
}

// Leaves the window in the best order that it reached.
fn Annealer.cool(edit self, costs: Costs, edit window: Window, phase: Phase, moves: Int) {
  proved require window.is_allowed(costs)
  claim window.rearranges(costs, old window)

  // Where jobs are late, a changeover delays them all, and it takes more heat to move anything.
  hottest = phase.hottest + if phase is :polish { 3.0 * F64(window.score.late_jobs) } else { 0.0 }
  cooling = (phase.coldest / hottest).pow(1.0 / F64(max(moves, 1)))
  first_score = window.score
  var best = copy window.tasks, best_score = first_score
  var temperature = hottest * F64(@typical_changeover)
  for step in 0..moves {
    invariant window.rearranges(costs, old window)
    invariant is_permutation(best, old window.tasks)
      and fits(costs, window.before, best, window.after)

    // The first order has been polished, so others that would polish up better seldom beat it yet.
    if phase is :save_jobs and step == moves / 2 and best_score == first_score {
      best.copy_from(window.tasks)
      best_score = window.score
    }

    temperature *= cooling
    move = propose(window.tasks, edit @rng) else continue
    shifts = window.shifts(costs, move) else continue
    allowance = -temperature * (1.0 - @rng.float()).ln()

    // With nothing late, a move can't cost less than its changeover.
    if window.score.late_jobs == 0 and F64(shifts.rest) > allowance { continue }
    if @price(phase, window.change(move, shifts)) > allowance { continue }

    window.apply(costs, move)
    if phase.prefers(window.score, best_score) {
      best.copy_from(window.tasks)
      best_score = window.score
    }
  }

  window.restore(costs, best)
}

fn Annealer.price(self, phase: Phase, change: Change) -> F64 {
  F64(change.score.changeover_minutes)
    + phase.late_job * F64(@typical_job) * F64(change.score.late_jobs)
    + phase.minute_late * F64(change.score.minutes_late)
    + phase.capped_minute * F64(change.capped_minutes)
}

fn Phase.prefers(self, score: Score, other: Score) -> Bool {
  match self {
    :catch_up => Score { ..score, late_jobs: 0 }.is_better_than(Score { ..other, late_jobs: 0 })
    :save_jobs | :polish => score.is_better_than(other)
  }
}
