// Finds the best order of a short list, by dynamic programming over the sets of finished jobs.
part proofs/exact

import ./costs { Costs, State, Task, initial_state, state_after }
import ./score { Score, Totals }

// Time and memory more than double with each further job.
pub const max_jobs = 16

// One way to run a set of jobs. Their order is `jobs[..size]`, and they leave the machine in
// `state`.
data Prefix { score: Score, end: Int, state: State, jobs: [u8; max_jobs], size: u8 }

// Returns none if every order makes a forbidden transition.
pub fn best_order(costs: Costs) -> List<Task>? {
  require costs.tasks.size <= max_jobs
  claim if result is some(order) { costs.is_solution(order) }
  claim every other: List<Task> {
    if costs.is_solution(other) {
      result is some(order) and not costs.totals(other).beats(costs.totals(order))
    }
  }

  // A set of jobs is a number with a bit for each, and `kept` has the prefixes worth keeping for
  // it.
  empty = Prefix { score: Score {}, end: 0, state: initial_state, jobs: [0; max_jobs], size: 0 }
  var kept: List<List<Prefix>> = [[empty]]
  all = (1 << costs.tasks.size) - 1
  for done in 1..all + 1 {
    invariant kept.size == done and is_filled(costs, kept)

    prefixes = prefixes_of(costs, kept, done)
    kept.push(prefixes)
  }

  prove every other: List<Task> {
    if costs.is_solution(other) {
      any prefix in kept[all] { prefix.is_as_good_as(costs, other) }
    }
  } by {
    all_jobs(costs, other)
    if costs.is_solution(other) { nothing_better_is_lost(costs, kept, other, all) }
  }

  best = try best_of(kept[all])
  order = best.jobs[..best.size].map(job => costs.tasks[job])
  prove order == best.order(costs)
  order
}

fn has(set: Int, job: Int) -> Bool { 0 <= job < max_jobs and ((set >> job) & 1) == 1 }

// `kept` has the prefixes of every set with a lower number, which includes all of this one's
// subsets.
fn prefixes_of(costs: Costs, kept: [List<Prefix>], done: Int) -> List<Prefix> {
  proved require costs.tasks.size <= max_jobs and 0 < done < 1 << max_jobs and done == kept.size
  proved require is_filled(costs, kept)
  claim every prefix in result { prefix.is_true(costs, done) }
  claim tries_each_last_job(costs, kept, done, result)

  var prefixes = List<Prefix>()
  for job, last in costs.tasks {
    if not has(done, job) { continue }
    prefixes.append(ending_with(costs, kept[done - (1 << job)], last, proof_only(done)))
  }

  prefixes
}

// Runs `last` after each of `shorter`, and keeps those that no other dominates.
fn ending_with(costs: Costs, shorter: [Prefix], last: Task, done: ProofOnly<Int>) -> List<Prefix> {
  proved require costs.tasks.size <= max_jobs and 0 <= done < 1 << max_jobs
  proved require costs.tasks.has(last) and has(done, last.job)
  proved require every prefix in shorter { prefix.is_true(costs, without(done, last.job)) }
  claim every prefix in result { prefix.is_true(costs, done) }
  claim extends_all(costs, shorter, last, result)

  var front = List<Prefix>()
  for at, prefix in shorter {
    // Each extension so far is in the front, or one that's as good is.
    invariant extends_all(costs, shorter[..at], last, front)

    changeover = costs.changeover(prefix.state, last.state) else continue
    longer = prefix.extended(changeover, last)
    proof extension_is_true(costs, prefix, longer, last, done)
    spec before = front
    offer(edit front, longer)
    proof offer_loses_nothing(costs, shorter[..at + 1], last, before, longer, front)
  }

  front
}

fn Prefix.extended(self, changeover: Int, task: Task) -> Prefix {
  var jobs = @jobs
  jobs[@size] = u8(task.job)
  end = @end + changeover + task.run_minutes
  score = @score.with_job(changeover, end - task.due)
  Prefix { score, end, state: task.state, jobs, size: @size + 1 }
}

// A prefix with a worse score may still win if it ends sooner, since it delays the rest less.
fn Prefix.dominates(self, other: Prefix) -> Bool {
  @end <= other.end and not other.score.is_better_than(@score)
}

fn offer(edit front: List<Prefix>, prefix: Prefix) {
  claim every kept in front { kept == prefix or (old front).has(kept) }
  claim any kept in front { kept.dominates(prefix) }
  claim every earlier in old front {
    any kept in front { kept.dominates(earlier) }
  }

  var replaces_some = false
  for kept in front {
    if kept.dominates(prefix) { return }
    if prefix.dominates(kept) { replaces_some = true }
  }

  if replaces_some { front.retain(kept => not prefix.dominates(kept)) }
  front.push(prefix)
}

fn best_of(prefixes: [Prefix]) -> Prefix? {
  claim (result is none) == prefixes.is_empty()
  claim if result is some(best) {
    prefixes.has(best)
      and every other in prefixes { not other.score.totals().beats(best.score.totals()) }
  }

  var best = try prefixes.first()
  for prefix in prefixes {
    if prefix.score.is_better_than(best.score) { best = prefix }
  }

  best
}
