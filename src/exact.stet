// Finds the best order of a short list, by dynamic programming over the sets of finished jobs.
import ./costs { Costs, Task, initial_state }
import ./score { Score }

// Time and memory more than double with each further job.
pub const max_jobs = 16

// One way to run a set of jobs that ends with a given job. `before` is the same without that job.
data Prefix { score: Score, end: Int, before: Link? }
data Link { last: Size, rank: Size }

// Returns none if every order makes a forbidden transition.
pub fn best_order(costs: Costs) -> List<Task>? {
  require costs.tasks.size <= max_jobs

  tasks = costs.tasks
  count = tasks.size
  if count == 0 { return [] }

  // The prefixes worth keeping for a set of jobs and its last job are at `done * count + last`.
  var fronts = List.filled(count << count, List<Prefix>())
  for first, task in tasks {
    changeover = costs.changeover(initial_state, task.state) else continue
    empty = Prefix { score: Score {}, end: 0, before: none }
    fronts[(1 << first) * count + first].push(empty.extended(changeover, task, none))
  }

  all = (1 << count) - 1
  for done in 1..all {
    for last in 0..count {
      front = copy fronts[done * count + last]
      if front.is_empty() { continue }
      for next, task in tasks {
        if (done & (1 << next)) != 0 { continue }
        changeover = costs.changeover(tasks[last].state, task.state) else continue
        edit longer = fronts[(done | (1 << next)) * count + next]
        for rank, prefix in front {
          offer(edit longer, prefix.extended(changeover, task, Link { last, rank }))
        }
      }
    }
  }

  var order = List<Task>(), done = all, link = best_of(fronts[all * count..])
  if link is none { return none }
  while link is some(step) {
    order.push(tasks[step.last])
    link = fronts[done * count + step.last][step.rank].before
    done ^= 1 << step.last
  }

  order.reversed()
}

fn Prefix.extended(self, changeover: Int, task: Task, before: Link?) -> Prefix {
  end = @end + changeover + task.run_minutes
  Prefix { score: @score.with_job(changeover, end - task.due), end, before }
}

// A prefix with a worse score may still win if it ends sooner, since it delays the rest less.
fn Prefix.dominates(self, other: Prefix) -> Bool {
  @end <= other.end and not other.score.is_better_than(@score)
}

fn offer(edit front: List<Prefix>, prefix: Prefix) {
  if front.any(kept => kept.dominates(prefix)) { return }
  front.retain(kept => not prefix.dominates(kept))
  front.push(prefix)
}

fn best_of(fronts: [List<Prefix>]) -> Link? {
  var best: Link? = none
  for last, front in fronts {
    for rank, prefix in front {
      if best is some(link)
          and not prefix.score.is_better_than(fronts[link.last][link.rank].score) {
        continue
      }

      best = Link { last, rank }
    }
  }

  best
}
