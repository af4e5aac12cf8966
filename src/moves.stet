// Chooses the random moves that annealing tries.
import random
import ./costs { Task }
import ./window { Move }

// Picks a block of jobs, and either moves it or swaps it with another. Returns none if the
// draw falls outside the list or changes nothing.
pub fn propose(tasks: [Task], edit rng: random.Rng) -> Move? {
  at = rng.below(tasks.size)
  (from, to) = block_around(tasks, at, edit rng)

  // Near and far places are both tried often, and half the time one that shares the mold or resin.
  reach = min(4 << rng.below(7), tasks.size)
  step = if rng.below(2) == 0 { 1 } else { -1 }
  var other = (if step > 0 { to } else { from - 1 }) + step * rng.below(reach)
  state = tasks[at].state
  match rng.below(4) {
    0 => while 0 <= other < tasks.size and tasks[other].state.mold != state.mold { other += step }
    1 => while 0 <= other < tasks.size and tasks[other].state.resin != state.resin { other += step }
    else => {}
  }

  if not 0 <= other < tasks.size { return none }
  (other_from, other_to) = block_around(tasks, other, edit rng)
  if rng.below(4) == 0 {
    if to <= other_from { return Move { a: from, b: to, c: other_from, d: other_to } }
    if other_to <= from { return Move { a: other_from, b: other_to, c: from, d: to } }
    return none
  }

  place = if rng.below(2) == 0 { other_from } else { other_to }
  if place > to { return Move { a: from, b: to, c: to, d: place } }
  if place < from { return Move { a: place, b: from, c: from, d: to } }
  none
}

// Returns one job, or its neighbors with the same setup, mold or resin, or a few of any kind.
fn block_around(tasks: [Task], at: Size, edit rng: random.Rng) -> (Size, Size) {
  state = tasks[at].state
  match rng.below(8) {
    0 | 1 => run_around(tasks, at, task => task.state == state)
    2 => run_around(tasks, at, task => task.state.mold == state.mold)
    3 => run_around(tasks, at, task => task.state.resin == state.resin)
    4 => (at, min(at + 2 + rng.below(2 << rng.below(5)), tasks.size))
    else => (at, at + 1)
  }
}

fn run_around(tasks: [Task], at: Size, belongs: fn(Task) -> Bool) -> (Size, Size) {
  var from = at, to = at + 1
  while from > 0 and belongs(tasks[from - 1]) { from -= 1 }
  while to < tasks.size and belongs(tasks[to]) { to += 1 }
  (from, to)
}
