// What the scheduler supplies: the jobs, the machine's state, and the two changeover tables.

// The minutes in 10,000 years, which is as far as the calendar reaches.
pub const max_minutes = 10_000 * 366 * 24 * 60

pub type Minutes = Int where 0 <= it <= max_minutes

// Minutes from any origin that the caller chooses, so long as all times share it.
pub type Time = Int where -max_minutes <= it <= max_minutes

// A job is on time if its run ends at `due` or before.
pub data Job { id: Text, mold: Text, resin: Text, run_minutes: Minutes, due: Time }

// What's on the machine.
pub data Setup { mold: Text, resin: Text }

// A none stands for any other mold.
pub data MoldChange { from: Text?, to: Text? }

pub data Transition { from: Text, to: Text }
pub data PurgeMaterial { name: Text, minutes: Minutes }

// The materials go through the barrel in order, and then the new resin does, for `load_minutes`.
pub data Purge { materials: List<PurgeMaterial> = [], load_minutes: Minutes = 0 }

pub data Problem {
  jobs: List<Job>,
  start: Time,
  setup: Setup,
  mold_changes: Map<MoldChange, Minutes>,
  purges: Map<Transition, Purge>,
}

pub spec fn Problem.position_of(self, job: Job) -> Int {
  @jobs.find_where(listed => listed.id == job.id) else 0
}

// Jobs that are due together are in the order that they were listed.
pub spec fn Problem.is_by_due_date(self, order: [Job]) -> Bool {
  every at in 1..order.size {
    (order[at - 1].due, @position_of(order[at - 1])) < (order[at].due, @position_of(order[at]))
  }
}

pub fn Job.setup(self) -> Setup { Setup { mold: @mold, resin: @resin } }

pub fn Purge.total_minutes(self) -> Int {
  @materials.sum(material => material.minutes) + @load_minutes
}

pub spec fn MoldChange.covers(self, from: Str, to: Str) -> Bool {
  (@from is none or @from == from) and (@to is none or @to == to)
}

// An exact row comes first, then `*,to`, then `from,*`, then `*,*`.
pub spec fn MoldChange.rank(self) -> Int { 2 * Int(@to is not none) + Int(@from is not none) }

// This ranks the table's rows and calls no lookup, so that a slip in one can't hide behind it.
pub spec fn Problem.is_mold_change_time(self, from: Str, to: Str, minutes: Int) -> Bool {
  if from == to { return minutes == 0 }
  any row, listed in @mold_changes {
    row.covers(from, to) and listed == minutes and every other, _ in @mold_changes {
      if other.covers(from, to) { other.rank() <= row.rank() }
    }
  }
}

// Returns none if the table gives no time for the change.
pub fn Problem.mold_change_minutes(self, from: Str, to: Str) -> Minutes? {
  claim if result is some(minutes) { @is_mold_change_time(from, to, minutes) }
  claim (result is none)
    == (from != to and every row, _ in @mold_changes { not row.covers(from, to) })

  if from == to { 0 } else { @listed_mold_change(from, to) }
}

// The most specific entry wins, and one that names the new mold is more specific than one that
// names the old.
pub fn Problem.listed_mold_change(self, from: Str, to: Str) -> Minutes? {
  @mold_changes.get(MoldChange { from, to })
    else @mold_changes.get(MoldChange { from: none, to })
    else @mold_changes.get(MoldChange { from, to: none })
    else @mold_changes.get(MoldChange { from: none, to: none })
}

// Returns none if the transition is forbidden.
pub spec fn Problem.purge_minutes(self, from: Str, to: Str) -> Int? {
  if @purges.get(Transition { from, to }) is some(purge) {
    purge.materials.sum(material => material.minutes) + purge.load_minutes
  } else if from == to {
    0
  } else {
    none
  }
}

// Returns none if the transition is forbidden. Staying with a resin is always allowed, and takes
// no purge unless the table lists one.
pub fn Problem.purge(self, from: Str, to: Str) -> Purge? {
  if @purges.get(Transition { from, to }) is some(listed) { return listed }
  if from == to { Purge {} } else { none }
}
