// What makes one order better than another.

pub data Score { late_jobs: Int = 0, minutes_late: Int = 0, changeover_minutes: Int = 0 }

// A score for claims, whose numbers have no limit.
pub spec data Totals { late_jobs: Int = 0, minutes_late: Int = 0, changeover_minutes: Int = 0 }

pub spec fn Score.totals(self) -> Totals {
  Totals {
    late_jobs: @late_jobs,
    minutes_late: @minutes_late,
    changeover_minutes: @changeover_minutes,
  }
}

pub spec fn Totals.is_less_late_than(self, other: Totals) -> Bool {
  @late_jobs < other.late_jobs
    or (@late_jobs == other.late_jobs and @minutes_late < other.minutes_late)
}

// Changeover only decides between orders that are equally late.
pub spec fn Totals.beats(self, other: Totals) -> Bool {
  @is_less_late_than(other)
    or (not other.is_less_late_than(self) and @changeover_minutes < other.changeover_minutes)
}

pub spec fn Totals.with_job(self, changeover_minutes: Int, lateness: Int) -> Totals {
  Totals {
    late_jobs: @late_jobs + if lateness > 0 { 1 } else { 0 },
    minutes_late: @minutes_late + if lateness > 0 { lateness } else { 0 },
    changeover_minutes: @changeover_minutes + changeover_minutes,
  }
}

pub fn Score.is_better_than(self, other: Score) -> Bool {
  claim result == @totals().beats(other.totals())

  // No saving of changeover time makes up for a missed due date.
  claim if result { @late_jobs <= other.late_jobs }
  claim if result and @late_jobs == other.late_jobs { @minutes_late <= other.minutes_late }

  // A due date that can be met is worth any changeover.
  claim if @late_jobs < other.late_jobs { result }

  (@late_jobs, @minutes_late, @changeover_minutes)
    < (other.late_jobs, other.minutes_late, other.changeover_minutes)
}

// Adds a job that ends `lateness` minutes after it's due, which is negative if it's early.
pub fn Score.with_job(self, changeover_minutes: Int, lateness: Int) -> Score {
  Score {
    late_jobs: @late_jobs + Int(lateness > 0),
    minutes_late: @minutes_late + max(lateness, 0),
    changeover_minutes: @changeover_minutes + changeover_minutes,
  }
}

pub fn Score.plus(self, other: Score) -> Score {
  Score {
    late_jobs: @late_jobs + other.late_jobs,
    minutes_late: @minutes_late + other.minutes_late,
    changeover_minutes: @changeover_minutes + other.changeover_minutes,
  }
}

test "with equal lateness, less changeover is better" {
  expect Score { changeover_minutes: 1 }.is_better_than(Score { changeover_minutes: 2 })
  expect not Score {}.is_better_than(Score {})
}
