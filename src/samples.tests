// Problems that the tests of several modules share.
import ./problem {
  Job, Minutes, MoldChange, Problem, Purge, PurgeMaterial, Setup, Time, Transition,
}

pub fn job(id: Str, mold: Str, resin: Str, run_minutes: Minutes = 60, due: Time = 100_000) -> Job {
  Job { id, mold, resin, run_minutes, due }
}

pub fn allow(edit problem: Problem, from: Str, to: Str, minutes: Minutes) {
  problem.purges[Transition { from, to }] = Purge { load_minutes: minutes }
}

// A machine that holds the cup mold and black resin at time 0. Any mold change takes 30 minutes.
// Going from black to clear takes two purge materials, and white can't be followed by clear.
pub fn shop(jobs: [Job]) -> Problem {
  var problem = Problem {
    jobs,
    start: 0,
    setup: Setup { mold: "cup", resin: "black" },
    mold_changes: Map.of_pairs([(MoldChange { from: none, to: none }, 30)]),
    purges: Map(),
  }

  problem.purges[Transition { from: "black", to: "clear" }] = Purge {
    materials: [
      PurgeMaterial { name: "scrub", minutes: 40 },
      PurgeMaterial { name: "natural", minutes: 20 },
    ],
    load_minutes: 15,
  }

  allow(edit problem, "clear", "black", 5)
  allow(edit problem, "clear", "white", 10)
  allow(edit problem, "black", "white", 50)
  allow(edit problem, "white", "black", 10)
  problem
}
