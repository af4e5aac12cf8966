import moldseq { Job, MoldChange, Problem, Purge, PurgeMaterial, Setup, Transition }

fn main() {
  scrub = PurgeMaterial { name: "scrub", minutes: 40 }
  plan = moldseq.plan(Problem {
    jobs: [
      Job { id: "cups", mold: "cup", resin: "black", run_minutes: 180, due: 600 },
      Job { id: "lids", mold: "lid", resin: "clear", run_minutes: 120, due: 200 },
    ],
    start: 0,
    setup: Setup { mold: "cup", resin: "black" },
    mold_changes: Map.of_pairs([(MoldChange { from: none, to: none }, 30)]),
    purges: Map.of_pairs([
      (Transition { from: "black", to: "clear" }, Purge { materials: [scrub], load_minutes: 15 }),
      (Transition { from: "clear", to: "black" }, Purge { load_minutes: 5 }),
    ]),
  })

  for entry in plan.timeline.entries { Console.print("{entry.job.id} ends at {entry.run.end}") }
  for late in plan.timeline.late_jobs { Console.print("{late.id} is {late.minutes_late} late") }
}
