import ./samples { job, shop }

test "an urgent job still waits for the mold and for each purge material" {
  timeline = lay_out(shop([job("rush", "lid", "clear", 60, due: 1)]), [0])
  entry = timeline.entries[0]
  expect entry.mold_change == Span { start: 0, end: 30 }
  expect entry.purge_steps == [
    PurgeStep { material: "scrub", span: Span { start: 30, end: 70 } },
    PurgeStep { material: "natural", span: Span { start: 70, end: 90 } },
  ]
  expect entry.resin_load == Span { start: 90, end: 105 }
  expect entry.run == Span { start: 105, end: 165 }
  expect timeline.changeover_minutes == 105
  expect timeline.late_jobs == [LateJob { id: "rush", minutes_late: 164 }]
}

test "a job that ends at its due time is on time, and a minute later it's late" {
  problem = shop([job("a", "cup", "black", 60, due: 60), job("b", "cup", "black", 60, due: 119)])
  timeline = lay_out(problem, [0, 1])
  expect timeline.changeover_minutes == 0
  expect timeline.late_jobs == [LateJob { id: "b", minutes_late: 1 }]
}

test "an order with a forbidden transition is refused" {
  var problem = shop([job("w", "cup", "white"), job("c", "cup", "clear")])
  expect lay_out(problem, [0, 1]) fails :forbidden("white", "clear")
  expect lay_out(problem, [1, 0]).changeover_minutes == 85

  problem.setup.resin = "white"
  expect lay_out(problem, [1, 0]) fails :forbidden("white", "clear")
}

test "a mold change with no time is refused" {
  problem = Problem { ..shop([job("a", "lid", "black")]), mold_changes: Map() }
  expect lay_out(problem, [0]) fails :no_mold_change_time("cup", "lid")
}

test "an order has to have each job once" {
  problem = shop([job("a", "cup", "black"), job("b", "cup", "black")])
  orders: List<List<Int>> = [[], [0], [0, 0], [0, 2], [-1, 0], [0, 1, 1]]
  for order in orders { expect lay_out(problem, order) fails :not_each_job_once }
}
