import ./samples { allow, shop }

test "a purge depends on its direction, and counts its materials" {
  problem = shop([])
  expect problem.purge("black", "clear")?.total_minutes() == 75
  expect problem.purge("clear", "black")?.total_minutes() == 5
}

test "a missing transition is forbidden, even if its reverse or a detour is listed" {
  expect shop([]).purge("white", "clear") is none
}

test "staying with a resin takes no purge, unless the table lists one" {
  var problem = shop([])
  expect problem.purge("black", "black") == Purge {}
  allow(edit problem, "black", "black", 7)
  expect problem.purge("black", "black") == Purge { load_minutes: 7 }
}

test "the most specific mold change wins" {
  var problem = shop([])
  problem.mold_changes[MoldChange { from: "cup", to: "lid" }] = 1
  problem.mold_changes[MoldChange { from: none, to: "lid" }] = 2
  problem.mold_changes[MoldChange { from: "tray", to: none }] = 3
  expect problem.mold_change_minutes("cup", "lid") == 1
  expect problem.mold_change_minutes("tray", "lid") == 2
  expect problem.mold_change_minutes("tray", "cup") == 3
  expect problem.mold_change_minutes("lid", "cup") == 30
  expect problem.mold_change_minutes("lid", "lid") == 0

  problem.mold_changes = Map()
  expect problem.mold_change_minutes("cup", "lid") is none
}
