test "after the last pot comes the first one that was skipped, if there is one" {
  var progress = Progress { fewest_moves: Map.of(levels.all, level => (level.id, 99)) }
  expect progress.next_level(0)?.id == "wrong-way-round"
  expect progress.next_level(9) is none
  _ = progress.fewest_moves.swap_remove("the-cow")
  expect progress.next_level(9)?.id == "the-cow"
}
