import ./levels

test "a foothold is midway between its bearers, with a foot at the height of each one's shoulder" {
  game = levels.all[0].start()
  expect game.team.map(climber => x_of(game.lane, climber.spot)) == [-84, 0, 84]
  expect x_of(game.lane, game.lane.pot) == 42
  expect feet_ys(game, game.lane.pot) == (-121, -117)
}
