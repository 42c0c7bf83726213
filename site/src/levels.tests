// That no route is shorter than these is checked in pars.tests.
test "each level's route finishes it, on the last step and no sooner" {
  level = all[each(0..all.size)]
  var game = level.start()
  for step in level.route {
    expect not game.is_finished()
    refusal = game.step(step)
    expect refusal == none
  }

  expect game.is_finished()
}

test "each team starts in the lane, with nobody in it twice" {
  game = all[each(0..all.size)].start()
  expect game.team.all(climber => game.lane.has(climber.spot))
  expect Set.of(game.team.map(climber => climber.person)).size == game.team.size
}

expect Set.of(all.map(level => level.id)).size == all.size
expect all.map(level => level.par()) == [4, 8, 10, 16, 19, 20, 23, 46, 28, 48]

test "par earns three stars, and half as many moves again earns two" {
  expect [8, 9, 12, 13].map(moves => all[1].stars_for(moves)) == [3, 2, 2, 1]
}
