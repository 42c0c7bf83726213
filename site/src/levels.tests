test "each level's route finishes it, on the last step and no sooner" {
  level = all[each(0..all.size)]
  var game = level.start()
  for step in level.route {
    expect not game.is_finished()
    refusal = game.step(step)
    expect refusal == none
  }

  expect game.is_finished()
}

test "each team starts in the lane, with nobody in it twice" {
  game = all[each(0..all.size)].start()
  expect game.team.all(climber => game.lane.has(climber.spot))
  expect Set.of(game.team.map(climber => climber.person)).size == game.team.size
}

expect Set.of(all.map(level => level.id)).size == all.size
expect all.map(level => level.par()) == [4, 8, 10, 16, 19, 20, 23, 46, 28, 48]

test "par earns three stars, and half as many moves again earns two" {
  expect [8, 9, 12, 13].map(moves => all[1].stars_for(moves)) == [3, 2, 2, 1]
}

// Tries every sequence of steps, shortest first.
fn fewest_moves(level: Level) -> Int {
  var games: List<Game> = [level.start()], seen = Set<Game>()
  for moves in 0..=level.par() {
    if games.any(game => game.is_finished()) { return moves }
    var next_games = List<Game>()
    for game in games {
      for climber in game.team {
        for direction in Direction.all {
          var next = copy game
          if next.step(Step { person: climber.person, direction }) is none and seen.add(next) {
            next_games.push(next)
          }
        }
      }
    }

    games = next_games
  }

  panic("the level can't be finished in par")
}

test "par can't be beaten on the levels with two tiers" {
  level = all[each(0..3)]
  expect fewest_moves(level) == level.par()
}
