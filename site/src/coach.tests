import ./levels { read_route }
import ./samples { random_design }

fn after(take game: Game, route: [Step]) -> Game {
  for step in route {
    refusal = game.step(step)
    expect refusal == none
  }

  game
}

test "the coach finishes each level from the start, in few enough moves for two stars" {
  set_time_limit(120s)
  level = levels.all[each(0..levels.all.size)]
  route = find_route(level.start()) else panic("no route")
  expect after(level.start(), route).is_finished()
  expect level.par() <= route.size <= level.two_star_moves()
}

test "the estimate never exceeds the moves that are left on a level's route" {
  level = levels.all[each(0..levels.all.size)]
  for made in 0..=level.par() {
    expect moves_left(after(level.start(), level.route[..made])) <= level.par() - made
  }
}

test "the coach recovers from a step the wrong way" {
  game = after(levels.all[0].start(), read_route("chotu ←"))
  expect find_route(game)?.size == 5
}

test "par can't be beaten on the levels with three tiers" {
  set_time_limit(120s)
  level = levels.all[each(3, 4, 5, 6, 8)]
  var games: List<Game> = [level.start()], seen = Set<Game>()
  for moves in 1..level.par() {
    lines = games.flat_map(game => continuations(Line { game, route: [], cost: 0 }))
    games.clear()
    for line in lines {
      expect not line.game.is_finished()
      if moves + moves_left(line.game) < level.par() and seen.add(line.game) {
        games.push(line.game)
      }
    }
  }
}

test "on pots that are made at random, the coach has no route or one that finishes it" {
  set_time_limit(240s)
  start = random_design(u64(each(0..24))).level([]).start()
  if find_route(start) is some(route) { expect after(start, route).is_finished() }
}
