import ./levels { read_route }
import ./samples { random_design }

fn after(take game: Game, route: [Step]) -> Game {
  for step in route {
    refusal = game.step(step)
    expect refusal == none
  }

  game
}

// These two lend the coach's steps and its estimate to a search in pars.tests.
pub fn next_games(game: Game) -> List<Game> {
  continuations(Line { game, route: [], cost: 0 }).map(line => line.game)
}

pub fn estimate(game: Game) -> Int { moves_left(game) }

test "the coach finishes each level from the start, in few enough moves for two stars" {
  set_time_limit(120s)
  level = levels.all[each(0..levels.all.size)]
  route = find_route(level.start()) else panic("no route")
  expect after(level.start(), route).is_finished()
  expect level.par() <= route.size <= level.two_star_moves()
}

test "the estimate never exceeds the moves that are left on a level's route" {
  level = levels.all[each(0..levels.all.size)]
  for made in 0..=level.par() {
    expect moves_left(after(level.start(), level.route[..made])) <= level.par() - made
  }
}

test "the coach recovers from a step the wrong way" {
  game = after(levels.all[0].start(), read_route("chotu ←"))
  expect find_route(game)?.size == 5
}

test "on pots that are made at random, the coach has no route or one that finishes it" {
  set_time_limit(240s)
  start = random_design(u64(each(0..24))).level([]).start()
  if find_route(start) is some(route) { expect after(start, route).is_finished() }
}
