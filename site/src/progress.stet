// What's saved. A game is kept as the list of its steps, and is played through the rules again when
// it's read, so no saved text can put the team in a position that the rules forbid.
import json { Json }
import ./game { Game, Step }
import ./levels { Level }

// The maps' keys are levels' ids.
pub data Progress {
  level_id: Text = "",
  routes: Map<Text, List<Step>> = Map(),
  fewest_moves: Map<Text, Int> = Map(),
}

pub Progress is Json

pub data Attempt { game: Game, route: List<Step> }

// Plays the saved steps from the start of the level, up to the first one that's refused.
pub fn Progress.attempt(self, level: Level) -> Attempt {
  spec saved = @routes.get(level.id) else []
  claim result.route.is_prefix_of(saved)
  claim result.game.lane == level.lane()
  claim if result.route.is_empty() { result.game == level.start() }
  claim if saved.get(result.route.size) is some(next) { not result.game.allows(next) }

  var attempt = Attempt { game: level.start(), route: [] }
  steps = @routes.get(level.id) else return attempt
  for step in steps {
    if attempt.game.step(step) is not none { break }
    attempt.route.push(step)
  }

  attempt
}

spec fn finishes(game: Game, step: Step) -> Bool {
  var next = game
  next.step(step) is none and next.is_finished()
}

// A step that the rules refuse is left out.
pub fn Progress.add_step(edit self, level: Level, step: Step) {
  spec before = (old self).attempt(level)
  claim if before.game.allows(step) {
    @routes.get(level.id) == before.route + [step]
  } else {
    identical(self, old self)
  }

  // No other level's game is touched, and no best is lost or made worse.
  claim every id, route in old @routes { id == level.id or @routes.get(id) == route }
  claim every id, best in old @fewest_moves { @fewest_moves.get(id) is some(now) and now <= best }

  // Only a step that finishes the game can set a best, and then to the moves that it took.
  claim if finishes(before.game, step) {
    made = before.route.size + 1
    @fewest_moves.get(level.id) == min(made, (old @fewest_moves).get(level.id) else made)
  } else {
    identical(@fewest_moves, old @fewest_moves)
  }

  claim every id, best in @fewest_moves { id == level.id or (old @fewest_moves).get(id) == best }

  var attempt = @attempt(level)
  if attempt.game.step(step) is not none { return }
  @routes[level.id] = attempt.route + [step]
  if attempt.game.is_finished() {
    moves = attempt.route.size + 1
    @fewest_moves[level.id] = min(moves, @fewest_moves.get(level.id) else moves)
  }
}

// Goes back to the position after the first `moves` steps. `seen` is the game that the player was
// looking at when they asked, and this returns false if another tab has changed it since.
pub fn Progress.rewind(edit self, level: Level, seen: [Step], moves: Size) -> Bool {
  spec played = (old self).attempt(level).route
  claim result == (played == seen)
  claim if played == seen {
    @routes.get(level.id) == played[..min(moves, played.size)]
  } else {
    identical(self, old self)
  }

  claim every id, route in old @routes { id == level.id or @routes.get(id) == route }
  claim identical(@fewest_moves, old @fewest_moves)

  var route = @attempt(level).route
  if route != seen { return false }
  route.truncate(moves)
  @routes[level.id] = route
  true
}

pub fn Progress.stars(self, level: Level) -> Int {
  claim (result == 0) == not @fewest_moves.has(level.id)

  @fewest_moves.get(level.id).map(moves => level.stars_for(moves)) else 0
}

// The level after this one, or after the last, the first that has never been finished.
pub fn Progress.next_level(self, index: Int) -> Level? {
  if index + 1 < levels.all.size { return levels.all[index + 1] }
  levels.all.first_where(level => not @fewest_moves.has(level.id))
}
