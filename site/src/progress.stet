// A game is kept as the list of its steps, and everything else is worked out from those.
import ./game { Game, Step }
import ./levels { Level }

pub data Attempt { game: Game, route: List<Step> }

// Plays the steps from the start of the level, up to the first one that's refused.
pub fn replay(level: Level, steps: [Step]) -> Attempt {
  var attempt = Attempt { game: level.start(), route: [] }
  for step in steps {
    if attempt.game.step(step) is not none { break }
    attempt.route.push(step)
  }

  attempt
}
