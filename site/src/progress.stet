// What's saved. A game is kept as the list of its steps, and is played through the rules again when
// it's read, so no saved text can put the team in a position that the rules forbid.
import json { Json }
import ./game { Game, Step }
import ./levels { Level }

// The maps' keys are levels' ids.
pub data Progress {
  level_id: Text = "",
  routes: Map<Text, List<Step>> = Map(),
  fewest_moves: Map<Text, Int> = Map(),
}

pub Progress is Json

pub data Attempt { game: Game, route: List<Step> }

// The steps that lead back to the position after the first `moves`. `seen` is the game that the
// player was looking at when they asked, and this is none if another tab has changed it since.
pub fn Attempt.rewound(self, seen: [Step], moves: Size) -> List<Step>? {
  if @route == seen { seen[..min(moves, seen.size)] } else { none }
}

pub fn after_step(game: Game, step: Step) -> Game? {
  var next = copy game
  if next.step(step) is none { next } else { none }
}

// The game after these steps, or none if the rules refuse one of them.
pub spec fn played(start: Game, steps: [Step]) -> Game? {
  last = steps.last() else return start
  after_step(try played(start, steps[..steps.size - 1]), last)
}

proof fn stays_refused(start: Game, steps: [Step], count: Size) {
  require count <= steps.size and played(start, steps[..count]) is none
  decreases steps.size - count
  claim played(start, steps) is none

  if count < steps.size { stays_refused(start, steps, count + 1) }
}

// Plays the steps from the start of the level, up to the first one that's refused.
pub fn replay(level: Level, steps: [Step]) -> Attempt {
  claim result.route.is_prefix_of(steps)
  claim played(level.start(), result.route) == result.game
  claim result.route == steps or played(level.start(), steps) is none
  claim result.game.lane == level.lane()
  claim if result.route.is_empty() { result.game == level.start() }
  claim if steps.get(result.route.size) is some(next) { not result.game.allows(next) }

  var attempt = Attempt { game: level.start(), route: [] }
  for i, step in steps {
    invariant attempt.route == steps[..i] and played(level.start(), steps[..i]) == attempt.game

    if attempt.game.step(step) is not none {
      proof stays_refused(level.start(), steps, i + 1)
      break
    }

    attempt.route.push(step)
  }

  attempt
}

pub fn Progress.attempt(self, level: Level) -> Attempt {
  spec saved = @routes.get(level.id) else []
  claim result.route.is_prefix_of(saved)
  claim result.game.lane == level.lane()
  claim if result.route.is_empty() { result.game == level.start() }
  claim if saved.get(result.route.size) is some(next) { not result.game.allows(next) }

  replay(level, @routes.get(level.id) else [])
}

pub spec fn finishes(game: Game, step: Step) -> Bool {
  var next = game
  next.step(step) is none and next.is_finished()
}

// A step that the rules refuse is left out.
pub fn Progress.add_step(edit self, level: Level, step: Step) {
  spec before = (old self).attempt(level)
  claim if before.game.allows(step) {
    @routes.get(level.id) == before.route + [step]
  } else {
    identical(self, old self)
  }

  // No other level's game is touched, and no best is lost or made worse.
  claim every id, route in old @routes { id == level.id or @routes.get(id) == route }
  claim every id, best in old @fewest_moves { @fewest_moves.get(id) is some(now) and now <= best }

  // Only a step that finishes the game can set a best, and then to the moves that it took.
  claim if finishes(before.game, step) {
    made = before.route.size + 1
    @fewest_moves.get(level.id) == min(made, (old @fewest_moves).get(level.id) else made)
  } else {
    identical(@fewest_moves, old @fewest_moves)
  }

  claim every id, best in @fewest_moves { id == level.id or (old @fewest_moves).get(id) == best }

  var attempt = @attempt(level)
  if attempt.game.step(step) is not none { return }
  @routes[level.id] = attempt.route + [step]
  if attempt.game.is_finished() {
    moves = attempt.route.size + 1
    @fewest_moves[level.id] = min(moves, @fewest_moves.get(level.id) else moves)
  }
}

// Returns false, and changes nothing, if the game isn't the one that was `seen`.
pub fn Progress.rewind(edit self, level: Level, seen: [Step], moves: Size) -> Bool {
  spec played = (old self).attempt(level).route
  claim result == (played == seen)
  claim if played == seen {
    @routes.get(level.id) == played[..min(moves, played.size)]
  } else {
    identical(self, old self)
  }

  claim every id, route in old @routes { id == level.id or @routes.get(id) == route }
  claim identical(@fewest_moves, old @fewest_moves)

  kept = @attempt(level).rewound(seen, moves) else return false
  @routes[level.id] = kept
  true
}

pub fn Progress.stars(self, level: Level) -> Int {
  claim (result == 0) == not @fewest_moves.has(level.id)

  @fewest_moves.get(level.id).map(moves => level.stars_for(moves)) else 0
}

// The level after this one, or after the last, the first that has never been finished.
pub fn Progress.next_level(self, index: Int) -> Level? {
  if index + 1 < levels.all.size { return levels.all[index + 1] }
  levels.all.first_where(level => not @fewest_moves.has(level.id))
}
