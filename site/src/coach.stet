// Looks for a way to finish from any position, for hints. It's a beam search: after each move it
// keeps only the most promising positions, so it's quick, but may miss the best way or the only
// one. Every step that it tries goes through `Game.step`, so a route that it finds can be played.
import ./game { Game, Step }
import ./lane { Direction, Spot }

const beam_width = 400
const most_moves = 120

// What the coach has to say when it's asked.
pub type Hint = thinking | suggestion(step: Step, moves_left: Int) | no_way | unavailable

// A lower `cost` is more promising.
data Line { game: Game, route: List<Step>, cost: Int }

pub fn find_route(game: Game) -> List<Step>? {
  var beam: List<Line> = [Line { game, route: [], cost: 0 }]
  var lowest_costs = Map<Text, Int>()
  for _ in 0..=most_moves {
    if beam.first_where(line => line.game.is_finished()) is some(line) { return line.route }
    beam = most_promising(beam.flat_map(continuations), edit lowest_costs)
  }

  none
}

fn continuations(line: Line) -> List<Line> {
  var lines = List<Line>(), game = copy line.game
  for climber in line.game.team {
    for direction in Direction.all {
      step = Step { person: climber.person, direction }
      if game.step(step) is not none { continue }
      lines.push(Line { game, route: line.route + [step], cost: cost_of(game) })
      game = line.game
    }
  }

  lines
}

// A position that has been seen before is only worth another look with more stamina left.
fn most_promising(take lines: List<Line>, edit lowest_costs: Map<Text, Int>) -> List<Line> {
  lines.sort_by(line => (not line.game.is_finished(), line.cost))
  var kept = List<Line>()
  for line in take lines {
    position = position_key(line.game)
    if lowest_costs.get(position) is some(lowest) and lowest <= line.cost { continue }
    lowest_costs[position] = line.cost
    kept.push(line)
    if kept.size == beam_width { break }
  }

  kept
}

fn position_key(game: Game) -> Text {
  spots = game.team.map(climber => "{climber.spot.tier},{climber.spot.column}")
  "{game.is_pot_broken} {spots.join(" ")}"
}

// A move counts as much as two points of stamina.
fn cost_of(game: Game) -> Int {
  2 * moves_left(game) - game.team.sum(climber => climber.stamina)
}

// How many moves it would take if people could walk on air and through each other.
fn moves_left(game: Game) -> Int {
  spots = game.team.map(climber => climber.spot)
  ground = game.lane.ground()
  if game.is_pot_broken { return moves_between(spots, ground) }
  pyramid = game.lane.pyramid()
  moves_between(pyramid, spots) + moves_between(pyramid, ground)
}

// Footholds lie on three sets of parallel lines, and each step crosses a line of two of them.
fn moves_between(few: [Spot], many: [Spot]) -> Int {
  crossings = least_crossings(few, many, spot => spot.tier)
    + least_crossings(few, many, spot => spot.column)
    + least_crossings(few, many, spot => spot.tier + spot.column)
  crossings.ceil_div(2)
}

// The least total distance along one axis, if each of `few` is paired with its own one of `many`.
// Such pairs never cross, so `least[skips]` is the best so far with up to that many passed over.
fn least_crossings(few: [Spot], many: [Spot], axis: fn(Spot) -> Int) -> Int {
  (from, to) = (few.map(axis).sorted(), many.map(axis).sorted())
  spare = to.size - from.size
  var least = List.filled(spare + 1, 0)
  for i, start in from {
    for skips in 0..=spare {
      least[skips] += (start - to[i + skips]).abs()
      if skips > 0 { least[skips] = min(least[skips], least[skips - 1]) }
    }
  }

  least[spare]
}
