// Checks that no par can be beaten. A search that leaves out too much would pass all the same, so
// there are three, which share only the rules, and leave out different things.
//
// - The plain search leaves out nothing, but is only quick enough for two tiers.
// - The second goes by the coach's estimate of the moves that are left, and manages three tiers.
// - The search by shapes manages every level, but is the hardest to trust by itself.
import ./coach
import ./game { Game, Step }
import ./lane { Direction, Lane, Spot }
import ./levels { Level }

// Tries every sequence of steps, shortest first.
fn fewest_moves(level: Level) -> Int {
  var games: List<Game> = [level.start()], seen = Set<Game>()
  for moves in 0..=level.par() {
    if games.any(game => game.is_finished()) { return moves }
    var next_games = List<Game>()
    for game in games {
      for climber in game.team {
        for direction in Direction.all {
          var next = copy game
          if next.step(Step { person: climber.person, direction }) is none and seen.add(next) {
            next_games.push(next)
          }
        }
      }
    }

    games = next_games
  }

  panic("the level can't be finished in par")
}

test "par can't be beaten on the levels with two tiers" {
  level = levels.all[each(0..3)]
  expect fewest_moves(level) == level.par()
}

// This drops a position if even people who could walk on air wouldn't beat par from it.
test "par can't be beaten on the levels with three tiers" {
  set_time_limit(120s)
  level = levels.all[each(3, 4, 5, 6, 8)]
  var games: List<Game> = [level.start()], seen = Set<Game>()
  for moves in 1..level.par() {
    next_games = games.flat_map(coach.next_games)
    games.clear()
    for game in next_games {
      expect not game.is_finished()
      if moves + coach.estimate(game) < level.par() and seen.add(game) { games.push(game) }
    }
  }
}

// Four tiers have far too many positions to try. But they have few shapes, where a shape says which
// footholds are taken, and not by whom. So the last search first counts the moves that each shape
// needs if nobody weighs anything, and drops a position as soon as those are more than it has left.
//
// `taken` has a bit for each foothold, with room to spare at the end of each tier.
data Shape { taken: u64, is_pot_broken: Bool }

const tier_bits = 12
const ground_bits: u64 = (1 << tier_bits) - 1

fn bit(spot: Spot) -> u64 { u64(1) << (spot.tier * tier_bits + spot.column) }

fn bits(spots: [Spot]) -> u64 { spots.sum(bit) }

// The footholds that have someone under the left foot, and those that do under the right.
fn held_up(taken: u64) -> (u64, u64) { (taken << tier_bits, taken << (tier_bits - 1)) }

// Everyone who's aloft has a bearer, and has two if they carry anyone.
fn can_stand(taken: u64) -> Bool {
  (left, right) = held_up(taken)
  aloft = taken & ~ground_bits
  carrying = aloft & ((taken >> tier_bits) | (taken >> (tier_bits - 1)))
  (aloft & ~(left | right)) == 0 and (carrying & ~(left & right)) == 0
}

fn breaks_pot(taken: u64, lane: Lane) -> Bool {
  (left, right) = held_up(taken)
  (taken & left & right & bit(lane.pot)) != 0
}

fn shape_of(game: Game) -> Shape {
  Shape { taken: bits(game.team.map(climber => climber.spot)), is_pot_broken: game.is_pot_broken }
}

fn Shape.after(self, from: Spot, to: Spot, lane: Lane) -> Shape {
  taken = @taken ^ bit(from) ^ bit(to)
  Shape { taken, is_pot_broken: @is_pot_broken or breaks_pot(taken, lane) }
}

// Each pair of neighboring footholds, once.
fn neighbor_pairs(lane: Lane) -> List<u64> {
  var pairs = List<u64>()
  for tier in 0..lane.tier_count() {
    for column in 0..lane.width {
      from = Spot { tier, column }
      for direction in Direction.all {
        to = from.toward(direction)
        if lane.has(from) and lane.has(to) and bit(from) < bit(to) { pairs.push(bits([from, to])) }
      }
    }
  }

  pairs
}

// The fewest moves in which a weightless team could finish from each shape, found by working back
// from the finish. A shape is left out if they couldn't.
fn weightless_moves(lane: Lane, team_size: Int) -> Map<Shape, Int> {
  require lane.width < tier_bits

  (pairs, ground) = (neighbor_pairs(lane), bits(lane.ground()))
  var fewest = Map<Shape, Int>(), queue = Deque<(Shape, Int)>()
  for taken in u64(0)..=ground {
    if (taken & ~ground) == 0 and taken.count_ones() == team_size {
      queue.push_back((Shape { taken, is_pot_broken: true }, 0))
    }
  }

  while queue.pop_front() is some((shape, moves)) {
    if fewest.has(shape) { continue }
    fewest[shape] = moves
    may_have_just_broken = shape.is_pot_broken and breaks_pot(shape.taken, lane)
    for pair in pairs {
      taken = shape.taken ^ pair
      if taken.count_ones() != team_size or not can_stand(taken) { continue }
      queue.push_back((Shape { ..shape, taken }, moves + 1))
      if may_have_just_broken {
        queue.push_back((Shape { taken, is_pot_broken: false }, moves + 1))
      }
    }
  }

  fewest
}

// Who stands where, and what they had left to spend on getting there.
data Position { spots: List<Spot>, is_pot_broken: Bool }
data Budget { moves: Int, stamina: List<Int> }

fn Budget.covers(self, other: Budget) -> Bool {
  for i, points in @stamina {
    if points < other.stamina[i] { return false }
  }

  @moves >= other.moves
}

type Search { fewest: Map<Shape, Int>, tried: Map<Position, List<Budget>> = Map() }

// Every step goes through `Game.step`. More stamina never gets a step refused, so a position isn't
// tried again with less of everything.
fn Search.can_finish(edit self, game: Game, moves: Int) -> Bool {
  if game.is_finished() { return true }
  spots = game.team.map(climber => climber.spot)
  budget = Budget { moves, stamina: game.team.map(climber => climber.stamina) }
  edit budgets = @tried.get_or_insert(Position { spots, is_pot_broken: game.is_pot_broken }, [])
  if budgets.any(earlier => earlier.covers(budget)) { return false }
  budgets.push(budget)

  shape = shape_of(game)
  for climber in game.team {
    for direction in Direction.all {
      target = climber.spot.toward(direction)
      if not game.lane.has(target) { continue }
      needed = @fewest.get(shape.after(climber.spot, target, game.lane)) else continue
      if needed >= moves { continue }
      var next = copy game
      if next.step(Step { person: climber.person, direction }) is not none { continue }
      if @can_finish(next, moves - 1) { return true }
    }
  }

  false
}

test "each level can be finished in par, and in no fewer moves" {
  set_time_limit(120s)
  level = levels.all[each(0..levels.all.size)]
  game = level.start()
  var search = Search { fewest: weightless_moves(game.lane, game.team.size) }
  is_beaten = search.can_finish(game, level.par() - 1)
  is_matched = search.can_finish(game, level.par())
  expect is_matched and not is_beaten
}

// If the rules came to allow a step that the shapes don't, the search could miss a short cut.
fn compare_with_shapes(game: Game, fewest: Map<Shape, Int>, depth: Int) {
  shape = shape_of(game)
  needed = fewest.get(shape) else panic("the search doesn't know this shape")
  expect (needed == 0) == game.is_finished()
  if depth == 0 { return }
  for i, climber in game.team {
    for direction in Direction.all {
      var next = copy game
      if next.step(Step { person: climber.person, direction }) is not none { continue }
      expect shape_of(next) == shape.after(climber.spot, next.team[i].spot, game.lane)
      expect fewest.get(shape_of(next)) is some(left) and needed <= left + 1
      compare_with_shapes(next, fewest, depth - 1)
    }
  }
}

test "the shapes allow all that the rules do, within two steps of each level's route" {
  set_time_limit(120s)
  level = levels.all[each(0..levels.all.size)]
  var game = level.start()
  fewest = weightless_moves(game.lane, game.team.size)
  for step in level.route {
    compare_with_shapes(game, fewest, 2)
    _ = game.step(step)
  }
}
