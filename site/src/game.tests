import ./levels
import ./safety { Trouble }
import ./samples { random_design }

// The pot hangs over the pyramid whose left corner is in column 1.
fn start(lineup: [Person?], pot_tier: Int = 1) -> Game {
  Game(Lane { width: lineup.size + 1, pot: Spot { tier: pot_tier, column: 1 } }, lineup)
}

fn go(edit game: Game, person: Person, directions: [Direction]) {
  for direction in directions {
    refusal = game.step(Step { person, direction })
    expect refusal == none
  }
}

fn refusal(take game: Game, person: Person, direction: Direction) -> Refusal? {
  game.step(Step { person, direction })
}

fn harming(person: Person, trouble: Trouble) -> Refusal? { :unsafe([Harm { person, trouble }]) }

test "the puzzle is finished only when the pot is broken and everyone is down" {
  var game = start([:chotu, :ganpat, :lata])
  expect not game.is_finished()
  go(edit game, :chotu, [:up_right, :right])
  expect game.is_pot_broken and not game.is_finished()
  expect game.loads_on_ground() == [0, 96, 88]
  go(edit game, :chotu, [:right])
  expect not game.is_finished()
  go(edit game, :chotu, [:down_right])
  expect game.is_finished()
  expect refusal(game, :chotu, :up_left) == :finished
}

test "the pot is out of reach from one shoulder, until a second bearer steps in" {
  var game = start([:bhima, :tara, :meera])
  go(edit game, :tara, [:up_right])
  expect not game.is_pot_broken and game.completed_tiers() == 0
  go(edit game, :bhima, [:right])
  expect game.is_pot_broken and game.completed_tiers() == 2
}

test "a step needs an empty foothold in the lane" {
  game = start([:chotu, :ganpat])
  expect refusal(game, :chotu, :left) == :no_foothold
  expect refusal(game, :chotu, :down_right) == :no_foothold
  expect refusal(game, :chotu, :right) == :taken
  expect refusal(game, :lata, :right) == :not_in_team
  expect refusal(game, :ganpat, :up_right) == harming(:ganpat, :unsupported)
}

test "nobody can step on the cow, from beside her or from above" {
  var game = Game(Lane { width: 4, pot: Spot { tier: 1, column: 0 }, cow: 2 }, [:chotu, :ganpat])
  expect refusal(game, :ganpat, :right) == :no_foothold
  go(edit game, :chotu, [:up_right, :right])
  expect refusal(game, :chotu, :down_right) == :no_foothold
}

test "a load may equal someone's strength, but not pass it" {
  game = start([:raju, :dev, :nisha])
  expect refusal(game, :raju, :up_right) == none
  expect refusal(game, :nisha, :up_left) == harming(:dev, :overloaded(38))
}

test "a bearer can't walk out from under someone, or leave a partner with too much" {
  var game = start([:kavya, :lata, :raju])
  go(edit game, :kavya, [:up_right])
  expect refusal(game, :lata, :up_right) == :unsafe([
    Harm { person: :kavya, trouble: :unsupported },
    Harm { person: :raju, trouble: :overloaded(76) },
  ])
  go(edit game, :kavya, [:right])
  expect refusal(game, :lata, :left) == harming(:raju, :overloaded(46))
}

test "nobody can climb on someone who balances on one shoulder" {
  var game = start([:chotu, :bhima, :meera], pot_tier: 2)
  go(edit game, :meera, [:up_left])
  go(edit game, :chotu, [:up_right])
  expect refusal(game, :chotu, :up_right) == harming(:meera, :unbalanced)
}

test "each move tires whoever is near their limit, until they have to be relieved" {
  var game = start([:tara, :dev, :lata, :bhima], pot_tier: 2)
  go(edit game, :tara, [:up_right])
  go(edit game, :bhima, [:right, :left])
  expect game.team.map(climber => climber.stamina) == [2, 0, 8, 8]
  expect refusal(game, :bhima, :right) == harming(:dev, :exhausted(28))
  go(edit game, :tara, [:right, :right, :left])
  expect refusal(game, :tara, :left) == harming(:dev, :exhausted(28))
}

test "exactly three quarters of someone's strength doesn't tire them" {
  var game = start([:chotu, :nisha])
  go(edit game, :chotu, [:up_right])
  expect game.team[1].stamina == 4
}

// A plain version of the rules, which goes by where people are and shares no code with the game.
fn rests_on(upper: Climber, lower: Climber) -> Bool {
  upper.spot.tier == lower.spot.tier + 1 and 0 <= lower.spot.column - upper.spot.column <= 1
}

fn plain_load(team: [Climber], lower: Climber) -> Int {
  var load = 0
  for upper in team {
    if not rests_on(upper, lower) { continue }
    burden = upper.person.weight + plain_load(team, upper)
    odd_kilogram = if lower.spot.column == upper.spot.column { burden % 2 } else { 0 }
    is_shared = team.count(other => rests_on(upper, other)) == 2
    load += if is_shared { burden / 2 + odd_kilogram } else { burden }
  }

  load
}

fn plain_harm(team: [Climber], climber: Climber) -> Harm? {
  (person, load) = (climber.person, plain_load(team, climber))
  bearers = team.count(other => rests_on(climber, other))
  if climber.spot.tier > 0 and bearers == 0 { return Harm { person, trouble: :unsupported } }
  if bearers == 1 and team.any(other => rests_on(other, climber)) {
    return Harm { person, trouble: :unbalanced }
  }

  if load > person.strength { return Harm { person, trouble: :overloaded(load) } }
  if climber.stamina == 0 and F64(load) > 0.75 * F64(person.strength) {
    return Harm { person, trouble: :exhausted(load) }
  }

  none
}

// Tries every step from this position, and from those that it leads to.
fn compare_with_plain_rules(game: Game, depth: Int) {
  expect game.loads == game.team.map(climber => plain_load(game.team, climber))
  if depth == 0 { return }
  for mover in game.team {
    for direction in Direction.all {
      step = Step { person: mover.person, direction }
      if game.obstacle(step) is not none { continue }
      moved = game.team_after(step)
      harms = moved.filter_map(climber => plain_harm(moved, climber))
      var next = copy game
      if next.step(step) is some(refused) {
        expect harms != [] and refused == :unsafe(harms)
      } else {
        expect harms == [] and game.directions_for(mover.person).has(direction)
        compare_with_plain_rules(next, depth - 1)
      }
    }
  }
}

test "loads and refusals match the plain rules, within three steps of each level's route" {
  level = levels.all[each(0..levels.all.size)]
  var game = level.start()
  for step in level.route {
    compare_with_plain_rules(game, 3)
    go(edit game, step.person, [step.direction])
  }
}

test "loads and refusals match the plain rules on any pot that can be made" (
  seed: u64,
  picks: [u8; 30],
) {
  var game = random_design(seed).level([]).start()
  for pick in picks {
    compare_with_plain_rules(game, 1)
    _ = game.step(Step {
      person: game.team[pick / 6 % game.team.size].person,
      direction: Direction.all[pick % 6],
    })
  }
}
