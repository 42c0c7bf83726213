import ./safety { Trouble }

// The pot hangs over the pyramid whose left corner is in column 1.
fn start(lineup: [Person?], pot_tier: Int = 1) -> Game {
  Game(Lane { width: lineup.size + 1, pot: Spot { tier: pot_tier, column: 1 } }, lineup)
}

fn go(edit game: Game, person: Person, directions: [Direction]) {
  for direction in directions {
    refusal = game.step(Step { person, direction })
    expect refusal == none
  }
}

fn refusal(take game: Game, person: Person, direction: Direction) -> Refusal? {
  game.step(Step { person, direction })
}

fn harming(person: Person, trouble: Trouble) -> Refusal? { :unsafe([Harm { person, trouble }]) }

test "the puzzle is finished only when the pot is broken and everyone is down" {
  var game = start([:chotu, :ganpat, :lata])
  expect not game.is_finished()
  go(edit game, :chotu, [:up_right, :right])
  expect game.is_pot_broken and not game.is_finished()
  expect game.loads_on_ground() == [0, 96, 88]
  go(edit game, :chotu, [:right])
  expect not game.is_finished()
  go(edit game, :chotu, [:down_right])
  expect game.is_finished()
  expect refusal(game, :chotu, :up_left) == :finished
}

test "the pot is out of reach from one shoulder, until a second bearer steps in" {
  var game = start([:bhima, :tara, :meera])
  go(edit game, :tara, [:up_right])
  expect not game.is_pot_broken and game.completed_tiers() == 0
  go(edit game, :bhima, [:right])
  expect game.is_pot_broken and game.completed_tiers() == 2
}

test "a step needs an empty foothold in the lane" {
  game = start([:chotu, :ganpat])
  expect refusal(game, :chotu, :left) == :no_foothold
  expect refusal(game, :chotu, :down_right) == :no_foothold
  expect refusal(game, :chotu, :right) == :taken
  expect refusal(game, :lata, :right) == :not_in_team
  expect refusal(game, :ganpat, :up_right) == harming(:ganpat, :unsupported)
}

test "a load may equal someone's strength, but not pass it" {
  game = start([:raju, :dev, :nisha])
  expect refusal(game, :raju, :up_right) == none
  expect refusal(game, :nisha, :up_left) == harming(:dev, :overloaded(38))
}

test "a bearer can't walk out from under someone, or leave a partner with too much" {
  var game = start([:kavya, :lata, :raju])
  go(edit game, :kavya, [:up_right])
  expect refusal(game, :lata, :up_right) == :unsafe([
    Harm { person: :kavya, trouble: :unsupported },
    Harm { person: :raju, trouble: :overloaded(76) },
  ])
  go(edit game, :kavya, [:right])
  expect refusal(game, :lata, :left) == harming(:raju, :overloaded(46))
}

test "nobody can climb on someone who balances on one shoulder" {
  var game = start([:chotu, :bhima, :meera], pot_tier: 2)
  go(edit game, :meera, [:up_left])
  go(edit game, :chotu, [:up_right])
  expect refusal(game, :chotu, :up_right) == harming(:meera, :unbalanced)
}

test "each move tires whoever is near their limit, until they have to be relieved" {
  var game = start([:tara, :dev, :lata, :bhima], pot_tier: 2)
  go(edit game, :tara, [:up_right])
  go(edit game, :bhima, [:right, :left])
  expect game.team.map(climber => climber.stamina) == [2, 0, 8, 8]
  expect refusal(game, :bhima, :right) == harming(:dev, :exhausted(28))
  go(edit game, :tara, [:right, :right, :left])
  expect refusal(game, :tara, :left) == harming(:dev, :exhausted(28))
}

test "exactly three quarters of someone's strength doesn't tire them" {
  var game = start([:chotu, :nisha])
  go(edit game, :chotu, [:up_right])
  expect game.team[1].stamina == 4
}
