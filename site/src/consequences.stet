// What follows from the rules, put in other terms than theirs. If a rule and its claim were both
// changed for the worse, these would still object. Nothing here runs.
import ./formation { Climber, footing, is_taken }
import ./game { Game }
import ./lane { Spot }
import ./loads { share }
import ./safety { can_bear }

// This says that nobody floats without relying on `footing`, which the code and its claims share.
pub proof fn nobody_floats(game: Game) {
  claim every upper in game.team {
    upper.spot.tier == 0 or any lower in game.team {
      lower.spot.tier == upper.spot.tier - 1
        and (lower.spot.across() - upper.spot.across()).abs() == 1
    }
  }
}

// Whoever is stood on has both feet planted.
pub proof fn bearers_stand_firm(game: Game, upper: Size, lower: Size) {
  require upper < game.team.size and lower < game.team.size
  require game.team[upper].spot.is_over(game.team[lower].spot)
  claim footing(game.team, game.team[lower].spot) is :ground | :two_shoulders(_, _)

  // The upper one's share isn't zero and no share is negative, so the lower one has a load.
  (team, loads) = (game.team, game.loads)
  prove share(team, loads, upper, lower) > 0
  sum_without(range_list(0, team.size), upper, i => share(team, loads, i, lower))
  prove loads[lower] > 0
}

// There's no short cut to the pot. Whoever reaches it has the whole pyramid under them.
pub proof fn pot_needs_every_tier(game: Game) {
  require is_taken(game.team, game.lane.pot)
  require footing(game.team, game.lane.pot) is :two_shoulders(_, _)
  claim game.has_tiers(game.lane.pot.tier + 1)

  prove every spot: Spot {
    if spot.tier >= 0 and game.lane.is_under_pot(spot) { is_taken(game.team, spot) }
  } by {
    holds_up_pot(game, spot)
  }
}

// Going down from the pot, each foothold of the pyramid bears one that stands on two shoulders.
proof fn holds_up_pot(game: Game, spot: Spot) {
  require is_taken(game.team, game.lane.pot)
  require footing(game.team, game.lane.pot) is :two_shoulders(_, _)
  require spot.tier >= 0 and game.lane.is_under_pot(spot)
  decreases game.lane.pot.tier - spot.tier
  claim is_taken(game.team, spot) and footing(game.team, spot) is :ground | :two_shoulders(_, _)

  if spot == game.lane.pot { return }
  above = Spot { tier: spot.tier + 1, column: max(spot.column - 1, game.lane.pot.column) }
  holds_up_pot(game, above)
  upper = game.team.find_where(climber => climber.spot == above) else return
  lower = game.team.find_where(climber => climber.spot == spot) else return
  bearers_stand_firm(game, upper, lower)
}

// The search by shapes in pars.tests relies on this.
pub proof fn stamina_never_hurts(tired: Climber, fresh: Climber, load: Int) {
  require fresh.person == tired.person and fresh.stamina >= tired.stamina
  claim if can_bear(tired, load) { can_bear(fresh, load) }
}
