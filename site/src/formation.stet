// Who stands on whom.
import ./lane { Spot }
import ./people { Person }

pub data Climber { key person: Person, spot: Spot, stamina: Int }

// What's under a foothold. The numbers are places in the team's list.
pub type Footing = ground | two_shoulders(Size, Size) | one_shoulder(Size) | thin_air

pub fn is_taken(team: [Climber], spot: Spot) -> Bool {
  claim result == any climber in team { climber.spot == spot }

  team.any(climber => climber.spot == spot)
}

fn who_is_at(team: [Climber], tier: Int, column: Int) -> Size? {
  team.find_where(climber => climber.spot.tier == tier and climber.spot.column == column)
}

pub fn footing(team: [Climber], spot: Spot) -> Footing {
  claim (result is :ground) == (spot.tier <= 0)
  claim match result {
    :ground => true
    :two_shoulders(left, right) => spot.is_over(team[left].spot)
      and spot.is_over(team[right].spot)
      and team[left].spot.across() < team[right].spot.across()
    :one_shoulder(only) => spot.is_over(team[only].spot) and every lower in team {
      lower.spot == team[only].spot or not spot.is_over(lower.spot)
    }
    :thin_air => every lower in team { not spot.is_over(lower.spot) }
  }

  if spot.tier <= 0 { return :ground }
  below = spot.tier - 1
  match (who_is_at(team, below, spot.column), who_is_at(team, below, spot.column + 1)) {
    (some(left), some(right)) => :two_shoulders(left, right)
    (some(only), none) | (none, some(only)) => :one_shoulder(only)
    (none, none) => :thin_air
  }
}

pub fn team_weight(team: [Climber]) -> Int { team.sum(climber => climber.person.weight) }

// Everyone is on the ground, or has someone under at least one foot.
pub spec fn is_supported(team: [Climber]) -> Bool {
  every climber in team {
    climber.spot.tier >= 0 and footing(team, climber.spot) != :thin_air
  }
}
