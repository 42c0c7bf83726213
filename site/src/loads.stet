// How the team's weight comes down through their shoulders to the ground, in whole kilograms.
import ./formation { Climber, footing, is_supported, team_weight }
import ./loads_proof { handed_down, hand_down_one, weight_reaches_ground }

// How much of what `upper` weighs and carries comes down on `lower`. Two bearers get half each, and
// an odd kilogram goes to the left, so that nothing is lost to rounding.
pub spec fn share(team: [Climber], loads: [Int], upper: Int, lower: Int) -> Int {
  climber = team.get(upper) else return 0
  burden = climber.person.weight + (loads.get(upper) else 0)
  match footing(team, climber.spot) {
    :two_shoulders(left, _) if left == lower => burden - burden / 2
    :two_shoulders(_, right) if right == lower => burden / 2
    :one_shoulder(only) if only == lower => burden
    else => 0
  }
}

// Each load is the sum of the shares that come down on that climber.
pub spec fn are_true_loads(team: [Climber], loads: [Int]) -> Bool {
  loads.size == team.size and every lower in 0..team.size {
    loads[lower] == range_list(0, team.size).sum(upper => share(team, loads, upper, lower))
  }
}

// Returns what's on each climber's shoulders. That holds even if someone is left in the air, as
// they may be by a step that's being weighed up.
pub fn shoulder_loads(team: [Climber]) -> List<Int> {
  claim result.size == team.size
  claim are_true_loads(team, result)
  claim every load in result { load >= 0 }

  var loads = List.filled(team.size, 0)
  top = team.map(climber => climber.spot.tier).max() else 0
  for tier in reverse 1..=top {
    invariant handed_down(team, loads, tier, 0)

    for i, climber in team {
      invariant handed_down(team, loads, tier, i)

      if climber.spot.tier != tier { continue }
      spec before = loads
      burden = climber.person.weight + loads[i]
      match footing(team, climber.spot) {
        :two_shoulders(left, right) => {
          loads[left] += burden - burden / 2
          loads[right] += burden / 2
        }
        :one_shoulder(only) => loads[only] += burden
        :ground | :thin_air => {}
      }

      proof hand_down_one(team, before, loads, i)
    }
  }

  loads
}

// Someone on the ground presses on it with their own weight and their load, and nobody else does.
pub spec fn are_true_ground_loads(team: [Climber], loads: [Int], pressed: [Int]) -> Bool {
  pressed.size == team.size and every i, climber in team {
    pressed[i] == if climber.spot.tier == 0 { climber.person.weight + loads[i] } else { 0 }
  }
}

// Returns what each climber's feet put on the ground.
pub fn ground_loads(team: [Climber], loads: [Int]) -> List<Int> {
  proved require is_supported(team) and are_true_loads(team, loads)
  claim result.sum() == team_weight(team)
  claim are_true_ground_loads(team, loads, result)

  pressed = List.filled_by(team.size, i => if team[i].spot.tier == 0 {
    team[i].person.weight + loads[i]
  } else {
    0
  })

  proof weight_reaches_ground(team, loads, pressed)
  pressed
}
