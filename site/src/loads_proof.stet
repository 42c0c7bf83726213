// The lemmas behind the claims in loads.stet. Nothing here runs.
import ./formation { Climber, footing, is_supported }
import ./loads { are_true_loads, share }

// Loads are handed down from the top tier to the bottom, and along the list within a tier. This is
// a share as it stands when the turn has come to climber `next` in `tier`.
spec fn share_so_far(
  team: [Climber],
  loads: [Int],
  tier: Int,
  next: Int,
  upper: Int,
  lower: Int,
) -> Int {
  height = team[upper].spot.tier
  if height > tier or (height == tier and upper < next) {
    share(team, loads, upper, lower)
  } else {
    0
  }
}

pub spec fn handed_down(team: [Climber], loads: [Int], tier: Int, next: Int) -> Bool {
  loads.size == team.size and every lower in 0..team.size {
    loads[lower]
      == range_list(0, team.size).sum(upper => share_so_far(team, loads, tier, next, upper, lower))
  }
}

// A climber's turn changes only loads in the tier below, so the earlier shares still hold.
pub proof fn hand_down_one(team: [Climber], before: [Int], after: [Int], i: Int) {
  require 0 <= i < team.size and handed_down(team, before, team[i].spot.tier, i)
  require after.size == team.size
  require every lower in 0..team.size {
    after[lower] == before[lower] + share(team, before, i, lower)
  }

  claim handed_down(team, after, team[i].spot.tier, i + 1)

  (everyone, tier) = (range_list(0, team.size), team[i].spot.tier)

  prove every lower in 0..team.size {
    after[lower] == everyone.sum(upper => share_so_far(team, after, tier, i + 1, upper, lower))
  } by {
    sum_differs_at(
      everyone,
      i,
      upper => share_so_far(team, before, tier, i, upper, lower),
      upper => share_so_far(team, after, tier, i + 1, upper, lower),
    )
  }
}

// What a climber puts on other people, as opposed to the ground.
spec fn passed_on(team: [Climber], loads: [Int], i: Int) -> Int {
  climber = team.get(i) else return 0
  if climber.spot.tier == 0 { 0 } else { climber.person.weight + (loads.get(i) else 0) }
}

// Among the first `count` climbers, only a climber's bearers get any of their weight.
proof fn shares_add_up(team: [Climber], loads: [Int], upper: Int, count: Int) {
  require 0 <= upper < team.size and loads.size == team.size and count >= 0
  claim range_list(0, count).sum(lower => share(team, loads, upper, lower))
    == match footing(team, team[upper].spot) {
      :two_shoulders(left, right) => (if left < count {
        share(team, loads, upper, left)
      } else {
        0
      }) + (if right < count { share(team, loads, upper, right) } else { 0 })
      :one_shoulder(only) if only < count => share(team, loads, upper, only)
      else => 0
    }

  if count > 0 { shares_add_up(team, loads, upper, count - 1) }
}

// Whatever the first `count` climbers weigh or carry goes either to the ground or to other people.
proof fn nothing_vanishes(team: [Climber], loads: [Int], pressed: [Int], count: Int) {
  require 0 <= count <= team.size and loads.size == team.size and pressed.size == team.size
  require every i in 0..team.size {
    pressed[i] + passed_on(team, loads, i) == team[i].person.weight + loads[i]
  }

  claim pressed[..count].sum() + range_list(0, count).sum(i => passed_on(team, loads, i))
    == team[..count].sum(climber => climber.person.weight)
      + range_list(0, count).sum(i => loads.get(i) else 0)

  if count > 0 { nothing_vanishes(team, loads, pressed, count - 1) }
}

// All that's passed on is carried by someone, so those two cancel, and the team's weight is left.
pub proof fn weight_reaches_ground(team: [Climber], loads: [Int], pressed: [Int]) {
  require is_supported(team) and are_true_loads(team, loads) and pressed.size == team.size
  require every i in 0..team.size {
    pressed[i] + passed_on(team, loads, i) == team[i].person.weight + loads[i]
  }

  claim pressed.sum() == team.sum(climber => climber.person.weight)

  everyone = range_list(0, team.size)
  prove every upper in everyone {
    passed_on(team, loads, upper) == everyone.sum(lower => share(team, loads, upper, lower))
  } by {
    shares_add_up(team, loads, upper, team.size)
  }

  sum_by_rows_or_columns(
    everyone,
    everyone,
    (upper, lower) => share(team, loads, upper, lower),
    i => passed_on(team, loads, i),
    i => loads.get(i) else 0,
  )
  nothing_vanishes(team, loads, pressed, team.size)
}
