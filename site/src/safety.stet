// Who would be hurt by a formation, and how.
import ./formation { Climber, footing }
import ./people { Person }

// The first two unseat someone, and the others overload them with that many kilograms.
pub type Trouble = unsupported | unbalanced | overloaded(Int) | exhausted(Int)

pub data Harm { key person: Person, trouble: Trouble }

// Someone who balances on one shoulder can't carry anyone.
pub spec fn is_seated(team: [Climber], climber: Climber, load: Int) -> Bool {
  match footing(team, climber.spot) {
    :ground | :two_shoulders(_, _) => true
    :one_shoulder(_) => load == 0
    :thin_air => false
  }
}

// Someone with no stamina left can carry only three quarters of their strength.
pub spec fn can_bear(climber: Climber, load: Int) -> Bool {
  strength = climber.person.strength
  load <= strength and (climber.stamina > 0 or 4 * load <= 3 * strength)
}

pub spec fn is_safe(team: [Climber], loads: [Int], i: Int) -> Bool {
  is_seated(team, team[i], loads[i]) and can_bear(team[i], loads[i])
}

// The trouble is the climber's worst, and any kilograms in it are their load. A fall is worse than
// too much weight, and that's worse than being too tired.
spec fn is_true_trouble(trouble: Trouble, team: [Climber], climber: Climber, load: Int) -> Bool {
  (under, strength) = (footing(team, climber.spot), climber.person.strength)
  match trouble {
    :unsupported => under is :thin_air
    :unbalanced => under is :one_shoulder(_) and load != 0
    :overloaded(quoted) => quoted == load and is_seated(team, climber, load) and load > strength
    :exhausted(quoted) => quoted == load
      and is_seated(team, climber, load)
      and climber.stamina <= 0
      and 3 * strength < 4 * load <= 4 * strength
  }
}

fn trouble_for(team: [Climber], climber: Climber, load: Int) -> Trouble? {
  claim (result is none) == (is_seated(team, climber, load) and can_bear(climber, load))
  claim if result is some(trouble) { is_true_trouble(trouble, team, climber, load) }

  under = footing(team, climber.spot)
  if under is :thin_air { return :unsupported }
  if under is :one_shoulder(_) and load != 0 { return :unbalanced }
  if load > climber.person.strength { return :overloaded(load) }
  if climber.person.is_strained_by(load) and climber.stamina <= 0 { return :exhausted(load) }
  none
}

// Everyone who isn't safe is named, and nobody else is.
pub spec fn names_the_unsafe(harms: [Harm], team: [Climber], loads: [Int]) -> Bool {
  (every i in 0..team.size {
    is_safe(team, loads, i) or any harm in harms { harm.person == team[i].person }
  })
    and (every harm in harms {
      any i in 0..team.size {
        harm.person == team[i].person and not is_safe(team, loads, i)
      }
    })
}

pub spec fn gives_true_troubles(harms: [Harm], team: [Climber], loads: [Int]) -> Bool {
  every harm in harms {
    any i in 0..team.size {
      harm.person == team[i].person and is_true_trouble(harm.trouble, team, team[i], loads[i])
    }
  }
}

pub fn find_harms(team: [Climber], loads: [Int]) -> List<Harm> {
  require loads.size == team.size
  claim names_the_unsafe(result, team, loads)
  claim gives_true_troubles(result, team, loads)
  claim result.is_empty() == every i in 0..team.size { is_safe(team, loads, i) }

  var harms = List<Harm>()
  for i, climber in team {
    trouble = trouble_for(team, climber, loads[i]) else continue
    harms.push(Harm { person: climber.person, trouble })
  }

  harms
}
