// One try at a pot. A Game changes only by `step`, so the claims on its type always hold.
import json { Json }
import ./formation { Climber, footing, is_supported, is_taken, team_weight }
import ./lane { Direction, Lane, Spot }
import ./loads { are_true_ground_loads, are_true_loads, ground_loads, shoulder_loads }
import ./people { Person }
import ./safety { Harm, find_harms, gives_true_troubles, is_safe, is_seated, names_the_unsafe }

pub data Step { person: Person, direction: Direction }
pub Step is Json

pub type Refusal = finished | not_in_team | no_foothold | taken | unsafe(List<Harm>)

// `loads` has what's on the shoulders of each climber in `team`.
pub type Game {
  pub readonly lane: Lane,
  pub readonly team: List<Climber>,
  pub readonly loads: List<Int>,
  pub readonly is_pot_broken: Bool = false,
}
  claim is_supported(@team) and are_true_loads(@team, @loads)
  claim every load in @loads { load >= 0 }
  // Nobody is ever unseated or overloaded.
  claim every i in 0..@team.size { is_seated(@team, @team[i], @loads[i]) }
  claim every i in 0..@team.size { @loads[i] <= @team[i].person.strength }
  claim every climber in @team { climber.stamina >= 0 }
  // No two people share a foothold.
  claim every i in 0..@team.size {
    every j in 0..i { @team[j].spot != @team[i].spot }
  }
  // Nobody is in the team twice, so a name in a step or in a refusal means just one climber.
  claim every i in 0..@team.size {
    every j in 0..i { @team[j].person != @team[i].person }
  }
  // Everyone stays in the lane, and off the cow.
  claim every climber in @team { @lane.surrounds(climber.spot) }
  claim every climber in @team { not @lane.has_cow_at(climber.spot) }

// `lineup` says who starts in each column of the ground.
pub fn Game.new(lane: Lane, lineup: [Person?]) -> Game {
  require every column, place in lineup {
    place is none or (lane.has(Spot { tier: 0, column }) and not lineup[..column].has(place))
  }

  claim not result.is_pot_broken and result.lane == lane
  claim result.team.map(climber => climber.person) == lineup.filter_map(place => place)
  claim every climber in result.team {
    climber.spot.tier == 0
      and lineup.get(climber.spot.column) == some(some(climber.person))
      and climber.stamina == climber.person.stamina
  }

  var team = List<Climber>()
  for column, place in lineup {
    invariant every climber in team {
      climber.spot.tier == 0 and climber.spot.column < column and climber.stamina >= 0
    }

    invariant every i in 0..team.size {
      every j in 0..i { team[j].spot != team[i].spot }
    }

    person = place else continue
    team.push(Climber { person, spot: Spot { tier: 0, column }, stamina: person.stamina })
  }

  Game { lane, loads: shoulder_loads(team), team }
}

pub fn Game.index_of(self, person: Person) -> Size? {
  claim match result {
    some(i) => @team[i].person == person
    none => every climber in @team { climber.person != person }
  }

  @team.find_where(climber => climber.person == person)
}

pub fn Game.is_finished(self) -> Bool {
  claim result == (@is_pot_broken and every climber in @team { climber.spot.tier == 0 })

  @is_pot_broken and @count_aloft() == 0
}

pub fn Game.count_aloft(self) -> Int { @team.count(climber => climber.spot.tier > 0) }

pub fn Game.loads_on_ground(self) -> List<Int> {
  claim result.sum() == team_weight(@team)
  claim are_true_ground_loads(@team, @loads, result)

  ground_loads(@team, @loads)
}

// The team as it would stand after a step, safe or not.
pub fn Game.team_after(self, step: Step) -> List<Climber> {
  claim team_weight(result) == team_weight(@team) and result.size == @team.size
  claim every i, climber in @team {
    spot = if @index_of(step.person) == i {
      climber.spot.toward(step.direction)
    } else {
      climber.spot
    }

    result[i] == Climber { ..climber, spot }
  }

  var team = @team
  if @index_of(step.person) is some(i) { team[i].spot = team[i].spot.toward(step.direction) }
  team
}

// Why a step can't even be tried, whatever the loads would be.
pub fn Game.obstacle(self, step: Step) -> Refusal? {
  claim (result is none)
    == (not @is_finished() and any mover in @team {
      target = mover.spot.toward(step.direction)
      mover.person == step.person and @lane.has(target) and not is_taken(@team, target)
    })

  // The reason that's given is true.
  claim match result {
    none => true
    some(:finished) => @is_finished()
    some(:not_in_team) => every climber in @team { climber.person != step.person }
    some(:no_foothold) => any mover in @team {
      mover.person == step.person and not @lane.has(mover.spot.toward(step.direction))
    }
    some(:taken) => any mover in @team {
      mover.person == step.person and is_taken(@team, mover.spot.toward(step.direction))
    }
    some(:unsafe(_)) => false
  }

  if @is_finished() { return :finished }
  mover = @index_of(step.person) else return :not_in_team
  target = @team[mover].spot.toward(step.direction)
  if not @lane.has(target) { return :no_foothold }
  if is_taken(@team, target) { return :taken }
  none
}

// An obstacle is given as the reason if there is one. Otherwise a step is refused only as unsafe,
// with everyone who would be hurt, and what would happen to each under the loads after that step.
pub spec fn Game.is_right_answer(self, step: Step, answer: Refusal?) -> Bool {
  if @obstacle(step) is not none { return answer == @obstacle(step) }
  moved = @team_after(step)
  weighed = shoulder_loads(moved)
  are_true_loads(moved, weighed) and match answer {
    none => every i in 0..moved.size { is_safe(moved, weighed, i) }
    some(:unsafe(harms)) => not harms.is_empty()
      and names_the_unsafe(harms, moved, weighed)
      and gives_true_troubles(harms, moved, weighed)
    else => false
  }
}

pub spec fn Game.allows(self, step: Step) -> Bool { @is_right_answer(step, none) }

// Makes the step, or else returns why not. A refused step changes nothing.
pub fn Game.step(edit self, step: Step) -> Refusal? {
  spec moved = (old self).team_after(step)
  spec weighed = shoulder_loads(moved)
  claim (result is none)
    == ((old self).obstacle(step) is none
      and every i in 0..moved.size { is_safe(moved, weighed, i) })
  claim (old self).is_right_answer(step, result)
  claim if result is not none { identical(self, old self) }
  claim if result is none { is_tired_by(@team, moved, @loads) }
  claim if result is none {
    @is_pot_broken == (old @is_pot_broken or reaches_pot(@lane, @team))
  }

  claim team_weight(@team) == team_weight(old @team) and @lane == old @lane

  if @obstacle(step) is some(obstacle) { return obstacle }
  team = @team_after(step)
  loads = shoulder_loads(team)
  harms = find_harms(team, loads)
  if not harms.is_empty() { return :unsafe(harms) }

  @team = tire(team, loads)
  @loads = loads
  if reaches_pot(@lane, @team) { @is_pot_broken = true }
  none
}

// Breaking the pot takes both hands, so it can't be done while balancing on one shoulder.
fn reaches_pot(lane: Lane, team: [Climber]) -> Bool {
  claim result
    == (lane.pot.tier > 0 and (any top in team { top.spot == lane.pot }) and any one in team {
      any other in team {
        one.spot != other.spot and lane.pot.is_over(one.spot) and lane.pot.is_over(other.spot)
      }
    })

  is_taken(team, lane.pot) and footing(team, lane.pot) is :two_shoulders(_, _)
}

// Just those who carry over three quarters of their strength have lost a point of stamina.
spec fn is_tired_by(after: [Climber], before: [Climber], loads: [Int]) -> Bool {
  after.size == before.size and every i in 0..before.size {
    cost = if 4 * loads[i] > 3 * before[i].person.strength { 1 } else { 0 }
    after[i].person == before[i].person
      and after[i].spot == before[i].spot
      and after[i].stamina == before[i].stamina - cost
  }
}

fn tire(team: [Climber], loads: [Int]) -> List<Climber> {
  require loads.size == team.size
  claim is_tired_by(result, team, loads)
  claim team_weight(result) == team_weight(team)
  claim every spot: Spot { footing(result, spot) == footing(team, spot) }
  claim if are_true_loads(team, loads) { are_true_loads(result, loads) }

  var tired: List<Climber> = team
  for i, load in loads {
    if team[i].person.is_strained_by(load) { tired[i].stamina -= 1 }
  }

  tired
}

pub spec fn Game.is_tier_full(self, tier: Int) -> Bool {
  every spot: Spot {
    if spot.tier == tier and @lane.is_under_pot(spot) { is_taken(@team, spot) }
  }
}

// The pyramid has this many tiers or more, and all of them are full.
pub spec fn Game.has_tiers(self, count: Int) -> Bool {
  count <= @lane.pot.tier + 1 and every tier in 0..count { @is_tier_full(tier) }
}

// How many tiers of the pyramid under the pot are full, from the ground up to the first gap.
pub fn Game.completed_tiers(self) -> Int {
  claim @has_tiers(result) and not @has_tiers(result + 1)

  for tier in 0..@lane.tier_count() {
    if not @lane.pyramid_tier(tier).all(spot => is_taken(@team, spot)) { return tier }
  }

  @lane.tier_count()
}

// The ways in which someone has a free foothold with something under it, whether or not the rest of
// the team could take that step.
pub fn Game.directions_for(self, person: Person) -> List<Direction> {
  // No step that the rules allow is kept from the player, and none is offered that has an obstacle.
  claim every direction: Direction {
    if @allows(Step { person, direction }) { result.has(direction) }
  }

  claim every direction in result { @obstacle(Step { person, direction }) is none }

  var offered = List<Direction>()
  for i, direction in Direction.all {
    invariant every earlier: Direction {
      if Int(earlier) < i and @allows(Step { person, direction: earlier }) { offered.has(earlier) }
    }

    if @is_offered(Step { person, direction }) { offered.push(direction) }
  }

  offered
}

fn Game.is_offered(self, step: Step) -> Bool {
  claim if @allows(step) { result }
  claim if result { @obstacle(step) is none }

  mover = @index_of(step.person) else return false
  moved = @team_after(step)
  @obstacle(step) is none and footing(moved, moved[mover].spot) != :thin_air
}

// What `step` would answer, without making the step.
pub fn Game.refusal_of(self, step: Step) -> Refusal? {
  claim @is_right_answer(step, result)

  var trial = copy self
  trial.step(step)
}

pub fn Game.is_stuck(self) -> Bool {
  claim result == (not @is_finished() and every step: Step { not @allows(step) })

  not @is_finished()
    and @team.all(
      climber => Direction.all.all(
        direction => @refusal_of(Step { person: climber.person, direction }) is not none
      )
    )
}

// What a step would add to each load, which is nothing if it would be refused.
pub fn Game.load_changes(self, step: Step) -> List<Int> {
  var trial = copy self
  _ = trial.step(step)
  List.filled_by(@loads.size, i => trial.loads[i] - @loads[i])
}
