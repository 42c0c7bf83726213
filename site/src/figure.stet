// A teammate's body, posed to suit their place in the pyramid. The origin is between their feet.
import ./faces { Head, Mood, shirt_of, skin_of }
import ./formation { footing, is_taken }
import ./game { Game }
import ./layout { feet_ys, half_width, hip_y, shoulder_height }
import ./people { Person }
import ./weighing

type ArmPose = resting | holding | balancing | raised

// A foot on a shoulder may be lower or higher than the other one, by `drop`.
type LegPose = grounded | planted(drop: Int) | lifted

// Each limb is drawn as the right one, and mirrored for the left.
table Side | sign: Int {
  left     | -1
  right    | 1
}

fn arm_pose(game: Game, index: Int, side: Side) -> ArmPose {
  spot = game.team[index].spot
  above = spot.toward(if side == :left { :up_left } else { :up_right })
  if is_taken(game.team, above) { return :holding }
  if footing(game.team, spot) is :one_shoulder(_) { return :balancing }
  if spot == game.lane.pot or game.is_finished() { :raised } else { :resting }
}

fn leg_pose(game: Game, index: Int, side: Side) -> LegPose {
  spot = game.team[index].spot
  (left_y, right_y) = feet_ys(game, spot)
  match footing(game.team, spot) {
    :two_shoulders(_, _) => :planted((right_y - left_y) * side.sign / 2)
    :one_shoulder(bearer) if game.team[bearer].spot.across() == spot.across() + side.sign =>
      :planted(0)
    :one_shoulder(_) => :lifted
    :ground | :thin_air => :grounded
  }
}

fn mood_of(game: Game, index: Int, is_harmed: Bool) -> Mood {
  climber = game.team[index]
  if is_harmed { return :alarmed }
  if climber.person.is_strained_by(game.loads[index]) { return :straining }
  if game.is_pot_broken { :joyful } else { :calm }
}

pub view Figure(game: Game, index: Int, is_harmed: Bool = false) {
  live person = game.team[index].person
  live is_balancing = footing(game.team, game.team[index].spot) is :one_shoulder(_)

  <g class="body" class.balancing={@is_balancing}>
    for side in Side.all {
      <g transform="scale({side.sign} 1)">
        <Leg person={@person} pose={leg_pose(game, index, side)}/>
        <Arm person={@person} pose={arm_pose(game, index, side)}/>
      </g>
    }
    <Shirt person={@person}/>
    <g transform="translate(0 {-shoulder_height(@person) - 14})">
      <Head person={@person} mood={mood_of(game, index, is_harmed)}/>
    </g>
  </g>
}

view Leg(person: Person, pose: LegPose) {
  hip = hip_y(person)
  (knee_x, knee_y, foot_x, foot_y) = match pose {
    :grounded => (13, hip / 2, 13, -4)
    :planted(drop) => (17, (hip + drop) / 2, 18, drop - 4)
    :lifted => (25, hip * 2 / 3, 9, -11)
  }

  thigh = "M{half_width(person) / 2 - 2} {hip} L{knee_x} {knee_y}"

  <path
    class="limb"
    d="{thigh} L{foot_x} {foot_y} h4"
    stroke={skin_of(person)}
    stroke-width={half_width(person) / 2 - 1}
  />
  <path class="limb shorts" d={thigh} stroke-width={half_width(person) * 3 / 4}/>
}

view Arm(person: Person, pose: ArmPose) {
  (upper, fore) = match pose {
    :resting => ("l10 20", "l-4 19")
    :holding => ("l15 4", "l-8 -21")
    :balancing => ("l17 3", "l16 -10")
    :raised => ("l11 -20", "l-5 -25")
  }

  upper_arm = "M{half_width(person) - 5} {7 - shoulder_height(person)} {upper}"
  thickness = half_width(person) / 3 + 1

  <path class="limb" d="{upper_arm} {fore}" stroke={skin_of(person)} stroke-width={thickness}/>
  <path class="limb sleeve" d={upper_arm} stroke={shirt_of(person)} stroke-width={thickness + 3}/>
}

// The number on a shirt is its wearer's weight.
view Shirt(person: Person) {
  (top, half) = (-shoulder_height(person), half_width(person))
  weight = weighing.unit.figure(person.weight)

  // Three digits have to be smaller than two, to stay on the shirt.
  size = if weight < 100 { half } else { half * 5 / 6 }

  <rect
    x={-half}
    y={top}
    width={2 * half}
    height={hip_y(person) - top + 3}
    rx="10"
    fill={shirt_of(person)}
  />
  <text class="name" y={top + 14}>{person.title}</text>
  <text class="weight" y={top + 12 + half} font-size={size}>"{weight}"</text>
}
