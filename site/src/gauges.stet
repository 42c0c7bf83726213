// The figures that are drawn over the team: what each one carries, and what the ground does.
import ./formation { Climber, team_weight }
import ./game { Game }
import ./layout { x_of }
import ./weighing

// In pounds, a belt needs room for "290/290" in a wide font.
pub live gauge_width = if weighing.unit == :lb { 54 } else { 46 }

// A bar for a climber's load out of their strength, over a dot for each point of stamina.
pub view Gauge(climber: Climber, load: Int) {
  (person, unit) = (climber.person, weighing.unit)
  left = -@gauge_width / 2

  <g class="gauge" class.straining={person.is_strained_by(load)}>
    <rect class="backing" x={left - 1} y="-1" width={@gauge_width + 2} height="23" rx="5"/>
    <rect class="track" x={left} width={@gauge_width} height="15" rx="4"/>
    <rect class="bar" x={left} width={@gauge_width * load / person.strength} height="15" rx="4"/>
    <text class="load" y="12">
      "{unit.figure(load)}" <tspan>"/{unit.figure(person.strength)}"</tspan>
    </text>
    for point in 0..person.stamina {
      <circle
        class="stamina"
        class.spent={point >= climber.stamina}
        cx={2.7 * F64(2 * point + 1 - person.stamina)}
        cy="18.5"
        r="2"
      />
    }
  </g>
}

pub view GroundLoads(game: Game) {
  unit = weighing.unit
  figures = unit.parts(game.loads_on_ground())

  for i, figure in figures key i {
    if game.team[i].spot.tier > 0 { continue }
    <text class="ground-load" x={x_of(game.lane, game.team[i].spot)} y="27">
      "{figure} {unit.name}"
    </text>
  }
  <text class="ground-total" y="47">
    "On the ground: {figures.sum()} {unit.name}. "
    "The team weighs {unit.amount(team_weight(game.team))}."
  </text>
}
