// The maker's picture of the design that's being made.
import ./designs { Design }
import ./figure { Figure }
import ./game { Game }
import ./lane { Lane, Spot }
import ./layout { view_box, x_of }
import ./markings { LaneMarks, PyramidOutline }
import ./people { Person }
import ./pot { HangingPot }
import ./street { Cow, Street }

// The design may be one that no game could start from, such as with someone in it twice, so the pot
// and each person are drawn from a game of their own.
pub view Sketch(design: Design) {
  live lane = design.level([]).lane()

  <svg
    class="sketch {design.sky.name}"
    viewBox={view_box(@lane)}
    preserveAspectRatio="xMidYMax"
    role="img"
    aria-label="The lane so far"
  >
    <Street lane={@lane} sky_id="sketch-sky"/>
    <PyramidOutline lane={@lane}/>
    <LaneMarks lane={@lane}/>
    <HangingPot game={Game(@lane, [])}/>
    for column, place in design.setup.places key column {
      <g transform="translate({x_of(@lane, Spot { tier: 0, column })} 0)">
        if place == :cow { <Cow/> }
        if place is :person(person) { <Figure game={alone(person)} index={0}/> }
        <text class="place-number" y="62">"{column + 1}"</text>
      </g>
    }
  </svg>
}

fn alone(person: Person) -> Game {
  Game(Lane { width: 1, pot: Spot { tier: 1, column: 0 } }, [person])
}
