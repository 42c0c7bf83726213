// The picture in which the game is played.
import ./arrows { Arrows, grab }
import ./crowd { FrontRow }
import ./figure { Figure }
import ./game { Game }
import ./gauges { Gauge, GroundLoads }
import ./lane { Spot }
import ./layout { half_length, hip_y, shoulder_height, view_box, x_of, y_of }
import ./markings { LaneMarks, PyramidOutline }
import ./pot { HangingPot }
import ./safety { Harm }
import ./session
import ./street { Cow, Street }
import ./svg_button { FocusRing, SvgButton }
import ./words

// The street is an SVG of its own, so that it isn't painted again whenever a climber moves.
pub view Stage() {
  live lane = session.level.lane()

  <div
    class="stage {session.level.sky.name}"
    class.cheering={session.cheer is not none or session.game.is_finished()}
    style.max-width="{2.7 * F64(half_length(@lane))}px"
  >
    <svg
      class="backdrop"
      viewBox={view_box(@lane)}
      preserveAspectRatio="xMidYMax"
      aria-hidden="true"
    >
      <Street lane={@lane} sky_id="sky"/>
      if not session.game.is_pot_broken { <PyramidOutline lane={@lane}/> }
      <LaneMarks lane={@lane}/>
      <FrontRow/>
    </svg>
    <svg
      class="play"
      viewBox={view_box(@lane)}
      preserveAspectRatio="xMidYMax"
      role="group"
      aria-label="The pyramid"
    >
      <Foreground game={session.game}/>
    </svg>
  </div>
}

view Foreground(game: Game) {
  <Highlights/>
  if game.lane.cow is some(column) {
    <g transform="translate({x_of(game.lane, Spot { tier: 0, column })} 0)"><Cow/></g>
  }
  <GroundLoads game={game}/>
  for index, climber in game.team { <Teammate game={game} index={index}/> }
  <HangingPot game={game}/>
  if session.selected is some(person) { <Arrows game={game} person={person} key={person}/> }
  for harm in session.harms { <Outcry game={game} harm={harm}/> }
}

// The outlines that stage.css puts around a figure.
view Highlights() {
  <defs>
    <filter id="pointed-at" x="-30%" width="160%"><Outline color="white"/></filter>
    <filter id="picked" x="-30%" width="160%"><Outline color="#ffe95c"/></filter>
    <filter id="harmed" x="-30%" width="160%"><Outline color="#f01428"/></filter>
  </defs>
}

view Outline(color: Literal) {
  <feGaussianBlur in="SourceAlpha" stdDeviation="3"/>
  <feComponentTransfer result="shape">
    <feFuncA type="linear" slope="14" intercept="-0.3"/>
  </feComponentTransfer>
  <feFlood flood-color={color}/>
  <feComposite operator="in" in2="shape"/>
  <feComposite in="SourceGraphic"/>
}

view Teammate(game: Game, index: Int) {
  climber = game.team.get(index) else return
  person = climber.person
  height = shoulder_height(person)
  is_harmed = session.harms.any(harm => harm.person == person)

  <SvgButton
    class="climber"
    class.harmed={is_harmed}
    aria-label={person.title}
    aria-pressed={session.selected == person}
    style.translate="{x_of(game.lane, climber.spot)}px {y_of(game, climber.spot)}px"
    on.pointerdown={grab(person, event)}
    on.press={session.select(person)}
  >
    <rect class="reach" x="-40" y={-height} width="80" height={height - 24}/>
    <g class="figure"><Figure game={game} index={index} is_harmed={is_harmed}/></g>
    <g transform="translate(0 {hip_y(person) - 16})">
      <Gauge climber={climber} load={game.loads[index]}/>
    </g>
    <FocusRing top={-height - 40} width={80} height={height + 46} radius={14}/>
  </SvgButton>
}

view Outcry(game: Game, harm: Harm) {
  index = game.index_of(harm.person) else return
  (lane, spot) = (game.lane, game.team[index].spot)

  <g
    class="outcry"
    transform="translate({x_of(lane, spot)} {y_of(game, spot) - shoulder_height(harm.person) - 32})"
  >
    <path d="M0 0 l-6 -7 h-24 a11 11 0 0 1 0 -22 h60 a11 11 0 0 1 0 22 h-24 z"/>
    <text y="-14">{words.outcry(harm)}</text>
  </g>
}
