// The arrows around the climber who's picked, and the preview of what each step would do.
import ./game { Game, Step }
import ./hints
import ./lane { Direction }
import ./layout { hip_y, x_of, y_of }
import ./people { Person }
import ./session
import ./svg_button { FocusRing, SvgButton }
import ./weighing

// An arrow may appear right under the mouse, so a press has to travel this many pixels to be a
// drag.
const shortest_drag = 24.0

// Where in the window the mouse was last pressed on a climber.
var grabbed_at: (F64, F64)? = none

pub fn grab(person: Person, event: PointerEvent) {
  if event.touch or event.button != 0 { return }
  session.select(person)
  @grabbed_at = (event.client_x, event.client_y)
}

fn ends_drag(event: PointerEvent) -> Bool {
  (x, y) = @grabbed_at else return false
  (event.client_x - x).abs() + (event.client_y - y).abs() >= shortest_drag
}

// A mouseup comes after the pointerup that an arrow hears.
task let_go {
  loop {
    await Window.wait_for(["mouseup", "pointercancel", "blur"])
    @grabbed_at = none
  }
}

table degrees_of(direction: Direction) -> Int {
  :right      => 0
  :down_right => 55
  :down_left  => 125
  :left       => 180
  :up_left    => 235
  :up_right   => 305
}

pub view Arrows(game: Game, person: Person) {
  // The mouse and the focus may be on different arrows, and the later to arrive gets the preview.
  var latest: Direction? = none

  for direction in game.directions_for(person) {
    <Arrow game={game} step={Step { person, direction }} latest={edit @latest}/>
  }
}

// An arrow for a step that would be refused can still be pressed, to find out why.
view Arrow(game: Game, step: Step, edit latest: Direction?) {
  // The arrow moves when the game does, so a preview is only good for the move that it began on.
  var pointed_at_move: Int? = none

  fn start_preview() {
    @pointed_at_move = session.moves
    @latest = step.direction
  }

  mover = game.index_of(step.person) else return
  target = game.team[mover].spot.toward(step.direction)

  <SvgButton
    class="arrow"
    class.suggested={hints.suggested_step == step}
    class.unsafe={game.refusal_of(step) is not none}
    aria-label="Step {step.direction.words}"
    transform="translate({x_of(game.lane, target)} {y_of(game, target) - 62})"
    on.press={session.move(step.direction)}
    on.pointerup={if ends_drag(event) { session.move(step.direction) }}
    on.pointerenter={start_preview()}
    on.focus={start_preview()}
    on.keyup={start_preview()}
    on.pointerleave={@pointed_at_move = none}
    on.blur={@pointed_at_move = none}
  >
    <circle class="reach" r="36"/>
    <circle class="disc" r="19"/>
    <path d="M-8 0 H8 M1 -7 L8 0 L1 7" transform="rotate({degrees_of(step.direction)})"/>
    <FocusRing top={-36} width={72} height={72} radius={36}/>
  </SvgButton>
  if @latest == step.direction and @pointed_at_move == session.moves {
    <Preview game={game} step={step}/>
  }
}

// Shows how each load would change.
view Preview(game: Game, step: Step) {
  for i, added in game.load_changes(step) key i {
    change = weighing.unit.change(game.loads[i], added)
    if change == 0 { continue }
    climber = game.team[i]
    width = if change.abs() < 100 { 38 } else { 48 }
    <g
      class="change"
      class.heavier={change > 0}
      transform="translate({x_of(game.lane, climber.spot)} {y_of(game, climber.spot) + hip_y(climber.person) + 8})"
    >
      <rect x={-width / 2} width={width} height="18" rx="9"/>
      <text y="13.5">
        if change > 0 { "+{change}" } else { "−{-change}" }
      </text>
    </g>
  }
}
