// The state of play, and what the player can do to it.
import widgets/dialog
import ./game { Refusal, Step }
import ./lane { Direction }
import ./levels
import ./people { Person }
import ./progress { replay }
import ./safety { Harm }

// Starting over asks first, if it would throw away more moves than this.
const few_moves = 4

var steps: List<Step> = []

pub var selected: Person? = none

// Why the last step was refused. It stays up until the player does something else.
pub var refusal: Refusal? = none

pub live level = levels.all[0]
live attempt = replay(@level, @steps)
pub live game = @attempt.game
pub live moves = @attempt.route.size
pub live harms: List<Harm> = if @refusal is some(:unsafe(named)) { named } else { [] }

pub fn select(person: Person?) {
  @selected = person
  @refusal = none
}

pub fn move(direction: Direction) {
  person = @selected else return
  step = Step { person, direction }
  @refusal = @game.refusal_of(step)
  if @refusal is none { @steps.push(step) }
}

pub fn undo() {
  last = @steps.pop() else return
  select(last.person)
}

pub action start_over() {
  skip if running

  if @moves > few_moves and not @game.is_finished() {
    detail = "Your {@moves} moves will be lost."
    if not await dialog.confirm("Start this pot again?", detail: detail, accept: "Start again") {
      return
    }
  }

  @steps = []
  select(none)
}
