// The state of play, and what the player can do to it.
import ./game { Refusal, Step }
import ./lane { Direction }
import ./levels
import ./people { Person }
import ./progress { replay }
import ./safety { Harm }

var steps: List<Step> = []

pub var selected: Person? = none

// Why the last step was refused. It stays up until the player does something else.
pub var refusal: Refusal? = none

pub live level = levels.all[0]
live attempt = replay(@level, @steps)
pub live game = @attempt.game
pub live harms: List<Harm> = if @refusal is some(:unsafe(named)) { named } else { [] }

pub fn select(person: Person?) {
  @selected = person
  @refusal = none
}

pub fn move(direction: Direction) {
  person = @selected else return
  step = Step { person, direction }
  @refusal = @game.refusal_of(step)
  if @refusal is none { @steps.push(step) }
}
