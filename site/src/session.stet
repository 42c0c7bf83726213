// The state of play, and what the player can do to it.
import storage
import widgets/dialog
import ./game { Refusal, Step }
import ./lane { Direction }
import ./levels { Level }
import ./people { Person }
import ./progress { Progress }
import ./safety { Harm }

// Starting over asks first, if it would throw away more moves than this.
const few_moves = 4

live saved = storage.slot("progress", Progress {}, on.outside_change: select(none))

pub var selected: Person? = none

// Why the last step was refused. It stays up until the player does something else.
pub var refusal: Refusal? = none

pub live record = @saved.value
pub live level_index = levels.all.find_where(it => it.id == @record.level_id) else 0
pub live level = levels.all[@level_index]
live attempt = @record.attempt(@level)
pub live game = @attempt.game
pub live route = @attempt.route
pub live moves = @route.size
pub live harms: List<Harm> = if @refusal is some(:unsafe(named)) { named } else { [] }

pub fn select(person: Person?) {
  @selected = person
  @refusal = none
}

pub fn move(direction: Direction) {
  person = @selected else return
  (current, step) = (@level, Step { person, direction })
  @refusal = @game.refusal_of(step)
  if @refusal is not none { return }
  @saved.change(it => it.add_step(current, step))
}

pub fn undo() {
  last = @route.last() else return
  select(last.person)
  rewind(@level, @moves - 1)
}

pub action start_over() {
  skip if running

  // Another tab may change the level while the question is up.
  asked_about = @level
  if @moves > few_moves and not @game.is_finished() {
    detail = "Your {@moves} moves will be lost."
    is_sure = await dialog.confirm("Start this pot again?", detail: detail, accept: "Start again")
    if not is_sure { return }
  }

  select(none)
  rewind(asked_about, 0)
}

fn rewind(which: Level, moves_kept: Size) { @saved.change(it => it.rewind(which, moves_kept)) }

// A level goes on from where it was left, unless it was finished.
pub fn open_level(chosen: Level) {
  select(none)
  if @record.attempt(chosen).game.is_finished() { rewind(chosen, 0) }
  @saved.change(it => it.level_id = chosen.id)
}
