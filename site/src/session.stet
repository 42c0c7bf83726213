// The state of play, and what the player can do to it.
import widgets/dialog
import ./cheers { cheer_for }
import ./drums
import ./game { Game, Refusal, Step }
import ./lane { Direction }
import ./levels { Level }
import ./people { Person }
import ./safety { Harm }
import ./saving
import ./words

// Starting over asks first, if it would throw away more moves than this.
const few_moves = 4

pub var selected: Person? = none

// Why the last step was refused. It stays up until the player does something else.
pub var refusal: Refusal? = none

// What the crowd is shouting.
pub var cheer: Text? = none

pub live record = saving.record
pub live level_index = levels.all.find_where(it => it.id == @record.level_id) else 0
pub live level = levels.all[@level_index]
live attempt = @record.attempt(@level)
pub live game = @attempt.game
pub live route = @attempt.route
pub live moves = @route.size
pub live harms: List<Harm> = if @refusal is some(:unsafe(named)) { named } else { [] }

pub fn select(person: Person?) {
  @selected = person
  @refusal = none
}

// Clears all that was about the last position, when the game jumps to another.
pub fn settle() {
  select(none)
  @cheer = none
}

pub fn move(direction: Direction) {
  person = @selected else return
  (current, step) = (@level, Step { person, direction })
  @refusal = @game.refusal_of(step)
  if @refusal is not none {
    drums.stumble()
    return
  }

  before = @game
  saving.dismiss_notice()
  saving.change(it => it.add_step(current, step))
  react_to_step(before)
}

fn react_to_step(before: Game) {
  // The crowd shouts just when the step has earned a cheer.
  claim cheer_for called
  claim after cheer_for(_, _) returned some(_) { shout called and drums.cheer called }
  claim before shout(_) { cheer_for returned some(_) }

  if cheer_for(before, @game) is some(earned) {
    shout(words.chant(earned))
    drums.cheer(@game.completed_tiers())
  } else if @game.is_finished() {
    settle()
    drums.cheer(@game.lane.tier_count())
  } else {
    drums.footstep()
  }
}

action shout(text: Text) {
  restart if running

  @cheer = text
  await sleep(2500ms)
  @cheer = none
}

pub fn undo() {
  last = @route.last() else return
  if rewind(@level, @route, @moves - 1) { select(last.person) }
}

pub action start_over() {
  skip if running

  // While the question is up, another tab may change the level, or play on in this one.
  asked_about = @level
  loop {
    seen = @record.attempt(asked_about)
    if seen.route.size > few_moves and not seen.game.is_finished() {
      detail = "Your {seen.route.size} moves will be lost."
      is_sure = await dialog.confirm("Start this pot again?", detail: detail, accept: "Start again")
      if not is_sure { return }
    }

    if rewind(asked_about, seen.route, 0) { return }
  }
}

fn rewind(which: Level, seen: [Step], moves_kept: Size) -> Bool {
  settle()
  saving.change(it => it.rewind(which, seen, moves_kept))
}

// A level goes on from where it was left, unless it was finished.
pub fn open_level(chosen: Level) {
  settle()
  left = @record.attempt(chosen)
  if left.game.is_finished() { _ = rewind(chosen, left.route, 0) }
  saving.change(it => it.level_id = chosen.id)
}
