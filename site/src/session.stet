// The state of play, and what the player can do to it.
import widgets/dialog
import ./cheers { cheer_for }
import ./designs { Design }
import ./drums
import ./game { Game, Refusal, Step }
import ./lane { Direction }
import ./levels { Level }
import ./notices
import ./people { Person }
import ./pots { Pot }
import ./progress { Attempt, replay }
import ./safety { Harm }
import ./saving
import ./words

// Starting over asks first, if it would throw away more moves than this.
const few_moves = 4

pub var selected: Person? = none

// Why the last step was refused. It stays up until the player does something else.
pub var refusal: Refusal? = none

// What the crowd is shouting.
pub var cheer: Text? = none

pub live record = saving.record

// One of the ten shows unless one of the player's own does, and the first if that has been deleted.
pub live level_index = levels.all.find_where(it => it.id == @record.level_id) else 0
pub live own_index = saving.own.pots.find_where(it => it.design.setup.id() == @record.level_id)
pub live own_pot: Pot? = if @own_index is some(i) { saving.own.pots[i] } else { none }
pub live level = @own_pot?.level() else levels.all[@level_index]

pub live best: Int? = if @own_pot is some(pot) {
  pot.best
} else {
  @record.fewest_moves.get(@level.id)
}

pub live stars = @own_pot?.stars else @record.stars(@level)
live attempt = attempt_at(@level)
pub live game = @attempt.game
pub live route = @attempt.route
pub live moves = @route.size
pub live harms: List<Harm> = if @refusal is some(:unsafe(named)) { named } else { [] }

fn attempt_at(which: Level) -> Attempt {
  if not which.is_own { return @record.attempt(which) }
  saving.own.get(Design.of(which).setup)?.attempt() else replay(which, [])
}

pub fn select(person: Person?) {
  @selected = person
  @refusal = none
}

// Clears all that was about the last position, when the game jumps to another.
pub fn settle() {
  select(none)
  @cheer = none
}

pub fn move(direction: Direction) {
  person = @selected else return
  (current, step) = (@level, Step { person, direction })
  @refusal = @game.refusal_of(step)
  if @refusal is not none {
    drums.stumble()
    return
  }

  before = @game
  notices.dismiss_all()
  if current.is_own {
    saving.play_own(it => it.add_step(Design.of(current).setup, step))
  } else {
    saving.play_ten(it => it.add_step(current, step))
  }

  react_to_step(before)
}

fn react_to_step(before: Game) {
  // The crowd shouts just when the step has earned a cheer.
  claim cheer_for called
  claim after cheer_for(_, _) returned some(_) { shout called and drums.cheer called }
  claim before shout(_) { cheer_for returned some(_) }

  if cheer_for(before, @game) is some(earned) {
    shout(words.chant(earned))
    drums.cheer(@game.completed_tiers())
  } else if @game.is_finished() {
    settle()
    drums.cheer(@game.lane.tier_count())
  } else {
    drums.footstep()
  }
}

action shout(text: Text) {
  restart if running

  @cheer = text
  await sleep(2500ms)
  @cheer = none
}

pub fn undo() {
  last = @route.last() else return
  if rewind(@level, @route, @moves - 1) { select(last.person) }
}

pub action start_over() {
  skip if running

  // While the question is up, another tab may change the level, or play on in this one.
  asked_about = @level
  loop {
    seen = attempt_at(asked_about)
    if seen.route.size > few_moves and not seen.game.is_finished() {
      detail = "Your {seen.route.size} moves will be lost."
      is_sure = await dialog.confirm("Start this pot again?", detail: detail, accept: "Start again")
      if not is_sure { return }
    }

    if rewind(asked_about, seen.route, 0) { return }
  }
}

fn rewind(which: Level, seen: [Step], moves_kept: Size) -> Bool {
  settle()
  if which.is_own {
    saving.play_own(it => it.rewind(Design.of(which).setup, seen, moves_kept))
  } else {
    saving.play_ten(it => it.rewind(which, seen, moves_kept))
  }
}

// A level goes on from where it was left, unless it was finished.
pub fn open_level(chosen: Level) {
  settle()
  left = attempt_at(chosen)
  if left.game.is_finished() { _ = rewind(chosen, left.route, 0) }
  _ = saving.request(:show(chosen.id))
}

pub action delete(doomed: Level) {
  skip if running

  detail = "Its game, best and stars go with it."
  title = "Delete “{doomed.title}”?"
  if not await dialog.confirm(title, detail: detail, accept: "Delete", is_destructive: true) {
    return
  }

  if doomed.id == @level.id { settle() }
  _ = saving.request(:delete(Design.of(doomed).setup))
}
