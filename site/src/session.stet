// The state of play, and what the player can do to it.
import widgets/dialog
import ./cheers { cheer_for }
import ./designs { Design }
import ./drums
import ./game { Game, Refusal, Step }
import ./lane { Direction }
import ./listings { Listing }
import ./notices
import ./people { Person }
import ./progress { replay }
import ./safety { Harm }
import ./saving
import ./words

// Starting over asks first, if it would throw away more moves than this.
const few_moves = 4

pub var selected: Person? = none

// Why the last step was refused. It stays up until the player does something else.
pub var refusal: Refusal? = none

// What the crowd is shouting.
pub var cheer: Text? = none

pub live current = listings.showing(saving.record, saving.own)
pub live level = @current.level
live attempt = @current.attempt()
pub live game = @attempt.game
pub live route = @attempt.route
pub live moves = @route.size
pub live harms: List<Harm> = if @refusal is some(:unsafe(named)) { named } else { [] }

fn find(id: Str) -> Listing? { listings.find(saving.record, saving.own, id) }

pub fn select(person: Person?) {
  @selected = person
  @refusal = none
}

// Clears all that was about the last position, when the game jumps to another.
pub fn settle() {
  select(none)
  @cheer = none
}

pub fn move(direction: Direction) {
  person = @selected else return
  (pot, step) = (@current, Step { person, direction })
  @refusal = @game.refusal_of(step)
  if @refusal is not none {
    drums.stumble()
    return
  }

  before = @game
  notices.dismiss_all()
  saving.add_step(pot, step)
  react_to_step(before)
}

fn react_to_step(before: Game) {
  // The crowd shouts just when the step has earned a cheer.
  claim cheer_for called
  claim after cheer_for(_, _) returned some(_) { shout called and drums.cheer called }
  claim before shout(_) { cheer_for returned some(_) }

  if cheer_for(before, @game) is some(earned) {
    shout(words.chant(earned))
    drums.cheer(@game.completed_tiers())
  } else if @game.is_finished() {
    settle()
    drums.cheer(@game.lane.tier_count())
  } else {
    drums.footstep()
  }
}

action shout(text: Text) {
  restart if running

  @cheer = text
  await sleep(2500ms)
  @cheer = none
}

pub fn undo() {
  last = @route.last() else return
  if rewind(@current, @route, @moves - 1) { select(last.person) }
}

pub action start_over() {
  skip if running

  // While the question is up, another tab may open another pot, play on in this one or delete it.
  asked_about = @current
  loop {
    seen = find(asked_about.level.id)?.attempt() else replay(asked_about.level, [])
    if seen.route.size > few_moves and not seen.game.is_finished() {
      detail = "Your {seen.route.size} moves will be lost."
      is_sure = await dialog.confirm("Start this pot again?", detail: detail, accept: "Start again")
      if not is_sure { return }
    }

    if rewind(asked_about, seen.route, 0) { return }
  }
}

fn rewind(pot: Listing, seen: [Step], moves_kept: Size) -> Bool {
  settle()
  saving.rewind(pot, seen, moves_kept)
}

// A level goes on from where it was left, unless it was finished.
pub fn open_level(id: Str) {
  settle()
  if find(id) is some(chosen) {
    left = chosen.attempt()
    if left.game.is_finished() { _ = rewind(chosen, left.route, 0) }
  }

  _ = saving.request(:show(id))
}

pub action delete(doomed: Design) {
  skip if running

  detail = "Its game, best and stars go with it."
  title = "Delete “{doomed.title}”?"
  if not await dialog.confirm(title, detail: detail, accept: "Delete", is_destructive: true) {
    return
  }

  if doomed.setup.id() == @level.id { settle() }
  _ = saving.request(:delete(doomed.setup))
}
