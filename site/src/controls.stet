// The strip under the picture, which says what has just happened and has the buttons for play.
import icons { Icon }
import ./hints
import ./game { Game }
import ./people { Person }
import ./session
import ./weighing
import ./words

live news = match (session.refusal, hints.hint) {
  (some(refusal), _) => words.explain(refusal, weighing.unit)
  (none, some(hint)) => words.describe_hint(hint, session.moves)
  (none, none) => words.advice(session.game, session.moves, session.selected)
}

pub view Controls() {
  <div class="controls" class.refused={session.refusal is not none}>
    <p class="picked">
      if session.selected is some(person) { <Readout game={session.game} person={person}/> }
    </p>
    <p role="status">{@news}</p>
    <div class="buttons">
      <button disabled={session.moves == 0} on.click={session.undo()}>
        <Icon name={icons.undo_2}/>"Undo"
      </button>
      <button disabled={session.moves == 0} on.click={session.start_over()}>
        <Icon name={icons.rotate_ccw}/>"Restart"
      </button>
      <button class="hint" disabled={session.game.is_finished()} on.click={hints.press()}>
        <Icon name={icons.lightbulb}/>
        if hints.suggested_step is none { "Hint" } else { "Do it" }
      </button>
    </div>
  </div>
}

// A belt is too small to read on a phone, so this spells out the picked climber's.
view Readout(game: Game, person: Person) {
  index = game.index_of(person) else return
  unit = weighing.unit

  <strong>{person.title}</strong>
  " carries {unit.figure(game.loads[index])} of {unit.amount(person.strength)}. "
  "Stamina: {game.team[index].stamina} of {person.stamina}."
}
