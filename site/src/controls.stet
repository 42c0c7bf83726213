// The strip under the picture, which says what has just happened and has the buttons for play.
import icons { Icon }
import ./hints
import ./session
import ./words

live news = match (session.refusal, hints.hint) {
  (some(refusal), _) => words.explain(refusal)
  (none, some(hint)) => hints.describe(hint)
  (none, none) => words.advice(session.game, session.selected)
}

pub view Controls() {
  <div class="controls" class.refused={session.refusal is not none}>
    <p role="status">{@news}</p>
    <div class="buttons">
      <button disabled={session.moves == 0} on.click={session.undo()}>
        <Icon name={icons.undo_2}/>"Undo"
      </button>
      <button disabled={session.moves == 0} on.click={session.start_over()}>
        <Icon name={icons.rotate_ccw}/>"Restart"
      </button>
      <button class="hint" disabled={session.game.is_finished()} on.click={hints.press()}>
        <Icon name={icons.lightbulb}/>
        if hints.suggested_step is none { "Hint" } else { "Do it" }
      </button>
    </div>
  </div>
}
