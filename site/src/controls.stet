// The strip under the picture, which says what has just happened and has the buttons for play.
import icons { Icon }
import ./session
import ./words

live news = match session.refusal {
  some(refusal) => words.explain(refusal)
  none => words.advice(session.game, session.selected)
}

pub view Controls() {
  <div class="controls" class.refused={session.refusal is not none}>
    <p role="status">{@news}</p>
    <div class="buttons">
      <button disabled={session.moves == 0} on.click={session.undo()}>
        <Icon name={icons.undo_2}/>"Undo"
      </button>
      <button disabled={session.moves == 0} on.click={session.start_over()}>
        <Icon name={icons.rotate_ccw}/>"Restart"
      </button>
    </div>
  </div>
}
