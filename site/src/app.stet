import ./session
import ./stage { Stage }
import ./words

view Page() {
  <main>
    <Stage/>
    <p role="status">
      if session.refusal is some(refusal) {
        {words.explain(refusal)}
      } else {
        {words.advice(session.game, session.selected)}
      }
    </p>
  </main>
}
