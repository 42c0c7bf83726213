// The card that comes up when a level is finished.
import ./session

pub view Stars(count: Int) {
  <span class="stars" role="img" aria-label="{count} of 3 stars">
    for i in 0..3 { <span class.earned={i < count}>"★"</span> }
  </span>
}

pub view Victory() {
  live stars = session.level.stars_for(session.moves)
  live best = session.record.fewest_moves.get(session.level.id) else session.moves

  <section class="victory" aria-label="Result">
    <Stars count={@stars}/>
    <h2>"All down in {session.moves} moves!"</h2>
    <p>
      match @stars {
        3 => "That's par. Govinda ala re!"
        2 => "Do it in {session.level.par()} for three stars."
        else => "Do it in {session.level.two_star_moves()} for two stars."
      }
      if @best < session.moves { " Your best is {@best}." }
    </p>
    <div class="buttons">
      <button on.click={session.start_over()}>"Play again"</button>
      if session.record.next_level(session.level_index) is some(next) {
        <button class="primary" autofocus on.click={session.open_level(next)}>"Next pot"</button>
      } else {
        <strong>"You've broken every pot!"</strong>
      }
    </div>
  </section>
}
