// The card that comes up when a level is finished.
import ./pots
import ./saving
import ./session
import ./sharing { ShareButton }
import ./stars { Stars }

pub view Victory() {
  live best = session.current.best else session.moves
  live deserved = session.level.stars_for(session.moves)

  // The best game keeps the stars that it earned, even if the par has fallen since.
  live stars = if session.moves == @best { session.current.stars } else { @deserved }

  <section class="victory" aria-label="Result">
    if not session.level.is_draft() { <Stars count={@stars}/> }
    <h2>"All down in {session.moves} moves!"</h2>
    <p>
      match @stars {
        _ if session.level.is_draft() => "Do it in {pots.longest_par} or fewer to set a par."
        _ if @stars > @deserved => "Par is now {session.level.par()}, and your stars stay."
        3 => "That's par. Govinda ala re!"
        2 => "Do it in {session.level.par()} for three stars."
        else => "Do it in {session.level.two_star_moves()} for two stars."
      }
      if @best < session.moves { " Your best is {@best}." }
    </p>
    <div class="buttons">
      <button on.click={session.start_over()}>"Play again"</button>
      match session.current.own {
        none => <Onward/>
        some(pot) => if not pot.is_draft() { <ShareButton class="primary" autofocus pot={pot}/> }
      }
    </div>
  </section>
}

view Onward() {
  if saving.record.next_level(session.current.index) is some(next) {
    <button class="primary" autofocus on.click={session.open_level(next.id)}>"Next pot"</button>
  } else {
    <strong>"You've broken every pot!"</strong>
  }
}
