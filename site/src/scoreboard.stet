// The level's name, the count of moves, and what's left to do.
import icons { Icon }
import ./session

pub view Brief() {
  <section class="brief">
    <h2 class="pot-title">{session.level.title}</h2>
    <p class="muted">{session.level.story}</p>
  </section>
}

pub view Scoreboard() {
  live game = session.game
  live par = if session.level.is_draft() { "–" } else { "{session.level.par()}" }
  live tiers = if @game.is_pot_broken { @game.lane.tier_count() } else { @game.completed_tiers() }

  <section class="scoreboard" aria-label="Score">
    <dl>
      <div><dt>"Moves"</dt><dd class="moves">"{session.moves}"</dd></div>
      <div><dt>"Par"</dt><dd class="par">{@par}</dd></div>
    </dl>
    <ol>
      <Goal label="Tiers: {@tiers} of {@game.lane.tier_count()}" is_done={@game.is_pot_broken}/>
      <Goal label="Break the pot" is_done={@game.is_pot_broken}/>
      <Goal label="Everyone down" is_done={@game.is_finished()}/>
    </ol>
  </section>
}

view Goal(label: Str, is_done: Bool) {
  <li class="goal" class.done={is_done}>
    <Icon name={if is_done { icons.circle_check } else { icons.circle }}/>
    {label}
    if is_done { <span class="sr-only">" (done)"</span> }
  </li>
}
