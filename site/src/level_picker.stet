// The button that says which pot this is, and the list of them all that it opens.
import icons { Icon }
import widgets/dialog
import ./designs { Design, Setup }
import ./levels { Level }
import ./maker { Maker }
import ./pots { Pot }
import ./saving
import ./session
import ./sharing { ShareButton }
import ./victory { Stars }

pub view LevelPicker() {
  var is_open = false
  var making: Design? = none
  var edited: Setup? = none
  live stars = levels.all.sum(level => session.record.stars(level))

  fn open(level: Level) {
    @is_open = false
    session.open_level(level)
  }

  fn make(start: Design, draft: Setup? = none) {
    @is_open = false
    @making = start
    @edited = draft
  }

  <div class="current">
    <button class="small" aria-haspopup="dialog" on.click={@is_open = true}>
      match session.own_index {
        some(index) => "Your pot {index + 1}"
        none => "Pot {session.level_index + 1} of {levels.all.size}"
      }
      <Icon name={icons.chevron_down}/>
    </button>
    if session.level.is_draft() {
      <span class="badge">"Draft"</span>
    } else {
      <Stars count={session.stars}/>
    }
  </div>
  if @is_open {
    <dialog.Dialog aria-label="Choose a pot" on.close={@is_open = false}>
      <h2>"Choose a pot"</h2>
      <div class="choices">
        for index, level in levels.all {
          <Choice
            label="{index + 1}. {level.title}"
            level={level}
            best={session.record.fewest_moves.get(level.id)}
            stars={session.record.stars(level)}
            on.pick={open(level)}
          />
        }
      </div>
      <section class="own" aria-label="Your pots" tabindex="-1">
        <header>
          <h3>"Your pots"</h3>
          <button class="primary" on.click={make(Design.of(session.level))}>"Make a pot"</button>
        </header>
        if saving.own.pots.is_empty() {
          <p class="muted">"Choose a team, show that it can be done, and challenge a friend."</p>
        }
        for pot in saving.own.pots key pot.design.setup.id() {
          <OwnPot
            pot={pot}
            on.pick={open(pot.level())}
            on.edit={make(pot.design, draft: pot.design.setup)}
          />
        }
      </section>
      <footer>
        <span class="total muted">"{@stars} of {3 * levels.all.size} stars"</span>
        <button on.click={@is_open = false}>"Close"</button>
      </footer>
    </dialog.Dialog>
  }
  if @making is some(start) {
    <Maker start={start} edited={@edited} on.close={@making = none}/>
  }
}

view OwnPot(pot: Pot, on.pick, on.edit) {
  level = pot.level()

  <div class="own-pot">
    <Choice
      label={level.title}
      level={level}
      best={pot.best}
      stars={pot.stars}
      on.pick={on.pick()}
    />
    if pot.is_draft() {
      <button class="small" aria-label="Edit {level.title}" on.click={on.edit()}>"Edit"</button>
    } else {
      <ShareButton class="small" aria-label="Share {level.title}" pot={pot}/>
    }
    <button class="small" aria-label="Delete {level.title}" on.click={session.delete(level)}>
      "Delete"
    </button>
  </div>
}

view Choice(label: Str, level: Level, best: Int?, stars: Int, on.pick) {
  <button class="plain choice" aria-current={level.id == session.level.id} on.click={on.pick()}>
    <strong class="pot-title">{label}</strong>
    <small class="muted">
      "{level.lane().tier_count()} tiers, "
      if level.is_draft() { "Draft" } else { "par {level.par()}" }
      if best is some(moves) { ", best {moves}" }
    </small>
    if not level.is_draft() { <Stars count={stars}/> }
  </button>
}
