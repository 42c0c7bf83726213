// The button that says which pot this is, and the list of them all that it opens.
import icons { Icon }
import widgets/dialog
import ./designs { Design, Setup }
import ./levels
import ./listings { Listing }
import ./maker { Maker }
import ./saving
import ./session
import ./sharing { ShareButton }
import ./stars { Stars }

pub view LevelPicker() {
  var is_open = false
  var making: Design? = none
  var edited: Setup? = none
  live ten = listings.all_ten(saving.record)
  live own = listings.all_own(saving.own)
  live stars = @ten.sum(listing => listing.stars)

  fn open(listing: Listing) {
    @is_open = false
    session.open_level(listing.level.id)
  }

  fn make(start: Design, is_edit: Bool = false) {
    @is_open = false
    @making = start
    @edited = if is_edit { start.setup } else { none }
  }

  <div class="current">
    <button class="small" aria-haspopup="dialog" on.click={@is_open = true}>
      match session.current.own {
        some(_) => "Your pot {session.current.index + 1}"
        none => "Pot {session.current.index + 1} of {levels.all.size}"
      }
      <Icon name={icons.chevron_down}/>
    </button>
    if session.level.is_draft() {
      <span class="badge">"Draft"</span>
    } else {
      <Stars count={session.current.stars}/>
    }
  </div>
  if @is_open {
    <dialog.Dialog aria-label="Choose a pot" on.close={@is_open = false}>
      <h2>"Choose a pot"</h2>
      <div class="choices">
        for listing in @ten key listing.level.id {
          <Choice
            label="{listing.index + 1}. {listing.level.title}"
            listing={listing}
            on.pick={open(listing)}
          />
        }
      </div>
      <section class="own" aria-label="Your pots" tabindex="-1">
        <header>
          <h3>"Your pots"</h3>
          <button class="primary" on.click={make(Design.of(session.level))}>"Make a pot"</button>
        </header>
        if @own.is_empty() {
          <p class="muted">"Choose a team, show that it can be done, and challenge a friend."</p>
        }
        for listing in @own key listing.level.id {
          <OwnPot listing={listing} on.pick={open(listing)} on.edit={make(value, is_edit: true)}/>
        }
      </section>
      <footer>
        <span class="total muted">"{@stars} of {3 * levels.all.size} stars"</span>
        <button on.click={@is_open = false}>"Close"</button>
      </footer>
    </dialog.Dialog>
  }
  if @making is some(start) {
    <Maker start={start} edited={@edited} on.close={@making = none}/>
  }
}

view OwnPot(listing: Listing, on.pick, on.edit: Design) {
  pot = listing.own else return
  title = pot.design.title

  <div class="own-pot">
    <Choice label={title} listing={listing} on.pick={on.pick()}/>
    if pot.is_draft() {
      <button class="small" aria-label="Edit {title}" on.click={on.edit(pot.design)}>"Edit"</button>
    } else {
      <ShareButton class="small" aria-label="Share {title}" pot={pot}/>
    }
    <button class="small" aria-label="Delete {title}" on.click={session.delete(pot.design)}>
      "Delete"
    </button>
  </div>
}

view Choice(label: Str, listing: Listing, on.pick) {
  level = listing.level

  <button class="plain choice" aria-current={level.id == session.level.id} on.click={on.pick()}>
    <strong class="pot-title">{label}</strong>
    <small class="muted">
      "{level.lane().tier_count()} tiers, "
      if level.is_draft() { "Draft" } else { "par {level.par()}" }
      if listing.best is some(moves) { ", best {moves}" }
    </small>
    if not level.is_draft() { <Stars count={listing.stars}/> }
  </button>
}
