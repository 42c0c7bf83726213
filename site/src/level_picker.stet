// The button that says which pot this is, and the list of them all that it opens.
import icons { Icon }
import widgets/dialog
import ./levels { Level }
import ./session
import ./victory { Stars }

pub view LevelPicker() {
  var is_open = false
  live stars = levels.all.sum(level => session.record.stars(level))

  <div class="current">
    <button class="small" aria-haspopup="dialog" on.click={@is_open = true}>
      "Pot {session.level_index + 1} of {levels.all.size}"
      <Icon name={icons.chevron_down}/>
    </button>
    <Stars count={session.record.stars(session.level)}/>
  </div>
  if @is_open {
    <dialog.Dialog aria-label="Choose a pot" on.close={@is_open = false}>
      <h2>"Choose a pot"</h2>
      <div class="choices">
        for index, level in levels.all {
          <Choice
            number={index + 1}
            level={level}
            on.pick={
              @is_open = false
              session.open_level(level)
            }
          />
        }
      </div>
      <footer>
        <span class="total muted">"{@stars} of {3 * levels.all.size} stars"</span>
        <button on.click={@is_open = false}>"Close"</button>
      </footer>
    </dialog.Dialog>
  }
}

view Choice(number: Int, level: Level, on.pick) {
  <button class="plain choice" aria-current={level.id == session.level.id} on.click={on.pick()}>
    <strong>"{number}. {level.title}"</strong>
    <small class="muted">
      "{level.lane().tier_count()} tiers, par {level.par()}"
      if session.record.fewest_moves.get(level.id) is some(best) { ", best {best}" }
    </small>
    <Stars count={session.record.stars(level)}/>
  </button>
}
