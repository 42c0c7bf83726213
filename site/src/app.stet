// A puzzle about building a human pyramid at the Dahi Handi festival.
import icons { Icon }
import widgets/dialog
import widgets/tooltips
import ./controls { Controls }
import ./drums
import ./help { HelpButton, Legend }
import ./keys
import ./level_picker { LevelPicker }
import ./receiving
import ./roster { Roster }
import ./saving
import ./scoreboard { Brief, Scoreboard }
import ./session
import ./stage { Stage }
import ./victory { Victory }
import ./weighing

view Page() {
  if saving.is_loading { return }

  <div class="page dark" on.keydown={keys.press(event)}>
    <div class="first-screen">
      <header>
        <h1>"Reaching the Curd Pot"</h1>
        <UnitButton/>
        <SoundButton/>
        <HelpButton/>
      </header>
      <div class="intro">
        <Notices/>
        <LevelPicker/>
        <Brief/>
        <Scoreboard/>
        if session.game.is_finished() { <Victory/> }
      </div>
      <main>
        <div class="picture">
          <Stage key={session.level.id}/>
          <div aria-live="polite">
            if session.cheer is some(cheer) { <strong class="cheer" key={cheer}>{cheer}</strong> }
          </div>
        </div>
        <Controls/>
      </main>
    </div>
    <aside>
      <Roster/>
      <Legend/>
    </aside>
    <dialog.ConfirmDialog/>
    <tooltips.Tooltips/>
  </div>
}

view Notices() {
  <div class="notices">
    if saving.is_still_looking {
      <Notice on.dismiss={saving.dismiss_still_looking()}>
        "Still looking for your newest save. A move now may replace it."
      </Notice>
    }
    if saving.has_notice or saving.has_shelf_notice {
      <Notice on.dismiss={saving.dismiss_notice()}>
        match (saving.has_notice, saving.has_shelf_notice) {
          (true, false) => "Your saved progress couldn't be read, so you're starting afresh."
          (false, _) => "Your own pots couldn't be read, so that list is starting afresh."
          else => "Your saved progress and your own pots couldn't be read, so you're starting afresh."
        }
      </Notice>
    }
    if saving.has_unread_change {
      <Notice on.dismiss={saving.dismiss_notice()}>
        "A change to your pots couldn't be read, so it's left out."
      </Notice>
    }
    if receiving.refusal is some(reason) {
      <Notice on.dismiss={receiving.dismiss_refusal()}>{reason}</Notice>
    }
  </div>
}

view Notice(children: view(), on.dismiss) {
  <div class="notice">
    <p role="alert">children()</p>
    <button class="small" on.click={on.dismiss()}>"Dismiss"</button>
  </div>
}

view UnitButton() {
  unit = weighing.unit
  label = "Weights are in {unit.name}. Switch to {unit.other().words}"

  <button
    class="ghost icon unit"
    aria-label={label}
    data-tip={label}
    on.click={weighing.switch_unit()}
  >
    {unit.name}
  </button>
}

view SoundButton() {
  label = if drums.is_muted { "Turn sound on" } else { "Turn sound off" }

  <button class="ghost icon" aria-label={label} data-tip={label} on.click={drums.toggle_sound()}>
    <Icon name={if drums.is_muted { icons.volume_x } else { icons.volume_2 }}/>
  </button>
}
