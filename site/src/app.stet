// A puzzle about building a human pyramid at the Dahi Handi festival.
import icons { Icon }
import widgets/dialog
import widgets/tooltips
import ./controls { Controls }
import ./drums
import ./help { HelpButton, Legend }
import ./keys
import ./level_picker { LevelPicker }
import ./notices { Notices }
import ./recovery
import ./roster { Roster }
import ./scoreboard { Brief, Scoreboard }
import ./session
import ./stage { Stage }
import ./victory { Victory }
import ./weighing

view Page() {
  if recovery.is_loading { return }

  <div class="page dark" on.keydown={keys.press(event)}>
    <div class="first-screen">
      <header>
        <h1>"Reaching the Curd Pot"</h1>
        <UnitButton/>
        <SoundButton/>
        <HelpButton/>
      </header>
      <div class="intro">
        <Notices/>
        <LevelPicker/>
        <Brief/>
        <Scoreboard/>
        if session.game.is_finished() { <Victory/> }
      </div>
      <main>
        <div class="picture">
          <Stage key={session.level.id}/>
          <div aria-live="polite">
            if session.cheer is some(cheer) { <strong class="cheer" key={cheer}>{cheer}</strong> }
          </div>
        </div>
        <Controls/>
      </main>
    </div>
    <aside>
      <Roster/>
      <Legend/>
    </aside>
    <dialog.ConfirmDialog/>
    <tooltips.Tooltips/>
  </div>
}

view UnitButton() {
  unit = weighing.unit
  label = "Weights are in {unit.name}. Switch to {unit.other().words}"

  <button
    class="ghost icon unit"
    aria-label={label}
    data-tip={label}
    on.click={weighing.switch_unit()}
  >
    {unit.name}
  </button>
}

view SoundButton() {
  label = if drums.is_muted { "Turn sound on" } else { "Turn sound off" }

  <button class="ghost icon" aria-label={label} data-tip={label} on.click={drums.toggle_sound()}>
    <Icon name={if drums.is_muted { icons.volume_x } else { icons.volume_2 }}/>
  </button>
}
