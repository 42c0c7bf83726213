// A puzzle about building a human pyramid at the Dahi Handi festival.
import widgets/dialog
import ./controls { Controls }
import ./level_picker { LevelPicker }
import ./session
import ./victory { Victory }
import ./roster { Roster }
import ./scoreboard { Brief, Scoreboard }
import ./stage { Stage }

view Page() {
  <div class="page dark">
    <header>
      <h1>"Reaching the Curd Pot"</h1>
    </header>
    <div class="intro"><LevelPicker/><Brief/></div>
    <main>
      <div class="picture">
        <Stage key={session.level.id}/>
        if session.game.is_finished() { <Victory/> }
      </div>
      <Controls/>
    </main>
    <aside>
      <Scoreboard/>
      <Roster/>
    </aside>
    <dialog.ConfirmDialog/>
  </div>
}
