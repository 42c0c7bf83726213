// A puzzle about building a human pyramid at the Dahi Handi festival.
import widgets/dialog
import ./controls { Controls }
import ./scoreboard { Brief, Scoreboard }
import ./stage { Stage }

view Page() {
  <div class="page dark">
    <header>
      <h1>"Reaching the Curd Pot"</h1>
    </header>
    <div class="intro"><Brief/></div>
    <main>
      <div class="picture"><Stage/></div>
      <Controls/>
    </main>
    <aside>
      <Scoreboard/>
    </aside>
    <dialog.ConfirmDialog/>
  </div>
}
