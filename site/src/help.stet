// The rules, as the player is told them.
import icons { Icon }
import widgets/dialog
import widgets/shortcuts
import ./formation { Climber }
import ./gauges { Gauge }
import ./keys
import ./lane { Spot }
import ./weighing

pub view HelpButton() {
  var is_open = false

  <button
    class="ghost icon"
    aria-label="How to play"
    data-tip="How to play"
    on.click={@is_open = true}
  >
    <Icon name={icons.circle_question_mark}/>
  </button>
  if @is_open {
    <dialog.Dialog class="help" aria-label="The rules" on.close={@is_open = false}>
      <h2 tabindex="-1" autofocus>"How to play"</h2>
      <Rules/>
      <shortcuts.Sheet class="keys" commands={keys.commands}/>
      <footer><button class="primary" on.click={@is_open = false}>"Got it"</button></footer>
    </dialog.Dialog>
  }
}

view Rules() {
  <p>
    "At Dahi Handi, teams build human pyramids to reach a hanging pot of curd. Break the pot and "
    "bring everyone down, in as few moves as you can."
  </p>
  <ul>
    <li><b>"A move"</b> " takes one person one foothold: sideways, or up or down a slant."</li>
    <li>
      <b>"On two shoulders,"</b>
      " a climber puts half of their weight and load on each. An odd kilogram goes to the left."
    </li>
    <li>
      <b>"On one shoulder,"</b>
      " they put all of it there, and can't carry anyone or break the pot."
    </li>
    <li>
      <b>"Stamina"</b>
      " drops by one after each move that leaves someone carrying over three quarters of their "
      "strength. It doesn't come back. With none left, three quarters is all that they can bear."
    </li>
    <li>
      <b>"A step is refused"</b>
      " if it would overload or unseat anyone. Its arrow is red, and trying it costs nothing."
    </li>
    <li>
      <b>"Weights"</b>
      " can be shown in kilograms or pounds. The button beside the sound's switches between them."
    </li>
  </ul>
}

const example = Climber { person: :farah, spot: Spot { tier: 0, column: 0 }, stamina: 4 }

// Says what the figures on a climber mean.
pub view Legend() {
  width = gauges.gauge_width + 4

  <div class="legend">
    <svg viewBox="{-width / 2} -2 {width} 26" aria-hidden="true">
      <Gauge climber={example} load={48}/>
    </svg>
    <p class="muted">
      "A shirt shows weight, and a belt shows load out of strength, in {weighing.unit.name}. "
      "Past three quarters, the belt turns orange and each move costs a dot of stamina."
    </p>
  </div>
}
