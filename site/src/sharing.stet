// The button that shows a pot's link.
import browser
import widgets/dialog
import ./links
import ./pots { Pot }

pub view ShareButton(pot: Pot, ...button) {
  var is_open = false

  <button ... aria-haspopup="dialog" on.click={@is_open = true}>"Share"</button>
  if @is_open { <ShareDialog pot={pot} on.close={@is_open = false}/> }
}

view ShareDialog(pot: Pot, on.close) {
  var outcome = ""
  live link = "{window.origin}/#{links.write(pot)}"

  action copy_link() {
    skip if running

    is_copied = await Clipboard.write(@link)
    @outcome = if is_copied { "Copied." } else { "Select the link and copy it by hand." }
  }

  <dialog.Dialog class="share" aria-label="Share this pot" on.close={on.close()}>
    <h2 class="pot-title">"Share “{pot.level().title}”"</h2>
    <p>"Whoever opens this link gets the pot, and your par of {pot.level().par()} to match."</p>
    <label>"Link" <input readonly value={@link}/></label>
    <footer>
      <span class="outcome" role="status">{@outcome}</span>
      <button on.click={on.close()}>"Done"</button>
      <button class="primary" autofocus on.click={copy_link()}>"Copy link"</button>
    </footer>
  </dialog.Dialog>
}
