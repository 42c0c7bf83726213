// The messages about saves and links, which stay until they're dismissed or a move is made.
import ./pending
import ./receiving
import ./recovery
import ./saving
import ./slots

live is_save_lost = slots.save.has_notice
live is_shelf_lost = slots.shelf_save.has_notice

pub fn dismiss_all() {
  saving.dismiss_unreadable()
  recovery.dismiss_still_looking()
  receiving.dismiss_refusal()
}

pub view Notices() {
  <div class="notices">
    if recovery.is_still_looking {
      <Notice on.dismiss={recovery.dismiss_still_looking()}>
        "Still looking for your newest save. A move now may replace it."
      </Notice>
    }
    if @is_save_lost or @is_shelf_lost {
      <Notice on.dismiss={saving.dismiss_unreadable()}>
        match (@is_save_lost, @is_shelf_lost) {
          (true, false) => "Your saved progress couldn't be read, so you're starting afresh."
          (false, _) => "Your own pots couldn't be read, so that list is starting afresh."
          else => "Your saved progress and your own pots couldn't be read, so you're starting afresh."
        }
      </Notice>
    }
    if pending.has_unreadable {
      <Notice on.dismiss={saving.dismiss_unreadable()}>
        "A change to your pots couldn't be read, so it's left out."
      </Notice>
    }
    if receiving.refusal is some(reason) {
      <Notice on.dismiss={receiving.dismiss_refusal()}>{reason}</Notice>
    }
  </div>
}

view Notice(children: view(), on.dismiss) {
  <div class="notice">
    <p role="alert">children()</p>
    <button class="small" on.click={on.dismiss()}>"Dismiss"</button>
  </div>
}
