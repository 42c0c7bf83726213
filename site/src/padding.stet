// An earlier version saved titles with their padding, which could fill the storage.
import json
import ./slots { shelf_key }

// Each title was trimmed as the shelf was read, so this only has to store it again. It goes around
// the slot, which would keep a copy of the text that it replaced.
pub fn trim_saved_titles() {
  slots.read_again()
  if slots.is_shelf_unreadable or slots.has_shelf_failed { return }
  text = Storage.get(:unsent, shelf_key) else return
  trimmed = json.encode(slots.shelf_save)
  if trimmed.size < text.size {
    _ = Storage.set_if_unchanged(:unsent, shelf_key, text, trimmed)
  }
}
