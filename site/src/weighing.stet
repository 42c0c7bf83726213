// The unit that the player has chosen to see weights in. The rules never hear of it.
import storage
import ./saving
import ./session
import ./slots
import ./units { Unit }

// It's kept apart from the saves, which an older tab would find unreadable with a new field in
// them.
live slot = storage.slot("unit", Unit.kg)
pub live unit = @slot.value

pub fn switch_unit() {
  // Every change to a game, a par, a best or a star goes through one of these.
  claim saving.add_step never called and saving.rewind never called
  claim saving.request never called
  claim slots.rewrite_save never called and slots.rewrite_shelf never called

  // Nor does it drop the pick or a refusal.
  claim session.select never called

  @slot.set(@unit.other())
}
