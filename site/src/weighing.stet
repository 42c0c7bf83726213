// The unit that the player has chosen to see weights in. The rules never hear of it.
import storage
import ./units { Unit }

// It's kept apart from the saves, which an older tab would find unreadable with a new field in
// them.
live slot = storage.slot("unit", Unit.kg)
pub live unit = @slot.value

pub fn switch_unit() { @slot.set(@unit.other()) }
