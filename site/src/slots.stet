// The saves as the browser keeps them: what they hold now, and how one is rewritten. saving.stet
// says when that's done.
import json { Json }
import storage
import ./progress { Progress }
import ./recovery
import ./saves { Revised, Save, ShelfSave }
import ./session

pub const shelf_key = "shelf"

// If its text can't be read, the slot copies that to "save.unread" before it saves over it.
live save_slot = storage.slot(
  "save",
  saves.blank,
  from_text: saves.read,
  area: :unsent,
  on.outside_change: session.settle(),
)

live shelf_slot = storage.slot(
  shelf_key,
  saves.blank_shelf,
  from_text: saves.read_shelf,
  area: :unsent,
  on.outside_change: session.settle(),
)

// The page's earlier version saved here. It's only ever read.
live earlier_slot = storage.slot(
  "progress",
  Progress {},
  from_text: saves.read_earlier,
  on.outside_change: session.settle(),
)

live earlier: Progress? = if @earlier_slot.is_unreadable { none } else { @earlier_slot.value }

pub live save =
  saves.open(readable(@save_slot.value, saves.blank, @save_slot.is_unreadable), @earlier)

pub live shelf_save =
  saves.open_shelf(readable(@shelf_slot.value, saves.blank_shelf, @shelf_slot.is_unreadable))

pub live is_save_unreadable = @save_slot.is_unreadable
pub live is_shelf_unreadable = @shelf_slot.is_unreadable
pub live has_shelf_failed = @shelf_slot.has_failed

// A slot gives its default for unreadable text, or else what it has since failed to save over that.
fn readable<T: Equal + Copy>(value: T, blank: T, is_unreadable: Bool) -> T? {
  if is_unreadable and value == blank { none } else { value }
}

pub fn read_again() {
  @save_slot.read_again()
  @shelf_slot.read_again()
}

pub fn rewrite_save<R: Owned>(update: pure fn(edit Save) -> R) -> R {
  found = @earlier
  rewrite(@save_slot, saves.blank, recovery.save_file, stored => saves.open(stored, found), update)
}

pub fn rewrite_shelf<R: Owned>(update: pure fn(edit ShelfSave) -> R) -> R {
  rewrite(@shelf_slot, saves.blank_shelf, recovery.shelf_file, saves.open_shelf, update)
}

// Opens the newest save in the slot and updates it. If that makes a difference, it's stored as the
// next revision. The file then names the revision, for the page to wait for after a crash.
fn rewrite<T: Revised + Json + Equal + Copy + Owned, R: Owned>(
  slot: storage.slot<T>,
  blank: T,
  file: Str,
  open: pure fn(T?) -> T,
  update: pure fn(edit T) -> R,
) -> R {
  slot.read_again()
  is_unreadable = slot.is_unreadable
  answer = slot.change(stored => {
    before = open(readable(stored, blank, is_unreadable))
    var after = copy before
    answer = update(edit after)
    if after != before { stored = after.next_revision() }
    answer
  })

  if not slot.has_failed { recovery.write_revision(file, slot.value.current_revision()) }
  answer
}
