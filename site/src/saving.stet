// How all that the player does reaches the browser's storage. There are two ways.
//
// A link, the maker, a deletion and a choice of pot each `request` a Change. That's stored under a
// key of its own, by pending.stet. It shows on top of the saves, but doesn't rewrite them.
//
// Play is a move, Undo or Restart. It first folds the pending changes into the saves, and then
// rewrites the save that has its pot, by slots.stet.
import storage
import ./changes { Change }
import ./game { Step }
import ./listings { Listing }
import ./pending
import ./progress { Progress }
import ./recovery
import ./saves { ShelfSave }
import ./session
import ./slots

// The page shows `record` and `own`, which are the saves with the pending changes on top.
live outcome = changes.apply_all(slots.shelf_save.shelf, pending.all)
pub live own = @outcome.own

pub live record = Progress {
  ..slots.save.progress,
  level_id: @outcome.opened else slots.save.progress.level_id,
}

live other_tabs = storage.watch(pending.prefix, on.outside_change: hear_of_change())

fn hear_of_change() {
  read_again()
  session.settle()
}

// A tab that was frozen may have missed a change, or not have heard that a text is now unreadable.
fn read_again() {
  slots.read_again()
  pending.read_again()
}

// Returns false if there's no room for the change's pot.
pub fn request(wanted: Change) -> Bool {
  read_again()
  var tried = copy @own
  if not wanted.apply(edit tried) { return false }
  if pending.add(wanted, after: slots.save.revision) {
    recovery.write_stamp(pending.last_stamp)
  } else {
    // A save may still fit, as after a deletion. If not, its slot keeps it for now, and says so.
    fold_in(unstored: [wanted])
  }

  true
}

pub fn add_step(listing: Listing, step: Step) {
  fold_in()
  match listing.own {
    none => slots.rewrite_save(it => it.progress.add_step(listing.level, step))
    some(pot) => store_shelf(it => it.shelf.add_step(pot.design.setup, step))
  }
}

// Returns false if the game is no longer the one that the player has seen.
pub fn rewind(listing: Listing, seen: [Step], moves_kept: Size) -> Bool {
  fold_in()
  match listing.own {
    none => slots.rewrite_save(it => it.progress.rewind(listing.level, seen, moves_kept))
    some(pot) => store_shelf(it => it.shelf.rewind(pot.design.setup, seen, moves_kept))
  }
}

// Ends the news of whatever couldn't be read, in every tab, and sets its text aside.
pub fn dismiss_unreadable() {
  if slots.save.has_notice { slots.rewrite_save(it => it.has_notice = false) }
  if slots.shelf_save.has_notice { store_shelf(it => it.has_notice = false) }
  if pending.has_unreadable { fold_in() }
}

// Moves the pending changes into the saves, and then any that couldn't be stored by themselves.
fn fold_in(take unstored: List<Change> = []) {
  read_again()
  if pending.entries.is_empty() and unstored.is_empty() { return }
  after = changes.apply_all(slots.shelf_save.shelf, pending.all + unstored)
  stamp = pending.last_stamp
  if after.own != slots.shelf_save.shelf { store_shelf(it => it.shelf = after.own) }
  slots.rewrite_save(it => {
    if after.opened is some(id) { it.progress.level_id = id }

    // Another tab may be waiting for that stamp, and this save has to end its wait.
    it.revision = max(it.revision, stamp)
  })

  pending.mark_folded_in()
  if not slots.has_shelf_failed { pending.remove_folded_in() }
}

// The keys of changes that have been folded in can't go until the shelf is stored, and that may be
// some moves later if the storage was full.
fn store_shelf<R: Owned>(update: pure fn(edit ShelfSave) -> R) -> R {
  answer = slots.rewrite_shelf(update)
  if not slots.has_shelf_failed { pending.remove_folded_in() }
  answer
}
