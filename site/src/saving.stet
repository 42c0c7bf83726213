// Keeping the player's progress in the browser, so that it outlasts even a crash. Only play
// rewrites the saves. Any other change is left pending, and shows on top of them until play folds
// it in.
import browser
import json { Json }
import storage
import ./changes { Change }
import ./pending
import ./progress { Progress }
import ./saves { Revised, Save, ShelfSave }
import ./session
import ./shelf { Shelf }

const shelf_key = "shelf"

// These files hold the saves' revisions. Unlike the saves, they're read straight from the disk. The
// first may hold a pending change's stamp instead, so a save that folds it in gets a higher
// revision.
const revision_file = "revision"
const shelf_revision_file = "shelf-revision"

// The page opens after this long, even if the browser hasn't found the newest save.
const longest_wait = 5s

// If its text can't be read, the slot copies that to "save.unread" before it saves over it.
live slot = storage.slot(
  "save",
  saves.blank,
  from_text: saves.read,
  area: :unsent,
  on.outside_change: session.settle(),
)

live shelf_slot = storage.slot(
  shelf_key,
  saves.blank_shelf,
  from_text: saves.read_shelf,
  area: :unsent,
  on.outside_change: session.settle(),
)

// The page's earlier version saved here. It's only ever read.
live earlier_slot = storage.slot(
  "progress",
  Progress {},
  from_text: saves.read_earlier,
  on.outside_change: session.settle(),
)

live other_tabs = storage.watch(pending.prefix, on.outside_change: hear_of_change())

fn hear_of_change() {
  read_again()
  session.settle()
}

live earlier: Progress? = if @earlier_slot.is_unreadable { none } else { @earlier_slot.value }
live save = saves.open(readable(@slot.value, saves.blank, @slot.is_unreadable), @earlier)

pub live record = Progress {
  ..@save.progress,
  level_id: @outcome.opened else @save.progress.level_id,
}

pub live has_notice = @save.has_notice

live shelf_save =
  saves.open_shelf(readable(@shelf_slot.value, saves.blank_shelf, @shelf_slot.is_unreadable))

live outcome = changes.apply_all(@shelf_save.shelf, pending.all)
pub live own = @outcome.own
pub live has_shelf_notice = @shelf_save.has_notice
pub live has_unread_change = pending.entries.any(entry => entry.change is none)

// How the wait for the newest save stands. The page is open in all but the first of these.
type Wait = holding | announced | dismissed | over

var wait = Wait.holding
pub live is_loading = @wait == :holding
pub live is_still_looking = @wait == :announced

// After a crash the slot opens with a stale save, and the newest comes back a moment later. A
// move in that moment would overwrite it, so play has to wait.
task load {
  await catch_up()
  drop_padding()
  @wait = :over
}

task open_anyway {
  run while @is_loading

  await sleep(longest_wait)
  @wait = :announced
}

pub fn dismiss_still_looking() {
  if @is_still_looking { @wait = :dismissed }
}

// An earlier version saved titles with their padding, which could fill the storage. This goes
// around the slot, which would keep a copy of the text that it replaced.
fn drop_padding() {
  @shelf_slot.read_again()
  if @shelf_slot.is_unreadable or @shelf_slot.has_failed { return }
  text = Storage.get(:unsent, shelf_key) else return
  trimmed = json.encode(@shelf_slot.value)
  if trimmed.size < text.size {
    _ = Storage.set_if_unchanged(:unsent, shelf_key, text, trimmed)
  }
}

fn catch_up() {
  newest = await read_revision(revision_file)
  newest_shelf = await read_revision(shelf_revision_file)

  // Unreadable text has no revision to wait for, and the player is told about it.
  await until @slot.value.revision >= newest
    or pending.entries.any(entry => entry.stamp == newest)
    or @slot.is_unreadable
  await until @shelf_slot.value.revision >= newest_shelf or @shelf_slot.is_unreadable
}

// With no revision on the disk, there's nothing to wait for.
fn read_revision(name: Str) -> Int {
  :found(file) = await Storage.get_file(name) else return 0
  (await Files.read_text(file))?.to_int() else 0
}

action write_revision(name: Text, revision: Int) {
  overlap if running

  _ = await Storage.set_file(name, File(["{revision}"], name))
}

// A tab that was frozen may have missed a change, or not have heard that a text is now unreadable.
fn read_again() {
  @slot.read_again()
  @shelf_slot.read_again()
  pending.read_again()
}

// Makes a change that isn't play. Returns false if there's no room for its pot.
pub fn request(wanted: Change) -> Bool {
  read_again()
  var tried = copy @own
  if not wanted.apply(edit tried) { return false }
  if pending.add(wanted, after: @slot.value.revision) {
    // While a save is awaited, the file has to go on naming it, for the next tab that opens.
    if @wait == :over { write_revision(revision_file, pending.last_stamp) }
  } else {
    // A save may still fit, as after a deletion. If not, its slot keeps it for now, and says so.
    fold_in(unstored: [wanted])
  }

  true
}

// Moves the pending changes into the saves, and then any that couldn't be stored by themselves.
fn fold_in(take unstored: List<Change> = []) {
  read_again()
  if pending.entries.is_empty() and unstored.is_empty() { return }
  (after, stamp) =
    (changes.apply_all(@shelf_save.shelf, pending.all + unstored), pending.last_stamp)
  if after.own != @shelf_save.shelf { rewrite_shelf(it => it.shelf = after.own) }
  rewrite_save(it => {
    if after.opened is some(id) { it.progress.level_id = id }
    it.revision = max(it.revision, stamp)
  })

  pending.mark_folded_in()
  if not @shelf_slot.has_failed { pending.remove_folded_in() }
}

// These two are for play. They change the newest progress or pots, and save them.
pub fn play_ten<R: Owned>(update: pure fn(edit Progress) -> R) -> R {
  fold_in()
  rewrite_save(it => update(edit it.progress))
}

pub fn play_own<R: Owned>(update: pure fn(edit Shelf) -> R) -> R {
  fold_in()
  rewrite_shelf(it => update(edit it.shelf))
}

pub fn dismiss_notice() {
  if @has_notice { rewrite_save(it => it.has_notice = false) }
  if @has_shelf_notice { rewrite_shelf(it => it.has_notice = false) }
  if @has_unread_change { fold_in() }
}

fn rewrite_save<R: Owned>(update: pure fn(edit Save) -> R) -> R {
  found = @earlier
  rewrite(@slot, saves.blank, revision_file, stored => saves.open(stored, found), update)
}

fn rewrite_shelf<R: Owned>(update: pure fn(edit ShelfSave) -> R) -> R {
  answer = rewrite(@shelf_slot, saves.blank_shelf, shelf_revision_file, saves.open_shelf, update)

  // Changes that were folded in while the storage was full have now been saved too.
  if not @shelf_slot.has_failed { pending.remove_folded_in() }
  answer
}

// Opens the newest save in the slot and updates it. If that makes a difference, it's stored as the
// next revision. The file then names the revision, for the page to wait for after a crash.
fn rewrite<T: Revised + Json + Equal + Copy + Owned, R: Owned>(
  slot: storage.slot<T>,
  blank: T,
  file: Str,
  open: pure fn(T?) -> T,
  update: pure fn(edit T) -> R,
) -> R {
  slot.read_again()
  is_unreadable = slot.is_unreadable
  answer = slot.change(stored => {
    before = open(readable(stored, blank, is_unreadable))
    var after = copy before
    answer = update(edit after)
    if after != before { stored = after.next_revision() }
    answer
  })

  if not slot.has_failed { write_revision(file, slot.value.current_revision()) }
  answer
}

// A slot gives its default for unreadable text, or else what it has since failed to save over that.
fn readable<T: Equal + Copy>(value: T, blank: T, is_unreadable: Bool) -> T? {
  if is_unreadable and value == blank { none } else { value }
}
