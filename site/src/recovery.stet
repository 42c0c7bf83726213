// The wait after a crash. The slots then open with stale saves, and the newest come back a moment
// later. A move in that moment would overwrite them, so play has to wait.
import browser
import ./padding
import ./pending
import ./slots

// These files say which revisions to wait for. Unlike the saves, they're read straight from the
// disk. The first may hold a pending change's stamp instead.
pub const save_file = "revision"
pub const shelf_file = "shelf-revision"

// The page opens after this long, even if the browser hasn't found the newest save.
const longest_wait = 5s

// How the wait for the newest save stands. The page is open in all but the first of these.
type Wait = holding | announced | dismissed | over

var wait = Wait.holding
pub live is_loading = @wait == :holding
pub live is_still_looking = @wait == :announced

task load {
  await catch_up()
  padding.trim_saved_titles()
  @wait = :over
}

task open_anyway {
  run while @is_loading

  await sleep(longest_wait)
  @wait = :announced
}

pub fn dismiss_still_looking() {
  if @is_still_looking { @wait = :dismissed }
}

fn catch_up() {
  newest = await read_revision(save_file)
  newest_shelf = await read_revision(shelf_file)

  // Unreadable text has no revision to wait for, and the player is told about it.
  await until slots.save.revision >= newest
    or pending.entries.any(entry => entry.stamp == newest)
    or slots.is_save_unreadable
  await until slots.shelf_save.revision >= newest_shelf or slots.is_shelf_unreadable
}

// With no revision on the disk, there's nothing to wait for.
fn read_revision(file: Str) -> Int {
  :found(found) = await Storage.get_file(file) else return 0
  (await Files.read_text(found))?.to_int() else 0
}

pub action write_revision(file: Text, revision: Int) {
  overlap if running

  _ = await Storage.set_file(file, File(["{revision}"], file))
}

// While a save is awaited, the file has to go on naming it, for the next tab that opens.
pub fn write_stamp(stamp: Int) {
  if @wait == :over { write_revision(save_file, stamp) }
}
