// Keeping the player's progress in the browser, so that it outlasts even a crash.
import browser
import storage
import ./progress { Progress }
import ./saves { Save }
import ./session

// This file holds the save's revision. Unlike the save, it's read straight from the disk.
const revision_file = "revision"

// The page opens after this long, even if the browser hasn't found the newest save.
const longest_wait = 5s

// If its text can't be read, the slot copies that to "save.unread" before it saves over it.
live slot = storage.slot(
  "save",
  saves.blank,
  from_text: saves.read,
  area: :unsent,
  on.outside_change: session.settle(),
)

// The page's earlier version saved here. It's only ever read.
live earlier_slot = storage.slot(
  "progress",
  Progress {},
  from_text: saves.read_earlier,
  on.outside_change: session.settle(),
)

live earlier: Progress? = if @earlier_slot.is_unreadable { none } else { @earlier_slot.value }
live save = saves.open(readable(@slot.value, @slot.is_unreadable), @earlier)
pub live record = @save.progress
pub live has_notice = @save.has_notice
pub var is_loading = true

// After a crash the slot opens with a stale save, and the newest comes back a moment later. A
// move in that moment would overwrite it, so play has to wait.
task load {
  await race(() => await catch_up(), () => await sleep(longest_wait))
  @is_loading = false
}

fn catch_up() {
  :found(file) = await Storage.get_file(revision_file) else return
  newest = (await Files.read_text(file))?.to_int() else return

  // Unreadable text has no revision to wait for, and the player is told about it.
  await until @slot.value.revision >= newest or @slot.is_unreadable
}

action write_revision(revision: Int) {
  overlap if running

  _ = await Storage.set_file(revision_file, File(["{revision}"], revision_file))
}

// Makes a change to the newest progress, and saves it.
pub fn change<R: Owned>(make_change: pure fn(edit Progress) -> R) -> R {
  change_save(it => make_change(edit it.progress))
}

pub fn dismiss_notice() {
  if @has_notice { change_save(it => it.has_notice = false) }
}

fn change_save<R: Owned>(make_change: pure fn(edit Save) -> R) -> R {
  // A tab that was frozen may not have heard that the text is now unreadable.
  @slot.read_again()
  (is_unreadable, found) = (@slot.is_unreadable, @earlier)
  answer = @slot.change(stored => {
    before = saves.open(readable(stored, is_unreadable), found)
    var after = copy before
    answer = make_change(edit after)
    if after != before { stored = Save { ..after, revision: before.revision + 1 } }
    answer
  })

  if not @slot.has_failed { write_revision(@slot.value.revision) }
  answer
}

// A slot gives its default for unreadable text, or else what it has since failed to save over that.
fn readable(value: Save, is_unreadable: Bool) -> Save? {
  if is_unreadable and value == saves.blank { none } else { value }
}
