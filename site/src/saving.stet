// Keeping the player's progress in the browser, so that it outlasts even a crash.
import browser
import storage
import ./progress { Progress }
import ./saves { Save }
import ./session

// This file holds the save's revision. Unlike the save, it's read straight from the disk.
const revision_file = "revision"

// The page opens after this long, even if the browser hasn't found the newest save.
const longest_wait = 5s

live slot = storage.slot("save", saves.blank, area: :unsent, on.outside_change: session.settle())

// The page's earlier version saved here. It's only ever read.
live earlier = storage.slot("progress", Progress {}, on.outside_change: session.settle())

live save = opened(@slot.value, @earlier.value)
pub live record = @save.progress
pub var is_loading = true

// After a crash the slot opens with a stale save, and the newest comes back a moment later. A
// move in that moment would overwrite it, so play has to wait.
task load {
  await race(() => await catch_up(), () => await sleep(longest_wait))
  @is_loading = false
}

fn catch_up() {
  :found(file) = await Storage.get_file(revision_file) else return
  newest = (await Files.read_text(file))?.to_int() else return
  await until @slot.value.revision >= newest
}

action write_revision(revision: Int) {
  overlap if running

  _ = await Storage.set_file(revision_file, File(["{revision}"], revision_file))
}

// Makes a change to the newest progress, and saves it.
pub fn change<R: Owned>(make_change: pure fn(edit Progress) -> R) -> R {
  found = @earlier.value
  answer = @slot.change(stored => {
    var next = opened(stored, found)
    answer = make_change(edit next.progress)
    if next != stored { stored = Save { ..next, revision: stored.revision + 1 } }
    answer
  })

  if not @slot.has_failed { write_revision(@slot.value.revision) }
  answer
}

fn opened(take save: Save, earlier: Progress) -> Save {
  save.take_in(earlier)
  save
}
