// Changes that have yet to be folded into the saves. A browser has no lock on its storage, so of
// two tabs that rewrite a save at once, one would undo the other's work. Each change here has a key
// of its own, as in "pending/STAMP/RANDOM", so nothing can be written over it, or it over anything.
import json
import page
import ./changes { Change }

pub const prefix = "pending/"

// `change` is none if its text couldn't be read.
pub data Entry { key: Text, stamp: Int, change: Change? }

// Every tab has them in the same order, with the oldest first.
pub var entries = stored_entries()
pub live all = @entries.filter_map(entry => entry.change)
pub live has_unreadable = @entries.any(entry => entry.change is none)
pub live last_stamp = @entries.last()?.stamp else 0

// The keys of those that are in this tab's shelf, and are still stored.
var folded_in: List<Text> = []

fn stored_entries() -> List<Entry> {
  Storage.keys(:unsent).filter_map(key => read_entry(key)).sorted_by(entry => entry.stamp)
}

fn read_entry(key: Str) -> Entry? {
  (stamp, _) = (try key.strip_prefix(prefix)).cut('/')
  Entry { key, stamp: try stamp.to_int(), change: changes.read(try Storage.get(:unsent, key)) }
}

pub fn read_again() {
  @entries = stored_entries().filter(entry => not @folded_in.has(entry.key))
}

// Stamps it with the time, unless the clock is behind `after` or an earlier change. Returns false
// if it couldn't be stored.
pub fn add(change: Change, after: Int) -> Bool {
  stamp = max(Clock.now().ms(), max(after, @last_stamp) + 1)
  key = "{prefix}{stamp}/{page.uuid()}"
  is_stored = Storage.set(:unsent, key, json.encode(change))
  if is_stored { @entries.push(Entry { key, stamp, change }) }
  is_stored
}

// This tab then leaves them out, but a reload still needs them until the shelf has been saved.
pub fn mark_folded_in() {
  for entry in @entries {
    if entry.change is none {
      _ = Storage.set(:unsent, "unread.{entry.key}", Storage.get(:unsent, entry.key))
    }

    @folded_in.push(entry.key)
  }

  @entries = []
}

pub fn remove_folded_in() {
  for key in @folded_in { _ = Storage.set(:unsent, key, none) }
  @folded_in = []
}
