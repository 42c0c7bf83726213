// What's kept in the browser, and how it takes in a save from the page's earlier version.
import json { Json }
import ./levels
import ./progress { Progress }
import ./shelf { Shelf }

// A save's revision is 0 until it's first stored, and higher each time after that.
pub trait Revised {
  current_revision(self) -> Int
  next_revision(self) -> Self
}

// `revision` isn't a count, since it jumps past the stamp of each pending change that's folded in,
// and that's a time. `taken_in` is the earlier version's save, as it was when it was last taken in.
// `has_notice` is true from when a save couldn't be read until the player has dismissed that news
// or made a move.
pub data Save { progress: Progress, revision: Int, taken_in: Progress, has_notice: Bool }

pub Save is Json

pub Save is Revised {
  fn current_revision(self) -> Int { @revision }
  fn next_revision(self) -> Save { Save { ..self, revision: @revision + 1 } }
}

pub const blank = Save {
  progress: Progress {},
  revision: 0,
  taken_in: Progress {},
  has_notice: false,
}

// These two refuse an unknown field, or a best for an unknown pot, since skipping either could hide
// a star.
pub fn read(text: Str) -> Save? {
  save = json.decode_saved<Save>(text) catch _ { return none }
  if knows_each_best(save.progress) { save } else { none }
}

pub fn read_earlier(text: Str) -> Progress? {
  progress = json.decode_saved<Progress>(text) catch _ { return none }
  if knows_each_best(progress) { progress } else { none }
}

fn knows_each_best(progress: Progress) -> Bool {
  progress.fewest_moves.all((id, _) => levels.all.any(level => level.id == id))
}

// The save that the player gets. Each argument is none if its text couldn't be read, and blank if
// there's no text.
pub fn open(stored: Save?, earlier: Progress?) -> Save {
  // No star goes without a word.
  claim match stored {
    some(save) => keeps_bests(result.progress, save.progress)
    none => result.has_notice and result.progress == Progress {}
  }

  claim if stored == blank {
    match earlier {
      some(progress) => keeps_bests(result.progress, progress)
      none => result.has_notice and result.progress == Progress {}
    }
  }

  // Nor does a game.
  claim if stored is some(save) {
    every id, route in save.progress.routes { result.progress.routes.get(id) == route }
  }

  // The notice isn't raised or dropped for any other reason.
  claim if stored is some(save) and (save.revision != 0 or earlier is not none) {
    result.has_notice == save.has_notice
  }

  // The earlier version's save counts as taken in, or it would stand in for the newer one.
  var save = stored
    else return Save { ..blank, taken_in: earlier else Progress {}, has_notice: true }
  match earlier {
    some(progress) => save.take_in(progress)
    none => if save.revision == 0 { save.has_notice = true }
  }

  save
}

// A tab that still has the earlier version may go on saving, so this can happen more than once.
fn Save.take_in(edit self, earlier: Progress) {
  spec before = old @progress

  // Nothing newer is replaced.
  claim every id, route in before.routes { @progress.routes.get(id) == route }
  claim keeps_bests(@progress, before)
  claim if old @revision > 0 { @progress.level_id == before.level_id }

  // Every other game opens, and every best is kept or beaten.
  claim if earlier == old @taken_in {
    identical(self, old self)
  } else {
    keeps_bests(@progress, earlier) and every id, route in earlier.routes {
      before.routes.has(id) or @progress.routes.get(id) == route
    }
  }

  // No best is made up.
  claim every id, best in @progress.fewest_moves {
    before.fewest_moves.get(id) == best or earlier.fewest_moves.get(id) == best
  }

  if earlier == @taken_in { return }
  if @revision == 0 { @progress.level_id = earlier.level_id }
  for id, route in earlier.routes {
    if not @progress.routes.has(id) { @progress.routes[id] = route }
  }

  for id, best in earlier.fewest_moves {
    @progress.fewest_moves[id] = min(best, @progress.fewest_moves.get(id) else best)
  }

  @taken_in = earlier
}

spec fn keeps_bests(now: Progress, then: Progress) -> Bool {
  every id, best in then.fewest_moves { now.fewest_moves.get(id) is some(kept) and kept <= best }
}

// The player's own pots are saved apart from the rest. A tab that was opened before there was a
// maker would find a Save with pots in it unreadable, and would save over it.
pub data ShelfSave { shelf: Shelf, revision: Int, has_notice: Bool }

pub ShelfSave is Json

pub ShelfSave is Revised {
  fn current_revision(self) -> Int { @revision }
  fn next_revision(self) -> ShelfSave { ShelfSave { ..self, revision: @revision + 1 } }
}

pub const blank_shelf = ShelfSave { shelf: shelf.empty, revision: 0, has_notice: false }

pub fn read_shelf(text: Str) -> ShelfSave? {
  json.decode_saved<ShelfSave>(text) catch _ { return none }
}

// `stored` is none if its text couldn't be read.
pub fn open_shelf(stored: ShelfSave?) -> ShelfSave {
  claim match stored {
    some(save) => result == save
    none => result.has_notice and result.shelf.pots.is_empty()
  }

  stored else ShelfSave { ..blank_shelf, has_notice: true }
}
