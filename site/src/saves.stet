// What's kept in the browser, and how it takes in a save from the page's earlier version.
import json { Json }
import ./progress { Progress }

// `revision` counts the changes that have been saved. `taken_in` is the earlier version's save, as
// it was when it was last taken in.
pub data Save { progress: Progress, revision: Int, taken_in: Progress }

pub Save is Json

pub const blank = Save { progress: Progress {}, revision: 0, taken_in: Progress {} }

// A tab that still has the earlier version may go on saving, so this can happen more than once.
pub fn Save.take_in(edit self, earlier: Progress) {
  spec before = old @progress

  // Nothing newer is replaced.
  claim every id, route in before.routes { @progress.routes.get(id) == route }
  claim keeps_bests(@progress, before)
  claim if old @revision > 0 { @progress.level_id == before.level_id }

  // Every other game opens, and every best is kept or beaten.
  claim if earlier == old @taken_in {
    identical(self, old self)
  } else {
    keeps_bests(@progress, earlier) and every id, route in earlier.routes {
      before.routes.has(id) or @progress.routes.get(id) == route
    }
  }

  // No best is made up.
  claim every id, best in @progress.fewest_moves {
    before.fewest_moves.get(id) == best or earlier.fewest_moves.get(id) == best
  }

  if earlier == @taken_in { return }
  if @revision == 0 { @progress.level_id = earlier.level_id }
  for id, route in earlier.routes {
    if not @progress.routes.has(id) { @progress.routes[id] = route }
  }

  for id, best in earlier.fewest_moves {
    @progress.fewest_moves[id] = min(best, @progress.fewest_moves.get(id) else best)
  }

  @taken_in = earlier
}

spec fn keeps_bests(now: Progress, then: Progress) -> Bool {
  every id, best in then.fewest_moves { now.fewest_moves.get(id) is some(kept) and kept <= best }
}
