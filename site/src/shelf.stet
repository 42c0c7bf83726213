// The player's own pots. Each is named by its setup, and holds its own game, best and stars.
import json { Json }
import ./designs { Design, Setup }
import ./game { Step }
import ./pots { Pot }

pub const most_pots = 50

// The oldest comes first.
pub type Shelf { pub readonly pots: List<Pot> }
  claim @pots.size <= 50
  // allow(slow-guard): a reader has refused more than 50 pots by now.
  claim every i in 0..@pots.size {
    every j in 0..i { @pots[j].design.setup != @pots[i].design.setup }
  }

pub Shelf is Json

pub const empty = Shelf { pots: [] }

pub fn Shelf.index_of(self, setup: Setup) -> Size? {
  claim match result {
    some(i) => @pots[i].design.setup == setup
    none => every pot in @pots { pot.design.setup != setup }
  }

  @pots.find_where(pot => pot.design.setup == setup)
}

pub fn Shelf.get(self, setup: Setup) -> read Pot? { @pots[try @index_of(setup)] }

// Every pot but the one with this setup is just as it was, and where it was.
spec fn Shelf.keeps_others(self, before: Shelf, setup: Setup?) -> Bool {
  every i, pot in before.pots { pot.design.setup == setup or @pots.get(i) == pot }
}

// Adds a draft, unless that pot is here already. Returns false if there's no room for it. It takes
// the place of `edited` if that's still a draft, which another tab may have put an end to.
pub fn Shelf.hang(edit self, design: Design, edited: Setup? = none) -> Bool {
  proved require design.is_sound()

  spec draft = old @pots.find_where(pot => pot.design.setup == edited and pot.is_draft())
  spec same = (old self).index_of(design.setup)
  claim if same is not none and same != draft {
    result and identical(self, old self)
  } else if draft is some(i) {
    result and @pots == (old @pots).with_item_at(i, Pot.draft(design))
  } else if old @pots.size < 50 {
    result and @pots == old @pots + [Pot.draft(design)]
  } else {
    not result and identical(self, old self)
  }

  claim @keeps_others(old self, edited)
  claim every i, pot in old @pots { pot.is_draft() or @pots[i] == pot }

  replaced = @pots.find_where(pot => pot.design.setup == edited and pot.is_draft())
  if @index_of(design.setup) is some(i) and replaced != i { return true }
  match replaced {
    some(i) => @pots[i] = Pot.draft(design)
    none if @pots.size < most_pots => @pots.push(Pot.draft(design))
    none => return false
  }

  true
}

// Takes in the design and the par of someone else's pot. Returns false if there's no room for it.
pub fn Shelf.receive(edit self, sent: Pot) -> Bool {
  spec setup = sent.design.setup
  claim result == ((old self).index_of(setup) is not none or old @pots.size < 50)
  claim @keeps_others(old self, setup)
  claim match (old self).index_of(setup) {
    some(i) => {
      (was, now) = ((old @pots)[i], @pots[i])
      is_better = not sent.is_draft() and (was.is_draft() or sent.route.size < was.route.size)
      @pots.size == old @pots.size
        and (now.design, now.steps, now.best) == (was.design, was.steps, was.best)
        and now.route == (if is_better { sent.route } else { was.route })
        and now.stars >= was.stars
    }
    none if result => @pots.size == old @pots.size + 1
      and @pots.last() is some(added)
      and (added.design, added.route) == (sent.design, sent.route)
      and added.is_untouched()
    none => identical(self, old self)
  }

  if not @hang(sent.design) { return false }
  index = @index_of(sent.design.setup) else panic("the pot has just been hung")
  @pots[index].offer(sent.route)
  true
}

pub fn Shelf.delete(edit self, setup: Setup) {
  claim match (old self).index_of(setup) {
    some(i) => @pots == (old @pots).without(i)
    none => identical(self, old self)
  }

  claim @index_of(setup) is none

  if @index_of(setup) is some(i) { _ = @pots.remove(i) }
}

// This and `rewind` have nothing to do if another tab has deleted the pot.
pub fn Shelf.add_step(edit self, setup: Setup, step: Step) {
  claim @pots.size == old @pots.size and @keeps_others(old self, setup)
  claim if (old self).index_of(setup) is some(i) {
    before = (old @pots)[i].attempt()
    if before.game.allows(step) {
      @pots[i].steps == before.route + [step]
    } else {
      identical(self, old self)
    }
  }

  if @index_of(setup) is some(i) { @pots[i].add_step(step) }
}

pub fn Shelf.rewind(edit self, setup: Setup, seen: [Step], moves: Size) -> Bool {
  claim @pots.size == old @pots.size and @keeps_others(old self, setup)
  claim match (old self).index_of(setup) {
    some(i) => result == ((old @pots)[i].attempt().route == seen)
      and (not result or @pots[i].steps == seen[..min(moves, seen.size)])
    none => result
  }

  index = @index_of(setup) else return true
  @pots[index].rewind(seen, moves)
}
