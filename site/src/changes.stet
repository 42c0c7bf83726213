// What can be done to the pots, other than playing them.
import json { Json }
import ./designs { Setup }
import ./pots { Pot }
import ./shelf { Shelf }

pub type Change =
  | show(level_id: Text)
  | hang(draft: Pot, edited: Setup?)
  | receive(Pot)
  | delete(Setup)

pub Change is Json

pub fn read(text: Str) -> Change? {
  json.decode_saved<Change>(text) catch _ { return none }
}

spec fn Change.is_about(self, setup: Setup) -> Bool {
  match self {
    :show(_) => false
    :hang(_, edited) => edited == setup
    :receive(sent) => sent.design.setup == setup
    :delete(doomed) => doomed == setup
  }
}

// Returns false if there's no room for its pot.
pub fn Change.apply(self, edit own: Shelf) -> Bool {
  claim result or (old own.pots.size == 50 and identical(own, old own))
  claim every pot in old own.pots { @is_about(pot.design.setup) or own.pots.has(pot) }

  match self {
    :show(_) => {}
    :hang(draft, edited) => return own.hang(draft.design, edited: edited)
    :receive(sent) => return own.receive(sent)
    :delete(setup) => own.delete(setup)
  }

  true
}

// `opened` is the id of the last pot that was chosen, hung or received, if there was one.
pub data Outcome { own: Shelf, opened: Text? = none }

pub fn apply_all(take own: Shelf, changes: [Change]) -> Outcome {
  var outcome = Outcome { own }
  for change in changes {
    if not change.apply(edit outcome.own) { continue }
    match change {
      :show(level_id) => outcome.opened = level_id
      :hang(pot, _) | :receive(pot) => outcome.opened = pot.design.setup.id()
      :delete(_) => {}
    }
  }

  outcome
}
