// A pot as the page lists and plays it, in one shape, whether it's one of the ten or the player's
// own. Either kind is found by its level's id.
import ./game { Step }
import ./levels { Level }
import ./pots { Pot }
import ./progress { Attempt, Progress, replay }
import ./shelf { Shelf }

// `index` is its place among those of its kind. `own` is none for one of the ten.
pub data Listing {
  level: Level,
  index: Int,
  steps: List<Step>,
  best: Int?,
  stars: Int,
  own: Pot? = none,
}

pub fn Listing.attempt(self) -> Attempt { replay(@level, @steps) }

fn one_of_ten(record: Progress, index: Size) -> Listing {
  level = levels.all[index]
  Listing {
    level,
    index,
    steps: record.routes.get(level.id) else [],
    best: record.fewest_moves.get(level.id),
    stars: record.stars(level),
  }
}

fn one_of_own(own: Shelf, index: Size) -> Listing {
  pot = own.pots[index]
  Listing {
    level: pot.level(),
    index,
    steps: pot.steps,
    best: pot.best,
    stars: pot.stars,
    own: pot,
  }
}

pub fn all_ten(record: Progress) -> List<Listing> {
  List.filled_by(levels.all.size, index => one_of_ten(record, index))
}

pub fn all_own(own: Shelf) -> List<Listing> {
  List.filled_by(own.pots.size, index => one_of_own(own, index))
}

pub fn find(record: Progress, own: Shelf, id: Str) -> Listing? {
  if levels.all.find_where(level => level.id == id) is some(index) {
    return one_of_ten(record, index)
  }

  one_of_own(own, try own.pots.find_where(pot => pot.design.setup.id() == id))
}

// The pot that was opened last, or the first of the ten if that has been deleted.
pub fn showing(record: Progress, own: Shelf) -> Listing {
  find(record, own, record.level_id) else one_of_ten(record, 0)
}
