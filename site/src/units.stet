// The figures that the page shows for the rules' kilograms.
import json { Json }

pub table Unit | words: Str {
  kg           | "kilograms"
  lb           | "pounds"
}

pub Unit is Json

pub fn Unit.other(self) -> Unit {
  if self == :kg { :lb } else { :kg }
}

// A kilogram is 2.2 pounds, so any weight is a whole number of fifths of either unit.
fn Unit.fifths(self, kilograms: Int) -> Int {
  if self == :lb { 11 * kilograms } else { 5 * kilograms }
}

// How far a figure is from the true weight, in tenths of the unit.
spec fn Unit.error(self, figure: Int, kilograms: Int) -> Int {
  match self {
    :kg => (10 * figure - 10 * kilograms).abs()
    :lb => (10 * figure - 22 * kilograms).abs()
  }
}

// The nearest whole figure. There's never a tie, since no number of fifths makes a half.
pub fn Unit.figure(self, kilograms: Int) -> Int {
  claim @error(result, kilograms) < 5
  claim if self == :kg { result == kilograms }

  (@fifths(kilograms) + 2).floor_div(5)
}

// As in "84 kg".
pub fn Unit.amount(self, kilograms: Int) -> Text { "{@figure(kilograms)} {@name}" }

// What a load's figure would change by, which isn't always the nearest figure to the change.
pub fn Unit.change(self, load: Int, added: Int) -> Int {
  claim @figure(load) + result == @figure(load + added)
  claim @error(result, added) < 10

  // Rounding never hides a change, or turns it around.
  claim (result > 0) == (added > 0) and (result < 0) == (added < 0)

  @figure(load + added) - @figure(load)
}

// Figures for the parts of a whole, which add up to the whole's figure. The nearest ones may not,
// and then those that were rounded furthest are rounded the other way.
pub fn Unit.parts(self, kilograms: [Int]) -> List<Int> {
  spec nearest = kilograms.map(part => @figure(part))
  claim result.size == kilograms.size and result.sum() == @figure(kilograms.sum())
  claim every i, part in kilograms { @error(result[i], part) < 10 }
  claim if nearest.sum() == @figure(kilograms.sum()) { result == nearest }
  claim if self == :kg { result == kilograms }
  claim terminates

  var figures = kilograms.map(part => @figure(part))
  whole = @figure(kilograms.sum())
  while figures.sum() != whole {
    invariant figures.size == kilograms.size
    invariant every i, part in kilograms { @error(figures[i], part) < 10 }
    invariant if nearest.sum() == whole { figures == nearest }
    decreases (figures.sum() - whole).abs()

    nudge = if figures.sum() < whole { 1 } else { -1 }
    proof some_part_has_room(self, kilograms, figures, nudge)
    places = List.filled_by(figures.size, i => i)
    furthest = places.max_by(i => nudge * (@fifths(kilograms[i]) - 5 * figures[i]))
      else panic("an empty list already adds up")
    figures[furthest] += nudge
  }

  figures
}

// If the figures add up to too little, one of them was rounded down, and likewise for too much.
proof fn some_part_has_room(unit: Unit, kilograms: [Int], figures: [Int], nudge: Int) {
  spec scale = if unit == :lb { 11 } else { 5 }

  require figures.size == kilograms.size and (nudge == 1 or nudge == -1)
  decreases kilograms.size

  claim nudge * (scale * kilograms.sum() - 5 * figures.sum()) <= 0
    or any i in 0..figures.size { nudge * (scale * kilograms[i] - 5 * figures[i]) > 0 }

  last = kilograms.size - 1
  if last >= 0 {
    some_part_has_room(unit, kilograms[..last], figures[..last], nudge)
  }
}
