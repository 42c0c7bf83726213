// The figures that the page shows for the rules' kilograms.
import json { Json }

pub table Unit | words: Str {
  kg           | "kilograms"
  lb           | "pounds"
}

pub Unit is Json

pub fn Unit.other(self) -> Unit { if self == :kg { :lb } else { :kg } }

// A kilogram is 2.2 pounds, so any weight is a whole number of fifths of either unit.
fn Unit.fifths(self, kilograms: Int) -> Int {
  if self == :lb { 11 * kilograms } else { 5 * kilograms }
}

// How far a figure is from the true weight, in tenths of the unit.
spec fn Unit.error(self, figure: Int, kilograms: Int) -> Int {
  match self {
    :kg => (10 * figure - 10 * kilograms).abs()
    :lb => (10 * figure - 22 * kilograms).abs()
  }
}

// The nearest whole figure. There's never a tie, since no number of fifths makes a half.
pub fn Unit.figure(self, kilograms: Int) -> Int {
  claim @error(result, kilograms) < 5
  claim if self == :kg { result == kilograms }

  (@fifths(kilograms) + 2).floor_div(5)
}

// As in "84 kg".
pub fn Unit.amount(self, kilograms: Int) -> Text { "{@figure(kilograms)} {@name}" }

// What a load's figure would change by, which isn't always the nearest figure to the change.
pub fn Unit.change(self, load: Int, added: Int) -> Int {
  claim @figure(load) + result == @figure(load + added)
  claim @error(result, added) < 10

  // Rounding never hides a change, or turns it around.
  claim (result > 0) == (added > 0) and (result < 0) == (added < 0)

  @figure(load + added) - @figure(load)
}

// Figures for the parts of a whole, which add up to the whole's figure. The nearest ones may not,
// and then those that were rounded furthest are rounded the other way.
pub fn Unit.parts(self, kilograms: [Int]) -> List<Int> {
  claim result.size == kilograms.size and result.sum() == @figure(kilograms.sum())
  claim every i, part in kilograms { @error(result[i], part) < 10 }
  claim if self == :kg { result == kilograms }

  var figures = kilograms.map(part => @figure(part))
  whole = @figure(kilograms.sum())
  while figures.sum() != whole {
    nudge = if figures.sum() < whole { 1 } else { -1 }
    furthest = List
        .filled_by(figures.size, i => i)
        .max_by(i => nudge * (@fifths(kilograms[i]) - 5 * figures[i]))
      else panic("no parts add up to nothing")
    figures[furthest] += nudge
  }

  figures
}
