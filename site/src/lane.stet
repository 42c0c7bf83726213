// The lane in which a pyramid is built, and its footholds. These are stacked like bricks, so one
// that's above the ground lies between two in the tier below, and each has six neighbors.
//
//     tier 2        0   1
//     tier 1      0   1   2
//     tier 0    0   1   2   3

// No lane comes near this bound. It's here so that sums of coordinates can't overflow.
type Coordinate = Int where -1000 <= it <= 1000

pub data Spot { tier: Coordinate, column: Coordinate }

// How far the foothold is from the lane's left end, in half columns.
pub fn Spot.across(self) -> Int { 2 * @column + @tier }

pub table Direction | rise: Int | shift: Int | arrow: Str | words: Str {
  up_left           | 1         | -1         | "↖"        | "up and left"
  up_right          | 1         | 0          | "↗"        | "up and right"
  left              | 0         | -1         | "←"        | "left"
  right             | 0         | 1          | "→"        | "right"
  down_left         | -1        | 0          | "↙"        | "down and left"
  down_right        | -1        | 1          | "↘"        | "down and right"
}

pub spec fn are_neighbors(a: Spot, b: Spot) -> Bool {
  (rise, run) = ((a.tier - b.tier).abs(), (a.across() - b.across()).abs())
  (rise == 0 and run == 2) or (rise == 1 and run == 1)
}

// One tier up, and half a column to either side.
pub spec fn Spot.is_over(self, lower: Spot) -> Bool {
  @tier == lower.tier + 1 and (@across() - lower.across()).abs() == 1
}

pub fn Spot.toward(self, direction: Direction) -> Spot {
  claim are_neighbors(self, result)
  claim (result.tier > @tier) == (direction is :up_left | :up_right)
  claim (result.tier < @tier) == (direction is :down_left | :down_right)
  claim (result.across() < @across()) == (direction is :up_left | :left | :down_left)

  Spot { tier: @tier + direction.rise, column: @column + direction.shift }
}

// `pot` is the foothold from which the pot is reached, and `cow` is a column of the ground.
pub data Lane { width: Int, pot: Spot, cow: Int? = none }

// Between the lane's two ends, and from the ground up to the pot's tier.
pub spec fn Lane.surrounds(self, spot: Spot) -> Bool {
  0 <= spot.tier <= @pot.tier and spot.tier <= spot.across() <= 2 * (@width - 1) - spot.tier
}

pub spec fn Lane.has_cow_at(self, spot: Spot) -> Bool { spot.tier == 0 and @cow == spot.column }

pub fn Lane.has(self, spot: Spot) -> Bool {
  claim result == (@surrounds(spot) and not @has_cow_at(spot))

  if spot.tier == 0 and @cow == spot.column { return false }
  0 <= spot.tier <= @pot.tier and 0 <= spot.column < @width - spot.tier
}

pub fn Lane.ground(self) -> List<Spot> {
  List.filled_by(@width, column => Spot { tier: 0, column }).filter(spot => @has(spot))
}

pub fn Lane.tier_count(self) -> Int { @pot.tier + 1 }

// Each tier of the pyramid reaches half a column further to each side than the one above it.
pub spec fn Lane.is_under_pot(self, spot: Spot) -> Bool {
  (spot.across() - @pot.across()).abs() <= @pot.tier - spot.tier
}

// The footholds in one tier of the pyramid that has the pot at its peak.
pub fn Lane.pyramid_tier(self, tier: Int) -> List<Spot> {
  claim every spot: Spot {
    result.has(spot) == (spot.tier == tier and @is_under_pot(spot))
  }

  List.filled_by(@tier_count() - tier, i => Spot { tier, column: @pot.column + i })
}

pub fn Lane.pyramid(self) -> List<Spot> {
  var spots = List<Spot>()
  for tier in 0..@tier_count() { spots.append(@pyramid_tier(tier)) }
  spots
}
