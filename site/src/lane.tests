const lane = Lane { width: 5, pot: Spot { tier: 2, column: 1 }, cow: 4 }

fn pairs(spots: [Spot]) -> List<(Int, Int)> { spots.map(spot => (spot.tier, spot.column)) }

test "each tier is one shorter than the one below, and none is above the pot" {
  for (tier, expected) in [(-1, ""), (0, "0123"), (1, "0123"), (2, "012"), (3, "")] {
    var columns = ""
    for column in -2..8 {
      if lane.has(Spot { tier, column }) { columns.add("{column}") }
    }

    expect columns == expected
  }
}

test "nobody can stand on the cow" {
  expect pairs(lane.ground()) == [(0, 0), (0, 1), (0, 2), (0, 3)]
}

test "the pyramid spreads out from under the pot" {
  expect pairs(lane.pyramid()) == [(0, 1), (0, 2), (0, 3), (1, 1), (1, 2), (2, 1)]
}
