import ./levels

test "a refusal says what would happen to each person, with their load and their limit" {
  harms: List<Harm> = [
    Harm { person: :kavya, trouble: :unsupported },
    Harm { person: :meera, trouble: :unbalanced },
    Harm { person: :raju, trouble: :overloaded(76) },
    Harm { person: :dev, trouble: :exhausted(28) },
  ]

  expect harms.map(outcry) == ["I'll fall!", "I'll fall!", "Too heavy!", "Too tired!"]
  expect explain(:unsafe(harms), :kg)
    == "Kavya would have nobody to stand on. "
      + "Meera would topple: nobody can carry while on one foot. "
      + "Raju would carry 76 kg, and can bear only 28. "
      + "Dev is out of stamina, and can bear only 27 kg now, not 28."
  expect explain(:unsafe(harms[2..]), :lb)
    == "Raju would carry 167 lb, and can bear only 62. "
      + "Dev is out of stamina, and can bear only 59 lb now, not 62."
}

test explain {
  :finished, :kg    => "This pot is done."
  :not_in_team, :kg => "Pick a climber first."
  :no_foothold, :kg => "There's no foothold that way."
  :taken, :kg       => "Someone is already standing there."
}

test "each tier below the top one has a chant of its own, on every level" {
  top = levels.all[each(0..levels.all.size)].pot.tier
  expect Set.of(List.filled_by(top, tier => chant(:tiers(tier + 1)))).size == top
}
