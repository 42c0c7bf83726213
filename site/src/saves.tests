import ./samples { our_lane, saved_pot, saved_shelf }

test "a saved pot opens with its par, game, best and stars, and is written as it was" {
  save = read_shelf(saved_shelf(saved_pot)) else panic("unreadable")
  [pot] = save.shelf.pots else panic("there should be one pot")
  expect pot.design == our_lane
  expect (pot.level().par(), pot.attempt().route.size, pot.best, pot.stars) == (4, 1, some(6), 3)
  expect json.encode(save) == saved_shelf(saved_pot)
}

test "a shelf is unreadable if it has a pot or a par that the page would never have saved" {
  damaged = each(
    saved_pot.replace("r9r6r6r3", "r9r6r3"),
    saved_pot.replace("r9r6r6r3", ""),
    saved_pot.replace("meera", "raju"),
    saved_pot.replace(`"base":1`, `"base":3`),
    saved_pot.replace(`"stars":3`, `"stars":4`),
    saved_pot.replace(`"stars":3`, `"stars":0`),
    saved_pot.replace(`"steps":"r9"`, `"steps":"r"`),
    saved_pot.replace(`"best"`, `"extra":1,"best"`),
    "{saved_pot},{saved_pot.replace("Our Lane", "Other")}",
  )

  expect read_shelf(saved_shelf(damaged)) is none
}

test "a pot that was saved with a padded title opens as it would without the padding" (
  before: List<u8>,
  after: List<u8>,
) {
  spaces: List<Text> = [" ", `\u000b`, `\n`, "\u{a0}", "\u{3000}", "\u{feff}"]
  (left, right) = (before.map(i => spaces[i % 6]).join(""), after.map(i => spaces[i % 6]).join(""))
  padded = saved_pot.replace("Our Lane", "{left}Our Lane{right}")
  expect json.encode(read_shelf(saved_shelf(padded))) == saved_shelf(saved_pot)
}
