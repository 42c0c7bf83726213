// Pots for the tests.
import json
import random
import ./designs { Design, Place, Setup }
import ./levels { read_route }
import ./people { Person }
import ./pots { Pot }
import ./saves

// Reads places such as "raju cow empty".
pub fn read_places(text: Str) -> List<Place> {
  text.split(' ').list().map(name => match name {
    "empty" => Place.empty
    "cow" => Place.cow
    else => Place.person(Person.from_name(name) else panic("nobody has that name"))
  })
}

// The base begins on place `first`, counting from 1.
pub fn design(places: Str, tiers: Int, first: Int, title: Str = "Our Lane") -> Design {
  Design {
    title,
    sky: :morning,
    setup: Setup { places: read_places(places), tiers, base: first - 1 },
  }
}

pub const our_lane = design("raju yusuf meera empty", 2, 2)
pub const six_moves = "raju ↗, meera →←, raju →→↘"
pub const four_moves = "raju ↗→→↘"

// A finish of Our Lane that takes an even number of moves, from four up.
pub fn slow_route(moves: Int) -> Text { "meera →←, ".repeat((moves - 4) / 2) + four_moves }

// A different sound design for each number below 54. Each has Our Lane at its left end.
pub fn numbered(number: Int) -> Design {
  last =
    ["bhima", "ganpat", "lata", "omkar", "arjun", "farah", "sachin", "kavya", "cow"][number / 6]
  design("raju yusuf meera empty{" empty".repeat(number % 6)} {last}", 2, 2, title: "Pot {number}")
}

// A pot as a link carries it.
pub fn with_par(chosen: Design, route: Str) -> Pot {
  if chosen.flaw() is not none { panic("the design is flawed") }
  var pot = Pot.draft(chosen)
  pot.offer(read_route(route))
  pot
}

// Our Lane's links with par 6 and par 4, as addresses.
pub const link_a = "/#pot=1.T3VyIExhbmU.morning.2.1.rym0.r9m6m4r6r6r3"
pub const link_b = "/#pot=1.T3VyIExhbmU.morning.2.1.rym0.r9r6r6r3"

// A pot like Our Lane, with par 4, but called P0 and at noon.
pub const link_p0 = "/#pot=1.UDA.noon.2.1.rym0.r9r6r6r3"

// Our Lane as it's saved, with par 4, best 6 and three stars, and a game of one move.
pub const saved_pot = `{"design":{"title":"Our Lane","sky":"morning","setup":{"places":[`
  + `{"person":"raju"},{"person":"yusuf"},{"person":"meera"},"empty"],"tiers":2,"base":1}},`
  + `"route":"r9r6r6r3","steps":"r9","best":6,"stars":3}`

pub fn saved_shelf(pots: Str) -> Text {
  `{"shelf":{"pots":[` + pots + `]},"revision":1,"has_notice":false}`
}

pub fn full_shelf() -> Text {
  var save = saves.blank_shelf
  for number in 0..50 {
    _ = save.shelf.receive(with_par(numbered(number), four_moves))
  }

  json.encode(save)
}

// Any design that the maker accepts can come of some seed.
pub fn random_design(seed: u64) -> Design {
  var rng = random.new(seed)
  loop {
    var places = Person.all.map(person => Place.person(person)) + [Place.cow]
    places.grow_by(rng.below(12), Place.empty)
    rng.shuffle(edit places)
    setup = Setup {
      places: places[..3 + rng.below(8)],
      tiers: 2 + Int(seed % 3),
      base: rng.below(9),
    }

    made = Design { ..our_lane, setup }
    if made.flaw() is none { return made }
  }
}
