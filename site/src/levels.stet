// The ten pots of the day, from morning to night.
import ./game { Game, Step }
import ./lane { Direction, Lane, Spot }
import ./people { Person }

pub type Sky = morning | noon | evening | night

// `id` names the level in saved games. `route` is a shortest way to finish it, as pars.tests
// checks. On a pot of the player's own it's the shortest that's known, and a draft has none.
pub data Level {
  key id: Text,
  title: Text,
  story: Text,
  sky: Sky,
  lineup: List<Person?>,
  pot: Spot,
  cow: Int? = none,
  route: List<Step>,
}

pub fn Level.lane(self) -> Lane { Lane { width: @lineup.size, pot: @pot, cow: @cow } }

pub fn Level.start(self) -> Game { Game(@lane(), @lineup) }

pub fn Level.is_draft(self) -> Bool { @route.is_empty() }

pub fn Level.par(self) -> Int { @route.size }

pub fn Level.two_star_moves(self) -> Int { @par() * 3 / 2 }

pub fn Level.stars_for(self, moves: Int) -> Int {
  claim 1 <= result <= 3
  claim (result == 3) == (moves <= @par()) and (result >= 2) == (2 * moves <= 3 * @par())

  if moves <= @par() { 3 } else if moves <= @two_star_moves() { 2 } else { 1 }
}

// Reads a route such as "chotu ↗→, lata →".
pub fn read_route(text: Str) -> List<Step> {
  var route = List<Step>()
  for part in text.split(',') {
    (name, some(arrows)) = part.trim().cut(' ') else panic("a name needs arrows")
    person = Person.from_name(name) else panic("nobody has that name")
    for arrow in arrows.chars {
      direction = Direction.all.first_where(it => it.arrow == "{arrow}") else panic("not an arrow")
      route.push(Step { person, direction })
    }
  }

  route
}

pub const all: List<Level> = [
  Level {
    id: "first-steps",
    title: "First Steps",
    story: "Pick Chotu and walk him up onto the two grown-ups. He needs a shoulder under "
      + "each foot to break the pot.",
    sky: :morning,
    lineup: [none, :chotu, :ganpat, :lata, none],
    pot: Spot { tier: 1, column: 2 },
    route: read_route("chotu ↗→→↘"),
  },
  Level {
    id: "wrong-way-round",
    title: "Wrong Way Round",
    story: "The little ones are standing just where the strong ones should be, and the only "
      + "way past someone is over them.",
    sky: :morning,
    lineup: [:bhima, :lata, :tara, :chotu, none],
    pot: Spot { tier: 1, column: 2 },
    route: read_route("tara ↖, lata →, tara ↙, chotu ↖, lata →, tara →, chotu →↘"),
  },
  Level {
    id: "the-cow",
    title: "The Cow Won't Move",
    story: "Nobody may step on the cow, but with a shoulder on each side of her, a climber "
      + "can cross.",
    sky: :morning,
    lineup: [none, :ganpat, :nisha, none, :meera, :yusuf],
    pot: Spot { tier: 1, column: 1 },
    cow: 3,
    route: read_route(
      "meera ↗, yusuf ←, nisha ↖, ganpat →, meera ←←, nisha ↙, meera ←, nisha ←, " + "meera ↙"
    ),
  },
  Level {
    id: "three-tiers",
    title: "Three Tiers",
    story: "Three below, two in the middle and one on top. Only someone who stands on two "
      + "shoulders can carry another.",
    sky: :noon,
    lineup: [:chotu, :kavya, :yusuf, :bhima, :meera, :dev, none],
    pot: Spot { tier: 2, column: 2 },
    route: read_route("dev ↖←, kavya ↗→, chotu →↗↗→, kavya ←↙←, yusuf ←, chotu ↙, dev →↘, chotu ↙"),
  },
  Level {
    id: "uncle-omkar",
    title: "Uncle Omkar",
    story: "Omkar has taken the middle, but he isn't as strong as he looks. Keep an eye on "
      + "his stamina.",
    sky: :noon,
    lineup: [:chotu, :dev, :meera, :omkar, :lata, :sachin, none],
    pot: Spot { tier: 2, column: 2 },
    route: read_route(
      "chotu ↗→→, omkar ↗, lata ←, omkar ↘, sachin ↖←, dev ↗, chotu ↗, dev →←↙←, "
        + "meera ←, chotu ↙, sachin →↘, chotu ↙"
    ),
  },
  Level {
    id: "the-juniors",
    title: "The Juniors",
    story: "The big ones have gone for lunch. Meera is the strongest of those who are left, "
      + "and she's in the wrong place.",
    sky: :noon,
    lineup: [:sachin, :meera, :kavya, :tara, :nisha, :dev, none],
    pot: Spot { tier: 2, column: 2 },
    route: read_route(
      "tara ↖, kavya →, meera →, sachin →, tara ←, kavya ↖, meera →, sachin →, tara ↗, "
        + "nisha ↖, dev ←, tara →, kavya ←↙, tara ↙, dev →, nisha ↘, tara ←←↙"
    ),
  },
  Level {
    id: "one-stays-behind",
    title: "One Stays Behind",
    story: "The cow is back. Of the two beyond her, one can cross, and the other has to be "
      + "the step.",
    sky: :evening,
    lineup: [:tara, none, :dev, :lata, :raju, :sachin, none, :bhima, :nisha],
    pot: Spot { tier: 2, column: 2 },
    cow: 6,
    route: read_route(
      "tara →↗→→→, raju ↖←, tara ←, nisha ↖←←←, sachin ←, tara ↖, nisha ←, raju ←↙←, "
        + "dev ←, tara ↙, nisha →↘, tara ↙"
    ),
  },
  Level {
    id: "four-tiers",
    title: "Four Tiers",
    story: "The whole street has come out to watch. Send the climbers up in order, and save "
      + "some stamina for the way down.",
    sky: :evening,
    lineup: [:chotu, :kavya, :meera, :lata, :bhima, :ganpat, :yusuf, :arjun, :farah, :tara],
    pot: Spot { tier: 3, column: 3 },
    route: read_route(
      "farah ↖←, tara ←, farah ←, kavya ↗→→, chotu →, farah ←, arjun ↖←, tara ←↖, "
        + "kavya ↗, meera ↗→, chotu →↗↗↗→, tara ↖←→↘, yusuf →, arjun ↘, tara →, yusuf →, "
        + "arjun →, yusuf →, tara ↘, chotu ↘, kavya ←↙, lata ←, meera ↙, lata ←←, meera ←, "
        + "kavya ←↙, chotu ↘, farah ←↙, chotu ↘"
    ),
  },
  Level {
    id: "featherweights",
    title: "Featherweights",
    story: "The school team wants a turn. Nobody here can carry much, so every point of "
      + "stamina counts.",
    sky: :night,
    lineup: [:kavya, :sachin, :nisha, :raju, none, :tara, :chotu],
    pot: Spot { tier: 2, column: 2 },
    route: read_route(
      "raju →, nisha →, tara ↖←, sachin →, kavya →, raju →, tara ↘, chotu ↖←←←←, "
        + "nisha ↖, sachin →, kavya →, tara ↖, raju ←, chotu ↗→, tara →↘, chotu ↘, tara →, "
        + "nisha ←, raju →, nisha ↙, chotu ↘"
    ),
  },
  Level {
    id: "grand-handi",
    title: "The Grand Handi",
    story: "This is the last pot of the night, and the team has lined up in no particular "
      + "order.",
    sky: :night,
    lineup: [:kavya, :chotu, :sachin, :yusuf, :lata, :bhima, :meera, :arjun, :raju, :nisha],
    pot: Spot { tier: 3, column: 3 },
    route: read_route(
      "raju ↖, nisha ←, raju ←←, sachin ↗→, chotu →↗↗→, kavya →→, raju ←, arjun ↖←, "
        + "nisha ←, chotu →, raju ↖, sachin →, kavya ↗→, nisha ↖↖, chotu ↖, nisha ←, "
        + "raju ←↙, yusuf ←, kavya ↙, raju ←, yusuf ←, kavya ←, yusuf ←, raju ↙, chotu ↙, "
        + "nisha →↘↘→→, arjun →↘→, meera →, chotu ↙, bhima →, sachin ↘, chotu ↙"
    ),
  },
]
