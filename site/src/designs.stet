// What a player chooses in making a pot, and which choices are refused.
import unicode
import ./game { Step }
import ./lane { Spot }
import ./levels { Level, Sky }
import ./people { Person }

pub const longest_title = 30
pub const fewest_places = 3
pub const most_places = 10
pub const fewest_tiers = 2
pub const most_tiers = 4

pub type Place = empty | cow | person(Person)

// Two pots are the same if their setups are. `base` is the column of the pyramid's left corner.
pub data Setup { places: List<Place>, tiers: Int, base: Int }

pub data Design { title: Text, sky: Sky, setup: Setup }

pub type Flaw =
  | bad_title
  | bad_size
  | twice(Person)
  | two_cows
  | base_outside
  | base_on_cow
  | too_few(needed: Int)

pub fn Place.occupant(self) -> Person? {
  if self is :person(person) { person } else { none }
}

pub fn Place.name(self) -> Text {
  match self {
    :empty => "empty"
    :cow => "cow"
    :person(person) => person.name
  }
}

pub spec fn Setup.is_sound(self) -> Bool {
  3 <= @places.size <= 10
    and 2 <= @tiers <= 4
    and (every i, place in @places { place == :empty or not @places[..i].has(place) })
    and 0 <= @base <= @places.size - @tiers
    and (every column in @base..@base + @tiers { @places[column] != :cow })
    and 2 * @places.count(place => place is :person(_)) >= @tiers * (@tiers + 1)
}

// The limit is on all of the title, since all of it is saved and shared.
pub spec fn Design.is_sound(self) -> Bool {
  1 <= @title.char_count() <= 30 and unicode.trim(@title) == @title and @setup.is_sound()
}

pub fn Design.trimmed(self) -> Design { Design { ..self, title: unicode.trim(@title) } }

// The first reason to refuse the design, if there is one.
pub fn Design.flaw(self) -> Flaw? {
  claim (result is none) == @is_sound()

  if not 1 <= @title.char_count() <= longest_title { return :bad_title }
  if unicode.trim(@title) != @title { return :bad_title }
  (places, tiers, base) = (@setup.places, @setup.tiers, @setup.base)
  if not fewest_places <= places.size <= most_places { return :bad_size }
  if not fewest_tiers <= tiers <= most_tiers { return :bad_size }
  for i, place in places {
    if not places[..i].has(place) { continue }
    if place is :person(person) { return :twice(person) }
    if place == :cow { return :two_cows }
  }

  if not 0 <= base <= places.size - tiers { return :base_outside }
  if places[base..base + tiers].has(:cow) { return :base_on_cow }
  needed = people_for(tiers)
  if places.count(place => place is :person(_)) < needed { return :too_few(needed) }
  none
}

table people_for(tiers: Int) -> Int {
  2    => 3
  3    => 6
  else => 10
}

// It comes from the setup, so nothing that's about a draft can be taken for its edited version.
pub fn Setup.id(self) -> Text {
  "{@tiers} {@base} {@places.map(place => place.name()).join(" ")}"
}

// The level that a sound design is played as.
pub fn Design.level(self, route: [Step]) -> Level {
  spec places = @setup.places
  claim result.route == route
  claim result.lineup == places.map(place => place.occupant())
  claim result.lane().tier_count() == @setup.tiers and result.lane().pot.column == @setup.base
  claim if @is_sound() {
    every column, place in places { (result.lane().cow == column) == (place == :cow) }
  }

  // The rules are proved for any game that starts, and this is what Game.new requires.
  claim if @is_sound() {
    every column, place in result.lineup {
      place is none
        or (result.lane().has(Spot { tier: 0, column }) and not result.lineup[..column].has(place))
    }
  }

  // The whole pyramid has footholds.
  claim if @is_sound() {
    every spot: Spot {
      if spot.tier >= 0 and result.lane().is_under_pot(spot) { result.lane().has(spot) }
    }
  }

  Level {
    id: @setup.id(),
    title: @title,
    story: if route.is_empty() {
      "This is a draft. Finish it to set its par, and then you can share it."
    } else {
      "Par is the shortest finish so far. Can you lower it?"
    },
    sky: @sky,
    lineup: @setup.places.map(place => place.occupant()),
    pot: Spot { tier: @setup.tiers - 1, column: @setup.base },
    cow: @setup.places.find(:cow),
    route,
  }
}

pub fn Design.of(level: Level) -> Design {
  places = List.filled_by(level.lineup.size, column => match level.lineup[column] {
    some(person) => Place.person(person)
    none => if level.cow == column { Place.cow } else { Place.empty }
  })

  setup = Setup { places, tiers: level.pot.tier + 1, base: level.pot.column }
  Design { title: level.title, sky: level.sky, setup }
}
