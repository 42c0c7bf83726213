import ./samples { design, our_lane }

const nine = "bhima ganpat lata yusuf omkar meera arjun farah sachin"

fn flaw_of(places: Str, tiers: Int, first: Int) -> Flaw? { design(places, tiers, first).flaw() }

test flaw_of {
  "raju yusuf meera", 2, 1                => none
  "raju empty yusuf empty meera", 2, 4    => none
  "raju yusuf meera cow", 2, 2            => none
  "raju yusuf", 2, 1                      => :bad_size
  "{nine} dev empty", 2, 1                => :bad_size
  "raju yusuf meera", 1, 1                => :bad_size
  "{nine} dev", 5, 1                      => :bad_size
  "raju yusuf meera raju", 2, 2           => :twice(:raju)
  "cow raju yusuf meera cow", 2, 2        => :two_cows
  "raju yusuf meera", 2, 0                => :base_outside
  "raju yusuf meera", 2, 3                => :base_outside
  "raju yusuf meera cow", 2, 3            => :base_on_cow
  "cow raju yusuf meera", 2, 1            => :base_on_cow
  "raju yusuf empty cow", 2, 1            => :too_few(3)
  "raju yusuf meera dev tara empty", 3, 1 => :too_few(6)
  "raju yusuf meera dev tara lata", 3, 4  => none
  "{nine} cow", 4, 1                      => :too_few(10)
  "{nine} dev", 4, 7                      => none
}

test "a title has 1 to 30 characters, whatever their bytes, once it's trimmed" {
  for title in ["a", " {"W".repeat(30)} ", "द".repeat(30), "🎉".repeat(30)] {
    expect Design { ..our_lane, title }.trimmed().flaw() is none
  }

  for title in ["", "   ", "\u{a0}\u{3000}", "W".repeat(31)] {
    expect Design { ..our_lane, title }.trimmed().flaw() == :bad_title
  }
}

test "any title that's within the limit once it's trimmed is accepted then" (title: Text) {
  is_within = 1 <= unicode.trim(title).char_count() <= 30
  expect (Design { ..our_lane, title }.trimmed().flaw() is none) == is_within
}

test "a copy of one of the ten is sound, and starts as that does, under an id of its own" {
  original = levels.all[each(0..levels.all.size)]
  copied = Design.of(original)
  expect copied.flaw() is none
  level = copied.level([])
  expect level.start() == original.start() and Design.of(level) == copied
  expect levels.all.all(other => other.id != level.id)
}

test "pots have the same id only if their places, tiers and base match" {
  others = [
    design("raju yusuf meera empty", 2, 1),
    design("raju yusuf meera empty", 3, 2),
    design("raju yusuf meera cow", 2, 2),
    design("raju meera yusuf empty", 2, 2),
    design("raju yusuf meera empty empty", 2, 2),
  ]

  expect others.all(other => other.setup.id() != our_lane.setup.id())
}
