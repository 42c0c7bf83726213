import test_tabs { BrowserTab, css, open_tab, wait }
import ./playing { choose_level, open_quiet_tab, play }

with test_tabs

// Plays on once the crowd has gone quiet, and returns what it then shouts.
fn cheers_after(tab: BrowserTab, route: Str) -> List<Text> {
  wait(3s)
  play(tab, route)
  expect tab.count(css(".cheering")) == tab.count(css(".cheer"))
  tab.texts(css(".cheer"))
}

test "the crowd cheers each tier as it's completed, and no other step" {
  tab = open_quiet_tab()
  choose_level(tab, "Uncle Omkar")
  expect cheers_after(tab, "chotu ↗→→, omkar ↗, lata ←") == []
  expect cheers_after(tab, "omkar ↘") == ["The base is set! Chala!"]
  expect cheers_after(tab, "sachin ↖") == []
  expect cheers_after(tab, "sachin ←") == ["Two tiers! Shabash!"]
  expect cheers_after(tab, "dev ↗, chotu ↗") == []
  expect cheers_after(tab, "dev →") == ["Govinda ala re!"]
  expect cheers_after(tab, "dev ←") == []
}

test "a third tier is cheered, and a step that completes two at once is cheered for the higher" {
  set_time_limit(120s)
  tab = open_quiet_tab()
  choose_level(tab, "The Grand Handi")
  expect cheers_after(tab, "raju ↖, nisha ←, raju ←←, sachin ↗→, chotu →↗↗→, kavya →→") == []
  expect cheers_after(tab, "raju ←, arjun ↖←") == ["Two tiers! Shabash!"]

  // Raju climbs out of the second tier into the third, and Kavya then fills his place.
  expect cheers_after(tab, "nisha ←, chotu →, raju ↖, sachin →, kavya ↗") == []
  expect cheers_after(tab, "kavya →") == ["Three tiers! Wah, wah!"]
  expect tab.is_visible("Tiers: 3 of 4")
  expect cheers_after(tab, "nisha ↖↖, chotu ↖") == []
  expect cheers_after(tab, "nisha ←") == ["Govinda ala re!"]
}

test "a tier is cheered each time it's rebuilt, but not once the pot is broken" {
  tab = open_quiet_tab()
  expect cheers_after(tab, "lata →←") == ["The base is set! Chala!"]
  expect cheers_after(tab, "lata →") == []
  expect cheers_after(tab, "lata ←") == ["The base is set! Chala!"]
  expect cheers_after(tab, "chotu ↗→") == ["Govinda ala re!"]
  expect cheers_after(tab, "lata →←") == []
}

test "Undo stops the cheer" {
  tab = open_quiet_tab()
  expect cheers_after(tab, "chotu ↗→") == ["Govinda ala re!"]
  tab.click("Undo")
  expect tab.count(css(".cheer, .cheering")) == 0
}

test "the sound stays off after a reload" {
  tab = open_tab("/")
  tab.click("Turn sound off")
  tab.reload()
  expect tab.is_visible("Turn sound on")
}

test "a game can be played with the sound on" {
  set_time_limit(120s)
  tab = open_tab("/")
  play(tab, "ganpat ↖, chotu ↗→→↘")
  expect tab.is_visible("All down in 4 moves!")
}
