// Helpers for the page tests.
import test_tabs { BrowserTab, css, open_tab, role }
import ./designs { Design }
import ./game { Step }
import ./levels { read_route }

pub fn pick(tab: BrowserTab, name: Str) { tab.click(role(:button, name)) }

// Clicks through a route such as "chotu ↗→, lata →".
pub fn play(tab: BrowserTab, route: Str) { play_steps(tab, read_route(route)) }

pub fn play_steps(tab: BrowserTab, steps: [Step]) {
  for step in steps {
    pick(tab, step.person.title)
    tab.click("Step {step.direction.words}")
  }
}

pub fn news(tab: BrowserTab) -> Text { tab.texts(css("p[role=status]")).join("") }

pub fn highlighted(tab: BrowserTab) -> List<Text> { tab.texts(css(".climber.harmed .name")) }

pub fn picked(tab: BrowserTab) -> List<Text> { tab.texts(css("[aria-pressed=true] .name")) }

pub fn moves(tab: BrowserTab) -> Text { tab.texts(css(".moves")).join("") }

pub fn open_list(tab: BrowserTab) { tab.click(css(".current button")) }

pub fn choose_level(tab: BrowserTab, title: Str) {
  open_list(tab)
  tab.click(css(".choice", showing: title))
}

// With the sound off, a test can run in the simulated browser, which is much quicker.
pub fn open_quiet_tab(address: Str = "/", browser: Str = "tab") -> BrowserTab {
  tab = open_tab(address, browser: browser)
  if tab.is_visible("Turn sound off") { tab.click("Turn sound off") }
  tab
}

pub const to_pounds = role(:button, "Weights are in kg. Switch to pounds")
pub const to_kilograms = role(:button, "Weights are in lb. Switch to kilograms")

pub fn par(tab: BrowserTab) -> Text { tab.texts(css(".par")).join("") }

pub fn title(tab: BrowserTab) -> Text { tab.texts(css(".brief h2")).join("") }

// Each row of "Your pots", as in "Our Lane: 2 tiers, par 4, best 6 ★★".
pub fn your_pots(tab: BrowserTab) -> List<Text> {
  open_list(tab)
  (titles, figures) = (tab.texts(css(".own-pot strong")), tab.texts(css(".own-pot small")))
  rows = List.filled_by(titles.size, i => {
    stars = tab.count(css(".own-pot:nth-of-type({i + 1}) .earned"))
    Text("{titles[i]}: {figures[i]} {"★".repeat(stars)}".trim())
  })

  tab.click("Close")
  rows
}

// The stars of the first two pots.
pub fn first_stars(tab: BrowserTab) -> List<Int> {
  open_list(tab)
  earned = [1, 2].map(number => tab.count(css(".choice:nth-child({number}) .earned")))
  tab.click("Close")
  earned
}

pub fn open_maker(tab: BrowserTab) {
  open_list(tab)
  tab.click("Make a pot")
}

pub fn fill_in(tab: BrowserTab, design: Design) {
  tab.type("Title", design.title)
  tab.type("Places", "{design.setup.places.size}")
  tab.type("Tiers", "{design.setup.tiers}")
  tab.type("Base", "{design.setup.base}")
  for i, place in design.setup.places { tab.type("Place {i + 1}", place.name()) }
}

pub fn hang(tab: BrowserTab, design: Design) {
  open_maker(tab)
  fill_in(tab, design)
  tab.click("Hang it")
}

pub fn edit_draft(tab: BrowserTab, name: Str) {
  open_list(tab)
  tab.click("Edit {name}")
}

// Presses Delete, and gives that answer when the page asks.
pub fn delete_pot(tab: BrowserTab, name: Str, answer: Str = "Delete") {
  open_list(tab)
  tab.click("Delete {name}")
  expect tab.is_visible("Delete “{name}”?")
  tab.click(css("dialog.confirm button", text: answer))
  tab.click("Close")
}

pub fn team(tab: BrowserTab) -> List<Text> { tab.texts(css(".climber .name")) }

// Keeps a key down for long enough that it repeats.
pub fn hold(tab: BrowserTab, key: Str) {
  tab.key_down(key)
  for _ in 0..3 { tab.key_repeat(key) }
  tab.key_up(key)
}

// The text under each key where games and pots are kept, whether in a save or a pending change.
pub fn everything_stored(tab: BrowserTab) -> Map<Text, Text?> {
  Map.of(tab.stored_keys(:unsent), key => (key, tab.stored(:unsent, key)))
}

pub fn pending_keys(tab: BrowserTab) -> List<Text> {
  tab.stored_keys(:unsent).filter(key => key.starts_with("pending/"))
}
