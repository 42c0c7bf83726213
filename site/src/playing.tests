// Helpers for the page tests.
import test_tabs { BrowserTab, css, open_tab, role }
import ./levels { read_route }

pub fn pick(tab: BrowserTab, name: Str) { tab.click(role(:button, name)) }

// Clicks through a route such as "chotu ↗→, lata →".
pub fn play(tab: BrowserTab, route: Str) {
  for step in read_route(route) {
    pick(tab, step.person.title)
    tab.click("Step {step.direction.words}")
  }
}

pub fn news(tab: BrowserTab) -> Text { tab.texts(css("p[role=status]")).join("") }

pub fn highlighted(tab: BrowserTab) -> List<Text> { tab.texts(css(".climber.harmed .name")) }

pub fn picked(tab: BrowserTab) -> List<Text> { tab.texts(css("[aria-pressed=true] .name")) }

pub fn moves(tab: BrowserTab) -> Text { tab.texts(css(".moves")).join("") }

pub fn choose_level(tab: BrowserTab, title: Str) {
  tab.click(css(".current button"))
  tab.click(css(".choice", showing: title))
}

// With the sound off, a test can run in the simulated browser, which is much quicker.
pub fn open_quiet_tab(browser: Str = "tab") -> BrowserTab {
  tab = open_tab("/", browser: browser)
  if tab.is_visible("Turn sound off") { tab.click("Turn sound off") }
  tab
}
