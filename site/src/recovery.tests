import test_tabs { BrowserTab, css, role, wait }
import ./playing {
  choose_level, everything_stored, first_stars, hang, moves, open_list, open_quiet_tab, play, title,
  your_pots,
}
import ./samples { link_b, numbered }

with test_tabs

test "after a crash, nothing can be played until the newest save is back" {
  tab = open_quiet_tab()
  play(tab, "chotu ↗")
  stale = tab.stored(:unsent, "save")
  play(tab, "chotu →→↘")
  newest = tab.stored(:unsent, "save")
  tab.store(:unsent, "save", each(stale, none))
  tab.reload()
  wait(4s)
  for key in ["left", "d"] { tab.press(key) }
  expect tab.count(css(".climber")) == 0
  tab.store(:unsent, "save", newest)
  expect moves(tab) == "4" and first_stars(tab) == [3, 0]
}

test "the page opens in the end, even if the newest save never comes back" {
  tab = open_quiet_tab()
  play(tab, "chotu ↗")
  tab.store(:unsent, "save", none)
  tab.reload()
  wait(5s)
  expect moves(tab) == "0"
}

const looking = "Still looking for your newest save. A move now may replace it."

// The last thing that was done before the crash.
type Lost = win | own_win | new_pot

// Each key that the crash has set back, with its text as that left it and with its newest.
type Setback = List<(Text, Text?, Text?)>

fn Lost.crash(self, tab: BrowserTab) -> Setback {
  play(tab, "chotu ↗")
  if self == :own_win {
    hang(tab, numbered(0))
    play(tab, "raju ↗")
  }

  before = everything_stored(tab)
  match self {
    :win => play(tab, "chotu →→↘")
    :own_win => play(tab, "raju →→↘")
    :new_pot => hang(tab, numbered(0))
  }

  setback = tab.stored_keys(:unsent)
    .map(key => (key, before.get(key) else none, tab.stored(:unsent, key)))
    .filter(((_, stale, newest)) => stale != newest)
  for (key, stale, _) in setback { tab.store(:unsent, key, stale, is_heard: false) }
  tab.reload()
  setback
}

// The browser puts back only what hasn't been saved over.
fn come_back(tab: BrowserTab, setback: Setback) {
  for (key, stale, newest) in setback {
    if tab.stored(:unsent, key) == stale { tab.store(:unsent, key, newest) }
  }
}

fn Lost.is_back(self, tab: BrowserTab) -> Bool {
  match self {
    :win => {
      open_list(tab)
      tab.count(css(".choices .choice:nth-child(1) .earned")) == 3
    }
    :own_win => your_pots(tab).has("Pot 0: 2 tiers, par 4, best 4 ★★★")
    :new_pot => your_pots(tab).has("Pot 0: 2 tiers, Draft")
  }
}

type Meanwhile = nothing | refused_step | other_pot | maker | link | link_and_reload

fn Meanwhile.perform(self, tab: BrowserTab) {
  match self {
    :nothing => {}
    :refused_step => for key in ["left", "z"] { tab.press(key) }
    :other_pot => choose_level(tab, "Three Tiers")
    :maker => hang(tab, numbered(1))
    :link => tab.visit(link_b)
    :link_and_reload => {
      tab.visit(link_b)
      tab.reload()
      wait(5s)
    }
  }
}

test "whatever is late, the page says so until it's back, and only play can replace it" {
  set_time_limit(10m)
  (lost, meanwhile) = (Lost.all[each(0..3)], Meanwhile.all[each(0..6)])
  tab = open_quiet_tab()
  setback = lost.crash(tab)
  wait(5s)
  meanwhile.perform(tab)
  wait(1m)
  expect tab.texts(role(:alert)) == [looking]
  come_back(tab, setback)
  expect tab.count(role(:alert)) == 0
  if meanwhile is :link | :link_and_reload { expect title(tab) == "Our Lane" }
  expect lost.is_back(tab)
}

test "that message goes when it's dismissed or a move is made" {
  set_time_limit(120s)
  tab = open_quiet_tab()
  setback = Lost.win.crash(tab)
  wait(5s)
  is_move = each(false, true)
  if is_move { play(tab, "chotu →") } else { tab.click("Dismiss") }
  expect tab.count(role(:alert)) == 0
  come_back(tab, setback)
  expect moves(tab) == if is_move { "2" } else { "4" }
}

test "it never shows if the newest save is back in time" {
  set_time_limit(120s)
  tab = open_quiet_tab()
  setback = Lost.all[each(0..3)].crash(tab)
  always(
    () => not tab.is_visible(looking),
    () => {
      wait(4s)
      come_back(tab, setback)
      wait(1m)
    },
  )
}
