import test_tabs { BrowserTab, TabStorageArea, css, open_blank_tab, wait }
import ./playing { choose_level, moves, open_quiet_tab, play }

with test_tabs

const earlier_save = `{"level_id":"wrong-way-round",`
  + `"routes":{"wrong-way-round":[{"person":"tara","direction":"up_left"}]},`
  + `"fewest_moves":{"first-steps":4}}`

fn open_with_earlier_save(text: Str) -> BrowserTab {
  tab = open_blank_tab()
  tab.store(:local, "progress", text)
  tab.visit("/")
  tab.click("Turn sound off")
  tab
}

// The stars of the first two pots.
fn stars(tab: BrowserTab) -> List<Int> {
  tab.click(css(".current button"))
  earned = [1, 2].map(number => tab.count(css(".choice:nth-child({number}) .earned")))
  tab.click("Close")
  earned
}

test "the earlier version's save opens, and doesn't come back in place of what's played since" {
  tab = open_with_earlier_save(earlier_save)
  expect tab.is_visible("Pot 2 of 10") and moves(tab) == "1" and stars(tab) == [3, 0]
  expect tab.texts(css("[aria-label=Lata] .load")) == ["28/100"]
  play(tab, "lata →")
  tab.reload()
  expect moves(tab) == "2"
  for _ in 0..2 { tab.click("Undo") }
  tab.reload()
  expect moves(tab) == "0" and stars(tab) == [3, 0]
  expect tab.stored(:local, "progress") == earlier_save
}

test "a tab that still has the earlier version adds its stars, and replaces no game" {
  tab = open_quiet_tab()
  play(tab, "chotu ←→↗→→↘")
  choose_level(tab, "Wrong Way Round")
  play(tab, "tara ↖, lata →")
  choose_level(tab, "First Steps")
  tab.store(:local, "progress", earlier_save)
  if each(false, true) { tab.reload() }
  expect tab.is_visible("Pot 1 of 10") and stars(tab) == [3, 0]
  choose_level(tab, "Wrong Way Round")
  expect moves(tab) == "2"
}

test "after a crash, nothing can be played until the newest save is back" {
  tab = open_quiet_tab()
  play(tab, "chotu ↗")
  stale = tab.stored(:unsent, "save")
  play(tab, "chotu →→↘")
  newest = tab.stored(:unsent, "save")
  tab.store(:unsent, "save", each(stale, none))
  tab.reload()
  wait(4s)
  for key in ["left", "d"] { tab.press(key) }
  expect tab.count(css(".climber")) == 0
  tab.store(:unsent, "save", newest)
  expect moves(tab) == "4" and stars(tab) == [3, 0]
}

test "the page opens in the end, even if the newest save never comes back" {
  tab = open_quiet_tab()
  play(tab, "chotu ↗")
  tab.store(:unsent, "save", none)
  tab.reload()
  wait(5s)
  expect moves(tab) == "0"
}

const notice = "Your saved progress couldn't be read, so you're starting afresh."

test "an unreadable save is announced until a move is made, and its text is kept" {
  damaged = earlier_save.replace("tara", "taraa")
  tab = open_with_earlier_save(damaged)
  expect tab.is_visible("Pot 1 of 10") and stars(tab) == [0, 0]
  expect tab.is_visible(notice)
  play(tab, "chotu ↗")
  expect not tab.is_visible(notice)
  tab.reload()
  expect moves(tab) == "1" and not tab.is_visible(notice)
  expect tab.stored(:local, "progress") == damaged
}

// The text with each of its words misspelled in turn, and cut off after each.
fn damaged_copies(text: Str) -> List<Text> {
  var copies: List<Text> = [""]
  for at in 1..text.size {
    if text[at] == '"' and text[at - 1] is 'a'..='z' {
      copies.push("{text.first_bytes(at)}a{text[at..].utf8_lossy()}")
      copies.push(text.first_bytes(at))
    }
  }

  copies
}

test "whichever save is damaged, and wherever, the stars stay or the player is told" {
  set_time_limit(120s)
  (area, key) = each((TabStorageArea.local, "progress"), (TabStorageArea.unsent, "save"))
  tab = open_with_earlier_save(earlier_save)
  if area == :unsent { play(tab, "lata →") }
  for damaged in damaged_copies(tab.stored(area, key) else panic("nothing was saved")) {
    tab.store(area, key, damaged)
    tab.reload()
    expect stars(tab) == if tab.is_visible(notice) { [0, 0] } else { [3, 0] }
    expect tab.stored(area, key) == damaged
  }
}
