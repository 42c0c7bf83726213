import test_tabs { BrowserTab, TabStorageArea, css, open_blank_tab, role, wait }
import ./playing { choose_level, first_stars, moves, open_quiet_tab, play }

with test_tabs

const earlier_save = `{"level_id":"wrong-way-round",`
  + `"routes":{"wrong-way-round":[{"person":"tara","direction":"up_left"}]},`
  + `"fewest_moves":{"first-steps":4}}`

const notice = "Your saved progress couldn't be read, so you're starting afresh."

fn open_with_earlier_save(text: Str) -> BrowserTab {
  tab = open_blank_tab()
  tab.store(:local, "progress", text)
  tab.visit("/")
  tab.click("Turn sound off")
  tab
}

test "the earlier version's save opens, and doesn't come back in place of what's played since" {
  tab = open_with_earlier_save(earlier_save)
  expect tab.is_visible("Pot 2 of 10") and moves(tab) == "1" and first_stars(tab) == [3, 0]
  expect tab.texts(css("[aria-label=Lata] .load")) == ["28/100"] and not tab.is_visible(notice)
  play(tab, "lata →")
  tab.reload()
  expect moves(tab) == "2"
  for _ in 0..2 { tab.click("Undo") }
  tab.reload()
  expect moves(tab) == "0" and first_stars(tab) == [3, 0]
  expect tab.stored(:local, "progress") == earlier_save
}

test "a tab that still has the earlier version adds its stars, and replaces no game" {
  tab = open_quiet_tab()
  play(tab, "chotu ←→↗→→↘")
  choose_level(tab, "Wrong Way Round")
  play(tab, "tara ↖, lata →")
  choose_level(tab, "First Steps")
  tab.store(:local, "progress", earlier_save)
  if each(false, true) { tab.reload() }
  expect tab.is_visible("Pot 1 of 10") and first_stars(tab) == [3, 0]
  choose_level(tab, "Wrong Way Round")
  expect moves(tab) == "2"
}

test "an unreadable save is announced until a move is made, and its text is kept" {
  damaged = earlier_save.replace("tara", "taraa")
  tab = open_with_earlier_save(damaged)
  expect tab.is_visible("Pot 1 of 10") and first_stars(tab) == [0, 0]
  expect tab.is_visible(notice)
  play(tab, "chotu ↗")
  expect not tab.is_visible(notice)
  tab.reload()
  expect moves(tab) == "1" and not tab.is_visible(notice)
  expect tab.stored(:local, "progress") == damaged
}

// The text with each of its words misspelled in turn, and cut off after each.
fn damaged_copies(text: Str) -> List<Text> {
  var copies: List<Text> = [""]
  for at in 1..text.size {
    if text[at] == '"' and text[at - 1] is 'a'..='z' {
      copies.push("{text.first_bytes(at)}a{text[at..].utf8_lossy()}")
      copies.push(text.first_bytes(at))
    }
  }

  copies
}

test "whichever save is damaged, and wherever, the stars stay or the player is told" {
  set_time_limit(480s)
  (area, key) = each((TabStorageArea.local, "progress"), (TabStorageArea.unsent, "save"))
  tab = open_with_earlier_save(earlier_save.replace(`id":"wrong-way-round`, `id":"first-steps`))
  if area == :unsent { play(tab, "chotu ↗") }
  for damaged in damaged_copies(tab.stored(area, key) else panic("nothing was saved")) {
    tab.store(area, key, damaged)
    tab.reload()
    expect tab.count(css(".current .earned")) == if tab.is_visible(notice) { 0 } else { 3 }
    expect tab.stored(area, key) == damaged
  }
}

fn damage_save(tab: BrowserTab) -> Text {
  damaged = (tab.stored(:unsent, "save") else panic("nothing was saved")).replace("tara", "taraa")
  tab.store(:unsent, "save", damaged)
  damaged
}

test "with nothing saved, there's no notice" { expect not open_quiet_tab().is_visible(notice) }

test "the notice outlasts a refused step, another pot and a reload, until it's dismissed" {
  is_earlier = each(true, false)
  tab = open_with_earlier_save(if is_earlier { "nonsense" } else { earlier_save })
  if not is_earlier {
    play(tab, "lata →")
    _ = damage_save(tab)
    tab.reload()
  }

  play(tab, "ganpat ↖")
  choose_level(tab, "Three Tiers")
  tab.reload()
  expect tab.is_visible(notice) and tab.is_visible("Pot 4 of 10")
  tab.click("Dismiss")
  expect not tab.is_visible(notice)
  tab.reload()
  expect not tab.is_visible(notice) and first_stars(tab) == [0, 0]
}

test "if both saves are unreadable, there's one message, and both texts are kept" {
  tab = open_quiet_tab()
  tab.store(:unsent, "save", "nonsense", is_heard: false)
  tab.store(:unsent, "shelf", "rubbish", is_heard: false)
  tab.reload()
  expect tab.texts(role(:alert))
    == ["Your saved progress and your own pots couldn't be read, so you're starting afresh."]
  tab.click("Dismiss")
  tab.reload()
  expect tab.count(role(:alert)) == 0
  expect tab.stored(:unsent, "save.unread") == "nonsense"
  expect tab.stored(:unsent, "shelf.unread") == "rubbish"
}

test "each unreadable save is announced and kept, and not just the first" {
  set_time_limit(120s)
  tab = open_quiet_tab()
  for key in ["save.unread", "save.unread.2"] {
    // A save's revision depends on the time, and one text wouldn't be kept twice.
    wait(1s)
    play(tab, "chotu ↗→→↘")
    tab.click("Next pot")
    play(tab, "tara ↖")
    damaged = damage_save(tab)
    tab.reload()
    expect tab.is_visible(notice) and tab.is_visible("Pot 1 of 10") and first_stars(tab) == [0, 0]
    tab.click("Dismiss")
    tab.reload()
    expect not tab.is_visible(notice) and tab.stored(:unsent, key) == damaged
  }
}

test "a move doesn't dismiss a notice that the player has yet to see" {
  tab = open_quiet_tab()
  tab.store(:unsent, "save", "nonsense", is_heard: false)
  play(tab, "chotu ↗")
  expect tab.is_visible(notice) and tab.stored(:unsent, "save.unread") == "nonsense"
}

test "an open tab keeps its progress if the save is damaged under it" {
  tab = open_with_earlier_save(earlier_save)
  play(tab, "lata →")
  damaged = damage_save(tab)
  play(tab, "bhima →")
  tab.reload()
  expect moves(tab) == "3" and first_stars(tab) == [3, 0] and not tab.is_visible(notice)
  expect tab.stored(:unsent, "save.unread") == damaged
}

test "the notice goes, and the text stays, if there's no room to save" {
  tab = open_with_earlier_save(earlier_save)
  play(tab, "lata →")
  damaged = damage_save(tab)
  tab.reload()
  tab.set_storage_full(true)
  play(tab, "chotu ↗→")
  expect moves(tab) == "2" and not tab.is_visible(notice)
  expect tab.stored(:unsent, "save") == damaged
}

test "a saved game is cut short at a step that the rules refuse" {
  tab = open_quiet_tab()
  play(tab, "chotu ↗→→")
  text = tab.stored(:unsent, "save") else panic("nothing was saved")
  tab.store(:unsent, "save", text.replace(`"right"`, `"up_left"`))
  tab.reload()
  expect moves(tab) == "1"
  play(tab, "chotu →")
  expect moves(tab) == "2"
}

test "the game can be played if what's saved is nonsense, or if nothing can be saved" {
  tab = open_blank_tab()
  tab.store(:local, "progress", "nonsense")
  tab.visit("/")
  tab.click("Turn sound off")
  tab.set_storage_full(each(false, true))
  play(tab, "chotu ↗→")
  expect moves(tab) == "2"
  tab.click("Undo")
  expect moves(tab) == "1"
  tab.click("Restart")
  expect moves(tab) == "0"
}
