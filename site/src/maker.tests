import test_tabs { BrowserTab, css, role, wait }
import ./playing {
  choose_level, delete_pot, edit_draft, everything_stored, fill_in, hang, hold, moves, news,
  open_list, open_maker, open_quiet_tab, par, pick, play, team, title, your_pots,
}
import ./samples { design, full_shelf, link_p0, numbered, our_lane, six_moves }

with test_tabs

fn shown_places(tab: BrowserTab) -> Text {
  List.filled_by(tab.count(css(".place")), i => tab.value("Place {i + 1}")).join(" ")
}

fn reason(tab: BrowserTab) -> Text { tab.texts(css(".maker [role=alert]")).join("") }

test "the maker opens on a copy of the pot's starting lineup, and Cancel changes nothing" {
  set_time_limit(120s)
  tab = open_quiet_tab()
  choose_level(tab, "The Cow Won't Move")
  play(tab, "meera ↗, yusuf ←")
  before = everything_stored(tab)
  open_maker(tab)
  expect shown_places(tab) == "empty ganpat nisha cow meera yusuf"
  expect ["Title", "Sky", "Tiers", "Base"].map(field => tab.value(field))
    == ["The Cow Won't Move", "morning", "2", "1"]
  expect tab.count(css("option", text: "Ganpat: 84 kg, strength 112, stamina 7")) == 6
  fill_in(tab, our_lane)
  if each(false, true) { tab.click("Cancel") } else { tab.press("escape") }
  expect not tab.is_visible("Hang it") and your_pots(tab) == [] and moves(tab) == "2"
  expect everything_stored(tab) == before
}

test "a copy of one of the ten is a separate pot" {
  set_time_limit(120s)
  tab = open_quiet_tab()
  play(tab, "chotu ↗→")
  open_maker(tab)
  tab.type("Sky", "Night")
  tab.click("Hang it")
  expect tab.is_visible("Your pot 1") and moves(tab) == "0" and tab.count(css(".stage.night")) == 1
  play(tab, "chotu ↗→→↘")
  expect your_pots(tab) == ["First Steps: 2 tiers, par 4, best 4 ★★★"]
  choose_level(tab, "1. First Steps")
  expect moves(tab) == "2" and tab.count(css(".current .earned")) == 0
}

test "a refusal gives its reason and keeps the work, and a title is shown as it was typed" {
  set_time_limit(120s)
  tab = open_quiet_tab()
  open_maker(tab)
  for (refused, expected) in [
    (design("raju yusuf meera empty", 3, 1), "A pyramid of 3 tiers takes at least 6 people."),
    (design("raju yusuf meera cow", 2, 3), "The base can't stand on the cow."),
    (Design { ..our_lane, title: "   " }, "The title needs 1 to 30 characters."),
    (Design { ..our_lane, title: "W".repeat(31) }, "The title needs 1 to 30 characters."),
    (design("raju yusuf meera raju", 2, 2), "Raju can't stand in two places."),
    (design("cow yusuf meera raju cow", 2, 2), "There's only one cow."),
  ] {
    fill_in(tab, refused)
    expect reason(tab) == ""
    tab.click("Hang it")
    expect reason(tab) == expected and tab.value("Title") == refused.title
    expect shown_places(tab) == refused.setup.places.map(place => place.name()).join(" ")
    expect everything_stored(tab).is_empty()
  }

  fill_in(tab, design("raju yusuf meera cow", 2, 2, title: "<b>Ganesh & Co</b>"))
  tab.click("Hang it")
  expect title(tab) == "<b>Ganesh & Co</b>"
    and tab.is_visible(role(:img, "A cow, lying in the lane"))
  expect your_pots(tab) == ["<b>Ganesh & Co</b>: 2 tiers, Draft"]
}

test "a lane that's cut short leaves its base outside, and gets its places back if it grows" {
  set_time_limit(120s)
  tab = open_quiet_tab()
  open_maker(tab)
  tab.type("Places", "3")
  tab.click("Hang it")
  expect reason(tab) == "The base has to be inside the lane, which has 3 places."
  tab.type("Places", "4")
  tab.click("Hang it")
  expect team(tab) == ["Chotu", "Ganpat", "Lata"]
}

test "hanging a pot that's already there opens that one, with its title, sky and game" {
  set_time_limit(120s)
  tab = open_quiet_tab()
  hang(tab, our_lane)
  play(tab, six_moves)
  choose_level(tab, "Four Tiers")
  hang(tab, Design { ..our_lane, title: "Other" })
  expect title(tab) == "Our Lane" and moves(tab) == "6" and tab.count(css(".stage.morning")) == 1
  expect your_pots(tab) == ["Our Lane: 2 tiers, par 6, best 6 ★★★"]
}

test "the keys of play do nothing in the maker, and Enter hangs the pot" {
  set_time_limit(120s)
  tab = open_quiet_tab()
  pick(tab, "Chotu")
  open_maker(tab)
  expect tab.is_focused("Title")
  for key in ["e", "a", "h", "h"] { tab.press(key) }
  tab.press_in("Place 1", "e")
  expect moves(tab) == "0"
  tab.press_in("Title", "enter")
  expect tab.is_visible("Your pot 1") and tab.is_focused(css(".current button"))
}

test "at 50 pots a new one is refused, and the work is kept" {
  set_time_limit(120s)
  tab = open_quiet_tab()
  tab.store(:unsent, "shelf", full_shelf())
  before = everything_stored(tab)
  hang(tab, our_lane)
  expect reason(tab) == "You have 50 pots, which is the most. Delete one to make room."
  expect shown_places(tab) == "raju yusuf meera empty" and everything_stored(tab) == before
  fill_in(tab, numbered(7))
  tab.click("Hang it")
  expect tab.is_visible("Your pot 8")
}

// `x` is measured from the middle of the lane.
fn is_drawn_at(tab: BrowserTab, x: Int, selector: Str) -> Bool {
  tab.count(css(`.sketch [transform="translate(` + "{x}" + ` 0)"] ` + selector)) == 1
}

test "the lane is drawn as it changes, even while the maker would refuse it" {
  set_time_limit(120s)
  tab = open_quiet_tab()
  open_maker(tab)
  expect tab.texts(css(".sketch .name")) == ["Chotu", "Ganpat", "Lata"]
  outline = tab.attribute(css(".sketch .outline"), "d")
  fill_in(tab, design("cow raju raju empty cow dev", 3, 2))
  tab.type("Sky", "Evening")
  expect tab.texts(css(".sketch .name")) == ["Raju", "Raju", "Dev"]
  expect tab.texts(css(".sketch .weight")) == ["36", "36", "44"]
  expect tab.texts(css(".place-number")) == ["1", "2", "3", "4", "5", "6"]
  expect is_drawn_at(tab, -210, ".cow") and is_drawn_at(tab, 126, ".cow")
  expect is_drawn_at(tab, 210, ".name") and not is_drawn_at(tab, 42, ".name")
  expect tab.attribute(css(".sketch .outline"), "d") != outline
  expect tab.count(css(".sketch.evening")) == 1 and tab.count(css(".stage.morning")) == 1
}

test "a draft that can't be finished is met with the offer to edit it, and editing clears its game" {
  set_time_limit(120s)
  tab = open_quiet_tab()
  hang(tab, design("chotu tara raju empty", 2, 1))
  tab.click("Hint")
  wait(1s)
  expect news(tab)
    == "The coach found no way to finish, but there may be one. Try it yourself, or edit the pot."
  play(tab, "raju →")
  edit_draft(tab, "Our Lane")
  expect shown_places(tab) == "chotu tara raju empty"
  tab.type("Place 2", "meera")
  tab.click("Hang it")
  expect your_pots(tab) == ["Our Lane: 2 tiers, Draft"] and moves(tab) == "0"
  expect team(tab) == ["Chotu", "Meera", "Raju"]
  expect tab.texts(css(".ground-load")) == ["24 kg", "62 kg", "36 kg"]
  open_maker(tab)
  expect shown_places(tab) == "chotu meera raju empty"
}

test "a draft in which nobody can move says to change it, since there's nothing to undo" {
  set_time_limit(120s)
  tab = open_quiet_tab()
  hang(tab, design("tara chotu cow raju", 2, 1))
  expect news(tab)
    == "Nobody can move safely from here. Change the pot, with Edit in the list of pots."
  tab.click("Hint")
  wait(1s)
  expect news(tab)
    == "The coach found no way to finish, but there may be one. Try it yourself, or edit the pot."
}

test "an edit keeps a draft's place, and one that's canceled or makes another pot leaves it alone" {
  set_time_limit(120s)
  tab = open_quiet_tab()
  for number in 0..2 {
    hang(tab, numbered(number))
    play(tab, "raju ↗")
  }

  edit_draft(tab, "Pot 0")
  tab.click("Cancel")
  edit_draft(tab, "Pot 0")
  fill_in(tab, Design { ..numbered(1), title: "Twin" })
  tab.click("Hang it")
  expect title(tab) == "Pot 1" and moves(tab) == "1"
  choose_level(tab, "Pot 0")
  expect moves(tab) == "1"
  edit_draft(tab, "Pot 0")
  tab.type("Title", "Renamed")
  tab.click("Hang it")
  expect your_pots(tab) == ["Renamed: 2 tiers, Draft", "Pot 1: 2 tiers, Draft"]
    and moves(tab) == "0"
}

test "a pot with a par can't be edited, even by a tab that began to while it was a draft" {
  set_time_limit(120s)
  (first, second) = (open_quiet_tab(), open_quiet_tab())
  hang(first, our_lane)
  edit_draft(first, "Our Lane")
  play(second, six_moves)
  fill_in(first, numbered(0))
  first.click("Hang it")
  expect your_pots(second) == ["Our Lane: 2 tiers, par 6, best 6 ★★★", "Pot 0: 2 tiers, Draft"]
  open_list(first)
  expect first.is_visible("Edit Pot 0") and not first.is_visible("Edit Our Lane")
}

test "an edit of a draft that another tab has deleted is hung as a pot of its own" {
  set_time_limit(120s)
  (first, second) = (open_quiet_tab(), open_quiet_tab())
  open_maker(first)
  first.type("Title", "Mine")
  first.click("Hang it")
  first.visit(link_p0)
  edit_draft(first, "Mine")
  delete_pot(second, "Mine")
  first.type("Title", "Again")
  first.click("Hang it")
  expect first.is_visible("Your pot 2")
  expect your_pots(first) == ["P0: 2 tiers, par 4", "Again: 2 tiers, Draft"]
}

test "a pot can be made with the keyboard alone" {
  set_time_limit(120s)
  tab = open_quiet_tab()
  tab.press_in("Pot 1 of 10", "enter")
  for _ in 0..10 { tab.press("tab") }
  expect tab.is_focused("Make a pot")

  // Tab passes the sky, and Up takes a place off the lane and moves the base. Down adds the cow.
  for key in ["enter", "tab", "tab", "up", "tab", "tab", "up", "tab", "down"] { tab.press(key) }
  for _ in 0..5 { tab.press("tab") }
  expect tab.is_focused("Hang it")
  tab.press("enter")
  open_maker(tab)
  expect shown_places(tab) == "cow chotu ganpat lata" and tab.value("Base") == "1"
}

test "an Enter that's held on Make a pot opens the maker, and doesn't go on to hang the pot" {
  set_time_limit(120s)
  tab = open_quiet_tab()
  open_list(tab)
  tab.focus("Make a pot")
  hold(tab, "enter")
  expect tab.is_visible("Hang it") and everything_stored(tab).is_empty()
}
