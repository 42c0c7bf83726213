// Two tabs that take turns at one of the ten pots. own_pots.tests has the same for the player's
// own, and together.tests has tabs that act at the same moment.
import test_tabs
import ./playing { choose_level, highlighted, moves, open_quiet_tab, play }

with test_tabs

test "two tabs play the same game, and a refusal doesn't outlast the other's move" {
  (first, second) = (open_quiet_tab(), open_quiet_tab())
  play(first, "ganpat ↖")
  expect highlighted(first) == ["Chotu"]
  play(second, "chotu ↗")
  expect highlighted(first) == []
  play(first, "chotu →")
  expect moves(first) == "2" and moves(second) == "2"
}

test "Restart applies to the pot that it asked about, even if another tab has moved on" {
  (first, second) = (open_quiet_tab(), open_quiet_tab())
  play(first, "chotu ←→←→←")
  first.click("Restart")
  choose_level(second, "Wrong Way Round")
  play(second, "tara ↖")
  first.click("Start again")
  expect moves(second) == "1"
}

test "Restart asks again if another tab has played on since it asked" {
  (first, second) = (open_quiet_tab(), open_quiet_tab())
  play(first, "chotu ←→←→←")
  first.click("Restart")
  play(second, "chotu →↗→")
  first.click("Start again")
  expect moves(second) == "8"
  expect first.is_visible("Your 8 moves will be lost.")
  first.click("Start again")
  expect moves(second) == "0"
}

test "a tab that has missed some moves catches up, and doesn't throw them away" {
  tab = open_quiet_tab()
  play(tab, "chotu ←→←→←→↗→")
  ahead = tab.stored(:unsent, "save") else panic("nothing was saved")
  for _ in 0..6 { tab.click("Undo") }
  tab.store(:unsent, "save", ahead, is_heard: false)
  tab.click(each("Undo", "Restart"))
  expect tab.stored(:unsent, "save") == ahead and moves(tab) == "8"
}
