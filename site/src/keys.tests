import test_tabs { css, role }
import ./playing { moves, open_quiet_tab }

with test_tabs

test "a level can be played from the keyboard" {
  tab = open_quiet_tab()
  tab.press("e")
  expect moves(tab) == "0"
  for key in ["right", "a", "ctrl+z", "e", "z", "e", "d", "d", "c"] { tab.press(key) }
  expect tab.is_visible("All down in 6 moves!") and tab.is_focused("Next pot")
}

test "the arrow keys go through the team in the order in which they now stand" {
  tab = open_quiet_tab()
  for key in ["left", "q", "c", "right", "e", "d"] { tab.press(key) }
  for expected in ["Lata", "Ganpat", "Chotu"] {
    tab.press("right")
    expect tab.texts(css("[aria-pressed=true] .name")) == [expected]
  }
}

test "Enter and Space press a climber and an arrow" {
  tab = open_quiet_tab()
  tab.press_in(role(:button, "Chotu"), "enter")
  tab.press_in("Step left", "space")
  expect moves(tab) == "1"
}

test "keys move nobody while the rules are open" {
  tab = open_quiet_tab()
  tab.press("right")
  tab.click("How to play")
  tab.press("e")
  tab.click("Got it")
  expect moves(tab) == "0"
}
