import test_tabs { css, role }
import ./levels
import ./playing {
  choose_level, highlighted, hold, moves, news, open_quiet_tab, pick, picked, play, your_pots,
}
import ./samples { link_p0 }

with test_tabs

test "a level can be played from the keyboard" {
  tab = open_quiet_tab()
  tab.press("e")
  expect moves(tab) == "0"
  for key in ["right", "a", "ctrl+z", "e", "z", "e", "d", "d", "c"] { tab.press(key) }
  expect tab.is_visible("All down in 6 moves!") and tab.is_focused("Next pot")
}

test "README.md's examples run as they're shown" {
  set_time_limit(120s)
  tab = open_quiet_tab()
  for (key, belts, ground) in [
    ("right", "0/12 0/112 0/100", "24 kg 84 kg 76 kg"),
    ("e", "0/12 24/112 0/100", "108 kg 76 kg"),
    ("d", "0/12 12/112 12/100", "96 kg 88 kg"),
    ("d", "0/12 0/112 24/100", "84 kg 100 kg"),

    // The figures are in the team's first order, though Chotu is now on the right.
    ("c", "0/12 0/112 0/100", "24 kg 84 kg 76 kg"),
  ] {
    tab.press(key)
    expect tab.texts(css(".climber .load")).join(" ") == belts
    expect tab.texts(css(".ground-load")).join(" ") == ground
  }

  expect tab.count(css(".victory .earned")) == 3
  tab.visit(link_p0)
  expect your_pots(tab) == ["P0: 2 tiers, par 4"]
  for key in ["right", "e", "d", "d", "c"] { tab.press(key) }
  expect your_pots(tab) == ["P0: 2 tiers, par 4, best 4 ★★★"]
}

test "the arrow keys go through the team in the order in which they now stand" {
  tab = open_quiet_tab()
  for key in ["left", "q", "c", "right", "e", "d"] { tab.press(key) }
  for expected in ["Lata", "Ganpat", "Chotu"] {
    tab.press("right")
    expect picked(tab) == [expected]
  }
}

test "Enter and Space press a climber and an arrow" {
  tab = open_quiet_tab()
  tab.press_in(role(:button, "Chotu"), "enter")
  tab.press_in("Step left", "space")
  expect moves(tab) == "1"
}

test "keys move nobody while the rules are open" {
  tab = open_quiet_tab()
  tab.press("right")
  tab.click("How to play")
  tab.press("e")
  tab.click("Got it")
  expect moves(tab) == "0"
}

test "a key can ask for a step that has no arrow, and is told why it's refused" {
  tab = open_quiet_tab()
  choose_level(tab, "The Cow Won't Move")
  pick(tab, "Meera")
  tab.press("q")
  expect news(tab) == "Meera would have nobody to stand on." and highlighted(tab) == ["Meera"]
  tab.press("a")
  expect news(tab) == "There's no foothold that way." and highlighted(tab) == []
  tab.press("d")
  expect news(tab) == "Someone is already standing there." and highlighted(tab) == []
  expect moves(tab) == "0"
}

test "Hint and Restart have keys, and Undo's does nothing before the first move" {
  tab = open_quiet_tab()
  for key in ["ctrl+z", "h", "h"] { tab.press(key) }
  expect moves(tab) == "1"
  tab.press("shift+r")
  expect moves(tab) == "0"
}

test "holding Enter on an arrow makes one move" {
  tab = open_quiet_tab()
  play(tab, "chotu ↗")
  tab.focus("Step right")
  hold(tab, "enter")
  expect moves(tab) == "2"
}

test "holding Space for the last step leaves the result up" {
  tab = open_quiet_tab()
  play(tab, "chotu ↗→→")
  tab.focus("Step down and right")
  hold(tab, "space")
  expect tab.texts(css(".victory h2")) == ["All down in 4 moves!"]
}

test "holding a key that presses a button does just what one press does, all through a level" {
  set_time_limit(120s)
  key = each("enter", "space", "h")
  (pressed, held) = (open_quiet_tab(), open_quiet_tab(browser: "other"))
  for step in levels.all[0].route {
    for target in [role(:button, step.person.title), "Step {step.direction.words}"] {
      pressed.press_in(target, key)
      held.focus(target)
      hold(held, key)
      expect held.screen() == pressed.screen()
    }
  }

  expect held.is_visible("All down in 4 moves!")
}
