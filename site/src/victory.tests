import test_tabs { css }
import ./levels
import ./playing { moves, open_list, open_quiet_tab, play, play_steps }

with test_tabs

test "finishing in par earns three stars, and leads on to the next pot" {
  tab = open_quiet_tab()
  play(tab, "chotu ↗→→")
  expect not tab.is_visible(css(".victory"))
  play(tab, "chotu ↘")
  expect tab.texts(css(".victory h2")) == ["All down in 4 moves!"]
  expect tab.count(css(".victory .earned")) == 3
  tab.click("Next pot")
  expect tab.is_visible("Wrong Way Round") and tab.is_visible("Pot 2 of 10") and moves(tab) == "0"
  expect tab.texts(css(".climber .name")) == ["Bhima", "Lata", "Tara", "Chotu"]
  expect tab.count(css(".arrow")) == 0
}

test "after all ten pots in par, there's no next one, and the list has every star" {
  set_time_limit(10m)
  tab = open_quiet_tab()
  for index, level in levels.all {
    if index > 0 { tab.click("Next pot") }
    play_steps(tab, level.route)
  }

  expect tab.texts(css(".victory h2")) == ["All down in 48 moves!"]
  expect tab.is_visible("You've broken every pot!")
  expect tab.texts(css(".victory button")) == ["Play again"]
  open_list(tab)
  expect tab.is_visible("30 of 30 stars")
}
