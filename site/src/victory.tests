import test_tabs { css }
import ./playing { moves, open_quiet_tab, play }

with test_tabs

test "finishing in par earns three stars, and leads on to the next pot" {
  tab = open_quiet_tab()
  play(tab, "chotu ↗→→")
  expect not tab.is_visible(css(".victory"))
  play(tab, "chotu ↘")
  expect tab.texts(css(".victory h2")) == ["All down in 4 moves!"]
  expect tab.count(css(".victory .earned")) == 3
  tab.click("Next pot")
  expect tab.is_visible("Wrong Way Round") and tab.is_visible("Pot 2 of 10") and moves(tab) == "0"
  expect tab.texts(css(".climber .name")) == ["Bhima", "Lata", "Tara", "Chotu"]
  expect tab.count(css(".arrow")) == 0
}
