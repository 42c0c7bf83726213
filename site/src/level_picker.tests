import test_tabs { css, role }
import ./playing { choose_level, moves, open_quiet_tab, play }

with test_tabs

test "a worse game doesn't replace the best one" {
  tab = open_quiet_tab()
  play(tab, "chotu ←→↗→→↘")
  expect tab.texts(css(".victory p")) == ["Do it in 4 for three stars."]
  tab.click("Play again")
  play(tab, "chotu ←→←→↗→→↘")
  expect tab.texts(css(".victory p")) == ["Do it in 6 for two stars. Your best is 6."]
  expect tab.count(css(".victory .earned")) == 1
  tab.click("Pot 1 of 10")
  expect tab.texts(css(".choice small"))[..2] == ["2 tiers, par 4, best 6", "2 tiers, par 8"]
  expect tab.count(css(".choice .earned")) == 2 and tab.is_visible("2 of 30 stars")
  tab.click(css(".choice", showing: "First Steps"))
  expect moves(tab) == "0"
}

test "a climb outlasts a reload and a visit to another pot, and can still be undone" {
  tab = open_quiet_tab()
  play(tab, "chotu ↗→")
  choose_level(tab, "The Cow Won't Move")
  tab.reload()
  expect tab.is_visible(role(:img, "A cow, lying in the lane")) and moves(tab) == "0"
  choose_level(tab, "First Steps")
  expect moves(tab) == "2"
  tab.click("Undo")
  expect tab.texts(css(".climber .load")) == ["0/12", "24/112", "0/100"]
}
