import test_tabs { css, role }
import ./playing { highlighted, moves, news, open_quiet_tab, play }

with test_tabs

test "the goals are ticked off in turn" {
  tab = open_quiet_tab()
  expect tab.texts(css(".par")) == ["4"]
  expect tab.texts(css(".goal")) == ["Tiers: 1 of 2", "Break the pot", "Everyone down"]
  play(tab, "lata →")
  expect tab.texts(css(".goal"))[0] == "Tiers: 0 of 2"
  play(tab, "lata ←, chotu ↗→→")
  expect tab.texts(css(".done")) == ["Tiers: 2 of 2 (done)", "Break the pot (done)"]
  play(tab, "chotu ↘")
  expect tab.count(css(".done")) == 3 and moves(tab) == "6"
}

test "a refused step isn't counted as a move" {
  tab = open_quiet_tab()
  play(tab, "ganpat ↖")
  expect news(tab) == "Chotu would carry 84 kg, and can bear only 12."
  expect highlighted(tab) == ["Chotu"]
  expect moves(tab) == "0" and tab.is_disabled("Undo") and tab.is_disabled("Restart")
}

test "Undo mends the pot" {
  tab = open_quiet_tab()
  play(tab, "chotu ↗→")
  tab.click("Undo")
  expect moves(tab) == "1" and tab.is_visible(role(:img, "The pot of curd"))
}

test "someone who runs out of stamina has to be relieved, and Undo gives it back" {
  tab = open_quiet_tab()
  play(tab, "ganpat ↗, chotu ←→←→←→←")
  expect news(tab) == "Lata is out of stamina. Your next move has to lighten that load."
  play(tab, "chotu →")
  expect news(tab) == "Lata is out of stamina, and can bear only 75 kg now, not 84."
  expect highlighted(tab) == ["Lata"] and tab.count(css(".climber .spent")) == 8
  tab.click("Undo")
  expect highlighted(tab) == [] and tab.count(css(".climber .spent")) == 7
}

test "Restart asks first only when there's much to lose" {
  tab = open_quiet_tab()
  play(tab, "chotu ←→←→")
  tab.click("Restart")
  expect moves(tab) == "0"
  play(tab, "chotu ←→←→←")
  tab.click("Restart")
  tab.click("Cancel")
  expect moves(tab) == "5"
  tab.click("Restart")
  tab.click("Start again")
  expect moves(tab) == "0"
}
