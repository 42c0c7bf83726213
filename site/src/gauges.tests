import test_tabs { css }
import ./playing { choose_level, open_quiet_tab, play }

with test_tabs

test "the loads follow Chotu across the shoulders, and the ground always has 184 kg" {
  tab = open_quiet_tab()
  expect tab.texts(css(".climber .load")) == ["0/12", "0/112", "0/100"]
  expect tab.texts(css(".ground-load")) == ["24 kg", "84 kg", "76 kg"]
  play(tab, "chotu ↗")
  expect tab.texts(css(".climber .load")) == ["0/12", "24/112", "0/100"]
  expect tab.texts(css(".ground-load")) == ["108 kg", "76 kg"]
  play(tab, "chotu →")
  expect tab.texts(css(".climber .load")) == ["0/12", "12/112", "12/100"]
  expect tab.texts(css(".ground-load")) == ["96 kg", "88 kg"]
  expect tab.attribute(css(".ground-load", text: "88 kg"), "x") == "84"
  expect tab.texts(css(".ground-total")) == ["On the ground: 184 kg. The team weighs 184 kg."]
}

test "Lata strains under Ganpat, and loses a dot of stamina with each move" {
  tab = open_quiet_tab()
  expect tab.count(css(".climber .stamina")) == 17
  play(tab, "ganpat ↗, chotu ←")
  expect tab.texts(css(".climber .gauge.straining")) == ["84/100"]
  expect tab.attribute(css(".climber .straining .bar"), "width") == "38"
  expect tab.count(css(".climber .straining .spent")) == 2
    and tab.count(css(".climber .spent")) == 2
}

test "a load of exactly three quarters isn't shown as a strain" {
  tab = open_quiet_tab()
  choose_level(tab, "Wrong Way Round")
  play(tab, "tara ↖, lata →, tara ↙, chotu ↖←")
  expect tab.is_visible(css(".climber .load", text: "12/16"))
  expect tab.count(css(".climber .straining")) == 0
}
