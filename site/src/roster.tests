import test_tabs { css }
import ./playing { open_quiet_tab, play }

with test_tabs

test "the table has each person's weight, load, strength and stamina" {
  tab = open_quiet_tab()
  play(tab, "ganpat ↗")
  expect tab.texts(css("tbody tr"))
    == ["Chotu 24 0 12 2/2", "Ganpat 84 0 112 7/7", "Lata 76 84 100 7/8"]
}

test "a sorted table picks the right climber, and highlights the right one" {
  tab = open_quiet_tab()
  tab.click("Weight")
  expect tab.texts(css(".member")) == ["Chotu", "Lata", "Ganpat"]
  tab.click("Pick Ganpat")
  tab.click("Step up and left")
  expect tab.texts(css(".in-trouble")) == ["Chotu"]
}

test "the table fits beside the picture, and on a phone" {
  tab = open_quiet_tab()
  tab.resize(each(1280, 360), 800)
  expect not tab.overflows_horizontally(css(".roster"))
}
