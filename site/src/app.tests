import test_tabs { css, open_tab }

test "each teammate wears their name and their weight" with test_tabs {
  tab = open_tab("/")
  expect tab.texts(css(".climber .name")) == ["Chotu", "Ganpat", "Lata"]
  expect tab.texts(css(".climber .weight")) == ["24", "84", "76"]
}
