import test_tabs { css }
import ./levels
import ./playing { choose_level, open_quiet_tab, pick }

with test_tabs

test "the last pot can be won by clicks, and the loads that are drawn always add up to 564 kg" {
  set_time_limit(120s)
  tab = open_quiet_tab()
  choose_level(tab, "The Grand Handi")
  for step in levels.all[9].route {
    pick(tab, step.person.title)
    tab.click("Step {step.direction.words}")
    drawn = tab.texts(css(".ground-load")).filter_map(text => text.replace(" kg", "").to_int())
    expect drawn.sum() == 564
  }

  expect tab.is_visible("All down in 48 moves!")
  tab.click("Next pot")
  expect tab.is_visible("First Steps")
}

test "random clicks, keys and reloads never break the page" {
  set_time_limit(120s)
  open_quiet_tab().run_random_steps(40)
}
