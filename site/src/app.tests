import test_tabs { css, wait }
import ./levels
import ./playing { choose_level, highlighted, moves, open_quiet_tab, pick, picked, play }

with test_tabs

test "the last pot can be won by clicks, and the loads that are drawn always add up to 564 kg" {
  set_time_limit(120s)
  tab = open_quiet_tab()
  choose_level(tab, "The Grand Handi")
  for step in levels.all[9].route {
    pick(tab, step.person.title)
    tab.click("Step {step.direction.words}")
    drawn = tab.texts(css(".ground-load")).filter_map(text => text.replace(" kg", "").to_int())
    expect drawn.sum() == 564
  }

  expect tab.is_visible("All down in 48 moves!")
  tab.click("Next pot")
  expect tab.is_visible("First Steps")
}

const play_keys: List<Text> = ["h", "left", "right", "q", "e", "a", "d", "z", "c", "ctrl+z"]

test "a pick, a refusal and the moves stay as the player left them, however long they wait" (
  presses: [u8; 6],
) {
  set_time_limit(5m)
  tab = open_quiet_tab()

  // This is off the level's route, so the coach has to think.
  play(tab, "lata →")
  for press in presses { tab.press(play_keys[press % play_keys.size]) }
  (chosen, named, made) = (picked(tab), highlighted(tab), moves(tab))
  is_refused = tab.is_visible(css(".refused"))
  wait(10s)
  expect chosen == [] or picked(tab) == chosen
  expect highlighted(tab) == named and tab.is_visible(css(".refused")) == is_refused
  expect moves(tab) == made
}

test "random clicks, keys and reloads never break the page" {
  set_time_limit(120s)
  open_quiet_tab().run_random_steps(40)
}
