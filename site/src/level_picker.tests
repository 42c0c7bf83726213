import test_tabs { css, open_blank_tab, role }
import ./playing { highlighted, moves, choose_level, open_quiet_tab, play }

with test_tabs

test "finishing in par earns three stars, and leads on to the next pot" {
  tab = open_quiet_tab()
  play(tab, "chotu ↗→→")
  expect not tab.is_visible(css(".victory"))
  play(tab, "chotu ↘")
  expect tab.texts(css(".victory h2")) == ["All down in 4 moves!"]
  expect tab.count(css(".victory .earned")) == 3
  tab.click("Next pot")
  expect tab.is_visible("Wrong Way Round") and tab.is_visible("Pot 2 of 10") and moves(tab) == "0"
  expect tab.texts(css(".climber .name")) == ["Bhima", "Lata", "Tara", "Chotu"]
  expect tab.count(css(".arrow")) == 0
}

test "a worse game doesn't replace the best one" {
  tab = open_quiet_tab()
  play(tab, "chotu ←→↗→→↘")
  expect tab.texts(css(".victory p")) == ["Do it in 4 for three stars."]
  tab.click("Play again")
  play(tab, "chotu ←→←→↗→→↘")
  expect tab.texts(css(".victory p")) == ["Do it in 6 for two stars. Your best is 6."]
  expect tab.count(css(".victory .earned")) == 1
  tab.click("Pot 1 of 10")
  expect tab.texts(css(".choice small"))[..2] == ["2 tiers, par 4, best 6", "2 tiers, par 8"]
  expect tab.count(css(".choice .earned")) == 2 and tab.is_visible("2 of 30 stars")
  tab.click(css(".choice", showing: "First Steps"))
  expect moves(tab) == "0"
}

test "a climb outlasts a reload and a visit to another pot, and can still be undone" {
  tab = open_quiet_tab()
  play(tab, "chotu ↗→")
  choose_level(tab, "The Cow Won't Move")
  tab.reload()
  expect tab.is_visible(role(:img, "A cow, lying in the lane")) and moves(tab) == "0"
  choose_level(tab, "First Steps")
  expect moves(tab) == "2"
  tab.click("Undo")
  expect tab.texts(css(".climber .load")) == ["0/12", "24/112", "0/100"]
}

test "two tabs play the same game, and a refusal doesn't outlast the other's move" {
  (first, second) = (open_quiet_tab(), open_quiet_tab())
  play(first, "ganpat ↖")
  expect highlighted(first) == ["Chotu"]
  play(second, "chotu ↗")
  expect highlighted(first) == []
  play(first, "chotu →")
  expect moves(first) == "2" and moves(second) == "2"
}

test "Restart applies to the pot that it asked about, even if another tab has moved on" {
  (first, second) = (open_quiet_tab(), open_quiet_tab())
  play(first, "chotu ←→←→←")
  first.click("Restart")
  choose_level(second, "Wrong Way Round")
  play(second, "tara ↖")
  first.click("Start again")
  expect moves(second) == "1"
}

test "Restart asks again if another tab has played on since it asked" {
  (first, second) = (open_quiet_tab(), open_quiet_tab())
  play(first, "chotu ←→←→←")
  first.click("Restart")
  play(second, "chotu →↗→")
  first.click("Start again")
  expect moves(second) == "8"
  expect first.is_visible("Your 8 moves will be lost.")
  first.click("Start again")
  expect moves(second) == "0"
}

test "a tab that has missed some moves catches up, and doesn't throw them away" {
  tab = open_quiet_tab()
  play(tab, "chotu ←→←→←→↗→")
  ahead = tab.stored(:unsent, "save") else panic("nothing was saved")
  for _ in 0..6 { tab.click("Undo") }
  tab.store(:unsent, "save", ahead, is_heard: false)
  tab.click(each("Undo", "Restart"))
  expect tab.stored(:unsent, "save") == ahead and moves(tab) == "8"
}

test "a saved game is cut short at a step that the rules refuse" {
  tab = open_quiet_tab()
  play(tab, "chotu ↗→→")
  text = tab.stored(:unsent, "save") else panic("nothing was saved")
  tab.store(:unsent, "save", text.replace(`"right"`, `"up_left"`))
  tab.reload()
  expect moves(tab) == "1"
  play(tab, "chotu →")
  expect moves(tab) == "2"
}

test "the game can be played if what's saved is nonsense, or if nothing can be saved" {
  tab = open_blank_tab()
  tab.store(:local, "progress", "nonsense")
  tab.visit("/")
  tab.click("Turn sound off")
  tab.set_storage_full(each(false, true))
  play(tab, "chotu ↗→")
  expect moves(tab) == "2"
  tab.click("Undo")
  expect moves(tab) == "1"
  tab.click("Restart")
  expect moves(tab) == "0"
}
