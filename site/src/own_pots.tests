// Playing and keeping the player's own pots.
import test_tabs { BrowserTab, css, role, wait }
import ./playing {
  choose_level, delete_pot, hang, moves, open_list, open_quiet_tab, par, play, title, your_pots,
}
import ./samples { four_moves, numbered, our_lane, saved_pot, saved_shelf, six_moves, slow_route }

with test_tabs

const notice = "Your own pots couldn't be read, so that list is starting afresh."

fn saved_draft(steps: Str = "") -> Text {
  saved_pot.replace(
    `"r9r6r6r3","steps":"r9","best":6,"stars":3`,
    `"","steps":"` + steps + `","stars":0`,
  )
}

fn open_saved(pot: Str) -> BrowserTab {
  tab = open_quiet_tab()
  tab.store(:unsent, "shelf", saved_shelf(pot))
  choose_level(tab, "Our Lane")
  tab
}

test "a draft has no par or stars until it's finished, and those don't count toward the 30" {
  set_time_limit(120s)
  tab = open_saved(saved_draft())
  expect par(tab) == "–" and tab.is_visible("Draft") and tab.count(css(".stars")) == 0
  expect your_pots(tab) == ["Our Lane: 2 tiers, Draft"]
  play(tab, six_moves)
  expect par(tab) == "6" and tab.count(css(".current .earned, .victory .earned")) == 6
  expect your_pots(tab) == ["Our Lane: 2 tiers, par 6, best 6 ★★★"]
    and not tab.is_visible("Next pot")
  open_list(tab)
  expect tab.is_visible("0 of 30 stars")

  // Like the ten, a finished pot starts again when it's chosen.
  tab.click(css(".own-pot .choice"))
  expect moves(tab) == "0" and par(tab) == "6"
}

test "a finish of over 500 moves leaves a draft a draft, and the result says why" {
  set_time_limit(120s)
  tab = open_saved(saved_draft("{"m6m4".repeat(249)}r9r6r6"))
  play(tab, "raju ↘")
  expect tab.texts(css(".victory p")) == ["Do it in 500 or fewer to set a par."]
  expect tab.count(css(".stars")) == 0 and your_pots(tab) == ["Our Lane: 2 tiers, Draft, best 502"]
}

test "the result keeps the best game's stars after the par has fallen, but not a worse game's" {
  set_time_limit(120s)
  tab = open_saved(saved_pot)
  play(tab, "meera →←, raju →→↘")
  expect tab.texts(css(".victory p")) == ["Par is now 4, and your stars stay."]
  expect tab.count(css(".victory .earned")) == 3
  tab.click("Play again")
  play(tab, slow_route(8))
  expect tab.count(css(".victory .earned")) == 1 and tab.count(css(".current .earned")) == 3
}

test "two tabs play the same game on a pot of the player's own" {
  set_time_limit(120s)
  (first, second) = (open_saved(saved_draft()), open_quiet_tab())
  play(first, "raju ↗")
  play(second, "raju →")
  first.click("Undo")
  expect moves(second) == "1" and title(second) == "Our Lane"
  play(second, "raju →→↘")
  expect par(first) == "4" and moves(first) == "4"
}

test "a tab that has missed a shorter finish doesn't put the old par back" {
  set_time_limit(120s)
  tab = open_saved(saved_draft())
  tab.store(:unsent, "shelf", saved_shelf(saved_pot.replace(`"r9",`, `"",`)), is_heard: false)
  play(tab, six_moves)
  expect par(tab) == "4"
}

test "after a crash, nothing can be played until the newest pots are back" {
  set_time_limit(120s)
  tab = open_saved(saved_draft())
  stale = tab.stored(:unsent, "shelf")
  play(tab, four_moves)
  newest = tab.stored(:unsent, "shelf")
  tab.store(:unsent, "shelf", each(stale, none))
  tab.reload()
  wait(4s)
  expect tab.count(css(".climber")) == 0
  tab.store(:unsent, "shelf", newest)
  expect moves(tab) == "4" and par(tab) == "4"
}

test "unreadable pots are announced until that's dismissed or a move is made, and cost no star" {
  set_time_limit(120s)
  tab = open_quiet_tab()
  play(tab, "chotu ↗→→↘")
  tab.click("Next pot")
  damaged = saved_shelf(saved_pot.replace("r9r6r6r3", "r9r3"))
  tab.store(:unsent, "shelf", damaged)
  tab.reload()
  expect tab.texts(role(:alert)) == [notice] and your_pots(tab) == []
  if each(false, true) { tab.click("Dismiss") } else { play(tab, "tara ↖") }
  tab.reload()
  expect not tab.is_visible(notice) and tab.stored(:unsent, "shelf.unread") == damaged
  open_list(tab)
  expect tab.is_visible("3 of 30 stars")
}

test "an open tab keeps its pots if they're damaged under it" {
  set_time_limit(120s)
  tab = open_saved(saved_pot)
  tab.store(:unsent, "shelf", "nonsense")
  play(tab, "raju →")
  tab.reload()
  expect moves(tab) == "2" and par(tab) == "4" and not tab.is_visible(notice)
}

test "deleting asks first, takes the game, best and stars, and leaves each tab on pot 1 as it was" {
  set_time_limit(120s)
  (first, second) = (open_quiet_tab(), open_quiet_tab())
  play(first, "chotu ↗→→↘")
  hang(first, our_lane)
  play(first, four_moves)
  delete_pot(first, "Our Lane", answer: "Cancel")
  expect your_pots(second) == ["Our Lane: 2 tiers, par 4, best 4 ★★★"]
  delete_pot(first, "Our Lane")
  for tab in [first, second] {
    expect tab.is_visible("Pot 1 of 10") and moves(tab) == "4" and your_pots(tab) == []
  }

  hang(first, our_lane)
  expect your_pots(first) == ["Our Lane: 2 tiers, Draft"] and moves(first) == "0"
}

test "deleting one pot leaves the player in another" {
  set_time_limit(120s)
  tab = open_saved(saved_pot)
  hang(tab, numbered(0))
  play(tab, "raju ↗")
  delete_pot(tab, "Our Lane")
  expect title(tab) == "Pot 0" and tab.is_visible("Your pot 1") and moves(tab) == "1"
}

test "a move or a Restart in a pot that another tab has deleted doesn't bring it back" {
  set_time_limit(120s)
  tab = open_saved(saved_draft("m6m4m6m4m6"))
  is_restart = each(false, true)
  if is_restart { tab.click("Restart") }
  tab.store(:unsent, "shelf", saved_shelf(""), is_heard: false)
  if is_restart { tab.click("Start again") } else { play(tab, "raju ↗") }
  expect tab.is_visible("Pot 1 of 10") and moves(tab) == "0" and your_pots(tab) == []
}
