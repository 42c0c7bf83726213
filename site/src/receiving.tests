import test_tabs { css, open_tab, role, wait }
import ./designs { Design }
import ./playing {
  choose_level, delete_pot, everything_stored, hang, moves, news, open_list, open_maker,
  open_quiet_tab, par, play, title, your_pots,
}
import ./samples { full_shelf, link_a, link_b, our_lane, six_moves }

with test_tabs

const refused = "That link can't be used. It may have been cut short or changed."

test "a link adds its pot, hints follow its route, and a later link can only lower the par" {
  set_time_limit(120s)
  tab = open_quiet_tab(address: link_a)
  expect title(tab) == "Our Lane" and moves(tab) == "0" and par(tab) == "6"
  expect your_pots(tab) == ["Our Lane: 2 tiers, par 6"]
  for step in [
    "Raju up and right",
    "Meera right",
    "Meera left",
    "Raju right",
    "Raju right",
    "Raju down and right",
  ] {
    tab.click("Hint")
    expect news(tab).starts_with("Move {step}.")
    tab.click("Do it")
  }

  expect your_pots(tab) == ["Our Lane: 2 tiers, par 6, best 6 ★★★"]
  for link in [link_b, link_a] {
    tab.visit(link)
    expect your_pots(tab) == ["Our Lane: 2 tiers, par 4, best 6 ★★★"] and moves(tab) == "6"
    expect tab.count(css(".victory .earned")) == 3
  }
}

test "a received pot is the same as one that's made like it, and stays deleted through a reload" {
  set_time_limit(120s)
  tab = open_quiet_tab(address: link_b)
  play(tab, six_moves)
  expect your_pots(tab) == ["Our Lane: 2 tiers, par 4, best 6 ★★"]
  open_maker(tab)
  tab.type("Title", "Other")
  tab.click("Hang it")
  expect title(tab) == "Our Lane" and your_pots(tab) == ["Our Lane: 2 tiers, par 4, best 6 ★★"]
  delete_pot(tab, "Our Lane")
  expect tab.is_visible("Pot 1 of 10") and your_pots(tab) == []
  tab.reload()
  expect tab.is_visible("Pot 1 of 10") and your_pots(tab) == []
}

test "a link gives a draft its par, keeps its title and game, and ends a hint that it has bettered" {
  set_time_limit(120s)
  tab = open_quiet_tab()
  hang(tab, Design { ..our_lane, title: "Mine" })
  play(tab, "raju ↗")
  _ = open_quiet_tab(address: link_a)
  tab.click("Hint")
  expect news(tab) == "Move Meera right. The coach can finish in 5 moves."
  _ = open_quiet_tab(address: link_b)
  expect your_pots(tab) == ["Mine: 2 tiers, par 4"] and moves(tab) == "1"
  tab.click("Hint")
  expect news(tab) == "Move Raju right. The coach can finish in 3 moves."
}

test "a bad link is refused, and changes nothing" {
  set_time_limit(120s)
  tab = open_quiet_tab()
  play(tab, "chotu ↗→→↘")
  tab.click("Next pot")
  play(tab, "tara ↖")
  before = everything_stored(tab)
  for link in [
    link_b.first_bytes(link_b.size - 5),
    link_b.replace("r9r6r6r3", "r9r6"),
    "{link_b}r7",
    link_b.replace("rym0", "rymr"),
    "/#pot=%E0%A4",
  ] {
    tab.visit(link)
    expect tab.texts(role(:alert)) == [refused]
      and tab.is_visible("Pot 2 of 10")
      and moves(tab) == "1"
    expect everything_stored(tab) == before
    tab.click("Dismiss")
    expect not tab.is_visible(refused)
  }

  expect your_pots(tab) == []
  open_list(tab)
  expect tab.count(css(".choice:nth-child(1) .earned")) == 3
}

test "a refusal outlasts a refused step, another pot and a reload, until a move or a good link" {
  set_time_limit(120s)
  tab = open_quiet_tab(address: "/#pot=")
  play(tab, "ganpat ↖")
  choose_level(tab, "Wrong Way Round")
  tab.reload()
  expect tab.is_visible(refused)
  if each(false, true) { play(tab, "tara ↖") } else { tab.visit(link_b) }
  expect not tab.is_visible(refused)
  tab.reload()
  expect not tab.is_visible(refused)
}

test "at 50 pots, a link to a new one is refused with the reason" {
  set_time_limit(120s)
  tab = open_quiet_tab()
  tab.store(:unsent, "shelf", full_shelf())
  before = everything_stored(tab)
  tab.visit(link_b)
  expect tab.texts(role(:alert)) == [
    "That link's pot wasn't added. You have 50 pots, which is the most. Delete one to make room.",
  ]
  expect tab.is_visible("Pot 1 of 10") and everything_stored(tab) == before
}

test "after a crash, a link waits for the newest pots, and doesn't save over them" {
  set_time_limit(120s)
  tab = open_quiet_tab()
  hang(tab, our_lane)
  play(tab, six_moves)
  newest = tab.stored(:unsent, "shelf")
  tab.store(:unsent, "shelf", none)
  tab.close()
  later = open_tab(link_b)
  wait(4s)
  later.store(:unsent, "shelf", newest)
  expect your_pots(later) == ["Our Lane: 2 tiers, par 4, best 6 ★★★"]
}
