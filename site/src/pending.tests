import test_tabs { BrowserTab, css, open_tab, role, wait }
import ./playing {
  delete_pot, everything_stored, hang, moves, open_list, open_maker, open_quiet_tab, pending_keys,
  play, title, your_pots,
}
import ./samples { four_moves, full_shelf, link_b, numbered, our_lane, with_par }

with test_tabs

// Another tab's link to "Pot `number`".
fn receive_at(tab: BrowserTab, stamp: Int, number: Int) {
  sent = Change.receive(with_par(numbered(number), four_moves))
  tab.store(:unsent, "{prefix}{stamp}/other", json.encode(sent))
}

test "a move folds the pending changes into the saves, and leaves none behind" {
  set_time_limit(120s)
  tab = open_quiet_tab()
  hang(tab, numbered(0))
  tab.visit(link_b)
  expect pending_keys(tab).size == 2
  play(tab, "raju ↗")
  tab.reload()
  expect pending_keys(tab) == [] and title(tab) == "Our Lane" and moves(tab) == "1"
  expect your_pots(tab) == ["Pot 0: 2 tiers, Draft", "Our Lane: 2 tiers, par 4"]
}

test "a refused design, Cancel and a refused link leave nothing pending, and the saves as they were" {
  set_time_limit(120s)
  tab = open_quiet_tab()
  play(tab, "chotu ↗")
  before = everything_stored(tab)
  expect before.has("save") and pending_keys(tab) == []
  open_maker(tab)
  tab.type("Tiers", "3")
  tab.click("Hang it")
  expect tab.texts(role(:alert)) == ["A pyramid of 3 tiers takes at least 6 people."]
  expect everything_stored(tab) == before
  tab.click("Cancel")
  expect everything_stored(tab) == before
  tab.visit("/#pot=1.UDA")
  expect tab.texts(role(:alert))
    == ["That link can't be used. It may have been cut short or changed."]
  expect everything_stored(tab) == before
}

test "a link that turns out to have lost the last place is refused, and doesn't come in later" {
  set_time_limit(240s)
  tab = open_quiet_tab()
  tab.store(:unsent, "shelf", full_shelf())
  delete_pot(tab, "Pot 0")
  play(tab, "chotu ↗")
  tab.visit(link_b)
  expect title(tab) == "Our Lane" and tab.address() == "/"
  receive_at(tab, 1, 50)
  expect tab.texts(role(:alert)) == [
    "That link's pot wasn't added. You have 50 pots, which is the most. Delete one to make room.",
  ]
  expect title(tab) == "Pot 50"
  tab.reload()
  tab.click("Dismiss")
  delete_pot(tab, "Pot 1")
  open_list(tab)
  expect tab.count(css(".own-pot")) == 49 and not tab.is_visible("Our Lane")
}

test "a link's tab says nothing when its pot is deleted, and doesn't bring it back" {
  set_time_limit(120s)
  tab = open_tab(link_b)
  delete_pot(open_quiet_tab(), "Our Lane")
  expect tab.count(role(:alert)) == 0 and tab.address() == "/" and your_pots(tab) == []
}

test "a deletion comes after a link, even if the clock has been put back since" {
  set_time_limit(120s)
  tab = open_quiet_tab()
  receive_at(tab, 9_000_000_000_000, 0)
  delete_pot(tab, "Pot 0")
  tab.reload()
  expect your_pots(tab) == []
}

test "after a crash, nothing can be played until a pending change is back" {
  set_time_limit(120s)
  tab = open_quiet_tab()
  tab.visit(link_b)
  key = pending_keys(tab)[0]
  text = tab.stored(:unsent, key)
  tab.store(:unsent, key, none)
  tab.reload()
  wait(4s)
  expect tab.count(css(".climber")) == 0
  tab.store(:unsent, key, text)
  expect title(tab) == "Our Lane"
}

test "with no room to save, each change is made just once, and what was pending stays stored" {
  set_time_limit(120s)
  tab = open_quiet_tab()
  tab.visit(link_b)
  delete_pot(tab, "Our Lane")
  hang(tab, our_lane)
  tab.set_storage_full(true)
  play(tab, "raju ↗→")
  expect moves(tab) == "2"
  hang(tab, numbered(0))
  expect title(tab) == "Pot 0" and tab.has_text(css("body"), "couldn't be saved")
  tab.set_storage_full(false)
  if each(false, true) {
    play(tab, "raju ↗")
    tab.reload()
    expect your_pots(tab).size == 2 and pending_keys(tab) == []
  } else {
    tab.reload()
    expect your_pots(tab) == ["Our Lane: 2 tiers, Draft"]
  }
}

test "an unreadable change is announced and kept, and costs no other pot" {
  set_time_limit(120s)
  notice = "A change to your pots couldn't be read, so it's left out."
  tab = open_quiet_tab()
  tab.visit(link_b)
  tab.store(:unsent, "{prefix}1/other", "nonsense")
  tab.reload()
  expect tab.texts(role(:alert)) == [notice]
  if each(false, true) { tab.click("Dismiss") } else { play(tab, "raju ↗") }
  tab.reload()
  expect not tab.is_visible(notice) and your_pots(tab) == ["Our Lane: 2 tiers, par 4"]
  expect tab.stored(:unsent, "unread.{prefix}1/other") == "nonsense"
}

// These two are written out by hand, so that no change to the page's types can change them.
fn setup_text(second: Str) -> Text {
  `{"places":[{"person":"raju"},{"person":"SECOND"},{"person":"meera"},"empty"],"tiers":2,"base":1}`.replace(
    "SECOND",
    second,
  )
}

fn pot_text(name: Str, second: Str, route: Str) -> Text {
  `{"design":{"title":"NAME","sky":"noon","setup":SETUP},"route":"ROUTE","steps":"","stars":0}`
    .replace("NAME", name)
    .replace("SETUP", setup_text(second))
    .replace("ROUTE", route)
}

test "each kind of change is read from its stored text, and they're made once and in order" {
  set_time_limit(120s)
  tab = open_quiet_tab()
  for i, text in [
    `{"receive":` + pot_text("P0", "yusuf", "r9r6r6r3") + "}",
    `{"hang":[` + pot_text("Mine", "lata", "") + ",null]}",
    `{"hang":[` + pot_text("Ours", "bhima", "") + "," + setup_text("lata") + "]}",
    `{"receive":` + pot_text("P1", "ganpat", "r9r6r6r3") + "}",
    `{"delete":` + setup_text("yusuf") + "}",
    `{"show":"wrong-way-round"}`,
  ] {
    tab.store(:unsent, "pending/{i + 1}/a", text, is_heard: false)
  }

  tab.reload()
  listed: List<Text> = ["Ours: 2 tiers, Draft", "P1: 2 tiers, par 4"]
  expect title(tab) == "Wrong Way Round" and tab.count(role(:alert)) == 0
  expect your_pots(tab) == listed
  play(tab, "tara ↖")
  tab.reload()
  expect moves(tab) == "1" and your_pots(tab) == listed and pending_keys(tab) == []
}
