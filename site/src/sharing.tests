import test_tabs { BrowserTab, css, open_tab }
import ./designs { Design }
import ./playing { hang, moves, open_list, open_quiet_tab, par, play, title, your_pots }
import ./samples { four_moves, link_a, link_b, our_lane, six_moves }

with test_tabs

// Copies the link that a Share button shows, and returns it without its origin.
fn share(tab: BrowserTab, button: Str) -> Text {
  tab.click(button)
  tab.click("Copy link")
  link = tab.value("Link")
  expect tab.copied() == link and tab.is_visible("Copied.") and link.starts_with("http")
  tab.click("Done")
  "/#{link.cut('#').1 else ""}"
}

test "a draft can be shared once it's finished, and its link follows its par" {
  set_time_limit(120s)
  tab = open_quiet_tab()
  hang(tab, our_lane)
  open_list(tab)
  expect par(tab) == "–" and not tab.is_visible("Share Our Lane")
  tab.click("Close")
  play(tab, "raju ↗, meera →←, raju →")
  expect tab.texts(css(".cheer")) == ["Govinda ala re!"]
  expect tab.texts(css(".ground-load")) == ["90 kg", "80 kg"]
  expect tab.is_visible("On the ground: 170 kg. The team weighs 170 kg.")
  expect your_pots(tab) == ["Our Lane: 2 tiers, Draft"]
  play(tab, "raju →↘")
  expect your_pots(tab) == ["Our Lane: 2 tiers, par 6, best 6 ★★★"]
  expect share(tab, "Share") == link_a and not tab.is_visible("Next pot")
  tab.click("Play again")
  play(tab, four_moves)
  open_list(tab)
  expect tab.is_visible("0 of 30 stars") and share(tab, "Share Our Lane") == link_b
  tab.click("Close")
  tab.click("Undo")
  tab.reload()
  expect moves(tab) == "3" and your_pots(tab) == ["Our Lane: 2 tiers, par 4, best 4 ★★★"]
}

test "a friend gets the title and the sky, but not the sender's game, best or stars" {
  set_time_limit(120s)
  tab = open_quiet_tab()
  hang(tab, Design { ..our_lane, title: " <i>दही</i> #1 & 100% 🎉 " })
  play(tab, six_moves)
  friend = open_tab(share(tab, "Share"), browser: "friend")
  expect title(friend) == "<i>दही</i> #1 & 100% 🎉" and friend.count(css(".stage.morning")) == 1
  expect moves(friend) == "0" and your_pots(friend) == ["{title(tab)}: 2 tiers, par 6"]
}

test "a title that's typed with spaces around it is kept and shared without them" {
  set_time_limit(120s)
  tab = open_quiet_tab()
  hang(tab, Design { ..our_lane, title: "  Our Lane\u{3000}" })
  play(tab, four_moves)
  tab.click("Share")
  expect tab.value("Link").ends_with(link_b)
}
