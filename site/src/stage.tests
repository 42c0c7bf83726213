import test_tabs { BrowserTab, css, role }
import ./playing { choose_level, highlighted, news, open_quiet_tab, pick, play }

with test_tabs

test "each teammate wears their name and their weight" {
  tab = open_quiet_tab()
  expect tab.texts(css(".climber .name")) == ["Chotu", "Ganpat", "Lata"]
  expect tab.texts(css(".climber .weight")) == ["24", "84", "76"]
}

test "the pot hangs between Ganpat and Lata" {
  tab = open_quiet_tab()
  expect tab.attribute(role(:img, "The pot of curd"), "style") == "translate: 42px -289px;"
}

// For each foothold that's marked, from left to right, whether someone is drawn on it.
fn footholds_in_use(tab: BrowserTab) -> List<Bool> {
  team = tab.bounding_boxes(css(".climber .body"))
  tab.bounding_boxes(css(".foothold")).map(mat => team.any(body => body.overlaps(mat)))
}

test "the ground's footholds are marked, between the lane's two ends" {
  tab = open_quiet_tab()
  expect footholds_in_use(tab) == [false, true, true, true, false]
  (mats, ends) = (tab.bounding_boxes(css(".foothold")), tab.bounding_boxes(css(".lane-end")))
  expect ends.size == 2 and ends[0].x < mats[0].x and mats[4].x + mats[4].width < ends[1].x

  // There's no foothold under the cow.
  choose_level(tab, "The Cow Won't Move")
  expect footholds_in_use(tab) == [false, true, true, true, true]
}

test "a climber is offered just the free footholds that have something under them" {
  tab = open_quiet_tab()
  expect tab.count(css(".arrow")) == 0
  pick(tab, "Chotu")
  expect news(tab) == "Pick an arrow to move Chotu."
  expect tab.count(css(".arrow")) == 2
  expect tab.is_visible("Step left") and tab.is_visible("Step up and right")
  tab.click("Step up and right")
  expect tab.attribute(css(".climber[aria-pressed=true]"), "style") == "translate: -42px -121px;"
}

test "a refused step highlights whoever would fall, until the next pick" {
  tab = open_quiet_tab()
  play(tab, "chotu ↗, ganpat ↗")
  expect highlighted(tab) == ["Chotu"]
  expect news(tab) == "Chotu would have nobody to stand on."
  expect tab.texts(css(".outcry")) == ["I'll fall!"]
  expect tab.attribute(css(".arrow.unsafe"), "aria-label") == "Step up and right"
  pick(tab, "Lata")
  expect highlighted(tab) == []
}

test "breaking the pot isn't the end" {
  tab = open_quiet_tab()
  play(tab, "chotu ↗→")
  expect tab.is_visible(role(:img, "The pot, broken"))
  expect news(tab) == "The pot is broken! Now bring everyone down: 1 to go."
  play(tab, "chotu →↘")
  expect news(tab) == "The pot is broken, and everyone is safely down."
  expect tab.count(css(".arrow")) == 0
}

test "the page says why the pot hasn't broken, and when someone has nowhere to go" {
  tab = open_quiet_tab()
  play(tab, "lata →, chotu ↗→")
  expect news(tab) == "Chotu needs a shoulder under the other foot to break the pot."
  choose_level(tab, "Wrong Way Round")
  play(tab, "tara ↖←")
  pick(tab, "Bhima")
  expect news(tab) == "Bhima is hemmed in. Pick someone else."
}

test "a step that would harm two people highlights both" {
  tab = open_quiet_tab()
  choose_level(tab, "Wrong Way Round")
  play(tab, "bhima ↗, lata ↗")
  expect highlighted(tab) == ["Bhima", "Tara"]
  expect news(tab)
    == "Bhima would have nobody to stand on. Tara would carry 76 kg, and can bear only 16."
  expect tab.texts(css(".outcry")) == ["I'll fall!", "Too heavy!"]
}
