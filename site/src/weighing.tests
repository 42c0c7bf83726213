import test_tabs { BrowserTab, css, open_tab }
import ./playing {
  choose_level, highlighted, moves, news, open_maker, open_quiet_tab, par, pick, picked, play,
  to_kilograms, to_pounds,
}

with test_tabs

fn open_in_pounds() -> BrowserTab {
  tab = open_quiet_tab()
  tab.click(to_pounds)
  tab
}

fn shirts(tab: BrowserTab) -> List<Text> { tab.texts(css(".climber .weight")) }

fn belts(tab: BrowserTab) -> List<Text> { tab.texts(css(".climber .load")) }

fn ground(tab: BrowserTab) -> List<Text> { tab.texts(css(".ground-load")) }

test "the shirts, belts, table, legend and preview switch to pounds" {
  tab = open_quiet_tab()
  expect shirts(tab) == ["24", "84", "76"] and tab.texts(to_pounds) == ["kg"]
  expect tab.has_text(css(".legend"), "in kg.") and tab.texts(css(".legend .load")) == ["48/60"]
  tab.click(to_pounds)
  expect shirts(tab) == ["53", "185", "167"] and tab.texts(to_kilograms) == ["lb"]
  expect belts(tab) == ["0/26", "0/246", "0/220"]
  expect tab.texts(css("tbody tr"))
    == ["Chotu 53 0 26 2/2", "Ganpat 185 0 246 7/7", "Lata 167 0 220 8/8"]
  expect tab.has_text(css(".legend"), "in lb.") and tab.texts(css(".legend .load")) == ["106/132"]
  expect moves(tab) == "0"
  pick(tab, "Chotu")
  tab.hover("Step up and right")
  expect tab.texts(css(".change")) == ["+53"]
  expect tab.attribute(css(".change"), "transform") == "translate(0 -46)"
}

test "a game that's begun in pounds is finished in kilograms" {
  tab = open_in_pounds()
  play(tab, "chotu ↗→")
  expect tab.texts(css(".cheer")) == ["Govinda ala re!"]
  expect belts(tab) == ["0/26", "26/246", "26/220"] and ground(tab) == ["211 lb", "194 lb"]
  expect tab.is_visible("On the ground: 405 lb. The team weighs 405 lb.")
  tab.click(to_kilograms)
  expect ground(tab) == ["96 kg", "88 kg"] and moves(tab) == "2"
  play(tab, "chotu →↘")
  expect tab.count(css(".victory .earned")) == 3
}

test "switching keeps a refusal, its outline and the pick" {
  tab = open_quiet_tab()
  choose_level(tab, "Wrong Way Round")
  play(tab, "lata ↗")
  expect news(tab) == "Tara would carry 76 kg, and can bear only 16."
  tab.click(to_pounds)
  expect news(tab) == "Tara would carry 167 lb, and can bear only 35."
  expect highlighted(tab) == ["Tara"] and picked(tab) == ["Lata"] and moves(tab) == "0"
}

test "a refusal for tiredness is in pounds" {
  tab = open_in_pounds()
  choose_level(tab, "Uncle Omkar")
  play(tab, "omkar ↗→, chotu ↗→←, chotu →")
  expect news(tab) == "Sachin is out of stamina, and can bear only 86 lb now, not 97."
  expect moves(tab) == "5"
}

test "the maker is in pounds, and a link doesn't carry the unit" {
  set_time_limit(120s)
  tab = open_in_pounds()
  open_maker(tab)
  expect tab.value("Place 3") == "ganpat"
  expect tab.texts(css(".place option[value=ganpat]"))[2]
    == "Ganpat: 185 lb, strength 246, stamina 7"
  expect tab.texts(css(".sketch .weight")) == ["53", "185", "167"]
  tab.click("Hang it")
  play(tab, "chotu ↗→→↘")
  links = [to_kilograms, to_pounds].map(button => {
    tab.click("Share")
    link = tab.value("Link")
    tab.click("Done")
    tab.click(button)
    link
  })

  expect links[0] == links[1] and shirts(tab) == ["53", "185", "167"]
  friend = open_tab("/#{links[0].cut('#').1 else ""}", browser: "friend")
  expect friend.is_visible("Your pot 1") and par(friend) == "4"
  expect shirts(friend) == ["24", "84", "76"]
}
