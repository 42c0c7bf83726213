import test_tabs { BrowserTab, css, open_tab, role, wait }
import ./levels
import ./playing {
  choose_level, hang, highlighted, hold, moves, news, open_maker, open_quiet_tab, par, pick, picked,
  play, to_kilograms, to_pounds, your_pots,
}
import ./samples { our_lane, six_moves }

with test_tabs

fn open_in_pounds() -> BrowserTab {
  tab = open_quiet_tab()
  tab.click(to_pounds)
  tab
}

fn shirts(tab: BrowserTab) -> List<Text> { tab.texts(css(".climber .weight")) }

fn belts(tab: BrowserTab) -> List<Text> { tab.texts(css(".climber .load")) }

fn ground(tab: BrowserTab) -> List<Text> { tab.texts(css(".ground-load")) }

test "the shirts, belts, table, legend and preview switch to pounds" {
  tab = open_quiet_tab()
  expect shirts(tab) == ["24", "84", "76"] and tab.texts(to_pounds) == ["kg"]
  expect tab.has_text(css(".legend"), "in kg.") and tab.texts(css(".legend .load")) == ["48/60"]
  tab.click(to_pounds)
  expect shirts(tab) == ["53", "185", "167"] and tab.texts(to_kilograms) == ["lb"]
  expect belts(tab) == ["0/26", "0/246", "0/220"]
  expect tab.texts(css("tbody tr"))
    == ["Chotu 53 0 26 2/2", "Ganpat 185 0 246 7/7", "Lata 167 0 220 8/8"]
  expect tab.has_text(css(".legend"), "in lb.") and tab.texts(css(".legend .load")) == ["106/132"]
  expect moves(tab) == "0"
  pick(tab, "Chotu")
  tab.hover("Step up and right")
  expect tab.texts(css(".change")) == ["+53"]
  expect tab.attribute(css(".change"), "transform") == "translate(0 -46)"
}

test "a game that's begun in pounds is finished in kilograms" {
  tab = open_in_pounds()
  play(tab, "chotu ↗→")
  expect tab.texts(css(".cheer")) == ["Govinda ala re!"]
  expect belts(tab) == ["0/26", "26/246", "26/220"] and ground(tab) == ["211 lb", "194 lb"]
  expect tab.is_visible("On the ground: 405 lb. The team weighs 405 lb.")
  tab.click(to_kilograms)
  expect ground(tab) == ["96 kg", "88 kg"] and moves(tab) == "2"
  play(tab, "chotu →↘")
  expect tab.count(css(".victory .earned")) == 3
}

test "switching keeps a refusal, its outline and the pick" {
  tab = open_quiet_tab()
  choose_level(tab, "Wrong Way Round")
  play(tab, "lata ↗")
  expect news(tab) == "Tara would carry 76 kg, and can bear only 16."
  tab.click(to_pounds)
  expect news(tab) == "Tara would carry 167 lb, and can bear only 35."
  expect highlighted(tab) == ["Tara"] and picked(tab) == ["Lata"] and moves(tab) == "0"
}

test "a refusal for tiredness is in pounds" {
  tab = open_in_pounds()
  choose_level(tab, "Uncle Omkar")
  play(tab, "omkar ↗→, chotu ↗→←, chotu →")
  expect news(tab) == "Sachin is out of stamina, and can bear only 86 lb now, not 97."
  expect moves(tab) == "5"
}

test "the maker is in pounds, and a link doesn't carry the unit" {
  set_time_limit(120s)
  tab = open_in_pounds()
  open_maker(tab)
  expect tab.value("Place 3") == "ganpat"
  expect tab.texts(css(".place option[value=ganpat]"))[2]
    == "Ganpat: 185 lb, strength 246, stamina 7"
  expect tab.texts(css(".sketch .weight")) == ["53", "185", "167"]
  tab.click("Hang it")
  play(tab, "chotu ↗→→↘")
  links = [to_kilograms, to_pounds].map(button => {
    tab.click("Share")
    link = tab.value("Link")
    tab.click("Done")
    tab.click(button)
    link
  })

  expect links[0] == links[1] and shirts(tab) == ["53", "185", "167"]
  friend = open_tab("/#{links[0].cut('#').1 else ""}", browser: "friend")
  expect friend.is_visible("Your pot 1") and par(friend) == "4"
  expect shirts(friend) == ["24", "84", "76"]
}

// The page wrote this before it had pounds, with First Steps won in 4 and one move in pot 2.
const save_from_before = `{"progress":{"level_id":"wrong-way-round","routes":{"first-steps":[`
  + `{"person":"chotu","direction":"up_right"},{"person":"chotu","direction":"right"},`
  + `{"person":"chotu","direction":"right"},{"person":"chotu","direction":"down_right"}],`
  + `"wrong-way-round":[{"person":"tara","direction":"up_left"}]},`
  + `"fewest_moves":{"first-steps":4}},"revision":6,`
  + `"taken_in":{"level_id":"","routes":{},"fewest_moves":{}},"has_notice":false}`

test "an older save opens in kilograms, and the choice reaches other tabs and outlasts a reload" {
  first = open_tab("/")
  first.store(:unsent, "save", save_from_before)
  first.reload()
  expect belts(first)[1] == "28/100" and first.count(role(:alert)) == 0
  open_tab("/").click(to_pounds)
  expect first.texts(css("[aria-label=Lata] .load")) == ["62/220"]
  first.reload()
  expect first.texts(css("[aria-label=Lata] .load")) == ["62/220"] and moves(first) == "1"
  first.click("Pot 2 of 10")
  expect first.count(css(".choice:nth-child(1) .earned")) == 3
  expect first.stored(:unsent, "save") == save_from_before
}

test "a switch in either tab keeps the pick, the hint, the refusal and the news of a bad link" {
  (tab, other) = (open_quiet_tab(), open_quiet_tab())
  switcher = each(tab, other)
  tab.visit("/#pot=")
  tab.click("Hint")
  switcher.click(to_pounds)
  expect news(tab) == "Move Chotu up and right. The coach can finish in 4 moves."
  expect picked(tab) == ["Chotu"] and tab.name_of(css(".arrow.suggested")) == "Step up and right"
  play(tab, "ganpat ↖")
  expect news(tab) == "Chotu would carry 185 lb, and can bear only 26."
  switcher.click(to_kilograms)
  expect news(tab) == "Chotu would carry 84 kg, and can bear only 12."
  expect picked(tab) == ["Ganpat"] and highlighted(tab) == ["Chotu"] and moves(tab) == "0"
  expect tab.is_visible("Do it") and tab.count(role(:alert)) == 1
}

test "a switch doesn't stop the coach from thinking" {
  tab = open_quiet_tab()
  play(tab, "chotu ←")
  tab.click("Hint")
  expect news(tab) == "The coach is thinking…"
  tab.click(to_pounds)
  wait(1s)
  expect news(tab).ends_with("The coach can finish in 5 moves.")
}

test "a switch in another tab changes an open maker's figures, and keeps its work" {
  set_time_limit(120s)
  (tab, other) = (open_quiet_tab(), open_quiet_tab())
  open_maker(tab)
  tab.type("Place 1", "bhima")
  other.click(to_pounds)
  expect tab.value("Place 1") == "bhima"
  expect tab.texts(css(".sketch .weight")) == ["202", "53", "185", "167"]
  expect not tab.texts(css(".place option")).any(text => text.contains("kg"))
}

test "a game that's played while another tab keeps switching is saved just as it would have been" {
  set_time_limit(120s)
  (tab, switcher, alone) = (open_quiet_tab(), open_quiet_tab(), open_quiet_tab(browser: "other"))
  for player in [tab, alone] { hang(player, our_lane) }
  for part in six_moves.split(',') {
    for player in [tab, alone] { play(player, part) }
    switcher.click(css(".unit"))
  }

  expect your_pots(tab) == ["Our Lane: 2 tiers, par 6, best 6 ★★★"]
  expect shirts(tab) == ["79", "158", "136"]
  for key in ["save", "shelf"] {
    expect tab.stored(:unsent, key) == alone.stored(:unsent, key)
  }
}

test "the keyboard reaches the button, and a held key switches once" {
  tab = open_quiet_tab()
  key = each("enter", "space")
  tab.press_in("Turn sound on", "shift+tab")
  expect tab.is_focused(to_pounds)
  hold(tab, key)
  expect tab.is_focused(to_kilograms) and shirts(tab) == ["53", "185", "167"]
}

test "the button's tooltip follows the unit" {
  tab = open_quiet_tab()
  tab.focus("Turn sound on")
  tab.press("shift+tab")
  wait(1s)
  expect tab.texts(role(:tooltip)) == ["Weights are in kg. Switch to pounds"]
  tab.press("enter")
  wait(1s)
  expect not tab.screen().contains("kg")
}

test "a choice that can't be read gives kilograms, and can be made again" {
  tab = open_in_pounds()
  tab.store(:local, "unit", "stones")
  tab.reload()
  expect shirts(tab) == ["24", "84", "76"] and tab.count(role(:alert)) == 0
  tab.click(to_pounds)
  tab.reload()
  expect shirts(tab) == ["53", "185", "167"]
}

test "the unit can be switched when nothing more can be saved" {
  tab = open_quiet_tab()
  tab.set_storage_full(true)
  tab.click(to_pounds)
  expect shirts(tab) == ["53", "185", "167"]
}

test "the rules keep their odd kilogram, and mention the button" {
  tab = open_in_pounds()
  tab.click("How to play")
  expect tab.has_text(css(".help"), "An odd kilogram goes to the left.")
  expect tab.has_text(css(".help"), "or pounds. The button beside the sound's switches")
}

test "the ground adds up to the team's weight, even where the nearest pounds wouldn't" {
  tab = open_in_pounds()
  choose_level(tab, "Featherweights")

  // These are 101.2, 118.8, 83.6, 79.2, 61.6 and 52.8, and the team weighs 497.2.
  expect shirts(tab) == ["101", "119", "84", "79", "62", "53"]
  expect ground(tab) == ["101 lb", "119 lb", "83 lb", "79 lb", "62 lb", "53 lb"]
  expect tab.is_visible("On the ground: 497 lb. The team weighs 497 lb.")
}

test "orange marks a load over three quarters in kilograms, whatever the pounds round to" {
  tab = open_in_pounds()
  choose_level(tab, "Wrong Way Round")
  play(tab, "tara ↖, lata →, tara ↙, chotu ↖←")
  expect tab.is_visible(css(".climber .load", text: "26/35"))
  expect tab.count(css(".climber .straining, tbody .straining")) == 0
  choose_level(tab, "First Steps")
  play(tab, "ganpat ↗")
  expect tab.texts(css(".climber .straining, tbody .straining")) == ["185/220", "185"]
}

// The numbers in all that a selector matches, with their signs.
fn numbers(tab: BrowserTab, selector: Str) -> List<Int> {
  text = tab.texts(css(selector)).join(" ").replace("/", " ").replace("−", "-")
  text.words().list().filter_map(word => word.to_int())
}

test "all through a level, each figure is within a pound, and the ground and previews add up" {
  set_time_limit(5m)
  level = levels.all[each(4, 9)]
  (metric, tab) = (open_quiet_tab(browser: "other"), open_in_pounds())
  for player in [metric, tab] { choose_level(player, level.title) }
  for step in level.route {
    arrow = "Step {step.direction.words}"
    for player in [metric, tab] {
      pick(player, step.person.title)
      player.hover(arrow)
    }

    figures = ".weight, .load, .change, .ground-load, .ground-total, td:not(:last-child)"
    (kilograms, pounds) = (numbers(metric, figures), numbers(tab, figures))
    expect pounds.size == kilograms.size > 6 * level.start().team.size
    for i, figure in pounds { expect (10 * figure - 22 * kilograms[i]).abs() < 10 }
    expect not tab.has_text(css(".page"), "kg") and metric.has_text(css(".page"), "kg")
    total = numbers(tab, ".ground-load").sum()
    expect numbers(tab, ".ground-total") == [total, total]

    (shown, before) = (numbers(tab, ".change"), numbers(tab, ".climber .load"))
    for player in [metric, tab] { player.click(arrow) }
    after = numbers(tab, ".climber .load")
    expect shown == List.filled_by(after.size, i => after[i] - before[i]).filter(it => it != 0)
  }

  expect tab.is_visible("All down in {level.par()} moves!")
}
