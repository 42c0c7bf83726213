// What fits in the window, and what covers what.
import test_tabs { BoundingBox, BrowserTab, css, open_blank_tab, role, wait }
import ./designs { Design }
import ./levels { read_route }
import ./people { Person }
import ./playing {
  choose_level, fill_in, hang, highlighted, moves, news, open_list, open_maker, open_quiet_tab, par,
  pick, picked, play, play_steps, to_kilograms, to_pounds,
}
import ./samples { design }

with test_tabs

fn open_sized(width: Int, height: Int) -> BrowserTab {
  tab = open_quiet_tab()
  tab.resize(width, height)
  tab.set_reduced_motion(true)
  tab
}

fn window_of(width: Int, height: Int) -> BoundingBox {
  BoundingBox { x: 0.0, y: 0.0, width: F64(width), height: F64(height) }
}

const phone = window_of(390, 660)

fn holds(outer: BoundingBox, box: BoundingBox) -> Bool {
  outer.x <= box.x
    and box.x + box.width <= outer.x + outer.width
    and outer.y <= box.y
    and box.y + box.height <= outer.y + outer.height
}

// Whether all of each match is inside the one element that `frame` matches.
fn is_inside(tab: BrowserTab, target: Str, frame: Str) -> Bool {
  outer = tab.bounding_box(frame)
  tab.bounding_boxes(target).all(box => holds(outer, box))
}

fn expect_apart(boxes: [BoundingBox]) {
  for i, box in boxes { expect not boxes[..i].any(other => box.overlaps(other)) }
}

// All that's needed for play is in the frame, and neither scrolled out of its panel nor covered.
fn expect_play_in_view(tab: BrowserTab, frame: BoundingBox) {
  parts = [".picture", ".moves", ".par", ".controls [role=status]", ".controls button", ".picked"]
  boxes = parts.flat_map(part => tab.bounding_boxes(css(part)))
  expect tab.texts(css(".controls button")) == ["Undo", "Restart", "Hint"]
  expect boxes.all(box => holds(frame, box)) and not tab.overflows_horizontally(css("html"))
  expect_apart(boxes + tab.bounding_boxes(css(".current > *")))
  expect is_inside(tab, css(".moves, .par"), css(".intro"))
  expect is_inside(tab, css("svg.play, .foothold, .lane-end, .climber, .pot"), css(".picture"))

  // A line of 12 px text is 14 px high.
  if not picked(tab).is_empty() {
    expect tab.bounding_box(css(".picked strong")).height >= 14.0
  }
}

// Upright, the first screen just fills the window, and has the page's name and top buttons too.
fn expect_play_in_view_upright(tab: BrowserTab) {
  screen = tab.bounding_box(css(".first-screen"))
  expect holds(phone, screen) and (screen.x, screen.height) == (0.0, phone.height)
  expect is_inside(tab, css("h1, header button"), css(".first-screen"))
  expect_play_in_view(tab, screen)
}

// These widths go past 900, where a taller window would be laid out for a desk.
fn expect_play_in_view_sideways(tab: BrowserTab) {
  for width in [667, 760, 899, 900, 932] {
    tab.resize(width, 340)
    expect_play_in_view(tab, window_of(width, 340))
  }
}

test "on a phone, every pot is played on one screen" {
  set_time_limit(120s)
  tab = open_sized(390, 660)
  for level in levels.all {
    choose_level(tab, level.title)
    pick(tab, level.route[0].person.title)
    expect_play_in_view_upright(tab)
  }
}

test "on a phone, the picked climber's figures are spelled out" {
  set_time_limit(120s)
  tab = open_sized(390, 660)
  choose_level(tab, "Four Tiers")
  play(tab, "farah ↖")
  pick(tab, "Arjun")
  expect_play_in_view_upright(tab)
  expect tab.count(css(".climber")) == 10 and moves(tab) == "1" and tab.texts(css(".par")) == ["46"]
  expect tab.texts(css(".picked")) == ["Arjun carries 56 of 68 kg. Stamina: 3 of 4."]

  // A line of 12 px text is 14 px high.
  expect tab.bounding_box(css(".picked strong")).height >= 14.0
}

test "on a phone, there's room for the news of a lost save and for a long refusal" {
  set_time_limit(120s)
  tab = open_sized(390, 660)
  tab.store(:unsent, "save", "nonsense")
  tab.reload()
  play(tab, "ganpat ↖")
  expect is_inside(tab, role(:alert), css(".first-screen"))
  expect_play_in_view_upright(tab)
  choose_level(tab, "Uncle Omkar")
  play(tab, "chotu ↗→→, omkar ↗, lata ←, omkar ↘, sachin ↖←, dev ↗, chotu ↗, lata ↖")
  expect highlighted(tab) == ["Meera", "Omkar", "Lata", "Sachin"]
  expect_play_in_view_upright(tab)
}

fn overlaps(tab: BrowserTab, one: Str, others: Str) -> Bool {
  box = tab.bounding_box(css(one))
  tab.bounding_boxes(css(others)).any(other => box.overlaps(other))
}

test "the result covers neither the broken pot nor the team" {
  set_time_limit(120s)
  (width, height) = each((1280, 800), (390, 660))
  tab = open_sized(width, height)
  choose_level(tab, "The Cow Won't Move")
  play(tab, "meera ↗, yusuf ←, nisha ↖, ganpat →, meera ←←, nisha ↙, meera ←, nisha ←, meera ↙")
  expect tab.texts(css(".victory h2")) == ["All down in 10 moves!"]
  expect tab.is_visible(role(:img, "The pot, broken"))
  expect not overlaps(tab, ".victory", ".pot, .climber, .picture")
  card = tab.bounding_box(css(".victory"))
  expect card.y >= 0.0 and card.y + card.height <= F64(height)
  if width == 390 { expect_play_in_view_upright(tab) }
}

test "on a phone, no cheer covers the pot or the team" {
  set_time_limit(240s)
  level = levels.all[each(0, 3, 7)]
  tab = open_sized(390, 660)
  choose_level(tab, level.title)
  for step in level.route {
    pick(tab, step.person.title)
    tab.click("Step {step.direction.words}")
    if tab.is_visible(css(".cheer")) { expect not overlaps(tab, ".cheer", ".pot, .climber") }
    if tab.is_visible(role(:img, "The pot, broken")) { break }
  }

  expect tab.texts(css(".cheer")) == ["Govinda ala re!"]
}

const widest_title = "W".repeat(30)

fn play_by_touch(tab: BrowserTab, route: Str) {
  for step in read_route(route) {
    tab.tap(role(:button, step.person.title))
    tab.tap("Step {step.direction.words}")
  }
}

test "on a phone, a pot with the widest title is made and played by touch, on one screen" {
  set_time_limit(240s)
  tab = open_blank_tab()
  tab.add_touch_screen()
  tab.resize(390, 660)
  tab.set_reduced_motion(true)
  tab.visit("/")
  for button in ["Turn sound off", "Pot 1 of 10", "Make a pot"] { tab.tap(button) }
  fill_in(tab, design("empty farah omkar cow arjun dev", 2, 2, title: widest_title))
  tab.tap("Hang it")
  play_by_touch(tab, "omkar ↖")
  expect highlighted(tab) == ["Farah"] and moves(tab) == "0"
  expect_play_in_view_upright(tab)
  play_by_touch(tab, "dev ↖←←←")
  expect tab.is_visible(role(:img, "The pot, broken"))
  expect tab.texts(css(".ground-load")) == ["78 kg", "110 kg", "64 kg"]
  expect tab.is_visible("On the ground: 252 kg. The team weighs 252 kg.")
  play_by_touch(tab, "farah ←, dev ↙")
  expect par(tab) == "6" and not tab.overflows_horizontally(css("html"))
  expect_play_in_view_upright(tab)
}

test "on a phone, the shortest and the tallest lanes fit, under a long title and a refused link" {
  set_time_limit(240s)
  tab = open_sized(390, 660)
  for made in [design("raju yusuf meera", 2, 2), Design.of(levels.all[9])] {
    hang(tab, Design { ..made, title: widest_title })
    tab.visit("/#pot=")
    expect is_inside(tab, role(:alert), css(".first-screen"))
    expect_play_in_view_upright(tab)
  }
}

test "on a phone, the maker's lane, refusal and buttons stay in view, and no dialog is too wide" {
  set_time_limit(240s)
  tab = open_sized(390, 660)
  hang(tab, design("raju yusuf meera empty", 2, 2, title: widest_title))
  play(tab, "raju ↗→→↘")
  open_maker(tab)
  fill_in(tab, design("raju yusuf meera empty empty empty empty empty empty cow", 4, 1))
  tab.click("Hang it")
  for part in [css(".sketch"), role(:alert), "Cancel", "Hang it"] {
    expect holds(phone, tab.bounding_box(part))
  }

  expect not tab.overflows_horizontally(css(".fields"))
  tab.click("Cancel")
  open_list(tab)
  expect not tab.overflows_horizontally(role(:dialog))
  tab.click("Share {widest_title}")
  expect holds(phone, tab.bounding_box(css(".share")))
    and not tab.overflows_horizontally(css(".share"))
  tab.click("Done")
  tab.click("Delete {widest_title}")
  expect holds(phone, tab.bounding_box(css(".confirm")))
    and not tab.overflows_horizontally(css(".confirm"))
}

fn open_phone_in_pounds() -> BrowserTab {
  tab = open_blank_tab()
  tab.add_touch_screen()
  tab.resize(390, 660)
  tab.set_reduced_motion(true)
  tab.visit("/")
  for button in ["Turn sound off", to_pounds] { tab.tap(button) }
  tab
}

// Each text has a tenth of its width to spare in its frame, for a phone whose font is wider.
fn expect_room_around(tab: BrowserTab, texts: Str, frames: Str) {
  (inner, outer) = (tab.bounding_boxes(css(texts)), tab.bounding_boxes(css(frames)))
  expect inner.size == outer.size > 0
  for i, text in inner {
    spare = text.width / 20.0
    expect outer[i].x <= text.x - spare
      and text.x + text.width + spare <= outer[i].x + outer[i].width
  }
}

fn expect_figures_to_fit(tab: BrowserTab) {
  expect_room_around(tab, ".climber .weight", ".climber .body > rect")
  expect_room_around(tab, ".gauge .load", ".gauge .track")
  for part in [".climber .backing", ".climber .weight", ".ground-load"] {
    expect_apart(tab.bounding_boxes(css(part)))
  }

  expect is_inside(tab, css(".ground-load, .ground-total"), css(".picture"))
  expect is_inside(tab, css(".legend .backing"), css(".legend svg"))
}

test "on a phone, pounds are chosen by touch, and a full belt fits" {
  set_time_limit(240s)
  tab = open_phone_in_pounds()
  choose_level(tab, "Uncle Omkar")
  play_by_touch(tab, "chotu ↗→→, omkar ↗, lata ←")
  expect tab.texts(css("[aria-label=Lata] .load")) == ["220/220"]
  expect tab.texts(css(".picked")) == ["Lata carries 220 of 220 lb. Stamina: 6 of 8."]
  expect_figures_to_fit(tab)
  expect_play_in_view_upright(tab)
  expect not tab.overflows_horizontally(css("html"))
    and not tab.overflows_horizontally(css(".roster"))

  // The name is on one line, clear of the three buttons.
  expect tab.bounding_box(css("h1")).height < 24.0 and not tab.overflows_horizontally(css("h1"))
  expect tab.count(css("header button")) == 3
  expect_apart(tab.bounding_boxes(css("h1, header button")))
}

test "in pounds, the figures and previews fit all the way up four tiers, in a lane of ten places" {
  set_time_limit(240s)
  (width, height) = each((1280, 800), (390, 660))
  tab = open_sized(width, height)
  tab.click(to_pounds)
  choose_level(tab, "Four Tiers")
  for step in levels.all[7].route[..20] {
    pick(tab, step.person.title)
    tab.hover("Step {step.direction.words}")
    if tab.count(css(".change")) > 0 { expect_room_around(tab, ".change text", ".change rect") }
    tab.click("Step {step.direction.words}")
    expect_figures_to_fit(tab)
  }

  expect tab.is_visible("On the ground: 1329 lb. The team weighs 1329 lb.")
}

test "on a phone, everyone's pounds fit their shirt in the maker" {
  set_time_limit(240s)
  tab = open_phone_in_pounds()
  open_maker(tab)
  for team in Person.all.chunks(10) {
    fill_in(tab, design(team.map(person => person.name).join(" "), 2, 1))
    expect_room_around(tab, ".sketch .weight", ".sketch .body > rect")
    expect not tab.overflows_horizontally(css(".fields"))
  }
}

test "on a phone, pounds leave as much room for the lane as kilograms do" {
  set_time_limit(240s)
  tab = open_phone_in_pounds()
  (pot, route) = each(
    ("Uncle Omkar", "chotu ↗→→, omkar ↗, lata ←, omkar ↘, sachin ↖←, dev ↗, chotu ↗, lata ↖"),
    ("Uncle Omkar", "omkar ↗→, chotu ↗→←→"),
    ("Wrong Way Round", "bhima ↗, lata ↗"),
  )

  choose_level(tab, pot)
  play(tab, route)
  tab.visit("/#pot=")
  expect not highlighted(tab).is_empty() and is_inside(tab, role(:alert), css(".first-screen"))
  expect_play_in_view_upright(tab)
  room = tab.bounding_box(css(".picture"))
  tab.tap(to_kilograms)
  expect tab.bounding_box(css(".picture")) == room
}

test "on a phone, a refusal that names five fits in pounds, under the news of a refused link" {
  set_time_limit(240s)
  tab = open_phone_in_pounds()
  choose_level(tab, "The Grand Handi")
  play_steps(tab, levels.all[9].route[..25])
  play(tab, "raju ←→←↙, nisha ←, chotu ←, meera →, kavya ↖")
  tab.visit("/#pot=")
  expect highlighted(tab).size == 5 and is_inside(tab, role(:alert), css(".first-screen"))
  expect_play_in_view_upright(tab)
}

test "on a phone, all of the rules and their button show without scrolling" {
  set_time_limit(120s)
  tab = open_phone_in_pounds()
  tab.tap("How to play")
  expect holds(phone, tab.bounding_box(css(".help")))
    and is_inside(tab, css(".help h2, .help button"), css(".help"))
}

// Scrolls down to the end, and expects to see each row of the team's table among five or more.
fn expect_five_rows_at_a_time(tab: BrowserTab, width: Int, height: Int) {
  window = window_of(width, height)
  var seen = Set<Int>()
  for _ in 0..4 {
    (panel, rows) = (tab.bounding_box(css("aside")), tab.bounding_boxes(css("tbody tr")))
    shown = List
      .filled_by(rows.size, i => i)
      .filter(i => holds(window, rows[i]) and holds(panel, rows[i]))
    if shown.size >= 5 {
      for i in shown { _ = seen.add(i) }
    }

    tab.scroll_by(css(if seen.is_empty() { ".picture" } else { "tbody" }), 0.0, 150.0)
  }

  expect seen.size == tab.count(css("tbody tr"))
}

test "on a phone held sideways, Four Tiers shows with the picked climber's line" {
  set_time_limit(240s)
  width = each(932, 844, 667)
  tab = open_sized(width, 340)
  tab.click(to_pounds)
  choose_level(tab, "Four Tiers")
  play(tab, "farah ↖←")
  pick(tab, "Yusuf")
  expect tab.texts(css(".picked")) == ["Yusuf carries 62 of 194 lb. Stamina: 5 of 5."]
  expect tab.count(css(".climber")) == 10 and moves(tab) == "2" and par(tab) == "46"
  expect_play_in_view(tab, window_of(width, 340))
  expect_five_rows_at_a_time(tab, width, 340)
}

test "sideways, every pot is played on one screen, in either unit" {
  set_time_limit(240s)
  tab = open_sized(667, 340)
  if each(false, true) { tab.click(to_pounds) }
  for level in levels.all {
    choose_level(tab, level.title)
    pick(tab, level.route[0].person.title)
    expect_play_in_view_sideways(tab)
  }
}

test "sideways, the longest refusal fits, under the news of a refused link" {
  set_time_limit(240s)
  tab = open_phone_in_pounds()
  tab.resize(667, 340)
  choose_level(tab, "The Grand Handi")
  play_steps(tab, levels.all[9].route[..25])
  play(tab, "raju ←→←↙, nisha ←, chotu ←, meera →, kavya ↖")
  tab.visit("/#pot=")
  expect highlighted(tab).size == 5
  expect_play_in_view_sideways(tab)
}

test "sideways, a pot with the widest title fits from its draft to its result, and so does a notice" {
  set_time_limit(240s)
  tab = open_sized(667, 340)
  hang(tab, design("raju yusuf meera empty", 2, 2, title: widest_title))
  expect_play_in_view_sideways(tab)
  play(tab, "raju ↗→→↘")
  expect_play_in_view_sideways(tab)
  tab.resize(667, 340)
  expect is_inside(tab, css(".victory"), css(".intro"))
    and not overlaps(tab, ".victory", ".picture")
  tab.visit("/#pot=")
  expect is_inside(tab, css(".notice"), css(".intro"))
  expect_play_in_view_sideways(tab)
}

test "on a phone held either way, there's room for the news of a late save and the coach's doubt" {
  set_time_limit(240s)
  tab = open_sized(390, 660)
  hang(tab, design("chotu tara raju empty", 2, 1, title: widest_title))
  tab.store_file("shelf-revision", "99")
  tab.reload()
  wait(5s)
  tab.click("Hint")
  wait(1s)
  expect news(tab).starts_with("The coach found no way")
  expect tab.texts(role(:alert))[0].starts_with("Still looking")
  expect_play_in_view_upright(tab)
  tab.resize(667, 340)
  expect is_inside(tab, css(".notice"), css(".intro"))
  expect_play_in_view_sideways(tab)
}

test "however high a wide window is, five rows of the team's table can be seen at once" {
  set_time_limit(240s)
  height = each(340, 430, 499, 500, 560)
  tab = open_sized(932, height)
  choose_level(tab, "Four Tiers")
  expect_five_rows_at_a_time(tab, 932, height)
}
