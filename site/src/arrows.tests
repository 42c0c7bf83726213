import test_tabs { BrowserTab, css, role }
import ./levels
import ./playing { choose_level, moves, open_quiet_tab, pick, picked, play }

with test_tabs

fn point(tab: BrowserTab, x: F64, y: F64) { tab.point_at(css("svg.play"), x, y) }

test "pointing at an arrow shows how the loads would shift" {
  tab = open_quiet_tab()
  play(tab, "chotu ↗")
  expect tab.texts(css(".change")) == []
  tab.hover("Step right")
  expect tab.texts(css(".change")) == ["−12", "+12"]
  tab.hover("Step down and left")
  expect tab.texts(css(".change")) == ["−24"]
  expect tab.attribute(css(".change"), "transform") == "translate(0 -46)"
}

test "a preview is drawn on those who are aloft too" {
  tab = open_quiet_tab()
  choose_level(tab, "Three Tiers")
  play(tab, "dev ↖←, kavya ↗→, chotu →↗↗")
  tab.hover("Step right")
  changes = tab.texts(css(".change"))
  expect changes == ["−12", "−6", "+6", "+12"]

  // These are the hips of Kavya, Yusuf, Meera and Dev.
  expect changes.filter_map(text => tab.attribute(css(".change", text: text), "transform"))
    == ["translate(-42 -158)", "translate(-84 -44)", "translate(84 -41)", "translate(42 -155)"]
}

fn loads(tab: BrowserTab) -> List<Int> {
  tab.texts(css(".climber .load")).filter_map(text => text.cut('/').0.to_int())
}

test "each step of a level changes the loads by just what its preview said" {
  set_time_limit(120s)
  level = levels.all[each(3, 7)]
  tab = open_quiet_tab()
  choose_level(tab, level.title)
  for step in level.route {
    arrow = "Step {step.direction.words}"
    pick(tab, step.person.title)
    tab.hover(arrow)
    (shown, before) = (tab.texts(css(".change")), loads(tab))
    tab.click(arrow)
    after = loads(tab)
    changes = List.filled_by(after.size, i => after[i] - before[i]).filter(change => change != 0)
    expect shown.filter_map(text => text.replace("−", "-").to_int()) == changes
  }
}

test "tabbing to an arrow shows how the loads would shift" {
  tab = open_quiet_tab()
  for key in ["right", "e"] { tab.press(key) }
  tab.press_in(role(:button, "Lata"), "tab")
  expect tab.is_focused("Step right") and tab.texts(css(".change")) == ["−12", "+12"]
}

test "there's one preview at a time, and it goes with the focus" {
  tab = open_quiet_tab()
  play(tab, "chotu ↗")
  tab.hover("Step right")
  tab.focus("Step down and left")
  expect tab.texts(css(".change")) == ["−24"]
  tab.focus("Undo")
  expect tab.texts(css(".change")) == []
}

test "an arrow that keeps the focus after a step shows the next one" {
  tab = open_quiet_tab()
  play(tab, "chotu ↗")
  tab.press_in("Step right", each("enter", "space"))
  expect moves(tab) == "2" and tab.texts(css(".change")) == ["−12", "+12"]
}

test "the keyboard is shown all that the mouse is, at each step of a level" {
  set_time_limit(120s)
  level = levels.all[each(0, 3)]
  (mouse, keyboard) = (open_quiet_tab(), open_quiet_tab(browser: "other"))
  for tab in [mouse, keyboard] { choose_level(tab, level.title) }
  for step in level.route {
    arrow = "Step {step.direction.words}"
    pick(mouse, step.person.title)
    mouse.hover(arrow)

    // An arrow keeps the focus after a step, so the same step again needs only Enter.
    if picked(keyboard) != [step.person.title] {
      keyboard.press_in(role(:button, step.person.title), "enter")
    }

    keyboard.focus(arrow)
    expect keyboard.texts(css(".page")) == mouse.texts(css(".page"))
    mouse.click(arrow)
    keyboard.press("enter")
  }
}

test "dragging a climber to an arrow makes one move" {
  tab = open_quiet_tab()
  point(tab, -84.0, -70.0)
  tab.pointer_down()
  point(tab, -42.0, -183.0)
  tab.pointer_up()
  expect moves(tab) == "1"
}

test "a drag that's let go elsewhere makes no move, and the next click makes just one" {
  tab = open_quiet_tab()
  point(tab, -84.0, -70.0)
  tab.pointer_down()
  point(tab, 150.0, -250.0)
  tab.pointer_up()
  expect moves(tab) == "0"
  tab.click("Step up and right")
  expect moves(tab) == "1" and tab.count(css(".refused")) == 0
}

test "a click on a climber's head doesn't press the arrow that comes up there" {
  tab = open_quiet_tab()
  point(tab, -10.0, -140.0)
  tab.pointer_down()
  point(tab, -17.0, -144.0)
  tab.pointer_up()
  expect picked(tab) == ["Ganpat"]
  expect tab.count(css(".refused")) == 0
}

test "on a phone, the page fits and a climber is moved by two taps" {
  tab = open_quiet_tab()
  tab.resize(360, 740)
  tab.tap(role(:button, "Chotu"))
  tab.tap("Step up and right")
  expect moves(tab) == "1" and not tab.overflows_horizontally(css("html"))
}
