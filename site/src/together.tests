// Tabs that act at the same moment. Each starts from the same storage in a browser of its own, so
// that it hears nothing of the others, and their writes are then put together.
import test_tabs { BrowserTab, css }
import ./links
import ./playing {
  choose_level, delete_pot, edit_draft, everything_stored, fill_in, hang, open_list, open_quiet_tab,
  play, your_pots,
}
import ./samples { four_moves, link_a, link_b, numbered, with_par }

with test_tabs

// A key's text, or none if it was removed.
type Writes = Map<Text, Text?>

// Opens the page on just these writes, made in this order.
fn open_on(tab: BrowserTab, all: [Writes]) {
  for key in tab.stored_keys(:unsent) { tab.store(:unsent, key, none, is_heard: false) }
  for writes in all {
    for key, text in writes { tab.store(:unsent, key, text, is_heard: false) }
  }

  tab.visit("/")
}

fn link_to(number: Int) -> Text { "/#{links.write(with_par(numbered(number), four_moves))}" }

// Each act takes one row out of the list of pots, or puts one in, or both.
table Act     | gone: Str                     | added: Str {
  link        | ""                            | "Pot 3: 2 tiers, par 4"
  other_link  | ""                            | "Pot 4: 2 tiers, par 4"
  better_link | "Our Lane: 2 tiers, par 6"    | "Our Lane: 2 tiers, par 4"
  hang        | ""                            | "Pot 5: 2 tiers, Draft"
  edit_draft  | "Pot 0: 2 tiers, Draft"       | "Pot 6: 2 tiers, Draft"
  delete      | "Pot 2: 2 tiers, par 4"       | ""
  win_own     | "Pot 1: 2 tiers, par 4"       | "Pot 1: 2 tiers, par 4, best 4 ★★★"
  win_pot_one | "First Steps: 2 tiers, par 4" | "First Steps: 2 tiers, par 4, best 4"
}

fn Act.is_play(self) -> Bool { self is :win_own | :win_pot_one }

fn Act.perform(self, tab: BrowserTab) {
  match self {
    :link => tab.visit(link_to(3))
    :other_link => tab.visit(link_to(4))
    :better_link => tab.visit(link_b)
    :hang => hang(tab, numbered(5))
    :edit_draft => {
      edit_draft(tab, "Pot 0")
      fill_in(tab, numbered(6))
      tab.click("Hang it")
    }
    :delete => delete_pot(tab, "Pot 2")
    :win_own => {
      choose_level(tab, "Pot 1")
      play(tab, four_moves)
    }
    :win_pot_one => {
      choose_level(tab, "First Steps")
      play(tab, "chotu ↗→→↘")
    }
  }
}

fn Act.writes(self, start: Writes) -> Writes {
  tab = open_quiet_tab(browser: @name)
  open_on(tab, [start])
  @perform(tab)
  var writes = everything_stored(tab)
  for key, _ in start { writes[key] = tab.stored(:unsent, key) }
  writes.retain((key, text) => text != (start.get(key) else none))
  writes
}

fn rows(tab: BrowserTab) -> List<Text> {
  open_list(tab)
  first = "First Steps: {tab.texts(css(".choice small"))[0]}"
  tab.click("Close")
  (your_pots(tab) + [first]).sorted()
}

test "whatever two tabs do at once, both acts stand and nothing else changes, unless both play" {
  set_time_limit(10m)
  tab = open_quiet_tab()
  hang(tab, numbered(0))
  tab.visit(link_a)
  play(tab, "raju ↗")
  for number in [1, 2] { tab.visit(link_to(number)) }
  (start, before) = (everything_stored(tab), rows(tab))
  writes = Act.all.map(act => act.writes(start))
  viewer = open_quiet_tab(browser: "viewer")
  for i, first in Act.all {
    for j, second in Act.all {
      if i == j or (first.is_play() and second.is_play()) { continue }
      open_on(viewer, [start, writes[i], writes[j]])
      kept = before.filter(row => row != first.gone and row != second.gone)
      expect rows(viewer) == (kept + [first.added, second.added]).filter(row => row != "").sorted()
    }
  }
}
