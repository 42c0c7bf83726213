import test_tabs { css, wait }
import ./playing { choose_level, hang, highlighted, moves, news, open_quiet_tab, par, picked, play }
import ./samples { design, random_design }
import ./words

with test_tabs

test "a hint points at a step, and a second press makes it" {
  tab = open_quiet_tab()
  tab.click("Hint")
  expect news(tab) == "Move Chotu up and right. The coach can finish in 4 moves."
  expect tab.name_of(css(".arrow.suggested")) == "Step up and right" and moves(tab) == "0"
  tab.click("Do it")
  expect moves(tab) == "1" and tab.count(css(".suggested")) == 0
}

test "hints lead home from off the level's route, in as many moves as the coach said" {
  tab = open_quiet_tab()
  play(tab, "chotu ←")
  for left in ["5 moves", "4 moves", "3 moves", "2 moves", "1 move"] {
    tab.click("Hint")

    // The coach thinks only once, and then keeps to that plan.
    if left == "5 moves" { wait(1s) }
    expect news(tab).ends_with("The coach can finish in {left}.")
    tab.click("Do it")
  }

  expect tab.is_visible("All down in 6 moves!") and tab.is_disabled("Hint")
}

test "a hint that's overtaken by a move never shows" {
  tab = open_quiet_tab()
  play(tab, "chotu ←")
  tab.click("Hint")
  expect news(tab) == "The coach is thinking…"
  play(tab, "lata →")
  wait(1s)
  expect news(tab) == "Pick an arrow to move Lata."
}

test "a hint that comes late leaves the player's own pick and its refusal alone" {
  tab = open_quiet_tab()
  play(tab, "lata →")
  tab.click("Hint")
  play(tab, "ganpat ↖")
  wait(1s)
  expect picked(tab) == ["Ganpat"] and highlighted(tab) == ["Chotu"]
  expect news(tab) == "Chotu would carry 84 kg, and can bear only 12."
  tab.click("Do it")
  expect moves(tab) == "2"
}

test "at a dead end, both the page and the coach say to undo" {
  tab = open_quiet_tab()
  choose_level(tab, "The Cow Won't Move")
  play(tab, "yusuf ↖, ganpat ←→←→, yusuf ←")
  expect news(tab) == "Nobody can move safely from here. Undo a few moves."
  tab.click("Hint")
  wait(1s)
  expect news(tab).starts_with("The coach can't see a way to finish from here.")

  // That answer mustn't turn up after the player has left the dead end.
  tab.click("Hint")
  tab.click("Undo")
  wait(1s)
  expect not news(tab).starts_with("The coach")
}

test "the coach doesn't tell the player to change a draft that it has only failed to finish" {
  set_time_limit(240s)
  tab = open_quiet_tab()
  hang(tab, design("arjun raju kavya sachin bhima nisha meera chotu yusuf lata", 4, 4))
  tab.click("Hint")
  wait(1s)
  expect news(tab)
    == "The coach found no way to finish, but there may be one. Try it yourself, or edit the pot."
  tab.visit(
    "/#pot=1.eA.noon.4.3.arksbnmcyl.r9a6s9k6a6c7y4l4n9m4y4c7l4n6s6k9c4r1a6r6c4n4c4n7y9l4y3s6n6s6m7"
      + "n1l4n7c6y4s4c9r9r9r6r4r1r1n4r4r4s6s3s6s6c3c3k4a4k4k1n1n1c6m6c3c6m6m3"
  )
  expect tab.is_visible("Your pot 1") and par(tab) == "65"
}

test "whatever the coach says, the player is told to change a pot only if nobody can move" (
  seed: u64,
  given: Hint,
  moves_made: u8,
) {
  start = random_design(seed).level([]).start()
  for made in [0, Int(moves_made)] {
    for said in [words.describe_hint(given, made), words.advice(start, made, none)] {
      expect start.is_stuck() or not said.contains("Change the pot")
    }
  }
}
