import ./levels { read_route }
import ./samples { four_moves, link_b, our_lane, slow_route, with_par }

const sent = link_b.replace("/#", "")

test "a link has the pot and its par, and nothing of the sender's game" {
  var pot = Pot.draft(our_lane)
  for step in read_route(four_moves) { pot.add_step(step) }
  expect write(pot) == sent and read(sent) == with_par(our_lane, four_moves)
}

test "any pot's link reads back, and has only characters that need no escape" (
  title: Text,
  sky: Sky,
  which: u8,
) {
  level = levels.all[which % levels.all.size]
  design = Design {
    ..Design.of(level),
    title: "#.{title.first_bytes(28).replace("\n", "")}",
    sky,
  }.trimmed()

  var pot = Pot.draft(design)
  pot.offer(level.route)
  expect read(write(pot)) == pot and pot.route == level.route
  expect write(pot).bytes.all(c => c is 'a'..='z' | 'A'..='Z' | '0'..='9' | '-' | '_' | '.' | '=')
}

test "a link that's cut short anywhere is known for a link, and refused" {
  for size in 1..sent.size {
    expect is_link(sent.first_bytes(size)) and read(sent.first_bytes(size)) is none
  }

  expect not is_link("") and not is_link("potato")
}

test "a link is refused for a pot that the maker would refuse, or a route that proves no par" {
  (part, changed) = each(
    ("pot=1", "pot=2"),
    ("T3VyIExhbmU", codec.base64_url("   ")),
    ("T3VyIExhbmU", codec.base64_url("W".repeat(31))),
    ("T3VyIExhbmU", codec.base64_url([0xff])),
    ("morning", "dawn"),
    (".2.1.", ".3.1."),
    (".2.1.", ".1.1."),
    (".2.1.", ".2.-1."),
    (".2.1.", ".2.9223372036854775807."),
    (".2.1.", ".-9223372036854775808.1."),
    ("rym0", "rymr"),
    ("rym0", "rym0ww"),
    ("rym0", "rym00000000"),
    ("r9r6r6r3", "r9r6"),
    ("r9r6r6r3", "r9r6r6r3r7"),
    ("r9r6r6r3", "r4r9r6r6r3"),
    ("r9r6r6r3", "r9r6r6r3.r3"),
    ("r9r6r6r3", codes.write_steps(read_route(slow_route(502)))),
  )

  expect read(sent.replace(part, changed)) is none
}

test "a link can carry 500 moves" {
  expect read(write(with_par(our_lane, slow_route(500))))?.route.size == 500
}

test "a title's line breaks become spaces" {
  pot = read(sent.replace("T3VyIExhbmU", codec.base64_url("Our\nLane")))
  expect pot?.design.title == "Our Lane"
}
