import ./levels { read_route }
import ./samples { four_moves, our_lane, six_moves, slow_route }

fn play_again(edit pot: Pot, route: Str) {
  _ = pot.rewind(pot.attempt().route, 0)
  for step in read_route(route) { pot.add_step(step) }
}

fn score(pot: Pot) -> (Int, Int?, Int) { (pot.level().par(), pot.best, pot.stars) }

test "a draft's first finish sets its par, and only a shorter one changes that" {
  var pot = Pot.draft(our_lane)
  play_again(edit pot, "raju ↗→→")
  expect pot.is_draft() and score(pot) == (0, none, 0)
  play_again(edit pot, six_moves)
  expect score(pot) == (6, 6, 3)
  play_again(edit pot, slow_route(each(6, 8)))
  expect score(pot) == (6, 6, 3) and pot.route == read_route(six_moves)
  play_again(edit pot, four_moves)
  play_again(edit pot, "raju ↗")
  expect score(pot) == (4, 4, 3) and pot.route == read_route(four_moves)
}

test "a finish of 500 moves sets a par, and one of 501 is only a best" {
  var pot = Pot.draft(our_lane)
  play_again(edit pot, "meera {"→←".repeat(248)}, raju ↗→, yusuf ←, raju →↘")
  expect score(pot) == (0, 501, 0)
  play_again(edit pot, slow_route(500))
  expect score(pot) == (500, 500, 3)
}

test "a route that's offered becomes the par only if it finishes on its last move, within 500" {
  var pot = Pot.draft(our_lane)
  for route in ["raju ↗→", "raju ↗→→↘↖", "raju ←↗→→↘", "lata →, {four_moves}", slow_route(502)] {
    pot.offer(read_route(route))
    expect pot.is_draft()
  }

  pot.offer(read_route(slow_route(500)))
  expect score(pot) == (500, none, 0)
  pot.offer([])
  expect score(pot) == (500, none, 0)
}

test "stars are earned against the par of the day, and stay when it falls" {
  var early = Pot.draft(our_lane), late = Pot.draft(our_lane)
  play_again(edit early, six_moves)
  early.offer(read_route(four_moves))
  late.offer(read_route(four_moves))
  play_again(edit late, six_moves)
  expect score(early) == (4, 6, 3) and score(late) == (4, 6, 2)
  play_again(edit early, slow_route(8))
  expect score(early) == (4, 6, 3)
}
