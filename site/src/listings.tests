import ./levels { read_route }
import ./samples { four_moves, numbered, our_lane, six_moves, with_par }

// Wrong Way Round has a game and a best. Our Lane is the second own pot, and is finished in 6.
fn played_both() -> (Progress, Shelf) {
  var record = Progress { fewest_moves: Map.of(["wrong-way-round"], id => (id, 13)) }
  record.add_step(levels.all[1], levels.all[1].route[0])
  var own = shelf.empty
  _ = own.hang(numbered(0))
  _ = own.receive(with_par(our_lane, four_moves))
  for step in read_route(six_moves) { own.add_step(our_lane.setup, step) }
  (record, own)
}

fn figures(listing: Listing) -> (Text, Int, Int, Int?, Int) {
  (listing.level.title, listing.index, listing.attempt().route.size, listing.best, listing.stars)
}

test "a pot of either kind has its own place, game, best and stars" {
  (record, own) = played_both()
  expect all_ten(record)[..2].map(figures)
    == [("First Steps", 0, 0, none, 0), ("Wrong Way Round", 1, 1, some(13), 1)]
  expect all_own(own).map(figures) == [("Pot 0", 0, 0, none, 0), ("Our Lane", 1, 6, some(6), 2)]
}

test "each pot is found by its id, and the first shows in place of one that's gone" {
  (record, own) = played_both()
  for listing in all_ten(record) + all_own(own) {
    expect showing(Progress { ..record, level_id: listing.level.id }, own) == listing
  }

  gone = numbered(1).setup.id()
  expect find(record, own, gone) is none
  expect showing(Progress { ..record, level_id: gone }, own) == all_ten(record)[0]
}
