import ./game { paddling, played }
import ./ponds

test "the suggested scoops are different, and gain something, and the first is the best there is" {
  game = Game(ponds.numbered(each(1..=4)))
  found = suggested_scoops(game, 3)
  scoops = game.legal_moves().filter(move => move.kind == :scoop)
  leads = scoops.map(move => game.after(move).survey.lead(:violet))
  expect found[0].gain == leads.max()
  expect found.all(rated => scoops.has(rated.move))
  expect found[0].gain >= found[1].gain >= found[2].gain > 0
  expect Set.of(found.flat_map(rated => [rated.move.from, rated.move.to])).size == 6
}

test "a scoop that gains nothing isn't worth listing" {
  expect suggested_scoops(played([]), 100).all(rated => rated.gain > 0)
}

expect suggested_scoops(played(paddling(24)), 3) == []
