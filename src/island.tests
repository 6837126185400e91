// Returns the scores of seats 0 and 1.
fn scores(island: Island, cards: [(Size, Species)]) -> (Int, Int) {
  var landed = List<Creature>()
  for number, (owner, species) in cards { landed.push(Creature { number, owner, species }) }
  settlement = settle(island, landed)
  (settlement.score(0), settlement.score(1))
}

test "only the colonies that last are scored" {
  expect scores(:cay, []) == (0, 0)
  expect scores(:cay, [(0, :algae), (0, :shrimp), (1, :moray)]) == (1 + 2, 0)
}

test "an island's favorite scores a bonus, if it lasts" {
  expect scores(:lagoon, [(0, :algae), (0, :shrimp)]) == (1 + 2 + 3, 0)
  expect scores(:lagoon, [(0, :shrimp)]) == (0, 0)
}

test "a host scores a point for each portion that a rival eats" {
  expect scores(:cay, [(0, :sargassum), (1, :turtle), (0, :shrimp)]) == (2 + 4 + 2, 10)
}

test "a rival that starves pays its host nothing" {
  expect scores(:cay, [(0, :algae), (1, :turtle)]) == (1, 0)
}

test "a rival's elder can take the food that was meant for the owner's own creature" {
  expect scores(:stack, [(1, :oyster), (0, :diatoms), (0, :coral)]) == (1 + 2, 2)
}
