import ./samples

test "a voyage has four different islands, and a fair deal for each" (
  players: PlayerCount,
  seed: Int,
) {
  Voyage { route, deals, .. } = samples.seeded_voyage(players, seed)
  expect Set.of(route.map(stop => stop.island)).size == 4 and deals.size == 4
  for hands in deals {
    expect hands.size == players
    expect hands.all(hand => hand.size == 6 and hand.count(card => card.is_plant()) == 2)
    for species in Species.all {
      expect hands.sum(hand => hand.count(card => card == species)) <= species.copies
    }
  }
}
