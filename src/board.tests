import random
import ./game { Game }
import ./island { Colony }
import ./samples

// A board on this leg, where the seats have these scores.
fn board_with(scores: [Int], leg: Size) -> Board {
  var board = Game(samples.seeded_voyage(PlayerCount(scores.size), 1)).board
  board.settlements = List.filled(leg, Settlement { island: :cay, colonies: [], starved: [] })
  for owner, points in scores {
    creature = Creature { number: owner + 1, owner, species: :algae }
    board.settlements[0].colonies.push(Colony { creature, points, shared: 0 })
  }

  board
}

test "the lowest score boards first, and tied players share their places evenly over a leg" (
  players: PlayerCount,
  seed: Int,
) {
  var rng = random.new(seed)
  scores = List.filled_by(players, _ => rng.below(3))
  board = board_with(scores, rng.between(1, 3))
  orders = List.filled_by(picks_per_leg, picks => Board { ..board, picks }.boarding_order())
  for order in orders { expect order.map(seat => scores[seat]) == scores.sorted() }

  for place, score in scores.sorted() {
    tied = orders[0].filter(seat => scores[seat] == score)
    times = tied.map(seat => orders.count(order => order[place] == seat)).sorted()
    expect times[times.size - 1] - times[0] <= 1
  }
}
