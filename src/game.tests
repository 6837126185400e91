import ./raft { Piece, PlayerCount }
import ./samples
import ./species { Species }

// A game in which every leg begins with these hands.
fn game_with(hands: [Hand]) -> Game {
  drawn = samples.seeded_voyage(PlayerCount(hands.size), 1)
  Game(Voyage { ..drawn, deals: List.filled(4, copy hands) })
}

fn six(card: Species) -> Hand { List.filled(6, card) }

// Everyone picks the first card in their hand.
fn Game.pick_firsts(edit self, piece: Piece? = none) -> List<Boarding> {
  for seat in 0..@board.players { @choose(seat, :pick(@view(seat).hand[0], piece)) }
  :picks(boardings) = @reveal() else panic("the picks weren't revealed")
  boardings
}

test "picks are revealed together, and can be changed until then" {
  var game = game_with([[:algae, :crab], [:diatoms, :moray]])
  game.choose(0, :pick(:algae, none))
  game.choose(0, :pick(:crab, :b))
  expect game.reveal() is none
  expect game.view(1).has_chosen == [true, false] and game.board.raft.passengers == []

  game.choose(1, :pick(:moray, none))
  :picks(boardings) = game.reveal() else panic("the picks weren't revealed")
  expect boardings.map(each => (each.creature.species, each.piece)) == [(:crab, :b), (:moray, :e)]
  expect game.view(0).hand == [:diatoms] and game.view(1).hand == [:algae]
  expect game.view(1).has_chosen == [false, false]
}

test "hands go round the table, and a different player boards first each time" {
  var game = game_with([six(:algae), six(:crab), six(:moray)])
  expect game.pick_firsts().map(each => each.creature.owner) == [0, 1, 2]
  expect game.view(1).hand == List.filled(5, Species.algae)
  expect game.pick_firsts().map(each => each.creature.owner) == [1, 2, 0]
  expect game.view(2).hand == List.filled(4, Species.algae)
}

test "a pick has to be in the hand, and fit on the piece that it names" {
  var game = game_with([six(:turtle), six(:turtle)])
  expect game.choose(0, :pick(:moray, none)) fails :not_in_hand(:moray)

  // Both picks fit when they're chosen, and the one that boards second has to move.
  expect game.pick_firsts(:e).map(each => each.piece) == [:e, :d]
  expect game.choose(0, :pick(:turtle, :e)) fails :no_room(:e)
}

test "the draft ends after five picks, and the last card is dropped" {
  var game = game_with([six(:algae), six(:crab)])
  for _ in 0..5 { _ = game.pick_firsts() }
  expect game.view(0).hand == []
  expect game.choose(0, :pick(:crab, none)) fails :not_now(:landing)
}
