import ./game { Game }
import ./raft { Piece }
import ./samples { pair }
import ./species { Species }

fn board_with(aboard: [(Size, Species, Piece)]) -> Board {
  var board = Game(samples.seeded_voyage(2, 1)).board
  board.route[0].island = :lagoon
  for (seat, card, piece) in aboard { _ = board.take_aboard(seat, card, piece) }
  board
}

test "each pick boards, moves over or is washed away" {
  creature = Creature { number: 7, owner: 1, species: :crab }
  outcomes: List<Boarding> = [
    Boarding { creature, wanted: :a, piece: :a },
    Boarding { creature, wanted: :a, piece: :e },
    Boarding { creature, wanted: none, piece: none },
  ]
  expect report(:picks(outcomes), pair) == """

    The picks are revealed:
      bob's #7 crab boards a.
      bob's #7 crab is crowded off a, and boards e.
      bob's #7 crab finds no room, and is washed away.
    """
}

test "a landfall accounts for every point and every loss" {
  var board = board_with([
    (0, :algae, :e),
    (1, :shrimp, :e),
    (1, :moray, :e),
    (0, :sargassum, :a),
    (0, :turtle, :e),
  ])
  expect report(:landfall(board.make_landfall([[1], [2, 3]])), pair) == """

    Landfall at Shrimp Lagoon!
      ann scores 2:
        #1 algae settles for 1, and 1 for feeding rivals
      bob scores 5:
        #2 shrimp settles for 5
        #3 moray starves for lack of fish
    Piece a sinks, taking ann's #4 sargassum.
    Starved on the raft: ann's #5 turtle.
    """

  expect report(:landfall(board.make_landfall([[], []])), pair).contains("  bob lands nobody.")
  expect final_scores(board, pair)
    == "\n== The voyage is over ==\n  bob  5  = 5 + 0\n  ann  2  = 2 + 0\nbob wins!"
}

expect final_scores(board_with([]), pair).ends_with("\nann and bob share the win!")
