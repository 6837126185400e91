import ./game { Game }
import ./raft { Piece }
import ./samples
import ./species { Species }

const names: List<Text> = ["ann", "bo"]

fn board_with(aboard: [(Size, Species, Piece)]) -> Board {
  var board = Game(samples.seeded_voyage(2, 1)).board
  board.route[0].island = :lagoon
  for (seat, card, piece) in aboard { _ = board.take_aboard(seat, card, piece) }
  board
}

test "each pick boards, moves over or is washed away" {
  creature = Creature { number: 7, owner: 1, species: :crab }
  outcomes: List<Boarding> = [
    Boarding { creature, wanted: :a, piece: :a },
    Boarding { creature, wanted: :a, piece: :e },
    Boarding { creature, wanted: none, piece: none },
  ]
  expect report(:picks(outcomes), names) == """

    The picks are revealed:
      bo's #7 crab boards a.
      bo's #7 crab is crowded off a, and boards e.
      bo's #7 crab finds no room, and is washed away.
    """
}

test "a landfall accounts for every point and every loss" {
  var board = board_with([
    (0, :algae, :e),
    (1, :shrimp, :e),
    (1, :moray, :e),
    (0, :sargassum, :a),
    (0, :turtle, :e),
  ])
  expect report(:landfall(board.make_landfall([[1], [2, 3]])), names) == """

    Landfall at Shrimp Lagoon!
      ann scores 2:
        #1 algae settles for 1, and 1 for feeding rivals
      bo scores 5:
        #2 shrimp settles for 5
        #3 moray starves for lack of fish
    Piece a sinks, taking ann's #4 sargassum.
    Starved on the raft: ann's #5 turtle.
    """

  expect report(:landfall(board.make_landfall([[], []])), names).contains("  bo lands nobody.")
  expect final_scores(board, names)
    == "\n== The voyage is over ==\n  bo   5  = 5 + 0\n  ann  2  = 2 + 0\nbo wins!"
}

expect final_scores(board_with([]), names).ends_with("\nann and bo share the win!")
