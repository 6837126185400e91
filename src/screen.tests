import ./game { Game }
import ./samples { pair }
import ./species { Species }

// Ann's view on the way to Crab Key.
fn sample_view(picks: Size) -> View {
  var view = Game(samples.seeded_voyage(2, 1)).view(0)
  view.board.route[0].island = :key
  aboard: List<(Size, Species, Piece)> = [
    (0, :sargassum, :a),
    (1, :moray, :e),
    (0, :shrimp, :b),
    (0, :coral, :e),
    (0, :limpet, :e),
  ]
  for (seat, card, piece) in aboard { _ = view.board.take_aboard(seat, card, piece) }
  view.board.picks = picks
  view.hand = [:algae, :wrasse]
  view
}

test "a turn of the draft" {
  expect turn(sample_view(3), pair) == """

    == Leg 1 of 4, to Crab Key: pick 4 of 5 ==
      piece  space  float  after this island
      a        2/6      4  SINKS if 2 or more space stays
      b        1/6      6  sinks if 4 or more space stays
      c        0/6     10  floats
      d        0/6     18  floats
      e        5/8     32  floats
    Aboard (! is short of food):
      ann  0 pts  #1 sargassum on a  #3 shrimp on b  #4 coral on e!
                  #5 limpet on e
      bob  0 pts  #2 moray on e!
    Spare food: 3 weed, 2 shellfish, 2 crustaceans
    Your hand (the rest go to bob):
      species  space  needs          gives   points
      algae        1  -              2 weed       1
      wrasse       2  2 crustaceans  2 fish       6
    Your move: pick SPECIES [PIECE]
    """
}

test "a landing lists the player's creatures by number" {
  expect turn(sample_view(5), pair).lines().last_items(8).join("\n") == """
    You may land 4 space. Each crab scores +3 here.
      species       space  needs       gives          points
      #1 sargassum      2  -           5 weed              2
      #3 shrimp         1  1 weed      2 crustaceans       2
      #4 coral          2  2 plankton  2 polyps            5
      #5 limpet         1  1 weed      2 shellfish         2
    Type try NUMBER... to preview a landing, or offer NUMBER... to propose a pact.
    Your move: land NUMBER..., or stay
    """
}

test "a player is warned of a party that can't feed itself" {
  view = sample_view(5)
  expect choice(view, :land([])) == "You send nobody ashore."
  expect choice(view, :land([3, 1, 3])) == "You send ashore #1 sargassum, #3 shrimp."
  expect choice(view, :land([3]))
    == "You send ashore #3 shrimp.\nWithout a rival's food, these will starve: #3 shrimp."
}

test "the outlook for a piece comes true" {
  var board = sample_view(5).board
  for _ in 0..each(0..=6) { _ = board.take_aboard(1, :algae, :c) }
  for _ in 0..each(0..=2) { _ = board.raft.soak() }
  var later = copy board.raft
  _ = later.soak()
  for piece in board.raft.pieces_afloat() {
    expect outlook(board, piece).starts_with("SINKS") == not later.is_afloat(piece)
  }
}

test "the route shows the colonies on the islands that have been passed" {
  var board = sample_view(5).board
  _ = board.make_landfall([[1, 3], [2]])
  lines = route(board, pair).lines()
  expect lines[2..4] == ["  1. Crab Key: 4 space each, crab +3", "       ann: sargassum, shrimp"]
  expect lines.size == 7
}

expect [0s, 1us, 1s, 1001ms, 30m].map(seconds_left)
  == ["0s left", "1s left", "1s left", "2s left", "1800s left"]
