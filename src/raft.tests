import ./species { Species }

fn raft_with(cards: [(Species, Piece)]) -> Raft {
  var raft = Raft(2)
  for at, (species, piece) in cards {
    expect raft.board(Creature { number: at + 1, owner: 0, species }, piece) == piece
  }

  raft
}

fn numbers(creatures: [Creature]) -> List<Int> { creatures.map(creature => creature.number) }

const turtle = Creature { number: 99, owner: 1, species: :turtle }

test "a creature that doesn't fit takes the most buoyant piece with room, or is washed away" {
  var raft = raft_with([(:coral, :e)])
  places = List.filled_by(11, _ => raft.board(turtle, :e)?.name else "sea")
  expect places == ["e", "e", "d", "d", "c", "c", "b", "b", "a", "a", "sea"]
}

test "a piece can be filled exactly" {
  var raft = raft_with([(:turtle, :e), (:coral, :e)])
  expect raft.board(turtle, none) == :e and raft.load(:e) == 8
}

test "empty pieces sink slowly, and take nobody once they have" {
  var raft = Raft(each(2..=6))
  expect raft.soak() == []
  expect raft.soak() == [Sinking { piece: :a, drowned: [] }]
  expect raft.soak() == [Sinking { piece: :b, drowned: [] }]
  expect raft.board(turtle, :a) == :e
}

test "a load sinks a piece sooner, unless it goes ashore" {
  var raft = raft_with([(:algae, :a), (:algae, :e), (:shrimp, :a)])
  var lightened = copy raft
  expect raft.soak().map(sinking => (sinking.piece, numbers(sinking.drowned))) == [(:a, [1, 3])]
  expect numbers(raft.creatures()) == [2]

  expect numbers(lightened.disembark([[3], [1]])) == [3]
  expect lightened.soak() == [] and lightened.float(:a) == 1
}

test "the last piece reaches the fourth island, however full it is" {
  var raft = Raft(each(2..=6))
  while raft.board(Creature { ..turtle, species: :algae }, none) is not none {}
  for _ in 0..3 { _ = raft.soak() }
  expect raft.is_afloat(:e)
}

test "food on one piece feeds another, until it sinks" {
  var raft = raft_with([(:sargassum, :a), (:shrimp, :e), (:wrasse, :d), (:diatoms, :d)])
  expect raft.feed() == []
  _ = raft.soak()
  expect numbers(raft.feed()) == [2, 3]
  expect numbers(raft.creatures()) == [4]
}
