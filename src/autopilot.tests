import random
import ./game { Game }
import ./island
import ./raft { Piece, PlayerCount }
import ./samples

// A view for seat 0, which has these creatures aboard and can land 4 space of them.
fn view_with(aboard: [Species], hand: [Species]) -> View {
  var view = Game(samples.seeded_voyage(2, 1)).view(0)
  view.board.route[0].island = :cay
  for card in aboard { _ = view.board.take_aboard(0, card, none) }
  view.board.picks = aboard.size
  view.hand = copy hand
  view
}

test "it picks the card that extends its chain, and not one that would starve" {
  expect choose(view_with([:algae, :shrimp], [:diatoms, :moray, :wrasse])) == :pick(:wrasse, none)
}

test "it lands the best chain that fits" {
  expect choose(view_with([:moray, :wrasse, :diatoms, :shrimp, :algae], [])) == :land([5, 4, 2])
}

test "it doesn't rescue an elder that would take its own party's food" {
  var view = view_with([], [])
  view.board.route[0].island = :rock
  for card in [Species.oyster, :moray] { _ = view.board.take_aboard(0, card, :a) }
  for card in [Species.diatoms, :coral] { _ = view.board.take_aboard(0, card, :e) }
  view.board.picks = 5
  expect choose(view) == :land([3, 4])
}

test "it gives spare shore to a creature that would drown, though only a rival could feed it" {
  var view = view_with([:diatoms], [])
  _ = view.board.take_aboard(0, :moray, :a)
  view.board.picks = 5
  expect choose(view) == :land([1, 2])
}

// Seat 0's view at any of the islands, with up to eight creatures on any pieces.
fn any_landing(edit rng: random.Rng) -> View {
  var view = Game(samples.seeded_voyage(2, rng.below(1000))).view(0)
  for _ in 0..rng.below(4) { _ = view.board.make_landfall([[], []]) }
  deck = Species.all.flat_map(species => List.filled(species.copies, species))
  for card in rng.sample(deck, rng.below(9)) {
    _ = view.board.take_aboard(0, card, rng.choice(Piece.all))
  }

  view.board.picks = 5
  view
}

fn parties_that_fit(board: Board, seat: Size) -> List<List<Creature>> {
  var parties: List<List<Creature>> = [[]]
  for creature in board.creatures_of(seat) { parties += parties.map(party => party + [creature]) }
  parties.filter(party => party.sum(each => each.species.space) <= board.stop().shore_space)
}

test "no party that fits would score more by itself than the one that it lands" (seed: Int) {
  var rng = random.new(seed)
  for _ in 0..20 {
    view = any_landing(edit rng)
    shore = view.board.stop().island
    own = view.board.creatures_of(0)
    parties = parties_that_fit(view.board, 0)

    :land(numbers) = choose(view) else panic("it didn't land")
    landed = own.filter(each => numbers.has(each.number))
    expect parties.has(landed)
    expect island.settle(shore, landed).score(0)
      == parties.map(party => island.settle(shore, party).score(0)).max()
  }
}

test "a bot accepts just the offers that beat every party that it could land alone" (seed: Int) {
  var rng = random.new(seed), board = any_landing(edit rng).board
  for card in rng.sample(Species.all, 5) { _ = board.take_aboard(1, card, none) }
  shore = board.stop().island
  own = parties_that_fit(board, 0)
  offered = parties_that_fit(board, 1)
  alone = own.map(party => island.settle(shore, party).score(0))
  for share in own {
    landed = share + offered[rng.below(offered.size)]
    points = island.settle(shore, landed).score(0)
    terms = Terms { maker: 1, rival: 0, numbers: landed.map(each => each.number) }
    expect accepts(board, terms) == alone.all(other => points > other)
  }
}

// Returns the final board, and the creatures that were reported lost. The first `random_seats`
// players replace the autopilot's choice with a random one.
fn play(players: PlayerCount, seed: Int, random_seats: Int) -> (Board, List<Creature>) {
  var game = Game(samples.seeded_voyage(players, seed)), rng = random.new(seed)
  var lost = List<Creature>()
  for _ in 0..24 {
    for seat in 0..players {
      game.choose(seat, choose(game.view(seat)))
      if seat < random_seats {
        game.choose(seat, samples.allowed_choice(game.view(seat), edit rng, max_party: 5))
      }
    }

    match game.reveal() else panic("everyone has chosen") {
      :picks(boardings) => {
        lost.extend(boardings.filter(each => each.piece is none).map(each => each.creature))
      }
      :landfall(landfall) => {
        lost.extend(landfall.settlement.starved + landfall.starved_aboard)
        lost.extend(landfall.sinkings.flat_map(sinking => sinking.drowned))
      }
    }
  }

  (game.board, lost)
}

type RandomSeats = Int where 0 <= it <= 6

test "in a whole game, each pick meets just one fate" (
  players: PlayerCount,
  seed: Int,
  random_seats: RandomSeats,
) {
  (board, lost) = play(players, seed, random_seats)
  expect board.phase() is :over

  settled = board.settlements.flat_map(each => each.colonies.map(colony => colony.creature))
  everyone = lost + settled + board.raft.creatures()
  expect everyone.map(each => each.number).sorted() == List.filled_by(20 * players, at => at + 1)
  for seat in 0..players { expect everyone.count(each => each.owner == seat) == 20 }
}

test "it nearly always beats a player who chooses at random" {
  wins = List.filled_by(50, seed => play(2, seed, 1).0.leaders()).count(leaders => leaders == [1])
  expect wins >= 46
}

test "it copes with the most creatures that a player can have, on the largest shore" {
  creatures =
    List.filled_by(20, at => Creature { number: at + 1, owner: 0, species: Species.all[at % 15] })
  party = best_party(creatures, Stop { island: :cay, shore_space: 8 })
  expect party.space == 8 and party.points >= 28
  expect food_chain.feed(party.members.sorted_by(each => each.number)).starved() == []
}
