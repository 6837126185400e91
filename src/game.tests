import random
import ./food_chain { Creature }
import ./raft { Piece, PlayerCount }
import ./samples
import ./species { Species }

// A game in which every leg begins with these hands.
fn game_with(hands: [Hand]) -> Game {
  drawn = samples.seeded_voyage(PlayerCount(hands.size), 1)
  Game(Voyage { ..drawn, deals: List.filled(4, copy hands) })
}

// Replaces the deals to come, and the hand and any choice of every seat but the one that's spared.
pub fn change_secrets(edit game: Game, spared: Size?, edit rng: random.Rng) {
  game.deals = voyage.draw(game.board.players, n => rng.below(n)).deals
  for seat in 0..game.board.players {
    if seat == spared { continue }
    had_chosen = game.choices[seat].take() is not none
    game.hands[seat] = rng.sample(Species.all, game.hands[seat].size)
    if had_chosen {
      game.choices[seat] = samples.allowed_choice(game.view(seat), edit rng)
    }
  }
}

// A game of three at its first landing, at Starfish Bank. These are the seat and species of each
// creature from #1 on, and each seat's creatures share a piece.
pub fn at_starfish_bank() -> Game {
  aboard: List<(Size, Species)> = [
    (0, :sargassum),
    (1, :moray),
    (2, :octopus),
    (1, :wrasse),
    (2, :diatoms),
    (0, :shrimp),
    (2, :coral),
    (0, :shrimp),
    (1, :algae),
    (0, :diatoms),
    (1, :limpet),
    (2, :seaslug),
    (1, :oyster),
    (2, :algae),
    (0, :barnacle),
  ]
  pieces = [Piece.e, :a, :d]
  var game = Game(samples.seeded_voyage(3, 1))
  game.board.route[0].island = :bank
  for (seat, card) in aboard { _ = game.board.take_aboard(seat, card, pieces[seat]) }
  game.board.picks = 5
  game.hands = List.filled(3, Hand())
  game
}

fn six(card: Species) -> Hand { List.filled(6, card) }

// Everyone picks the first card in their hand.
fn Game.pick_firsts(edit self, piece: Piece? = none) -> List<Boarding> {
  for seat in 0..@board.players { @choose(seat, :pick(@view(seat).hand[0], piece)) }
  :picks(boardings) = @reveal() else panic("the picks weren't revealed")
  boardings
}

// Plays a leg's five picks that way.
fn Game.draft_firsts(edit self, piece: Piece? = none) {
  for _ in 0..5 { _ = @pick_firsts(piece) }
}

test "picks are revealed together, and can be changed until then" {
  var game = game_with([[:algae, :crab], [:diatoms, :moray]])
  game.choose(0, :pick(:algae, none))
  game.choose(0, :pick(:crab, :b))
  expect game.reveal() is none
  expect game.has_chosen(0) and not game.has_chosen(1) and game.board.raft.passengers == []

  game.choose(1, :pick(:moray, none))
  :picks(boardings) = game.reveal() else panic("the picks weren't revealed")
  expect boardings.map(each => (each.creature.species, each.piece)) == [(:crab, :b), (:moray, :e)]
  expect game.view(0).hand == [:diatoms] and game.view(1).hand == [:algae]
  expect not game.has_chosen(0) and not game.has_chosen(1)
}

test "hands go round the table, and a different player boards first each time" {
  var game = game_with([six(:algae), six(:crab), six(:moray)])
  expect game.pick_firsts().map(each => each.creature.owner) == [0, 1, 2]
  expect game.view(1).hand == List.filled(5, Species.algae)
  expect game.pick_firsts().map(each => each.creature.owner) == [1, 2, 0]
  expect game.view(2).hand == List.filled(4, Species.algae)
}

test "a pick has to be in the hand, and fit on the piece that it names" {
  hand: Hand = [:coral, :turtle, :turtle]
  var game = game_with([hand, hand])
  expect game.choose(0, :pick(:moray, none)) fails :not_in_hand(:moray)
  _ = game.pick_firsts(:e)

  // Both picks fit when they're chosen, and the one that boards second has to move.
  expect game.pick_firsts(:e).map(each => each.piece) == [:e, :d]
  expect game.choose(0, :pick(:turtle, :e)) fails :no_room(:e)
}

test "the draft ends after five picks, and the last card is dropped" {
  var game = game_with([six(:algae), six(:crab)])
  game.draft_firsts()
  expect game.view(0).hand == []
  expect game.choose(0, :pick(:crab, none)) fails :not_now(:landing)
}

// Both players draft these cards in order onto the given piece.
fn game_at_first_island(cards: Hand, piece: Piece?) -> Game {
  var game = game_with([cards, cards])
  game.draft_firsts(piece)
  game
}

fn Game.number_of(self, seat: Size, card: Species) -> Int {
  found = @board.creatures_of(seat).first_where(creature => creature.species == card)
  found?.number else panic("there's no such creature")
}

fn Game.land(edit self, parties: [Hand]) -> Landfall {
  for seat, party in parties {
    @choose(seat, :land(party.map(card => @number_of(seat, card))))
  }

  :landfall(landfall) = @reveal() else panic("the landing wasn't revealed")
  landfall
}

fn cards_of(creatures: [Creature]) -> List<(Size, Species)> {
  creatures.map(creature => (creature.owner, creature.species)).sorted_by(card => card.0)
}

const chain: Hand = [:algae, :shrimp, :wrasse, :moray, :diatoms, :diatoms]

test "a landing party has to be the player's own, and fit on the shore" {
  var game = game_at_first_island(chain, none)
  rivals = game.number_of(1, :algae)
  expect game.choose(0, :land([rivals])) fails :not_yours(_)
  expect game.choose(0, :land([99])) fails :not_yours(99)

  all = game.board.creatures_of(0).map(creature => creature.number)
  expect game.choose(0, :land(all)) fails :shore_too_small(7, 4)
  game.choose(0, :land(all.first_items(3).list()))
  expect game.reveal() is none and game.board.raft.passengers.size == 10
}

test "two players can land a chain that's too long for either" {
  var game = game_at_first_island(chain, none)
  landfall = game.land([[:algae, :shrimp, :wrasse], [:moray]])
  expect landfall.settlement.starved == []
  expect game.board.score(1) == 13 and game.board.leaders() == [1]

  // The one wrasse that's left can feed the one moray that's left.
  expect landfall.starved_aboard == []
}

test "a broken promise starves the chain ashore, and taking the food starves the chain aboard" {
  var game = game_at_first_island(chain, none)
  landfall = game.land([[:algae, :wrasse], [:algae, :moray]])
  expect cards_of(landfall.settlement.starved) == [(0, :wrasse), (1, :moray)]
  expect cards_of(landfall.starved_aboard)
    == [(0, :shrimp), (0, :moray), (1, :shrimp), (1, :wrasse)]
  expect game.board.leaders() == [0, 1]
}

test "pieces sink after the landing, and before the raft feeds" {
  var game = game_with([chain, chain])
  for piece in [Piece.a, :a, :e, :d, :c] { _ = game.pick_firsts(piece) }
  landfall = game.land([[:algae], []])
  expect cards_of(landfall.landed) == [(0, :algae)]
  expect landfall.sinkings.map(sinking => (sinking.piece, sinking.drowned.size)) == [(:a, 3)]
  expect cards_of(game.board.raft.creatures()) == [(0, :diatoms), (1, :diatoms)]
}

test "the next leg has new hands, which pass the other way" {
  var game = game_with([six(:algae), six(:crab), six(:moray)])
  expect game.choose(0, :land([])) fails :not_now(:drafting)
  game.draft_firsts()
  _ = game.land([[], [], []])
  expect game.view(1).hand == six(:crab)
  _ = game.pick_firsts()
  expect game.view(0).hand == List.filled(5, Species.crab)
}

test "the game ends at the fourth island" {
  var game = game_with([six(:algae), six(:algae)])
  for _ in 0..4 {
    game.draft_firsts()
    _ = game.land([[:algae], []])
  }

  expect game.board.score(0) == 4 and game.board.leaders() == [0]
  expect game.choose(0, :land([])) fails :not_now(:over)
  expect game.reveal() is none
}

test "the player who is behind boards first" {
  var game = game_with([six(:algae), six(:algae), six(:algae)])
  game.draft_firsts()
  _ = game.land([[:algae], [], [:algae]])
  expect game.pick_firsts().map(each => each.creature.owner) == [1, 2, 0]
  expect game.pick_firsts().map(each => each.creature.owner) == [1, 0, 2]
}

test "two neighbors who are tied for last at a full table take turns to board first" {
  var game = game_with(List.filled(6, six(:algae)))
  game.draft_firsts()
  _ = game.land([[:algae], [:algae], [:algae], [], [], [:algae]])
  expect List.filled_by(5, _ => game.pick_firsts()[0].creature.owner) == [4, 3, 4, 3, 4]
}

test "at every island, the forecast for those who do land is the landfall" (
  players: PlayerCount,
  seed: Int,
) {
  var rng = random.new(seed), game = Game(samples.seeded_voyage(players, seed))
  while game.board.phase() is not :over {
    var numbers = List<Int>()
    for seat in 0..players {
      choice = samples.allowed_choice(game.view(seat), edit rng)
      if choice is :land(party) { numbers.extend(party) }
      game.choose(seat, choice)
    }

    before = copy game.board
    if game.reveal() is some(:landfall(landfall)) { expect before.forecast(numbers) == landfall }
  }
}
