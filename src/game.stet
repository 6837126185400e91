// One game, with its secrets: the hands, the deals to come, the offers, and the choices that aren't
// revealed yet. Other modules can learn of hands and choices only through a player's own View.
part bargaining

import ./board { Board, Boarding, Choice, Landfall, Objection, View }
import ./food_chain
import ./island
import ./pact { Offer, Partners, Terms }
import ./raft { Passenger, Piece, Raft }
import ./voyage { Hand, Voyage }

// `offers` has the open offer that each seat has made, and `pacts` has the terms that bind it.
pub type Game {
  pub readonly board: Board,
  deals: List<List<Hand>>,
  hands: List<Hand>,
  choices: List<Choice?>,
  offers: List<Offer?>,
  offers_received: List<Size>,
  pacts: List<Terms?>,
}
  claim @hands.size == @board.players and @choices.size == @board.players
  claim every hands in @deals { hands.size == @board.players }

  // Every choice that's waiting to be revealed is allowed.
  claim every seat, noted in @choices {
    if noted is some(choice) { @board.objection(seat, @hands[seat], choice) is none }
  }

  claim @offers.size == @board.players and @offers_received.size == @board.players
  claim @pacts.size == @board.players

  // Every open offer could be accepted, and has a number that its rival won't be given again.
  claim every maker, open in @offers {
    if open is some(Offer { terms, number }) {
      terms.maker == maker
        and may_offer(@board, @pacts, terms)
        and number <= @offers_received[terms.rival]
    }
  }

  claim every one in @offers {
    every other in @offers { not clash(one, other) }
  }

  // A pact binds both of its seats, and each one's choice is exactly its share.
  claim every seat, agreed in @pacts {
    if agreed is some(terms) {
      pact.involves(terms, seat)
        and is_agreed(@pacts, terms)
        and @choices[seat] is some(:land(party))
        and board.is_share(@board, seat, terms.numbers, party)
    }
  }

  // Nothing else makes or alters an offer or a pact, and a pact lasts until the reveal.
  claim every method except [offer] {
    @offers_received == old @offers_received
      and every maker, open in @offers { open is none or open == (old @offers)[maker] }
  }

  claim every method except [accept, reveal] { @pacts == old @pacts }

  // Nothing in plain sight changes, and no hand moves, until everyone has chosen.
  claim every method {
    (old @choices).all(choice => choice is not none)
      or (@board == old @board and @hands == old @hands)
  }

pub fn Game.new(take voyage: Voyage) -> Game {
  Voyage { players, route, deals } = take voyage
  Game {
    board: Board { players, route, raft: Raft(players) },
    hands: deals[0],
    deals,
    choices: List.filled(players, none),
    offers: List.filled(players, none),
    offers_received: List.filled(players, 0),
    pacts: List.filled(players, none),
  }
}

pub fn Game.has_chosen(self, seat: Size) -> Bool { @choices[seat] is not none }

pub fn Game.view(self, seat: Size) -> View {
  View {
    board: @board,
    seat,
    hand: @hands[seat],
    choice: @choices[seat],
    offers: pact.known_to(@offers, seat),
    pact: @pacts[seat],
    partners: @partners(),
  }
}

// A player sees the same, whatever the others hold, have chosen or have offered each other, and
// whatever will be dealt.
pub proof fn secrets_are_kept(one: Game, other: Game, seat: Size) {
  require seat < one.hands.size and seat < other.hands.size
  require seat < one.choices.size and one.choices.size == other.choices.size
  require one.board == other.board
  require one.hands[seat] == other.hands[seat] and one.choices[seat] == other.choices[seat]
  require every at, choice in one.choices { (choice is none) == (other.choices[at] is none) }
  require have_same_partners(one, other) and have_same_dealings(one, other, seat)

  claim one.view(seat) == other.view(seat)
}

// The games differ only in their secrets: the hands, what was chosen, the offers, the terms of
// pacts, and the deals to come.
pub spec fn look_alike(one: Game, other: Game) -> Bool {
  one.board == other.board
    and one.choices.size == other.choices.size
    and have_same_partners(one, other)
    and every at, choice in one.choices { (choice is none) == (other.choices[at] is none) }
}

pub spec fn noted(game: Game, seat: Int) -> Choice? {
  if 0 <= seat < game.choices.size { game.choices[seat] } else { none }
}

// This seat has the same secrets in both games.
pub spec fn agree_at(one: Game, other: Game, seat: Size) -> Bool {
  one.hands.get(seat) == other.hands.get(seat)
    and one.choices.get(seat) == other.choices.get(seat)
    and have_same_dealings(one, other, seat)
}

// Notes a player's secret choice, in place of any that they made earlier this turn.
pub fn Game.choose(edit self, seat: Size, take choice: Choice) fails Objection {
  claim @board == old @board and @hands == old @hands
  claim @choices.size == (old @choices).size
  claim every at, noted in @choices {
    if at == seat and succeeds { noted == choice } else { noted == (old @choices)[at] }
  }

  // Any card in the hand may be picked, and any party of one's own may be landed, if they fit and
  // the player has no pact.
  claim if @board.phase() is :drafting and choice is :pick(card, wanted) {
    has_room = if wanted is some(piece) { @board.raft.has_room(piece, card.space) } else { true }
    succeeds == (@hands[seat].has(card) and has_room)
  }

  claim if @board.phase() is :landing and choice is :land(numbers) {
    own = @board.raft.creatures().filter(creature => creature.owner == seat)
    succeeds
      == (@pacts[seat] is none
        and numbers.all(number => own.map(creature => creature.number).has(number))
        and own.sum(creature => if numbers.has(creature.number) {
          creature.species.space
        } else {
          0
        }) <= @board.stop().shore_space)
  }

  if @pacts[seat] is not none { fail Objection.bound }
  if @board.objection(seat, @hands[seat], choice) is some(objection) { fail objection }
  @choices[seat] = choice
}

pub type Report = picks(List<Boarding>) | landfall(Landfall)

// Carries out all the choices at once. Returns none, and does nothing, until everyone has chosen.
pub fn Game.reveal(edit self) -> Report? {
  claim (result is none) == (old @choices).any(choice => choice is none)
  claim if result is none {
    identical(self, old self)
  } else {
    @choices.all(choice => choice is none)
      and @offers.all(offer => offer is none)
      and @pacts.all(terms => terms is none)
  }

  claim if result is some(report) { (report is :picks(_)) == ((old @board).phase() is :drafting) }

  // The picks that are revealed are the ones that were chosen, and they're what boards the raft.
  claim if result is some(:picks(boardings)) {
    are_chosen(boardings, (old @choices).filter_map(choice => choice))
      and has_boarded(old @board, boardings, @board)
  }

  claim if result is some(:picks(_)) {
    every seat, noted in old @choices {
      noted is some(choice) and has_passed(old @hands, seat, choice, @hands, @board)
    }
  }

  // Whoever goes ashore was named by its own owner, and is no longer on the raft.
  claim if result is some(:landfall(landfall)) {
    every creature in landfall.landed {
      (old @choices)[creature.owner] is some(:land(numbers))
        and numbers.has(creature.number)
        and not @board.raft.creatures().has(creature)
    }
  }

  // Each seat begins the next leg with the hand that was dealt to it.
  claim if result is some(:landfall(_)) and @board.phase() is :drafting {
    @hands == (old @deals)[@board.settlements.size]
  }

  // The landfall is the one for the parties that were chosen.
  claim if result is some(:landfall(landfall)) {
    board.is_landfall(old @board, (old @choices).map(noted => named_in(noted)), landfall, @board)
  }

  // A player's new colonies are worth just what the rules give for the meal of those who landed.
  claim if result is some(:landfall(Landfall { landed, settlement, .. })) {
    every seat: Size {
      island.total(settlement.colonies, seat)
        == island.earned(settlement.island, food_chain.feed(landed), seat)
    }
  }

  if @choices.any(choice => choice is none) { return none }
  @offers = List.filled(@board.players, none)
  @pacts = List.filled(@board.players, none)
  choices = replace(edit @choices, List.filled(@board.players, none)).filter_map(choice => choice)
  if @board.phase() is :drafting { return :picks(draft(edit @board, edit @hands, choices)) }

  parties = choices.map(party_of)
  prove parties == (old @choices).map(noted => named_in(noted))
  landfall = @board.make_landfall(parties)
  if @board.phase() is :drafting { @hands = @deals[@board.leg()] }
  :landfall(landfall)
}

// There's one boarding for each seat, with the card and the piece that it chose.
spec fn are_chosen(boardings: [Boarding], choices: [Choice]) -> Bool {
  every seat in 0..choices.size { boardings.count(each => each.creature.owner == seat) == 1 }
    and every each in boardings { is_chosen(each, choices) }
}

spec fn is_chosen(boarding: Boarding, choices: [Choice]) -> Bool {
  choices.get(boarding.creature.owner) is some(:pick(card, wanted))
    and boarding.creature.species == card
    and boarding.wanted == wanted
}

// The newcomers have the next numbers, and those that found a piece are on it. Nobody else has come
// or gone, nothing has been scored or has soaked, and it counts as one pick.
spec fn has_boarded(before: Board, boardings: [Boarding], after: Board) -> Bool {
  after.raft.passengers == before.raft.passengers + boardings.flat_map(each => as_passenger(each))
    and every at, each in boardings { each.creature.number == before.boarded + at + 1 }
    and after.boarded == before.boarded + boardings.size
    and after.settlements == before.settlements
    and every piece: Piece { after.raft.float(piece) == before.raft.float(piece) }
    and after.route == before.route
    and after.picks == before.picks + 1
}

// The rest of a seat's hand has gone to the next seat on legs 1 and 3, and to the previous one on
// legs 2 and 4. After a leg's fifth pick it's dropped.
spec fn has_passed(before: [Hand], seat: Int, choice: Choice, after: [Hand], board: Board) -> Bool {
  hand = before.get(seat) else return false
  rest = after.get(neighbor(seat, before.size, board.settlements.size)) else return false
  if board.picks >= 5 { rest.size == 0 } else { is_rest(hand, choice, rest) }
}

spec fn is_rest(hand: Hand, choice: Choice, rest: Hand) -> Bool {
  choice is :pick(card, _) and hand.find(card) is some(at) and rest == hand.without(at)
}

spec fn neighbor(seat: Int, players: Int, leg: Int) -> Int {
  if leg % 2 == 0 {
    if seat == players - 1 { 0 } else { seat + 1 }
  } else {
    if seat == 0 { players - 1 } else { seat - 1 }
  }
}

spec fn as_passenger(boarding: Boarding) -> List<Passenger> {
  if boarding.piece is some(piece) {
    [Passenger { creature: boarding.creature, piece }]
  } else {
    []
  }
}

spec fn named_in(noted: Choice?) -> List<Int> {
  if noted is some(:land(numbers)) { numbers } else { [] }
}

fn party_of(choice: Choice) -> List<Int> {
  :land(numbers) = choice else panic("nobody can pick during a landing")
  numbers
}

// Boards each player's pick, and passes the hands on.
fn draft(edit board: Board, edit hands: List<Hand>, choices: [Choice]) -> List<Boarding> {
  proved require choices.size == board.players and hands.size == board.players
  proved require board.phase() is :drafting
  claim hands.size == board.players and board.players == (old board).players
  claim are_chosen(result, choices)
  claim every at, each in result { each.creature.owner == (old board).boarding_order()[at] }
  claim has_boarded(old board, result, board)
  claim every seat, choice in choices { has_passed(old hands, seat, choice, hands, board) }

  var boardings = List<Boarding>(), passed = List.filled(board.players, Hand())
  order = board.boarding_order()
  for at, seat in order {
    invariant every owner in 0..choices.size {
      boardings.count(each => each.creature.owner == owner) == order[..at].count_of(owner)
    }

    invariant every giver, choice in choices {
      if order[..at].has(giver) {
        is_rest(
          hands[giver],
          choice,
          passed[neighbor(giver, board.players, board.settlements.size)],
        )
      }
    }

    :pick(card, wanted) = choices[seat] else panic("nobody can land during a draft")
    boardings.push(board.take_aboard(seat, card, wanted))

    var hand = hands[seat]
    hand.remove(hand.find(card) else panic("a pick was checked when it was chosen"))

    passed[board.passes_to(seat)] = hand
  }

  board.picks += 1
  hands = if board.phase() is :drafting { passed } else { List.filled(board.players, Hand()) }
  boardings
}
