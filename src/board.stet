// The part of a game that's in plain sight, and what one player can see beyond that.
import ./food_chain { Creature }
import ./island { Settlement }
import ./pact { KnownOffer, Partners, Terms }
import ./raft { Passenger, Piece, PlayerCount, Raft, Sinking }
import ./species { Species }
import ./voyage { Hand, Stop, picks_per_leg }

pub type Phase = drafting | landing | over

pub type Choice = pick(card: Species, piece: Piece?) | land(numbers: List<Int>)

// There's a settlement for each island that the raft has passed. `picks` counts this leg's.
pub data Board {
  players: PlayerCount,
  route: List<Stop>,
  raft: Raft,
  settlements: List<Settlement> = [],
  picks: Size = 0,
  boarded: Size = 0,
}

// Counts from 0.
pub fn Board.leg(self) -> Size { @settlements.size }

pub fn Board.phase(self) -> Phase {
  // The game goes on until every island has been passed, with five picks on the way to each.
  claim (result is :over) == (@settlements.size >= @route.size)
  claim result is :over or (result is :landing) == (@picks >= 5)

  if @leg() >= @route.size { :over } else if @picks < picks_per_leg { :drafting } else { :landing }
}

// The island that the raft is coming to.
pub fn Board.stop(self) -> Stop {
  // The claims on a party's size take the shore's space from this.
  claim result == @route[@settlements.size]

  @route[@leg()]
}

pub fn Board.is_last_leg(self) -> Bool { @leg() == @route.size - 1 }

pub fn Board.score(self, seat: Size) -> Int {
  // Only a player's own colonies count, and never a creature that starved or is still aboard.
  claim result == @settlements.sum(each => island.total(each.colonies, seat))

  @settlements.sum(each => each.score(seat))
}

fn Board.seats(self) -> List<Size> { List.filled_by(@players, seat => seat) }

// The seats with the highest score, who share the win if there are several.
pub fn Board.leaders(self) -> List<Size> {
  claim every seat: Size {
    result.has(seat)
      == (seat < @players and every rival in 0..@players { @score(rival) <= @score(seat) })
  }

  seats = @seats()
  seats.filter(seat => seats.all(rival => @score(rival) <= @score(seat)))
}

pub fn Board.creatures_of(self, seat: Size) -> List<Creature> {
  @raft.creatures().filter(creature => creature.owner == seat)
}

// The numbers, of those given, that are this player's creatures.
pub fn Board.share_of(self, seat: Size, numbers: [Int]) -> List<Int> {
  claim is_share(self, seat, numbers, result)
  claim if @phase() is :landing and fits(self, seat, numbers) {
    @objection(seat, [], :land(result)) is none
  }

  own = @creatures_of(seat).map(creature => creature.number)
  numbers.filter(number => own.has(number))
}

// Of this seat's creatures, the party has just those that are among the numbers.
pub spec fn is_share(board: Board, seat: Int, numbers: [Int], party: [Int]) -> Bool {
  every each in board.raft.passengers {
    if each.creature.owner == seat {
      party.has(each.creature.number) == numbers.has(each.creature.number)
    }
  }
}

// This seat's share of the numbers fits on the next shore.
pub spec fn fits(board: Board, seat: Int, numbers: [Int]) -> Bool {
  stop = board.route.get(board.settlements.size) else return false
  stop.shore_space >= board.raft.creatures().sum(each => {
    if each.owner == seat and numbers.has(each.number) { each.species.space } else { 0 }
  })
}

// How much of the shore a player's landing party would fill.
pub fn Board.party_space(self, seat: Size, numbers: [Int]) -> Int {
  @raft.creatures().sum(creature => {
    if creature.owner == seat and numbers.has(creature.number) { creature.species.space } else { 0 }
  })
}

// The seats in the order that their next picks will board. The lowest score goes first, and those
// who are tied take turns.
pub fn Board.boarding_order(self) -> List<Size> {
  claim result.size == @players and every seat in result { seat < @players }
  claim every seat in 0..@players { result.count_of(seat) == 1 }
  claim every later, seat in result {
    every earlier in 0..later { @score(result[earlier]) <= @score(seat) }
  }

  seats = @seats()
  prove every seat in 0..@players { seats.count_of(seat) == 1 }
  seats.sorted_by(seat => (@score(seat), @place_among_tied(seat)))
}

// With each pick, whoever was first of those with the same score goes to the back.
fn Board.place_among_tied(self, seat: Size) -> Int {
  tied = @seats().filter(rival => @score(rival) == @score(seat))
  picks_so_far = @leg() * picks_per_leg + @picks
  (tied.count(rival => rival < seat) - picks_so_far).floor_mod(tied.size)
}

// Who gets this seat's hand. The direction changes with each leg.
pub fn Board.passes_to(self, seat: Size) -> Size {
  (seat + if @leg() % 2 == 0 { 1 } else { @players - 1 }) % @players
}

// All that one player may know. Screens and the autopilot are given only this.
pub data View {
  board: Board,
  seat: Size,
  hand: Hand,
  choice: Choice?,
  offers: List<KnownOffer>,
  pact: Terms?,
  partners: List<Partners>,
}

pub type Objection =
  | not_now(Phase)
  | not_in_hand(Species)
  | no_room(Piece)
  | not_yours(Int)
  | shore_too_small(needed: Int, space: Int)
  | not_aboard(Int)
  | share_too_large(owner: Size, needed: Int, space: Int)
  | none_of_yours
  | no_rival
  | several_rivals
  | nothing_to_withdraw
  | no_such_offer(Size)
  | bound
  | rival_bound(Size)

// Why a player may not make this choice. It never depends on a secret of someone else's.
pub fn Board.objection(self, seat: Size, hand: [Species], choice: Choice) -> Objection? {
  match choice {
    :pick(card, wanted) => {
      if @phase() is not :drafting { return :not_now(@phase()) }
      if not hand.has(card) { return :not_in_hand(card) }
      piece = try wanted
      if @raft.has_room(piece, card.space) { none } else { :no_room(piece) }
    }
    :land(numbers) => {
      if @phase() is not :landing { return :not_now(@phase()) }
      own = @creatures_of(seat).map(creature => creature.number)
      if numbers.first_where(number => not own.has(number)) is some(number) {
        return :not_yours(number)
      }

      needed = @party_space(seat, numbers)
      if needed <= @stop().shore_space {
        none
      } else {
        :shore_too_small(needed, @stop().shore_space)
      }
    }
  }
}

// `piece` is none if the creature found no room and was washed away.
pub data Boarding { creature: Creature, wanted: Piece?, piece: Piece? }

pub fn Board.take_aboard(edit self, seat: Size, card: Species, wanted: Piece?) -> Boarding {
  claim if wanted is some(piece) and (old @raft).has_room(piece, card.space) {
    result.piece == piece
  }

  claim (result.piece is none) == every piece: Piece { not (old @raft).has_room(piece, card.space) }

  @boarded += 1
  creature = Creature { number: @boarded, owner: seat, species: card }
  Boarding { creature, wanted, piece: @raft.board(creature, wanted) }
}

pub data Landfall {
  landed: List<Creature>,
  settlement: Settlement,
  sinkings: List<Sinking> = [],
  starved_aboard: List<Creature> = [],
}

// All that a landfall has to do, given each seat's landing party.
pub spec fn is_landfall(
  before: Board,
  parties: [List<Int>],
  landfall: Landfall,
  after: Board,
) -> Bool {
  landfall.landed == before.raft.creatures().filter(creature => raft.is_named(creature, parties))
    and after.route == before.route
    and after.picks == 0
    and has_settled(before, landfall, after)
    and has_drifted_on(before, raft.staying(before.raft.passengers, parties), landfall, after)
}

// The next island has fed just those who landed, and the earlier ones are as they were.
spec fn has_settled(before: Board, landfall: Landfall, after: Board) -> Bool {
  settlement = landfall.settlement
  stop = before.route.get(before.settlements.size) else return false
  settlement.island == stop.island
    and food_chain.has_fed(
      landfall.landed,
      settlement.colonies.map(colony => colony.creature),
      settlement.starved,
    )
    and after.settlements == before.settlements + [settlement]
}

// The raft has soaked with just those who `stayed`, and has then fed just those who didn't go down.
spec fn has_drifted_on(
  before: Board,
  stayed: [Passenger],
  landfall: Landfall,
  after: Board,
) -> Bool {
  if after.settlements.size == before.route.size {
    return after.raft.passengers == stayed
      and landfall.sinkings == []
      and landfall.starved_aboard == []
  }

  afloat = stayed.filter(each => after.raft.is_afloat(each.piece)).map(each => each.creature)
  raft.has_soaked(before.raft, stayed, landfall.sinkings, after.raft)
    and food_chain.has_fed(afloat, after.raft.creatures(), landfall.starved_aboard)
}

// The parties go ashore, waterlogged pieces sink, and then both places feed. After the last island
// the raft no longer matters.
pub fn Board.make_landfall(edit self, parties: [List<Int>]) -> Landfall {
  proved require parties.size == @players
  proved require @leg() < @route.size
  proved require every seat, party in parties { @party_space(seat, party) <= @stop().shore_space }

  claim is_landfall(old self, parties, result, self)

  claim every seat: Size {
    island.total(result.settlement.colonies, seat)
      == island.earned(result.settlement.island, food_chain.feed(result.landed), seat)
  }

  // Nobody can land twice, or be food in both places.
  claim every creature in result.landed { not @raft.creatures().has(creature) }

  // Only its owner can send a creature ashore, and nobody takes more than their share of the shore.
  claim every creature in result.landed {
    creature.owner < parties.size and parties[creature.owner].has(creature.number)
  }

  claim every seat in 0..parties.size {
    result.landed.sum(creature => if creature.owner == seat { creature.species.space } else { 0 })
      <= (old self).stop().shore_space
  }

  landed = @raft.disembark(parties)

  // Those of a seat's creatures that land are the ones whose space was checked.
  prove every seat, party in parties {
    landed.sum(creature => if creature.owner == seat { creature.species.space } else { 0 })
      == (old self).party_space(seat, party)
  }

  var landfall = Landfall { landed, settlement: island.settle(@stop().island, landed) }
  if not @is_last_leg() {
    spec stayed = @raft.passengers
    landfall.sinkings = @raft.soak()
    spec soaked = @raft
    landfall.starved_aboard = @raft.feed()
    prove raft.has_soaked(old @raft, stayed, landfall.sinkings, @raft)
    prove soaked.passengers == stayed.filter(each => @raft.is_afloat(each.piece))
  }

  prove every each in @raft.passengers { not raft.is_named(each.creature, parties) }
  @settlements.push(landfall.settlement)
  @picks = 0
  prove has_drifted_on(old self, raft.staying((old @raft).passengers, parties), landfall, self)
  landfall
}

pub fn Board.check_landing(self) fails Objection {
  if @phase() is not :landing { fail Objection.not_now(@phase()) }
}

// What would happen if just these creatures landed, whoever owns them.
pub fn Board.forecast(self, numbers: List<Int>) -> Landfall fails Objection {
  claim succeeds
    == (@phase() is :landing
      and numbers.all(number => @raft.creatures().map(creature => creature.number).has(number))
      and every owner in 0..@players { fits(self, owner, numbers) })
  claim if succeeds { result == @rehearse(numbers) }

  @check_landing()
  aboard = @raft.creatures().map(creature => creature.number)
  if numbers.first_where(number => not aboard.has(number)) is some(number) {
    fail Objection.not_aboard(number)
  }

  space = @stop().shore_space
  for owner in 0..@players {
    needed = @party_space(owner, numbers)
    prove fits(self, owner, numbers) == (needed <= space)
    if needed > space { fail Objection.share_too_large(owner, needed, space) }
  }

  @rehearse(numbers)
}

// A creature goes ashore only if its own owner names it, and a party's size counts only its owner's
// creatures. So if every seat names all the numbers, each lands just its own share of them.
fn Board.rehearse(self, numbers: List<Int>) -> Landfall {
  proved require every owner in 0..@players { fits(self, owner, numbers) }
  proved require @leg() < @route.size

  var trial = copy self
  trial.make_landfall(List.filled(@players, numbers))
}

// When the parties are just the creatures that were tried, the landfall is the one that was
// forecast. Nothing calls this, which is here for its claim.
pub fn forecast_comes_true(before: Board, numbers: List<Int>, parties: [List<Int>]) -> Bool {
  proved require parties.size == before.players and before.leg() < before.route.size
  proved require every seat, party in parties {
    is_share(before, seat, numbers, party)
      and before.party_space(seat, party) <= before.stop().shore_space
  }

  claim if succeeds { result }

  tried = List.filled(before.players, numbers)
  proof filter_same(
    before.raft.creatures(),
    each => raft.is_named(each, tried),
    each => raft.is_named(each, parties),
  )
  proof filter_same(
    before.raft.passengers,
    each => not raft.is_named(each.creature, tried),
    each => not raft.is_named(each.creature, parties),
  )
  var after = copy before
  before.forecast(numbers) == after.make_landfall(parties)
}

// What would happen if an offer was accepted, and nobody else landed.
pub fn Board.outcome_of(self, terms: Terms) -> Landfall {
  @forecast(terms.numbers) catch _ { panic("terms are checked when they're offered") }
}
