// The part of a game that's in plain sight, and what one player can see beyond that.
import ./food_chain { Creature }
import ./island { Settlement }
import ./raft { Piece, PlayerCount, Raft }
import ./species { Species }
import ./voyage { Hand, Stop, picks_per_leg }

pub type Phase = drafting | landing | over

pub type Choice = pick(card: Species, piece: Piece?)

// There's a settlement for each island that the raft has passed. `picks` counts this leg's.
pub data Board {
  players: PlayerCount,
  route: List<Stop>,
  raft: Raft,
  settlements: List<Settlement> = [],
  picks: Size = 0,
  boarded: Size = 0,
}

// Counts from 0.
pub fn Board.leg(self) -> Size { @settlements.size }

pub fn Board.phase(self) -> Phase {
  if @leg() >= @route.size { :over } else if @picks < picks_per_leg { :drafting } else { :landing }
}

// The seats in the order that their next picks will board. A different one is first each time.
pub fn Board.boarding_order(self) -> List<Size> {
  first = @leg() * picks_per_leg + @picks
  List.filled_by(@players, place => (first + place) % @players)
}

// Who gets this seat's hand. The direction changes with each leg.
pub fn Board.passes_to(self, seat: Size) -> Size {
  (seat + if @leg() % 2 == 0 { 1 } else { @players - 1 }) % @players
}

// All that one player may know. Screens and the autopilot are given only this.
pub data View { board: Board, seat: Size, hand: Hand, choice: Choice?, has_chosen: List<Bool> }

pub type Objection = not_now(Phase) | not_in_hand(Species) | no_room(Piece)

// Why a player may not make this choice. It never depends on a secret of someone else's.
pub fn Board.objection(self, hand: [Species], choice: Choice) -> Objection? {
  match choice {
    :pick(card, wanted) => {
      if @phase() is not :drafting { return :not_now(@phase()) }
      if not hand.has(card) { return :not_in_hand(card) }
      piece = try wanted
      if @raft.has_room(piece, card.space) { none } else { :no_room(piece) }
    }
  }
}

// `piece` is none if the creature found no room and was washed away.
pub data Boarding { creature: Creature, wanted: Piece?, piece: Piece? }

pub fn Board.take_aboard(edit self, seat: Size, card: Species, wanted: Piece?) -> Boarding {
  @boarded += 1
  creature = Creature { number: @boarded, owner: seat, species: card }
  Boarding { creature, wanted, piece: @raft.board(creature, wanted) }
}
