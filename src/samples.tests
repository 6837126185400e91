// Helpers that several modules' tests share.
import random
import ./board { Board, Choice, View }
import ./food_chain { Creature }
import ./raft { Piece, PlayerCount }
import ./species { Species }
import ./voyage { Voyage }

// The players in every test, in order of seat.
pub const names: List<Text> = ["ann", "bob", "cy", "di", "ed", "flo"]
pub const pair: List<Text> = copy names[..2]
pub const trio: List<Text> = copy names[..3]

pub fn seeded_voyage(players: PlayerCount, seed: Int) -> Voyage {
  var rng = random.new(seed)
  voyage.draw(players, n => rng.below(n))
}

// Any card for any piece, or any few creatures, whoever owns them and whatever the phase is.
pub fn wild_choice(view: View, edit rng: random.Rng) -> Choice {
  if rng.chance(0.5) {
    return :land(rng.sample(view.board.raft.creatures(), rng.below(5)).map(each => each.number))
  }

  card = Species.all[rng.below(Species.all.size)]
  :pick(card, if rng.chance(0.5) { rng.choice(Piece.all) } else { none })
}

pub fn allowed_choice(view: View, edit rng: random.Rng, max_party: Size = 4) -> Choice {
  loop {
    party = rng.sample(view.board.creatures_of(view.seat), rng.below(max_party + 1))
    own = party.map(each => each.number)
    choice: Choice = if rng.chance(0.5) { :land(own) } else { wild_choice(view, edit rng) }
    if view.board.objection(view.seat, view.hand, choice) is none { return choice }
  }
}

pub fn refused_choice(view: View, edit rng: random.Rng) -> Choice {
  loop {
    own = view.board.creatures_of(view.seat).map(each => each.number)
    choice: Choice = if rng.chance(0.2) { :land(own) } else { wild_choice(view, edit rng) }
    if view.board.objection(view.seat, view.hand, choice) is not none { return choice }
  }
}

// Up to two creatures from each of these seats.
pub fn some_creatures(board: Board, seats: [Size], edit rng: random.Rng) -> List<Creature> {
  seats.flat_map(seat => rng.sample(board.creatures_of(seat), rng.between(1, 2)))
}

pub fn typed_numbers(creatures: [Creature]) -> Text {
  creatures.map(each => "{each.number}").join(" ")
}
