// Chooses for a bot, or for a player who is away. It sees only what that player would, and plans
// only as far as the next island.
import ./board { Board, Choice, View }
import ./food_chain { Creature }
import ./pact { Terms }
import ./species { Species }
import ./voyage { Stop }

data Party { members: List<Creature> = [], points: Int = 0, space: Int = 0 }

pub fn choose(view: View) -> Choice {
  match view.board.phase() {
    :drafting => {
      card = view.hand.max_by(card => appeal(view, card)) else panic("a draft has cards")
      :pick(card, none)
    }
    :landing => :land(landing_party(view.board, view.seat))
    :over => panic("there's nothing to choose once the game is over")
  }
}

// A bot's answer to an offer. It goes by the board alone, so it can't give a secret away.
pub fn accepts(board: Board, terms: Terms) -> Bool {
  alone = best_party(board.creatures_of(terms.rival), board.stop()).points
  board.outcome_of(terms).settlement.score(terms.rival) > alone
}

// What matters most is the party that a card would allow. After that comes whether the raft can
// feed it, and then its points.
fn appeal(view: View, card: Species) -> (Bool, Int, Bool, Int) {
  View { board, seat, .. } = view
  drafted = Creature { number: board.boarded + 1, owner: seat, species: card }
  (
    board.raft.pieces_afloat().any(piece => board.raft.has_room(piece, card.space)),
    best_party(board.creatures_of(seat) + [drafted], board.stop()).points,
    food_chain.surplus(board.raft.creatures(), card.eats) >= card.appetite,
    card.points,
  )
}

// Sends the best party that can feed itself. Any space that's left goes to creatures that would be
// lost if they stayed, in the hope that a rival lands their food, unless they'd starve the others.
fn landing_party(board: Board, seat: Size) -> List<Int> {
  own = board.creatures_of(seat)
  best = best_party(own, board.stop())
  var party = copy best
  for creature in own.sorted_by(each => -each.species.points) {
    fits = party.space + creature.species.space <= board.stop().shore_space
    if not fits or party.members.has(creature) or not is_doomed(board, creature) { continue }

    larger = party.with_member(creature, board.stop())
    hungry = food_chain.feed(larger.members.sorted_by(each => each.number)).starved()
    if not hungry.any(each => best.members.has(each)) { party = larger }
  }

  party.members.map(creature => creature.number)
}

fn is_doomed(board: Board, creature: Creature) -> Bool {
  board.is_last_leg() or board.raft.passengers.any(passenger => {
    passenger.creature == creature
      and board.raft.soaking(passenger.piece) >= board.raft.float(passenger.piece)
  })
}

fn best_party(creatures: [Creature], stop: Stop) -> Party {
  from_the_bottom = creatures.sorted_by(each => (Int(each.species.eats), Int(each.species)))
  best_extension(Party {}, from_the_bottom, stop)
}

// Tries every way to add candidates that fit and can be fed. Creatures of one species are next to
// each other, and it makes no difference which of them is taken first.
fn best_extension(party: Party, candidates: [Creature], stop: Stop) -> Party {
  claim terminates

  var best = party
  for at, candidate in candidates {
    card = candidate.species
    if at > 0 and candidates[at - 1].species == card { continue }
    if party.space + card.space > stop.shore_space { continue }
    if food_chain.surplus(party.members, card.eats) < card.appetite { continue }

    // allow(deep-input): each level fills some of the shore, which has 8 space at most.
    found = best_extension((copy party).with_member(candidate, stop), candidates[at + 1..], stop)
    if found.points > best.points { best = found }
  }

  best
}

fn Party.with_member(take self, creature: Creature, stop: Stop) -> Party {
  Party {
    members: @members + [creature],
    points: @points + stop.island.points_for(creature.species),
    space: @space + creature.species.space,
  }
}
