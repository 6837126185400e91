// Everything that's left to chance in a game: the route, and the hands for each leg of it.
import ./island { Island }
import ./raft { PlayerCount }
import ./species { Species }

pub const picks_per_leg = 5

// Each hand is dealt with some plants in it, so that every chain has somewhere to start.
const plants_per_hand = 2
const animals_per_hand = 4

// How much space each player may fill on each island. Later islands have room for longer chains.
const shore_spaces = [4, 5, 6, 8]

pub type Hand = List<Species>

pub data Stop { island: Island, shore_space: Int }

// `deals` has a hand for each player, for each stop on the route.
pub data Voyage { players: PlayerCount, route: List<Stop>, deals: List<List<Hand>> }
  where deals.size == route.size and every hands in deals { hands.size == players }

// `below(n)` has to return a random number from 0 to n - 1.
pub fn draw(players: PlayerCount, below: fn(Int) -> Int) -> Voyage {
  var islands = copy Island.all[..], route = List<Stop>(), deals = List<List<Hand>>()
  for shore_space in shore_spaces {
    route.push(Stop { island: islands.swap_remove(below(islands.size)), shore_space })
    deals.push(deal(players, below))
  }

  Voyage { players, route, deals }
}

// Every leg is dealt from a whole deck.
fn deal(players: PlayerCount, below: fn(Int) -> Int) -> List<Hand> {
  deck = Species.all.flat_map(species => List.filled(species.copies, species))
  var plants = deck.filter(card => card.is_plant())
  var animals = deck.filter(card => not card.is_plant())
  var hands = List<Hand>()
  for _ in 0..players {
    var hand = Hand()
    for _ in 0..plants_per_hand { hand.push(plants.swap_remove(below(plants.size))) }
    for _ in 0..animals_per_hand { hand.push(animals.swap_remove(below(animals.size))) }
    hands.push(hand.sorted_by(card => Int(card)))
  }

  hands
}
