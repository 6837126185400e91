import random
import ./species { Food }

// Returns the scores of seats 0 and 1.
fn scores(island: Island, cards: [(Size, Species)]) -> (Int, Int) {
  var landed = List<Creature>()
  for number, (owner, species) in cards { landed.push(Creature { number, owner, species }) }
  settlement = settle(island, landed)
  (settlement.score(0), settlement.score(1))
}

test "only the colonies that last are scored" {
  expect scores(:cay, []) == (0, 0)
  expect scores(:cay, [(0, :algae), (0, :shrimp), (1, :moray)]) == (1 + 2, 0)
}

test "an island's favorite scores a bonus, if it lasts" {
  expect scores(:lagoon, [(0, :algae), (0, :shrimp)]) == (1 + 2 + 3, 0)
  expect scores(:lagoon, [(0, :shrimp)]) == (0, 0)
}

test "a host scores a point for each portion that a rival eats" {
  expect scores(:cay, [(0, :sargassum), (1, :turtle), (0, :shrimp)]) == (2 + 4 + 2, 10)
}

test "a rival that starves pays its host nothing" {
  expect scores(:cay, [(0, :algae), (1, :turtle)]) == (1, 0)
}

test "a rival's elder can take the food that was meant for the owner's own creature" {
  expect scores(:stack, [(1, :oyster), (0, :diatoms), (0, :coral)]) == (1 + 2, 2)
}

// One portion on the table, marked with the creature that gave it.
data Counter { food: Food, host: Creature }

// An island as players would work it out from the rules, with a counter for each portion.
fn model_settlement(island: Island, landed: [Creature]) -> Settlement {
  var counters = List<Counter>(), shared = Map<Int, Int>()
  for food in ["light", "plankton", "weed", "polyps", "shellfish", "crustaceans", "fish"] {
    for eater in landed.filter(creature => creature.species.eats.name == food) {
      card = eater.species
      if counters.count(counter => counter.food == card.eats) < card.appetite { continue }

      counters.sort_by(
        each => (each.food != card.eats, each.host.owner != eater.owner, each.host.number)
      )
      for _ in 0..card.appetite {
        host = counters.remove(0).host
        if host.owner != eater.owner { shared.increment(host.number) }
      }

      shared[eater.number] = 0
      if card.gives is some(given) {
        counters.grow_by(card.portions, Counter { food: given, host: eater })
      }
    }
  }

  colonies = landed.filter_map(creature => {
    points = creature.species.points + if creature.species == island.favors { 3 } else { 0 }
    Colony { creature, points, shared: try shared.get(creature.number) }
  })

  Settlement { island, colonies, starved: landed.filter(each => not shared.has(each.number)) }
}

// Lists that are generated directly are too short and too barren for eaters to have a choice of
// hosts, so these crowds come from a seed, and from a deck with its share of plants.
test "crowded islands are scored as they would be with counters on a table" (
  island: Island,
  seed: Int,
) {
  var rng = random.new(seed)
  deck = Species.all.flat_map(species => List.filled(species.copies, species))
  players = rng.between(2, 6)
  landed = List.filled_by(rng.between(0, 48), at => Creature {
    number: at + 1,
    owner: rng.below(players),
    species: deck[rng.below(deck.size)],
  })

  settlement = settle(island, landed)
  model = model_settlement(island, landed)
  expect settlement == model

  var totals = List.filled(players, 0)
  for colony in model.colonies {
    totals[colony.creature.owner] += colony.points + colony.shared
  }

  expect List.filled_by(players, seat => settlement.score(seat)) == totals
}
