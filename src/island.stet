// The islands, and how the colonies on them are scored.
import ./food_chain { Creature, Diner, Meal }
import ./species { Food, Species }

pub const favor_bonus = 3

// Each colony of the species that an island `favors` scores a bonus there.
pub table Island | title: Str       | favors: Species {
  stack          | "Barnacle Stack" | :barnacle
  cay            | "Oyster Cay"     | :oyster
  atoll          | "Coral Atoll"    | :coral
  rock           | "Limpet Rock"    | :limpet
  lagoon         | "Shrimp Lagoon"  | :shrimp
  key            | "Crab Key"       | :crab
  bank           | "Starfish Bank"  | :starfish
  reef           | "Wrasse Reef"    | :wrasse
}

pub fn Island.points_for(self, species: Species) -> Int {
  species.points + if species == @favors { favor_bonus } else { 0 }
}

// A creature that has lasted on an island. `shared` counts its portions that rivals eat.
pub data Colony { creature: Creature, points: Int, shared: Int }

pub fn Colony.score(self) -> Int { @points + @shared }

pub data Settlement { island: Island, colonies: List<Colony>, starved: List<Creature> }

// Works through the food chain among those who have landed, who are listed with the eldest first.
pub fn settle(island: Island, landed: [Creature]) -> Settlement {
  claim result.island == island

  // The colonies can live on what the colonies give, and each one has landed here.
  claim every food: Food {
    result.colonies.sum(colony => colony.creature.species.surplus(food)) >= 0
  }

  claim every colony in result.colonies { landed.has(colony.creature) }

  // Everyone who is fed becomes a colony.
  claim result.colonies.map(colony => colony.creature) == food_chain.feed(landed).survivors()
  claim food_chain.has_fed(landed, result.colonies.map(colony => colony.creature), result.starved)

  meal = food_chain.feed(landed)
  var colonies = List<Colony>()
  for at, Diner { creature, is_fed, .. } in meal.diners {
    invariant every colony in colonies { landed.has(colony.creature) }
    invariant colonies.map(colony => colony.creature)
      == meal.diners[..at].filter(diner => diner.is_fed).map(diner => diner.creature)
    invariant every food: Food {
      colonies.sum(colony => colony.creature.species.surplus(food))
        == food_chain.left_over(meal.diners[..at], food)
    }

    if is_fed {
      points = island.points_for(creature.species)
      colonies.push(Colony { creature, points, shared: eaten_by_rivals(meal, at) })
    }
  }

  Settlement { island, colonies, starved: meal.starved() }
}

fn eaten_by_rivals(meal: Meal, host: Size) -> Int {
  owner = meal.diners[host].creature.owner
  meal.bites.count(bite => bite.host == host and meal.diners[bite.eater].creature.owner != owner)
}

pub fn Settlement.score(self, seat: Size) -> Int {
  @colonies.filter(colony => colony.creature.owner == seat).sum(colony => colony.score())
}
