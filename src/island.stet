// The islands, and how the colonies on them are scored.
import ./food_chain { Bite, Creature, Diner, Meal }
import ./species { Species }

pub const favor_bonus = 3

// Each colony of the species that an island `favors` scores a bonus there.
pub table Island | title: Str       | favors: Species {
  stack          | "Barnacle Stack" | :barnacle
  cay            | "Oyster Cay"     | :oyster
  atoll          | "Coral Atoll"    | :coral
  rock           | "Limpet Rock"    | :limpet
  lagoon         | "Shrimp Lagoon"  | :shrimp
  key            | "Crab Key"       | :crab
  bank           | "Starfish Bank"  | :starfish
  reef           | "Wrasse Reef"    | :wrasse
}

pub fn Island.points_for(self, species: Species) -> Int {
  species.points + if species == @favors { favor_bonus } else { 0 }
}

// A creature that has lasted on an island. `shared` counts its portions that rivals eat.
pub data Colony { creature: Creature, points: Int, shared: Int }

pub fn Colony.score(self) -> Int { @points + @shared }

pub data Settlement { island: Island, colonies: List<Colony>, starved: List<Creature> }

// What the rules give a seat for an island's meal: the points of its creatures that were fed, and
// one for each of its portions that a rival ate. A Meal's claims say whose portions those are, and
// that only survivors eat or are eaten from.
pub spec fn earned(island: Island, meal: Meal, seat: Size) -> Int {
  points_of(island, meal.diners, seat)
    + meal.bites.count(bite => feeds_rival(meal.diners, bite, seat))
}

spec fn points_of(island: Island, diners: [Diner], seat: Size) -> Int {
  diners.sum(diner => if diner.is_fed and diner.creature.owner == seat {
    diner.creature.species.points + if diner.creature.species == island.favors { 3 } else { 0 }
  } else {
    0
  })
}

spec fn feeds_rival(diners: [Diner], bite: Bite, seat: Size) -> Bool {
  bite.host < diners.size
    and bite.eater < diners.size
    and diners[bite.host].creature.owner == seat
    and diners[bite.eater].creature.owner != seat
}

// Works through the food chain among those who have landed, who are listed with the eldest first.
pub fn settle(island: Island, landed: [Creature]) -> Settlement {
  claim result.island == island

  // Each colony has landed here.
  claim every colony in result.colonies { landed.has(colony.creature) }

  // Everyone who is fed becomes a colony.
  claim result.colonies.map(colony => colony.creature) == food_chain.feed(landed).survivors()
  claim food_chain.has_fed(landed, result.colonies.map(colony => colony.creature), result.starved)

  claim every seat: Size {
    total(result.colonies, seat) == earned(island, food_chain.feed(landed), seat)
  }

  meal = food_chain.feed(landed)
  var colonies = List<Colony>()
  for at, Diner { creature, is_fed, .. } in meal.diners {
    invariant every colony in colonies { landed.has(colony.creature) }
    invariant colonies.map(colony => colony.creature)
      == meal.diners[..at].filter(diner => diner.is_fed).map(diner => diner.creature)

    invariant every seat: Size {
      total(colonies, seat)
        == points_of(island, meal.diners[..at], seat)
          + meal.bites.count(bite => bite.host < at and feeds_rival(meal.diners, bite, seat))
    }

    if is_fed {
      points = island.points_for(creature.species)
      colonies.push(Colony { creature, points, shared: eaten_by_rivals(meal, at) })
    }
  }

  prove every seat: Size {
    meal.bites.count(bite => bite.host < meal.diners.size and feeds_rival(meal.diners, bite, seat))
      == meal.bites.count(bite => feeds_rival(meal.diners, bite, seat))
  }

  prove every seat: Size { total(colonies, seat) == earned(island, meal, seat) }
  Settlement { island, colonies, starved: meal.starved() }
}

fn eaten_by_rivals(meal: Meal, host: Size) -> Int {
  owner = meal.diners[host].creature.owner
  meal.bites.count(bite => bite.host == host and meal.diners[bite.eater].creature.owner != owner)
}

pub fn Settlement.score(self, seat: Size) -> Int {
  claim result == total(@colonies, seat)

  @colonies.filter(colony => colony.creature.owner == seat).sum(colony => colony.score())
}

pub spec fn total(colonies: [Colony], seat: Size) -> Int {
  colonies.sum(each => if each.creature.owner == seat { each.points + each.shared } else { 0 })
}
