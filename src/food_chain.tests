type Owner = Size where it < 3

fn numbered(cards: [(Owner, Species)]) -> List<Creature> {
  List.filled_by(cards.size, at => Creature {
    number: at + 1,
    owner: cards[at].0,
    species: cards[at].1,
  })
}

fn surviving(cards: [Species]) -> List<Species> {
  feed(numbered(cards.map(card => (Owner(0), card)))).survivors().map(creature => creature.species)
}

expect surviving([]) == []

test "a whole chain survives, in whatever order it boarded" {
  chain: List<Species> = [:moray, :wrasse, :crab, :limpet, :algae]
  expect surviving(chain) == chain
  expect surviving(chain.reversed()) == chain.reversed()
}

test "a loss carries all the way up the chain" {
  expect surviving([:moray, :wrasse, :crab, :limpet]) == []
  expect surviving([:moray, :wrasse, :limpet, :algae]) == [:limpet, :algae]
}

test "the eldest eat first, and no portion is eaten twice" {
  expect surviving([:algae, :shrimp, :limpet, :shrimp]) == [:algae, :shrimp, :limpet]
}

test "a creature that can't eat its fill leaves the food to younger ones" {
  expect surviving([:algae, :turtle, :shrimp]) == [:algae, :shrimp]
}

test "a meal can come from several players, starting with the eater's own" {
  meal = feed(numbered([(0, :sargassum), (1, :algae), (1, :turtle)]))
  expect meal.bites.map(bite => bite.host) == [1, 1, 0, 0]
}

// The rules as a player would work them out: lay the portions on the table as counters, and go
// through the foods by name.
fn model_survivors(creatures: [Creature]) -> List<Creature> {
  var counters = Map<Text, Int>(), alive = Set<Int>()
  for food in ["light", "plankton", "weed", "polyps", "shellfish", "crustaceans", "fish"] {
    for creature in creatures {
      card = creature.species
      if card.eats.name != food or counters.get_or_insert(food, 0) < card.appetite { continue }
      counters.get_or_insert(food, 0) -= card.appetite
      if card.gives is some(given) { counters.get_or_insert(given.name, 0) += card.portions }
      alive.add(creature.number)
    }
  }

  creatures.filter(creature => alive.has(creature.number))
}

test "feeding agrees with counters on a table" (cards: List<(Owner, Species)>) {
  creatures = numbered(cards)
  meal = feed(creatures)
  expect meal.survivors() == model_survivors(creatures)
  expect (meal.survivors() + meal.starved()).sorted_by(creature => creature.number) == creatures

  // The survivors can go on living together.
  expect feed(meal.survivors()).starved() == []
}
