// The creatures on the cards, and what they eat.

// From the bottom of the food chain to the top. Plants live on light, which never runs out.
pub type Food = light | plankton | weed | polyps | shellfish | crustaceans | fish

pub fn Food.amount(self, portions: Int) -> Text {
  "{portions} {if portions == 1 { @name.trim_suffix("s") } else { @name }}"
}

expect Food.polyps.amount(1) == "1 polyp" and Food.polyps.amount(2) == "2 polyps"

// A creature needs `appetite` portions of what it `eats`, and while it lives it offers `portions`
// of what it `gives`. `copies` is its number of cards in each leg's deck.
pub table Species | space: Size | appetite: Size | eats: Food | portions: Size | gives: Food?
    | points: Size | copies: Size {
  diatoms   | 1 | 0 | :light       | 3 | :plankton    | 1  | 6
  algae     | 1 | 0 | :light       | 2 | :weed        | 1  | 4
  sargassum | 2 | 0 | :light       | 5 | :weed        | 2  | 2
  barnacle  | 1 | 1 | :plankton    | 1 | :shellfish   | 2  | 4
  oyster    | 1 | 2 | :plankton    | 3 | :shellfish   | 2  | 3
  coral     | 2 | 2 | :plankton    | 2 | :polyps      | 5  | 3
  limpet    | 1 | 1 | :weed        | 2 | :shellfish   | 2  | 3
  shrimp    | 1 | 1 | :weed        | 2 | :crustaceans | 2  | 4
  turtle    | 3 | 4 | :weed        | 0 | none         | 10 | 1
  seaslug   | 1 | 1 | :polyps      | 0 | none         | 6  | 2
  crab      | 1 | 2 | :shellfish   | 2 | :crustaceans | 4  | 3
  starfish  | 2 | 3 | :shellfish   | 0 | none         | 8  | 2
  wrasse    | 2 | 2 | :crustaceans | 2 | :fish        | 6  | 3
  octopus   | 2 | 3 | :crustaceans | 0 | none         | 10 | 2
  moray     | 2 | 2 | :fish        | 0 | none         | 13 | 2
}

pub fn Species.is_plant(self) -> Bool { @eats == :light }

// What one of these adds to a place's stock of a food, or takes from it.
pub fn Species.surplus(self, food: Food) -> Int {
  (if @gives == food { @portions } else { 0 }) - (if @eats == food { @appetite } else { 0 })
}

// Only plants get by without food.
claim every species: Species { species.is_plant() == (species.appetite == 0) }

// No chain runs in a circle, so feeding can work from the bottom up.
claim every species: Species {
  if species.gives is some(food) { Int(food) > Int(species.eats) }
}

test "every animal has a food, and every food has an eater" {
  species = each(Species.all)
  expect species.is_plant() or Species.all.any(other => other.gives == species.eats)
  expect (species.gives is none) == (species.portions == 0)
  expect species.gives is none or Species.all.any(other => species.gives == other.eats)
}
