// Works out who eats and who starves in one place, which is the raft or an island.
part proofs/food_chain

import ./species { Food, Species }

// Creatures are numbered in the order that they boarded, and `owner` is a player's seat.
pub data Creature { number: Int, owner: Size, species: Species }

// `spare` is how many of its portions nobody has eaten.
pub data Diner { creature: Creature, is_fed: Bool = false, spare: Size = 0 }

// One portion that was eaten. Both fields are positions among the diners.
pub data Bite { eater: Size, host: Size }

pub type Meal { pub readonly diners: List<Diner>, pub readonly bites: List<Bite> = [] }
  // Every portion comes from a survivor in this place, and is the food that its eater needs.
  claim every bite in @bites { is_right_food(@diners, bite) }

  // A survivor has eaten its fill, and a creature that starves takes nothing from the others.
  claim every at, diner in @diners {
    @bites.count(bite => bite.eater == at)
      == if diner.is_fed { diner.creature.species.appetite } else { 0 }
  }

  // No portion is eaten twice: each of a survivor's portions is either eaten once or spare.
  claim every at, diner in @diners {
    @bites.count(bite => bite.host == at) + diner.spare
      == if diner.is_fed { diner.creature.species.portions } else { 0 }
  }

  // Counted another way, the survivors never eat more of a food than the survivors give.
  claim every food: Food { left_over(@diners, food) == spare(@diners, food) }

  // The bites are in the order that they were taken: from the bottom of the chain, eldest first.
  claim every later, bite in @bites {
    every earlier in 0..later { not eats_before(@diners, bite.eater, @bites[earlier].eater) }
  }

  // Each is taken from the eater's first choice among the hosts that still had a portion.
  claim every at, bite in @bites { is_first_choice(@diners, @bites[..at], bite) }

spec fn is_right_food(diners: [Diner], bite: Bite) -> Bool {
  bite.eater < diners.size
    and bite.host < diners.size
    and diners[bite.host].is_fed
    and diners[bite.host].creature.species.gives == diners[bite.eater].creature.species.eats
}

spec fn eats_before(diners: [Diner], one: Size, other: Size) -> Bool {
  if one >= diners.size or other >= diners.size { return false }
  level = Int(diners[one].creature.species.eats)
  other_level = Int(diners[other].creature.species.eats)
  level < other_level or (level == other_level and one < other)
}

// An eater prefers its owner's food to a rival's, and otherwise the elder host.
spec fn is_first_choice(diners: [Diner], earlier: [Bite], bite: Bite) -> Bool {
  if bite.eater >= diners.size or bite.host >= diners.size { return false }
  eater = diners[bite.eater].creature
  is_own = diners[bite.host].creature.owner == eater.owner
  every at, other in diners {
    is_preferred = if (other.creature.owner == eater.owner) == is_own {
      at < bite.host
    } else {
      not is_own
    }

    if is_preferred and other.is_fed and other.creature.species.gives == eater.species.eats {
      earlier.count(each => each.host == at) == other.creature.species.portions
    }
  }
}

// What the survivors give of a food, less what they need of it.
pub spec fn left_over(diners: [Diner], food: Food) -> Int {
  diners.sum(diner => if diner.is_fed { diner.creature.species.surplus(food) } else { 0 })
}

spec fn spare(diners: [Diner], food: Food) -> Int { diners.sum(diner => diner.spare_of(food)) }

// There isn't enough left for this diner, or else it has eaten.
spec fn has_no_complaint(diners: [Diner], diner: Diner) -> Bool {
  diner.is_fed or left_over(diners, diner.creature.species.eats) < diner.creature.species.appetite
}

// A diner that has starved couldn't have eaten even with all that its juniors took of its food.
spec fn has_kept_its_place(diners: [Diner], at: Int) -> Bool {
  diner = diners.get(at) else return false
  card = diner.creature.species
  diner.is_fed
    or left_over(diners, card.eats) + eaten_by(diners[at + 1..], card.eats) < card.appetite
}

spec fn eaten_by(diners: [Diner], food: Food) -> Int {
  diners.sum(diner => if diner.is_fed and diner.creature.species.eats == food {
    diner.creature.species.appetite
  } else {
    0
  })
}

// What these creatures give of a food, less what they need of it.
pub spec fn stock(creatures: [Creature], food: Food) -> Int {
  creatures.sum(creature => creature.species.surplus(food))
}

// The food rules, as a player would check them once a place has fed. Each creature that was
// `present` has either survived or starved, the survivors can live on what the survivors give, and
// what's left over wouldn't feed any of the starved.
pub spec fn has_fed(present: [Creature], survivors: [Creature], starved: [Creature]) -> Bool {
  is_split(present, survivors, starved)
    and every food: Food { stock(survivors, food) >= 0 }
    and every each in starved { stock(survivors, each.species.eats) < each.species.appetite }
}

// Each of `all` is in just one of the two groups, and nobody else is in either.
pub spec fn is_split(all: [Creature], one: [Creature], other: [Creature]) -> Bool {
  every creature: Creature {
    all.count_of(creature) == one.count_of(creature) + other.count_of(creature)
  }
}

// Feeds the chain from the bottom up, so a creature that starves is never anyone's food. Among
// those that want the same food, the earlier in the list eats first.
pub fn feed(creatures: [Creature]) -> Meal {
  claim result.diners.size == creatures.size
  claim every at, diner in result.diners { diner.creature == creatures[at] }

  // Nobody starves while enough of its food is left over.
  claim every diner in result.diners { has_no_complaint(result.diners, diner) }
  claim has_fed(creatures, result.survivors(), result.starved())
  claim every at in 0..creatures.size { has_kept_its_place(result.diners, at) }

  var meal = Meal { diners: creatures.map(creature => Diner { creature }) }
  for level in 0..Food.all.size {
    invariant has_served(meal.diners, creatures, level, 0)

    for at, creature in creatures {
      invariant has_served(meal.diners, creatures, level, at)

      if Int(creature.species.eats) == level { meal.serve(at) }
    }
  }

  proof sorts_out(meal.diners)
  prove meal.diners.map(diner => diner.creature) == creatures
  meal
}

// Those below `level` have had their turn, and so have those on it that come before `next`.
spec fn has_served(diners: [Diner], creatures: [Creature], level: Int, next: Int) -> Bool {
  diners.size == creatures.size and every at, diner in diners {
    own_level = Int(diner.creature.species.eats)
    has_had_turn = own_level < level or (own_level == level and at < next)
    diner.creature == creatures[at]
      and if has_had_turn {
        has_no_complaint(diners, diner) and has_kept_its_place(diners, at)
      } else {
        not diner.is_fed
      }
  }
}

// Feeds one creature, if there's enough for it.
fn Meal.serve(edit self, at: Size) {
  proved require at < @diners.size and not @diners[at].is_fed
  proved require every other, diner in @diners {
    if diner.is_fed { eats_before(@diners, other, at) }
  }

  claim @diners.size == (old @diners).size
  claim every other, diner in @diners {
    diner.creature == (old @diners)[other].creature
      and (other == at or diner.is_fed == (old @diners)[other].is_fed)
  }

  claim has_no_complaint(@diners, @diners[at])
  claim every food: Food {
    if Int(food) <= Int(@diners[at].creature.species.eats) {
      left_over(@diners, food) <= left_over(old @diners, food)
    }
  }

  claim every other in 0..@diners.size {
    if other == at
        or (eats_before(old @diners, other, at) and has_kept_its_place(old @diners, other)) {
      has_kept_its_place(@diners, other)
    }
  }

  prove every diner in @diners[at + 1..] {
    not diner.is_fed or diner.creature.species.eats != @diners[at].creature.species.eats
  }

  prove eaten_by(@diners[at + 1..], @diners[at].creature.species.eats) == 0
  Creature { owner, species, .. } = @diners[at].creature
  if @diners.sum(diner => diner.spare_of(species.eats)) < species.appetite { return }

  for eaten in 0..species.appetite {
    invariant @diners.size == (old @diners).size
    invariant every other, diner in @diners {
      diner.creature == (old @diners)[other].creature
        and diner.is_fed == (old @diners)[other].is_fed
        and @bites.count(bite => bite.host == other) + diner.spare
          == if diner.is_fed { diner.creature.species.portions } else { 0 }
        and @bites.count(bite => bite.eater == other)
          == if other == at {
            eaten
          } else if diner.is_fed {
            diner.creature.species.appetite
          } else {
            0
          }
    }

    invariant every bite in @bites { is_right_food(@diners, bite) }
    invariant every bite in @bites { not eats_before(@diners, at, bite.eater) }
    invariant every later, bite in @bites {
      every earlier in 0..later { not eats_before(@diners, bite.eater, @bites[earlier].eater) }
    }

    invariant every taken, bite in @bites { is_first_choice(@diners, @bites[..taken], bite) }
    invariant every food: Food {
      left_over(@diners, food) == left_over(old @diners, food)
        and spare(@diners, food)
          == spare(old @diners, food) - if food == species.eats { eaten } else { 0 }
    }

    host = find_host(@diners, species.eats, owner)
    @diners[host].spare -= 1
    @bites.push(Bite { eater: at, host })
  }

  @diners[at] = Diner { ..@diners[at], is_fed: true, spare: species.portions }
  prove every from in 0..=@diners.size {
    every food: Food {
      eaten_by(@diners[from..], food)
        == eaten_by((old @diners)[from..], food)
          + if from <= at and food == species.eats { species.appetite } else { 0 }
    }
  } by {
    one_more_is_fed(old @diners, @diners, at, from)
  }
}

// A creature eats its owner's food first, and then the eldest that's left.
fn find_host(diners: [Diner], food: Food, owner: Size) -> Size {
  diners.find_where(diner => diner.spare_of(food) > 0 and diner.creature.owner == owner)
    else diners.find_where(diner => diner.spare_of(food) > 0)
    else panic("the spare portions were counted first")
}

fn Diner.spare_of(self, food: Food) -> Size {
  if @creature.species.gives == food { @spare } else { 0 }
}

pub fn Meal.survivors(self) -> List<Creature> {
  @diners.filter(diner => diner.is_fed).map(diner => diner.creature)
}

pub fn Meal.starved(self) -> List<Creature> {
  @diners.filter(diner => not diner.is_fed).map(diner => diner.creature)
}

// The portions of a food that these creatures would have to spare if all of them lived. It's
// negative if there's a shortage.
pub fn surplus(creatures: [Creature], food: Food) -> Int {
  creatures.sum(creature => creature.species.surplus(food))
}
