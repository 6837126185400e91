// The lemmas that the proofs in food_chain.stet use along the way.
part of food_chain

// Relates the lists of survivors and of the starved to the diners that they're made from.
proof fn sorts_out(diners: [Diner]) {
  spec fed = diners.filter(diner => diner.is_fed).map(diner => diner.creature)
  spec starved = diners.filter(diner => not diner.is_fed).map(diner => diner.creature)
  claim is_split(diners.map(diner => diner.creature), fed, starved)
  claim every food: Food { stock(fed, food) == left_over(diners, food) }

  if diners.size > 0 { sorts_out(diners[..diners.size - 1]) }
}

proof fn one_more_is_fed(before: [Diner], after: [Diner], at: Size, from: Int) {
  require before.size == after.size and at < before.size and 0 <= from <= before.size
  require not before[at].is_fed
  require every other, diner in after {
    diner.creature == before[other].creature
      and diner.is_fed == (other == at or before[other].is_fed)
  }

  decreases before.size - from

  spec card = before[at].creature.species
  claim every food: Food {
    eaten_by(after[from..], food)
      == eaten_by(before[from..], food)
        + if from <= at and food == card.eats { card.appetite } else { 0 }
  }

  if from < before.size { one_more_is_fed(before, after, at, from + 1) }
}
