// The rules for making and ending offers, and for turning one into a pact.
part of game

// The terms are between two seats that have no pact, and both shares fit.
spec fn may_offer(now: Board, pacts: [Terms?], terms: Terms) -> Bool {
  now.phase() is :landing
    and terms.maker != terms.rival
    and terms.maker < pacts.size
    and terms.rival < pacts.size
    and pacts[terms.maker] is none
    and pacts[terms.rival] is none
    and board.fits(now, terms.maker, terms.numbers)
    and board.fits(now, terms.rival, terms.numbers)
}

// One answer would name both of these offers.
spec fn clash(one: Offer?, other: Offer?) -> Bool {
  one is some(first)
    and other is some(second)
    and first.terms.maker != second.terms.maker
    and first.terms.rival == second.terms.rival
    and first.number == second.number
}

spec fn is_agreed(pacts: [Terms?], terms: Terms) -> Bool {
  terms.maker != terms.rival
    and terms.maker < pacts.size
    and terms.rival < pacts.size
    and pacts[terms.maker] == terms
    and pacts[terms.rival] == terms
}

pub spec fn pact_of(game: Game, seat: Int) -> Terms? {
  if 0 <= seat < game.pacts.size { game.pacts[seat] } else { none }
}

pub spec fn offers_in(game: Game?) -> [Offer?] { game?.offers else [] }

pub spec fn offer_of(game: Game, maker: Int) -> Offer? {
  if 0 <= maker < game.offers.size { game.offers[maker] } else { none }
}

pub spec fn is_open_to(offer: Offer?, seat: Int, number: Int) -> Bool {
  offer is some(open) and open.terms.rival == seat and open.number == number
}

// The terms that these creatures would make, if this seat may offer them. Like an objection to a
// choice, that never depends on a secret of someone else's.
pub fn Game.draw_up(self, maker: Size, numbers: List<Int>) -> Terms fails Objection {
  claim if succeeds {
    result.maker == maker and result.numbers == numbers and may_offer(@board, @pacts, result)
  }

  if @pacts[maker] is not none { fail Objection.bound }
  owners = @board.forecast(numbers).landed.map(creature => creature.owner)
  if not owners.has(maker) { fail Objection.none_of_yours }
  rival = owners.first_where(owner => owner != maker) else fail Objection.no_rival
  if owners.any(owner => owner != maker and owner != rival) { fail Objection.several_rivals }
  if @pacts[rival] is not none { fail Objection.rival_bound(rival) }
  Terms { maker, rival, numbers }
}

// Opens an offer, and returns it with any that it replaces.
pub fn Game.offer(edit self, terms: Terms) -> (Offer, Offer?) {
  proved require may_offer(@board, @pacts, terms)
  claim result.0.terms == terms and @offers == (old @offers).with_item_at(terms.maker, result.0)
  claim @choices == old @choices

  @offers_received[terms.rival] += 1
  offer = Offer { terms, number: @offers_received[terms.rival] }
  (offer, replace(edit @offers[terms.maker], offer))
}

pub fn Game.withdraw(edit self, maker: Size) -> Offer fails Objection {
  claim succeeds == (offer_of(old self, maker) is not none)
  claim if succeeds {
    result.terms.maker == maker and has_ended(old self, result, self)
  } else {
    identical(self, old self)
  }

  @board.check_landing()
  @offers[maker].take() else fail Objection.nothing_to_withdraw
}

pub fn Game.decline(edit self, seat: Size, number: Size) -> Offer fails Objection {
  claim succeeds == (old @offers).any(offer => is_open_to(offer, seat, number))
  claim if succeeds {
    is_open_to(result, seat, number) and has_ended(old self, result, self)
  } else {
    identical(self, old self)
  }

  offer = @find_offer(seat, number)
  @offers[offer.terms.maker] = none
  offer
}

// This offer was open and now isn't, and no other offer or choice has changed.
spec fn has_ended(before: Game, offer: Offer, after: Game) -> Bool {
  maker = offer.terms.maker
  offer_of(before, maker) == offer
    and after.offers == before.offers.with_item_at(maker, none)
    and after.choices == before.choices
}

// Makes an offer a pact. Returns its terms, and the other offers that it has ended.
pub fn Game.accept(edit self, seat: Size, number: Size) -> (Terms, List<Offer?>) fails Objection {
  claim succeeds == (old @offers).any(offer => is_open_to(offer, seat, number))
  claim if fails { identical(self, old self) }
  claim if @board.phase() is :landing {
    succeeds or (fails :no_such_offer(named) and named == number)
  } else {
    fails :not_now(phase) and phase == @board.phase()
  }

  claim @board == old @board and @hands == old @hands

  // The terms are those that their maker had open to this seat, under this number.
  claim if succeeds {
    result.0.rival == seat and (old @offers)[result.0.maker] == Offer { terms: result.0, number }
  }

  // They bind those two, and nobody else.
  claim if succeeds {
    every at, agreed in @pacts {
      if pact.involves(result.0, at) {
        agreed == result.0 and @choices[at] == :land(@board.share_of(at, result.0.numbers))
      } else {
        agreed == (old @pacts)[at] and @choices[at] == (old @choices)[at]
      }
    }
  }

  // Every other offer to or from either has ended, and the rest stand.
  claim if succeeds {
    others = (old @offers).with_item_at(result.0.maker, none)
    have_ended(others, [result.0.maker, seat], result.1, @offers)
  }

  terms = @find_offer(seat, number).terms
  @offers[terms.maker] = none
  ended = @end_offers([terms.maker, terms.rival])
  for partner in [terms.maker, terms.rival] {
    @choices[partner] = :land(@board.share_of(partner, terms.numbers))
    @pacts[partner] = terms
  }

  (terms, ended)
}

fn Game.find_offer(self, seat: Size, number: Size) -> Offer fails Objection {
  claim succeeds == @offers.any(offer => is_open_to(offer, seat, number))
  claim if succeeds {
    is_open_to(result, seat, number) and @offers[result.terms.maker] == result
  }

  @board.check_landing()
  for open in @offers {
    if open is some(offer) and offer.terms.rival == seat and offer.number == number { return offer }
  }

  fail Objection.no_such_offer(number)
}

// Ends every offer to or from any of these seats, and returns those offers by their makers' seats.
pub fn Game.end_offers(edit self, seats: [Size]) -> List<Offer?> {
  claim @choices == old @choices
  claim have_ended(old @offers, seats, result, @offers)

  ended = @offers.map(offer => if involves_any(offer, seats) { offer } else { none })
  @offers = @offers.map(offer => if involves_any(offer, seats) { none } else { offer })
  ended
}

fn involves_any(offer: Offer?, seats: [Size]) -> Bool {
  offer is some(open) and (seats.has(open.terms.maker) or seats.has(open.terms.rival))
}

// The offers that concern these seats have moved to `ended`, and the rest are still open.
spec fn have_ended(before: [Offer?], seats: [Size], ended: [Offer?], after: [Offer?]) -> Bool {
  ended == pact.involving(before, seats)
    and after.size == before.size
    and every maker, offer in before {
      after[maker] == if pact.concerns_any(offer, seats) { none } else { offer }
    }
}

// The two players in each pact, in the order of the makers' seats.
fn Game.partners(self) -> List<Partners> {
  by_maker = List.filled_by(@pacts.size, seat => {
    if @pacts[seat] is some(terms) and terms.maker == seat { some(terms.partners()) } else { none }
  })

  by_maker.filter_map(partners => partners)
}

// The same seats have pacts with each other in both games, on whatever terms.
spec fn have_same_partners(one: Game, other: Game) -> Bool {
  one.pacts.size == other.pacts.size and every at, terms in one.pacts {
    terms?.maker == other.pacts[at]?.maker and terms?.rival == other.pacts[at]?.rival
  }
}

// This seat has the same offers and pact in both games, and has received as many offers.
spec fn have_same_dealings(one: Game, other: Game, seat: Size) -> Bool {
  one.pacts.get(seat) == other.pacts.get(seat)
    and one.offers_received.get(seat) == other.offers_received.get(seat)
    and pact.look_alike(one.offers, other.offers, seat)
}
