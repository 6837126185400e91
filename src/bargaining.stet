// The rules for making and ending offers, and for turning one into a pact.
part of game

// The terms that these creatures would make, if this seat may offer them. Like an objection to a
// choice, that never depends on a secret of someone else's.
pub fn Game.draw_up(self, maker: Size, numbers: List<Int>) -> Terms fails Objection {
  if @pacts[maker] is not none { fail Objection.bound }
  owners = @board.forecast(numbers).landed.map(creature => creature.owner)
  if not owners.has(maker) { fail Objection.none_of_yours }
  rival = owners.first_where(owner => owner != maker) else fail Objection.no_rival
  if owners.any(owner => owner != maker and owner != rival) { fail Objection.several_rivals }
  if @pacts[rival] is not none { fail Objection.rival_bound(rival) }
  Terms { maker, rival, numbers }
}

// Opens an offer, and returns it with any that it replaces.
pub fn Game.offer(edit self, terms: Terms) -> (Offer, Offer?) {
  @offers_received[terms.rival] += 1
  offer = Offer { terms, number: @offers_received[terms.rival] }
  (offer, replace(edit @offers[terms.maker], offer))
}

pub fn Game.withdraw(edit self, maker: Size) -> Offer fails Objection {
  @board.check_landing()
  @offers[maker].take() else fail Objection.nothing_to_withdraw
}

pub fn Game.decline(edit self, seat: Size, number: Size) -> Offer fails Objection {
  offer = @find_offer(seat, number)
  @offers[offer.terms.maker] = none
  offer
}

// Makes an offer a pact. Returns its terms, and the other offers that it has ended.
pub fn Game.accept(edit self, seat: Size, number: Size) -> (Terms, List<Offer?>) fails Objection {
  terms = @find_offer(seat, number).terms
  @offers[terms.maker] = none
  ended = @end_offers([terms.maker, terms.rival])
  for partner in [terms.maker, terms.rival] {
    @choices[partner] = :land(@board.share_of(partner, terms.numbers))
    @pacts[partner] = terms
  }

  (terms, ended)
}

fn Game.find_offer(self, seat: Size, number: Size) -> Offer fails Objection {
  @board.check_landing()
  for known in pact.known_to(@offers, seat) {
    if known is :received(offer) and offer.number == number { return offer }
  }

  fail Objection.no_such_offer(number)
}

// Ends every offer to or from any of these seats, and returns those offers by their makers' seats.
pub fn Game.end_offers(edit self, seats: [Size]) -> List<Offer?> {
  ended = @offers.map(offer => if involves_any(offer, seats) { offer } else { none })
  @offers = @offers.map(offer => if involves_any(offer, seats) { none } else { offer })
  ended
}

fn involves_any(offer: Offer?, seats: [Size]) -> Bool {
  offer is some(open) and (seats.has(open.terms.maker) or seats.has(open.terms.rival))
}
