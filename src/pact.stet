// The terms that two players may land on together, and what each of them may know of an offer.

// `numbers` has the creatures that make up the whole landing of both seats.
pub data Terms { maker: Size, rival: Size, numbers: List<Int> }

pub fn Terms.partner_of(self, seat: Size) -> Size {
  if seat == @maker { @rival } else { @maker }
}

pub spec fn involves(terms: Terms, seat: Int) -> Bool { seat == terms.maker or seat == terms.rival }

// All that the others may know of a pact.
pub data Partners { maker: Size, rival: Size }

pub fn Terms.partners(self) -> Partners { Partners { maker: @maker, rival: @rival } }

// `number` counts the offers that the rival has received in this game.
pub data Offer { terms: Terms, number: Size }

// A maker isn't shown the number, which would tell them of the others' offers to that rival.
pub type KnownOffer = made(Terms) | received(Offer)

fn as_known_to(offer: Offer?, seat: Size) -> KnownOffer? {
  open = try offer
  if seat == open.terms.maker { return :made(open.terms) }
  if seat == open.terms.rival { :received(open) } else { none }
}

pub fn known_to(offers: [Offer?], seat: Size) -> List<KnownOffer> {
  offers.filter_map(offer => as_known_to(offer, seat))
}

// The lists differ only in offers between other seats, and in the numbers of this seat's own.
pub spec fn look_alike(one: [Offer?], other: [Offer?], seat: Int) -> Bool {
  one.size == other.size and every at, offer in one { is_alike(offer, other[at], seat) }
}

spec fn is_alike(one: Offer?, other: Offer?, seat: Int) -> Bool {
  if not concerns(one, seat) { return not concerns(other, seat) }
  one?.terms == other?.terms and (one?.terms.maker == seat or one?.number == other?.number)
}

pub spec fn concerns(offer: Offer?, seat: Int) -> Bool {
  offer is some(open) and involves(open.terms, seat)
}

pub proof fn same_are_known(one: [Offer?], other: [Offer?], seat: Size) {
  about look_alike(one, other, seat)

  require look_alike(one, other, seat)

  claim known_to(one, seat) == known_to(other, seat)

  if one.size > 0 {
    same_are_known(one[..one.size - 1], other[..one.size - 1], seat)
  }
}

pub spec fn concerns_any(offer: Offer?, seats: [Size]) -> Bool {
  offer is some(open) and (seats.has(open.terms.maker) or seats.has(open.terms.rival))
}

// Just the offers to or from these seats, in the same places.
pub spec fn involving(offers: [Offer?], seats: [Size]) -> [Offer?] {
  opaque
  offers.map(offer => if concerns_any(offer, seats) { offer } else { none })
}

pub proof fn same_are_involved(
  one: [Offer?],
  other: [Offer?],
  seats: [Size],
  other_seats: [Size],
  seat: Int,
) {
  about look_alike(involving(one, seats), involving(other, other_seats), seat)

  require look_alike(one, other, seat) and seats == other_seats

  claim look_alike(involving(one, seats), involving(other, other_seats), seat)
}
