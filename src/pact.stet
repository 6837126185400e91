// The terms that two players may land on together, and what each of them may know of an offer.

// `numbers` has the creatures that make up the whole landing of both seats.
pub data Terms { maker: Size, rival: Size, numbers: List<Int> }

pub fn Terms.partner_of(self, seat: Size) -> Size {
  if seat == @maker { @rival } else { @maker }
}

// All that the others may know of a pact.
pub data Partners { maker: Size, rival: Size }

pub fn Terms.partners(self) -> Partners { Partners { maker: @maker, rival: @rival } }

// `number` counts the offers that the rival has received in this game.
pub data Offer { terms: Terms, number: Size }

// A maker isn't shown the number, which would tell them of the others' offers to that rival.
pub type KnownOffer = made(Terms) | received(Offer)

pub fn as_known_to(offer: Offer?, seat: Size) -> KnownOffer? {
  open = try offer
  if seat == open.terms.maker { return :made(open.terms) }
  if seat == open.terms.rival { :received(open) } else { none }
}

pub fn known_to(offers: [Offer?], seat: Size) -> List<KnownOffer> {
  offers.filter_map(offer => as_known_to(offer, seat))
}
