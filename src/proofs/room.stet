// The lemmas that the proofs in secrecy.stet use along the way.
part of room

proof fn same_table(one: Room, other: Room, client: ClientId) {
  require seats_look_alike(one.seats, other.seats, client)
  claim one.names() == other.names() and held(one.seats, client) == held(other.seats, client)
}

proof fn only_own_lines_matter(
  is_held: [Bool],
  lines: [Text?],
  other_lines: [Text?],
  client: ClientId,
) {
  about meant_for(is_held, lines, client), meant_for(is_held, other_lines, client)

  require lines.size == other_lines.size
  require every at, own in lines {
    if at < is_held.size and is_held[at] { own == other_lines[at] }
  }

  claim meant_for(is_held, lines, client) == meant_for(is_held, other_lines, client)

  if lines.size > 0 {
    only_own_lines_matter(is_held, lines[..lines.size - 1], other_lines[..lines.size - 1], client)
  }
}

spec fn offers_look_alike(is_held: [Bool], one: [Offer?], other: [Offer?]) -> Bool {
  every at, is_own in is_held {
    if is_own { pact.look_alike(one, other, at) }
  }
}

proof fn only_own_offers_matter(
  is_held: [Bool],
  ended: [Offer?],
  other_ended: [Offer?],
  names: [Text],
  client: ClientId,
) {
  about told_of(is_held, ended, names, client), told_of(is_held, other_ended, names, client)

  require endings(ended, names) returns _ and endings(other_ended, names) returns _
  require offers_look_alike(is_held, ended, other_ended)

  claim told_of(is_held, ended, names, client) == told_of(is_held, other_ended, names, client)
}

proof fn silence_is_not_sent(is_held: [Bool], lines: [Text?], client: ClientId) {
  require every at, own in lines {
    if at < is_held.size and is_held[at] { own is none }
  }

  claim meant_for(is_held, lines, client) == []

  if lines.size > 0 {
    silence_is_not_sent(is_held, lines[..lines.size - 1], client)
  }
}

proof fn others_offers_end_unheard(
  is_held: [Bool],
  ended: [Offer?],
  names: [Text],
  client: ClientId,
) {
  about told_of(is_held, ended, names, client)

  require endings(ended, names) returns _
  require every at, is_own in is_held {
    every offer in ended { not (is_own and pact.concerns(offer, at)) }
  }

  claim told_of(is_held, ended, names, client) == []

  silence_is_not_sent(is_held, endings(ended, names), client)
}

proof fn same_are_awaited(
  one: [Seat],
  first: Game?,
  other: [Seat],
  second: Game?,
  client: ClientId,
) {
  require seats_look_alike(one, other, client) and games_look_alike(first, second, one, client)
  claim undecided(one, first) == undecided(other, second)

  if first is some(a) and second is some(b) {
    filter_same(
      range_list(0, one.size),
      at => is_awaited(one, a, at),
      at => is_awaited(other, b, at),
    )
  }
}

proof fn same_are_kept(one: [Seat], other: [Seat], client: ClientId, keep: fn(Seat) -> Bool) {
  require seats_look_alike(one, other, client)
  require every at, seat in one { keep(seat) == keep(other[at]) }
  claim seats_look_alike(one.filter(keep), other.filter(keep), client)
  claim one.count(keep) == other.count(keep)

  if one.size > 0 {
    same_are_kept(one[..one.size - 1], other[..one.size - 1], client, keep)
  }
}

proof fn same_are_answered(twins: Twins, seat: Size, number: Size, other_number: Size) {
  require answers_look_alike(twins, seat, number, other_number)
  claim every maker: Size {
    game.is_open_to(offer_by(twins.one, maker), seat, number)
      == game.is_open_to(offer_by(twins.other, maker), seat, other_number)
  }
}
