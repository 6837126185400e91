// Proves that the lines which a room sends to a client don't depend on anyone else's secrets.
// Nothing calls this code. Each method of Twins does one thing to two rooms that differ only in
// those secrets, and so has to prove the type's claim that the client still can't tell them apart.
// A method that returns a Bool also proves that both rooms give the same answer or refusal.
part of room

pub type Twins { one: Room, other: Room, client: ClientId }
  claim look_alike(@one, @other, @client)

// The client has been sent the same lines, and the rooms differ at most in the deals to come and in
// the hands, choices, keys and dealings with each other of the seats that it doesn't hold.
spec fn look_alike(one: Room, other: Room, client: ClientId) -> Bool {
  one.name == other.name
    and one.clock == other.clock
    and one.abandoned_at == other.abandoned_at
    and seats_look_alike(one.seats, other.seats, client)
    and games_look_alike(one.game, other.game, one.seats, client)
    and sent_to(one.notices, client) == sent_to(other.notices, client)
}

spec fn seats_look_alike(one: [Seat], other: [Seat], client: ClientId) -> Bool {
  one.size == other.size and every at, seat in one {
    seat.name == other[at].name
      and seat.presence == other[at].presence
      and (not is_held_by(seat, client) or seat.key == other[at].key)
  }
}

spec fn games_look_alike(one: Game?, other: Game?, seats: [Seat], client: ClientId) -> Bool {
  first = one else return other is none
  second = other else return false
  game.look_alike(first, second) and every at, seat in seats {
    if is_held_by(seat, client) { game.agree_at(first, second, at) }
  }
}

// Runs a change as the lobby does: if it's refused, the room stays as it was.
fn refusal_of(edit room: Room, change: fn(edit Room) fails refusal.Refusal) -> Text? {
  var draft = copy room
  change(edit draft) catch refused { return refused.reason }
  room = draft
  none
}

pub fn Twins.join(edit self, newcomer: ClientId, name: Name, key: Str, other_key: Str) -> Bool
    fails nothing {
  proved require newcomer != @client or key == other_key
  claim result

  first = refusal_of(edit @one, (edit room) => room.join(newcomer, name, key))
  second = refusal_of(edit @other, (edit room) => room.join(newcomer, name, other_key))
  proof same_table(@one, @other, @client)
  first == second
}

pub fn Twins.set_bots(edit self, count: Size) -> Bool fails nothing {
  claim result

  proof same_are_kept(@one.seats, @other.seats, @client, seat => seat.presence is not :bot)
  first = refusal_of(edit @one, (edit room) => room.set_bots(count))
  second = refusal_of(edit @other, (edit room) => room.set_bots(count))
  proof same_table(@one, @other, @client)
  first == second
}

pub fn Twins.say(edit self, seat: Size, words: Str) fails nothing {
  @one.say(seat, words)
  @other.say(seat, words)
}

pub fn Twins.look(edit self, seat: Size, now: MonotonicTime) fails nothing {
  proof same_table(@one, @other, @client)
  proof same_are_awaited(@one.seats, @one.game, @other.seats, @other.game, @client)
  @one.look(seat, now)
  @other.look(seat, now)
}

pub fn Twins.wake(edit self, seat: Size) fails nothing {
  @one.wake(seat)
  @other.wake(seat)
}

pub fn Twins.leave(edit self, seat: Size) fails nothing {
  proof same_table(@one, @other, @client)
  spec is_held = held(@one.seats, @client)
  spec names = @one.names()
  spec ended = pact.involving(game.offers_in(@one.game), [seat])
  spec other_ended = pact.involving(game.offers_in(@other.game), [seat])
  prove offers_look_alike(is_held, ended, other_ended)
  @one.leave(seat)
  @other.leave(seat)
  proof same_table(@one, @other, @client)
  prove games_look_alike(@one.game, @other.game, @one.seats, @client)
  prove if @one.game is not none {
    told_of(is_held, ended, names, @client) == told_of(is_held, other_ended, names, @client)
  }
}

pub fn Twins.cut_off(edit self, seat: Size) fails nothing {
  @one.cut_off(seat)
  @other.cut_off(seat)
  proof same_table(@one, @other, @client)
}

// A client that resumes a seat learns that seat's secrets, and no other's.
pub fn Twins.resume(edit self, seat: Size, newcomer: ClientId, now: MonotonicTime) fails nothing {
  proved require newcomer != @client or have_same_secrets(@one, @other, seat)

  @one.resume(seat, newcomer, now)
  @other.resume(seat, newcomer, now)
  proof same_are_awaited(@one.seats, @one.game, @other.seats, @other.game, @client)
  proof same_table(@one, @other, @client)
}

spec fn have_same_secrets(one: Room, other: Room, seat: Size) -> Bool {
  seat < one.seats.size
    and seat < other.seats.size
    and one.seats[seat].key == other.seats[seat].key
    and if one.game is some(first) and other.game is some(second) {
      game.agree_at(first, second, seat)
    } else {
      true
    }
}

// The rest of the table may be dealt anything.
pub fn Twins.set_sail(edit self, first: Game, second: Game) fails nothing {
  proved require games_look_alike(first, second, @one.seats, @client)

  @one.set_sail(first)
  @other.set_sail(second)
  proof same_table(@one, @other, @client)
  proof only_own_lines_matter(
    held(@one.seats, @client),
    @one.seats.map(seat => how_to_resume(@one.name, seat.key)),
    @other.seats.map(seat => how_to_resume(@other.name, seat.key)),
    @client,
  )
  proof only_own_lines_matter(
    held(@one.seats, @client),
    screens(@one.seats, first, @one.names()),
    screens(@other.seats, second, @other.names()),
    @client,
  )
}

pub fn Twins.start_again(edit self) -> Bool fails nothing {
  proved require @one.game is not none
  claim result

  refusal_of(edit @one, (edit room) => room.start(_ => 0))
    == refusal_of(edit @other, (edit room) => room.start(_ => 0))
}

// The client's own choice is taken or refused in the same words.
pub fn Twins.choose(edit self, seat: Size, choice: Choice) -> Bool fails nothing {
  proved require seat < @one.seats.size and is_held_by(@one.seats[seat], @client)
  claim result

  first = refusal_of(edit @one, (edit room) => room.choose(seat, choice))
  second = refusal_of(edit @other, (edit room) => room.choose(seat, choice))
  proof same_table(@one, @other, @client)
  prove first == second

  proof same_are_awaited(@one.seats, @one.game, @other.seats, @other.game, @client)

  // This takes a refusal apart from the rest, which keeps the search short.
  prove if first is not none {
    sent_to(@one.notices, @client) == sent_to(@other.notices, @client)
  }

  first == second
}

// A rival tries a different choice in each room. The client may learn whether they've now chosen,
// so the rooms are compared whenever they agree on that, even if just one of the tries was refused.
pub fn Twins.rival_chooses(edit self, seat: Size, choice: Choice, other_choice: Choice)
    fails nothing {
  proved require seat < @one.seats.size and not is_held_by(@one.seats[seat], @client)

  var one = copy @one, other = copy @other
  _ = refusal_of(edit one, (edit room) => room.choose(seat, choice))
  _ = refusal_of(edit other, (edit room) => room.choose(seat, other_choice))
  if one.game?.has_chosen(seat) != other.game?.has_chosen(seat) { return }

  proof same_are_awaited(one.seats, one.game, other.seats, other.game, @client)
  proof same_table(one, other, @client)
  self = Twins { one, other, client: @client }
}

pub fn Twins.stop_waiting(edit self) fails nothing {
  proof same_are_awaited(@one.seats, @one.game, @other.seats, @other.game, @client)
  @one.stop_waiting()
  @other.stop_waiting()
  proof same_table(@one, @other, @client)
}

pub fn Twins.note_abandonment(edit self, now: MonotonicTime) fails nothing {
  @one.note_abandonment(now)
  @other.note_abandonment(now)
}

// The rooms also agree on whether the turn then ends.
pub fn Twins.update_clock(edit self, now: MonotonicTime) -> Bool fails nothing {
  claim result

  proof same_table(@one, @other, @client)
  proof same_are_awaited(@one.seats, @one.game, @other.seats, @other.game, @client)
  @one.update_clock(now)
  @other.update_clock(now)
  @one.waiting() == @other.waiting()
}

pub fn Twins.pause(edit self, seat: Size, now: MonotonicTime) -> Bool fails nothing {
  claim result

  proof same_table(@one, @other, @client)
  proof same_are_awaited(@one.seats, @one.game, @other.seats, @other.game, @client)
  refusal_of(edit @one, (edit room) => room.pause(seat, now))
    == refusal_of(edit @other, (edit room) => room.pause(seat, now))
}

pub fn Twins.unpause(edit self, seat: Size, now: MonotonicTime) -> Bool fails nothing {
  claim result

  proof same_table(@one, @other, @client)
  refusal_of(edit @one, (edit room) => room.unpause(seat, now))
    == refusal_of(edit @other, (edit room) => room.unpause(seat, now))
}

// A reveal tells the client its report, the new board and the client's own next hand. Two games
// that agree on those are told in the same words, whatever else was in the hands.
pub fn Twins.end_turn(edit self, report: Report, first: Game, second: Game) fails nothing {
  proved require @one.game is some(playing)
    and play_turn(playing) returns _
    and identical(play_turn(playing), (report, first))
  proved require @other.game is some(playing)
    and play_turn(playing) returns _
    and identical(play_turn(playing), (report, second))
  proved require games_look_alike(first, second, @one.seats, @client)

  proof same_table(@one, @other, @client)
  proof same_are_kept(
    @one.seats,
    @other.seats,
    @client,
    seat => seat.client() is not none or seat.presence is :bot,
  )
  @one.end_turn()
  @other.end_turn()
  proof same_table(@one, @other, @client)
  prove if first.board.phase() is not :over {
    sent_to(@one.notices, @client) == sent_to(@other.notices, @client)
  } by {
    only_own_lines_matter(
      held(@one.seats, @client),
      screens(@one.seats, first, @one.names()),
      screens(@other.seats, second, @other.names()),
      @client,
    )
  }
}

// A forecast is given or refused in the same words, whatever has been chosen or agreed.
pub fn Twins.forecast(edit self, seat: Size, numbers: List<Int>) -> Bool fails nothing {
  claim result

  proof same_table(@one, @other, @client)
  refusal_of(edit @one, (edit room) => room.forecast(seat, numbers))
    == refusal_of(edit @other, (edit room) => room.forecast(seat, numbers))
}

// A rival asks for a forecast in just one of the rooms.
pub fn Twins.rival_forecasts(edit self, seat: Size, numbers: List<Int>) fails nothing {
  proved require is_rival(self, seat)

  _ = refusal_of(edit @one, (edit room) => room.forecast(seat, numbers))
}

spec fn is_rival(twins: Twins, seat: Size) -> Bool {
  seat < twins.one.seats.size and not is_held_by(twins.one.seats[seat], twins.client)
}

// An offer is made or refused in the same words, however many its rival has had from the others.
pub fn Twins.open_offer(edit self, seat: Size, numbers: List<Int>) -> Bool fails nothing {
  claim result

  proof same_table(@one, @other, @client)
  spec is_held = held(@one.seats, @client)
  spec names = @one.names()
  spec replaced = offer_by(@one, seat)
  spec other_replaced = offer_by(@other, seat)
  prove offers_look_alike(is_held, [replaced], [other_replaced])
  first = refusal_of(edit @one, (edit room) => { _ = room.open_offer(seat, numbers) })
  second = refusal_of(edit @other, (edit room) => { _ = room.open_offer(seat, numbers) })
  prove first == second
  prove if first is none and second is none {
    sent_to(@one.notices, @client) == sent_to(@other.notices, @client)
  } by {
    prove told_of(is_held, [replaced], names, @client)
      == told_of(is_held, [other_replaced], names, @client)
  }

  first == second
}

pub fn Twins.withdraw(edit self, seat: Size) -> Bool fails nothing {
  proved require (offer_by(@one, seat) is none) == (offer_by(@other, seat) is none)
  claim result

  proof same_table(@one, @other, @client)
  first = refusal_of(edit @one, (edit room) => room.withdraw(seat))
  second = refusal_of(edit @other, (edit room) => room.withdraw(seat))
  prove if first is none and second is none {
    sent_to(@one.notices, @client) == sent_to(@other.notices, @client)
  }

  first == second
}

pub fn Twins.decline(edit self, seat: Size, number: Size, other_number: Size) -> Bool
    fails nothing {
  proved require answers_look_alike(self, seat, number, other_number)
  claim result

  proof same_table(@one, @other, @client)
  proof same_are_answered(self, seat, number, other_number)
  first = refusal_of(edit @one, (edit room) => room.decline(seat, number))
  second = refusal_of(edit @other, (edit room) => room.decline(seat, other_number))
  prove (first is none) == (second is none)
  prove first == second
  prove if first is none and second is none {
    sent_to(@one.notices, @client) == sent_to(@other.notices, @client)
  }

  first == second
}

pub fn Twins.accept(edit self, seat: Size, number: Size, other_number: Size) -> Bool fails nothing {
  proved require answers_look_alike(self, seat, number, other_number)
  claim result

  proof same_table(@one, @other, @client)
  proof same_are_answered(self, seat, number, other_number)
  spec is_held = held(@one.seats, @client)
  spec names = @one.names()
  spec offers = game.offers_in(@one.game)
  spec other_offers = game.offers_in(@other.game)
  spec found = offers.find_where(offer => game.is_open_to(offer, seat, number))
  spec maker = found else 0
  first = refusal_of(edit @one, (edit room) => room.accept(seat, number))
  second = refusal_of(edit @other, (edit room) => room.accept(seat, other_number))
  prove (first is none) == (second is none)
  prove first == second
  prove (first is none) == (found is not none)
  prove if found is not none {
    sent_to(@one.notices, @client) == sent_to(@other.notices, @client)
  } by {
    spec ended = pact.involving(offers.with_item_at(maker, none), [maker, seat])
    spec other_ended = pact.involving(other_offers.with_item_at(maker, none), [maker, seat])
    prove game.is_open_to(other_offers[maker], seat, other_number)
    prove @one.game is some(g) and game.pact_of(g, seat)?.maker == maker
    prove @other.game is some(g) and game.pact_of(g, seat)?.maker == maker
    prove offers_look_alike(
      is_held,
      offers.with_item_at(maker, none),
      other_offers.with_item_at(maker, none),
    )
    prove offers_look_alike(is_held, ended, other_ended)
    prove told_of(is_held, ended, names, @client) == told_of(is_held, other_ended, names, @client)
  }

  prove games_look_alike(@one.game, @other.game, @one.seats, @client)
  first == second
}

// Either the client gives the same number in both rooms, or someone else answers the same maker.
// The terms may then differ, unless that maker is the client.
spec fn answers_look_alike(twins: Twins, seat: Size, number: Size, other_number: Size) -> Bool {
  if seat >= twins.one.seats.size { return false }
  if is_held_by(twins.one.seats[seat], twins.client) { return number == other_number }
  any maker: Size {
    game.is_open_to(offer_by(twins.one, maker), seat, number)
      and game.is_open_to(offer_by(twins.other, maker), seat, other_number)
  }
}

spec fn offer_by(room: Room, maker: Size) -> Offer? { game.offer_of(try room.game, maker) }

// In just one of the rooms, a rival makes an offer to another. If that ends one to the client, it
// looks just like a withdrawal.
pub fn Twins.rival_offers_elsewhere(edit self, seat: Size, numbers: List<Int>) fails nothing {
  proved require is_rival(self, seat)

  proof same_table(@one, @other, @client)
  var one = copy @one, other = copy @other
  offer = one.open_offer(seat, numbers) catch _ { return }
  if one.seats[offer.terms.rival].client() == @client { return }
  _ = refusal_of(edit other, (edit room) => room.withdraw(seat))
  spec is_held = held(@one.seats, @client)
  prove sent_to(one.notices, @client)
    == sent_to(@one.notices, @client)
      + told_of(is_held, [offer_by(@one, seat)], @one.names(), @client)

  prove offers_look_alike(is_held, [offer_by(@one, seat)], [offer_by(@other, seat)])

  // So all that the client hears in either room is the end of any offer that was made to it.
  prove sent_to(one.notices, @client) == sent_to(other.notices, @client)
  self = Twins { one, other, client: @client }
}

// In just one of the rooms, an offer between two rivals is withdrawn or declined.
pub fn Twins.rivals_end_offer(edit self, offer: Offer, is_withdrawn: Bool) fails nothing {
  proved require offer_by(@one, offer.terms.maker) == offer
  proved require is_rival(self, offer.terms.maker) and is_rival(self, offer.terms.rival)

  _ = refusal_of(edit @one, (edit room) => if is_withdrawn {
    room.withdraw(offer.terms.maker)
  } else {
    room.decline(offer.terms.rival, offer.number)
  })
}
