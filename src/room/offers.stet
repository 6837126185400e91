// Passes forecasts, offers and their answers to the game, and tells those whom they concern.
part of room

pub fn Room.forecast(edit self, seat: Size, numbers: List<Int>) {
  game = @game else refuse(not_begun)
  outcome = game.board.forecast(numbers) catch objection { @object(objection) }
  @tell(seat, narration.forecast(outcome, @names()))
}

// A bot answers at once. Nobody answers for a person, even one who is away.
pub fn Room.offer(edit self, seat: Size, numbers: List<Int>) {
  Offer { terms, number } = @open_offer(seat, numbers)
  if @seats[terms.rival].presence is not :bot { return }
  game = @game else panic("only a game has offers")
  if autopilot.accepts(game.board, terms) {
    @accept(terms.rival, number)
  } else {
    @decline(terms.rival, number)
  }
}

fn Room.open_offer(edit self, seat: Size, numbers: List<Int>) -> Offer {
  edit game = @game else refuse(not_begun)
  terms = game.draw_up(seat, numbers) catch objection { @object(objection) }
  rival = terms.rival
  if @seats[rival].presence is :gone { refuse("{@seats[rival].name} has left for good.") }

  (offer, replaced) = game.offer(terms)
  board = copy game.board
  @tell_ended([replaced])
  @tell(seat, screen.offer(board, :made(terms), @names()))
  @tell(rival, screen.offer(board, :received(offer), @names()))
  offer
}

pub fn Room.withdraw(edit self, seat: Size) {
  edit game = @game else refuse(not_begun)
  offer = game.withdraw(seat) catch objection { @object(objection) }
  @tell_ended([offer])
}

pub fn Room.decline(edit self, seat: Size, number: Size) {
  edit game = @game else refuse(not_begun)
  offer = game.decline(seat, number) catch objection { @object(objection) }
  @tell(offer.terms.maker, "{@seats[seat].name} declines.")
  @tell_ended([offer])
}

pub fn Room.accept(edit self, seat: Size, number: Size) {
  edit game = @game else refuse(not_begun)
  (terms, ended) = game.accept(seat, number) catch objection { @object(objection) }
  @tell_ended(ended)
  @tell_all("{@seats[terms.maker].name} and {@seats[seat].name} have made a pact.")
}

fn Room.tell_ended(edit self, ended: [Offer?]) {
  claim every client: ClientId {
    sent_to(@notices, client)
      == sent_to(old @notices, client) + told_of(held(@seats, client), ended, @names(), client)
  }

  @tell_each(endings(ended, @names()))
}

fn endings(ended: [Offer?], names: [Text]) -> List<Text?> {
  List.filled_by(names.size, reader => screen.offers_ended(pact.known_to(ended, reader), names))
}

// What `tell_ended` sends to a client.
spec fn told_of(is_held: [Bool], ended: [Offer?], names: [Text], client: ClientId) -> [Notice] {
  opaque
  meant_for(is_held, endings(ended, names), client)
}
