// The players who sit together, and their game. A room uses no ports: it leaves what they should be
// told in `notices`, for the lobby to deliver. This file has the seats, and its parts the rest.
part room/notices, room/turns, room/offers, room/timekeeping, secrecy, proofs/room

import sha256
import ./autopilot
import ./board { Choice, Objection }
import ./command { Name }
import ./game { Game, Report }
import ./mail { ClientId, Notice }
import ./narration
import ./pace { SeatPaces }
import ./pact { Offer }
import ./raft { PlayerCount, max_players }
import ./refusal { refuse }
import ./screen
import ./speech
import ./turn_clock { EndedPause, TurnClock }
import ./voyage

// The autopilot plays for everyone who isn't here. A player who ran out of time is `dozing`. One
// who was cut off may come back, and one who is `gone` may not. Those seats last until the game
// ends.
type Presence = here(ClientId) | dozing(ClientId) | cut_off | gone | bot

// Whoever has the `key` can take the seat on a new connection.
data Seat { name: Text, presence: Presence, key: Text? = none }

fn Seat.is_present(self) -> Bool { @presence is :here(_) }

fn Seat.client(self) -> ClientId? {
  match @presence {
    :here(client) | :dozing(client) => client
    :cut_off | :gone | :bot => none
  }
}

spec fn is_held_by(seat: Seat, client: ClientId) -> Bool {
  seat.presence == :here(client) or seat.presence == :dozing(client)
}

pub type Room {
  name: Name,
  clock: TurnClock,
  seats: List<Seat> = [],
  game: Game? = none,
  pub readonly abandoned_at: MonotonicTime? = none,
  notices: List<Notice> = [],
  paces: SeatPaces = SeatPaces(),
}

pub fn Room.new(take name: Name, turn_limit: Duration) -> Room {
  Room { name, clock: TurnClock(turn_limit) }
}

pub fn Room.names(self) -> List<Text> { @seats.map(seat => seat.name) }

pub fn Room.is_open(self) -> Bool { @game is none and @seats.size < max_players }

pub fn Room.is_under_way(self) -> Bool { @game is not none }

// Nobody is here, and nobody can come back.
pub fn Room.is_deserted(self) -> Bool { @seats.all(seat => seat.presence is :gone | :bot) }

pub fn Room.seat_of(self, client: ClientId) -> Size {
  claim result < @seats.size and is_held_by(@seats[result], client)

  @seats.find_where(seat => seat.client() == client) else panic("the lobby knows who is where")
}

fn Room.roster(self) -> Text { "In {@name}: {@names().join(", ")}." }

fn Room.refuse_if_under_way(self) {
  if @is_under_way() { refuse("A game is under way in {@name}.") }
}

pub fn Room.join(edit self, client: ClientId, name: Name, key: Str) {
  @refuse_if_under_way()
  if not @is_open() { refuse("That room is full.") }
  if @names().has(name) { refuse("Someone in that room has that name.") }
  @seats.push(Seat { name, presence: :here(client), key })
  @tell_all("{name} joins. {@roster()}")
  @tell(@seats.size - 1, "Type start when everyone is here, or bots N to add computer players.")
}

pub fn Room.leave(edit self, seat: Size) {
  name = @seats[seat].name
  if @game is none {
    @seats.remove(seat)
    return @tell_all("{name} leaves. {@roster()}")
  }

  if edit @game is some(game) { @tell_ended(game.end_offers([seat])) }
  @seats[seat] = Seat { name, presence: :gone, key: none }
  @tell_all("{name} leaves, and the autopilot takes over.")
}

pub fn Room.cut_off(edit self, seat: Size) {
  if @game is none { return @leave(seat) }
  @seats[seat].presence = :cut_off
  @tell_all("{@seats[seat].name} is cut off, and the autopilot takes over until they're back.")
}

pub fn Room.seat_with_key(self, key: Str) -> Size? {
  claim if result is some(seat) {
    @seats[seat].key == key
  } else {
    every seat in @seats { seat.key != key }
  }

  @seats.find_where(seat => seat.key is some(own) and sha256.constant_time_eq(own, key))
}

pub fn Room.client_at(self, seat: Size) -> ClientId? { @seats[seat].client() }

pub fn Room.resume(edit self, seat: Size, client: ClientId, now: MonotonicTime) {
  claim turn_clock.keeps_pauses(old @clock, @clock, now)

  @seats[seat].presence = :here(client)
  @tell_all("{@seats[seat].name} is back.")

  // A player who has chosen may start the clock by coming back, and their screen has to show it.
  @update_clock(now)
}

pub fn Room.say(edit self, seat: Size, words: Str) {
  @tell_all(speech.lines(@seats[seat].name, words).join("\n"))
}

pub fn Room.set_bots(edit self, count: Size) {
  @refuse_if_under_way()
  free = max_players - @seats.count(seat => seat.presence is not :bot)
  if count > free {
    refuse("The room has seats for only {free.with_noun("bot", "bots")}.")
  }

  @seats.retain(seat => seat.presence is not :bot)
  @seats.append(bot_seats(count))
  @tell_all(@roster())
}

// No player's name can have a hyphen, so these are never taken.
fn bot_seats(count: Size) -> List<Seat> {
  List.filled_by(count, at => Seat { name: "bot-{at + 1}", presence: :bot })
}

// Any line that comes from a seat, or takes one, counts toward that seat's pace. It also shows that
// its player is paying attention again.
pub fn Room.hear(edit self, client: ClientId, now: MonotonicTime) {
  seat = @seat_of(client)
  @paces.count_line(seat, now)
  @wake(seat)
}

fn Room.wake(edit self, seat: Size) {
  :dozing(client) = @seats[seat].presence else return
  @seats[seat].presence = :here(client)
  @tell_all("{@seats[seat].name} is back.")
}
