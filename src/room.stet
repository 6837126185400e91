// The players who sit together, and their game. A room uses no ports: it leaves what they should be
// told in `notices`, for the lobby to deliver.
part secrecy, proofs/room

import sha256
import ./autopilot
import ./board { Choice, Objection }
import ./command { Name }
import ./game { Game, Report }
import ./mail { ClientId, Notice }
import ./narration
import ./pace { SeatPaces }
import ./pact { Offer }
import ./raft { PlayerCount, max_players }
import ./refusal { refuse }
import ./screen
import ./speech
import ./turn_clock { EndedPause, TurnClock }
import ./voyage

// How long a game is kept once all of its players have been cut off.
const abandonment_limit = 30m

const not_begun = "The game hasn't begun. Type start when everyone is here."

// The autopilot plays for everyone who isn't here. A player who ran out of time is `dozing`. One
// who was cut off may come back, and one who is `gone` may not. Those seats last until the game
// ends.
type Presence = here(ClientId) | dozing(ClientId) | cut_off | gone | bot

// Whoever has the `key` can take the seat on a new connection.
data Seat { name: Text, presence: Presence, key: Text? = none }

fn Seat.is_present(self) -> Bool { @presence is :here(_) }

fn Seat.client(self) -> ClientId? {
  match @presence {
    :here(client) | :dozing(client) => client
    :cut_off | :gone | :bot => none
  }
}

pub type Room {
  name: Name,
  clock: TurnClock,
  seats: List<Seat> = [],
  game: Game? = none,
  pub readonly abandoned_at: MonotonicTime? = none,
  notices: List<Notice> = [],
  pub paces: SeatPaces = SeatPaces(),
}

pub fn Room.new(take name: Name, turn_limit: Duration) -> Room {
  Room { name, clock: TurnClock(turn_limit) }
}

pub fn Room.take_notices(edit self) -> List<Notice> { @notices.take() }

pub fn Room.names(self) -> List<Text> { @seats.map(seat => seat.name) }

pub fn Room.is_open(self) -> Bool { @game is none and @seats.size < max_players }

pub fn Room.is_under_way(self) -> Bool { @game is not none }

// Nobody is here, and nobody can come back.
pub fn Room.is_deserted(self) -> Bool { @seats.all(seat => seat.presence is :gone | :bot) }

pub fn Room.seat_of(self, client: ClientId) -> Size {
  claim result < @seats.size and is_held_by(@seats[result], client)

  @seats.find_where(seat => seat.client() == client) else panic("the lobby knows who is where")
}

fn Room.tell(edit self, seat: Size, take lines: Text) {
  claim every client: ClientId {
    sent_to(@notices, client)
      == if is_held_by(@seats[seat], client) {
        sent_to(old @notices, client) + [Notice(client, lines)]
      } else {
        sent_to(old @notices, client)
      }
  }

  if @seats[seat].client() is some(client) { @notices.push(Notice(client, lines)) }
}

// `lines` has what to tell each seat, if anything.
fn Room.tell_each(edit self, take lines: List<Text?>) {
  claim every client: ClientId {
    sent_to(@notices, client)
      == sent_to(old @notices, client) + meant_for(held(@seats, client), lines, client)
  }

  for seat, own in take lines {
    if take own is some(text) { @tell(seat, text) }
  }
}

fn Room.tell_all(edit self, lines: Str) {
  claim every client: ClientId {
    sent_to(@notices, client)
      == sent_to(old @notices, client) + announced(held(@seats, client), lines, client)
  }

  @tell_each(copies(lines, @seats.size))
}

fn Room.tell_others(edit self, actor: Size, lines: Str) {
  @tell_each(copies(lines, @seats.size, except: actor))
}

fn copies(lines: Str, count: Size, except: Size? = none) -> List<Text?> {
  claim result.size == count

  List.filled_by(count, seat => if seat == except { none } else { Text(lines) })
}

fn Room.roster(self) -> Text { "In {@name}: {@names().join(", ")}." }

fn Room.refuse_if_under_way(self) {
  if @is_under_way() { refuse("A game is under way in {@name}.") }
}

pub fn Room.join(edit self, client: ClientId, name: Name, key: Str) {
  @refuse_if_under_way()
  if not @is_open() { refuse("That room is full.") }
  if @names().has(name) { refuse("Someone in that room has that name.") }
  @seats.push(Seat { name, presence: :here(client), key })
  @tell_all("{name} joins. {@roster()}")
  @tell(@seats.size - 1, "Type start when everyone is here, or bots N to add computer players.")
}

pub fn Room.leave(edit self, seat: Size) {
  name = @seats[seat].name
  if @game is none {
    @seats.remove(seat)
    return @tell_all("{name} leaves. {@roster()}")
  }

  if edit @game is some(game) { @tell_ended(game.end_offers([seat])) }
  @seats[seat] = Seat { name, presence: :gone, key: none }
  @tell_all("{name} leaves, and the autopilot takes over.")
}

pub fn Room.cut_off(edit self, seat: Size) {
  if @game is none { return @leave(seat) }
  @seats[seat].presence = :cut_off
  @tell_all("{@seats[seat].name} is cut off, and the autopilot takes over until they're back.")
}

pub fn Room.seat_with_key(self, key: Str) -> Size? {
  claim if result is some(seat) {
    @seats[seat].key == key
  } else {
    every seat in @seats { seat.key != key }
  }

  @seats.find_where(seat => seat.key is some(own) and sha256.constant_time_eq(own, key))
}

pub fn Room.client_at(self, seat: Size) -> ClientId? { @seats[seat].client() }

pub fn Room.resume(edit self, seat: Size, client: ClientId, now: MonotonicTime) {
  claim turn_clock.keeps_pauses(old @clock, @clock, now)

  @seats[seat].presence = :here(client)
  @tell_all("{@seats[seat].name} is back.")

  // A player who has chosen may start the clock by coming back, and their screen has to show it.
  @update_clock(now)
}

pub fn Room.say(edit self, seat: Size, words: Str) {
  @tell_all(speech.lines(@seats[seat].name, words).join("\n"))
}

pub fn Room.set_bots(edit self, count: Size) {
  @refuse_if_under_way()
  free = max_players - @seats.count(seat => seat.presence is not :bot)
  if count > free {
    refuse("The room has seats for only {free.with_noun("bot", "bots")}.")
  }

  @seats.retain(seat => seat.presence is not :bot)
  @seats.append(bot_seats(count))
  @tell_all(@roster())
}

// No player's name can have a hyphen, so these are never taken.
fn bot_seats(count: Size) -> List<Seat> {
  List.filled_by(count, at => Seat { name: "bot-{at + 1}", presence: :bot })
}

// `below(n)` has to return a random number from 0 to n - 1.
pub fn Room.start(edit self, below: fn(Int) -> Int) {
  // A new game waits for everyone who is connected, whatever happened in the last.
  claim if succeeds {
    every at, seat in old @seats {
      if seat.client() is not none { @game is some(playing) and is_awaited(@seats, playing, at) }
    }
  }

  @refuse_if_under_way()
  players =
    PlayerCount.of(@seats.size) else refuse("It takes two. Wait for a friend, or type bots 1.")
  @set_sail(Game(voyage.draw(players, below)))
}

fn Room.set_sail(edit self, take game: Game) {
  for edit seat in @seats {
    if seat.presence is :dozing(client) { seat.presence = :here(client) }
  }

  @tell_each(@seats.map(seat => how_to_resume(@name, seat.key)))
  @tell_all(screen.route(game.board, @names()))
  @begin_turn(game)
}

fn how_to_resume(room: Name, key: Text?) -> Text? {
  "Off we drift! If you're cut off, reconnect and type:\n  resume {room} {try key}"
}

fn Room.begin_turn(edit self, take game: Game) {
  @tell_each(screens(@seats, game, @names()))
  @game = game
  @clock.renew_pauses()
}

fn screens(seats: [Seat], game: Game, names: [Text]) -> List<Text?> {
  List.filled_by(seats.size, seat => {
    if seats[seat].client() is none { none } else { screen.turn(game.view(seat), names) }
  })
}

pub fn Room.look(edit self, seat: Size, now: MonotonicTime) {
  game = @game else return @tell(seat, "{@roster()} Type start when everyone is here.")
  @tell(seat, screen.overview(game.view(seat), @awaited(), @clock.state, now, @names()))
}

fn Room.object(self, objection: Objection) -> never {
  refuse(screen.objection(objection, @names()))
}

pub fn Room.choose(edit self, seat: Size, choice: Choice) {
  edit game = @game else refuse(not_begun)
  had_chosen = game.has_chosen(seat)
  game.choose(seat, choice) catch objection { @object(objection) }
  @tell(seat, screen.choice(game.view(seat), choice))

  awaited = @awaited()
  if awaited.is_empty() { return }
  @tell(seat, "{screen.waiting_for(awaited, @names())}. You can change your mind until then.")
  if not had_chosen { @tell_others(seat, "{@seats[seat].name} has chosen.") }
}

pub fn Room.forecast(edit self, seat: Size, numbers: List<Int>) {
  game = @game else refuse(not_begun)
  outcome = game.board.forecast(numbers) catch objection { @object(objection) }
  @tell(seat, narration.forecast(outcome, @names()))
}

// A bot answers at once. Nobody answers for a person, even one who is away.
pub fn Room.offer(edit self, seat: Size, numbers: List<Int>) {
  Offer { terms, number } = @open_offer(seat, numbers)
  if @seats[terms.rival].presence is not :bot { return }
  game = @game else panic("only a game has offers")
  if autopilot.accepts(game.board, terms) {
    @accept(terms.rival, number)
  } else {
    @decline(terms.rival, number)
  }
}

fn Room.open_offer(edit self, seat: Size, numbers: List<Int>) -> Offer {
  edit game = @game else refuse(not_begun)
  terms = game.draw_up(seat, numbers) catch objection { @object(objection) }
  rival = terms.rival
  if @seats[rival].presence is :gone { refuse("{@seats[rival].name} has left for good.") }

  (offer, replaced) = game.offer(terms)
  board = copy game.board
  @tell_ended([replaced])
  @tell(seat, screen.offer(board, :made(terms), @names()))
  @tell(rival, screen.offer(board, :received(offer), @names()))
  offer
}

pub fn Room.withdraw(edit self, seat: Size) {
  edit game = @game else refuse(not_begun)
  offer = game.withdraw(seat) catch objection { @object(objection) }
  @tell_ended([offer])
}

pub fn Room.decline(edit self, seat: Size, number: Size) {
  edit game = @game else refuse(not_begun)
  offer = game.decline(seat, number) catch objection { @object(objection) }
  @tell(offer.terms.maker, "{@seats[seat].name} declines.")
  @tell_ended([offer])
}

pub fn Room.accept(edit self, seat: Size, number: Size) {
  edit game = @game else refuse(not_begun)
  (terms, ended) = game.accept(seat, number) catch objection { @object(objection) }
  @tell_ended(ended)
  @tell_all("{@seats[terms.maker].name} and {@seats[seat].name} have made a pact.")
}

fn Room.tell_ended(edit self, ended: [Offer?]) {
  claim every client: ClientId {
    sent_to(@notices, client)
      == sent_to(old @notices, client) + told_of(held(@seats, client), ended, @names(), client)
  }

  @tell_each(endings(ended, @names()))
}

fn endings(ended: [Offer?], names: [Text]) -> List<Text?> {
  List.filled_by(names.size, reader => screen.offers_ended(pact.known_to(ended, reader), names))
}

// The players who are here and have yet to choose.
fn Room.awaited(self) -> List<Size> {
  claim result == undecided(@seats, @game)

  game = @game else return []
  seats: List<Size> = List.filled_by(@seats.size, seat => seat)
  seats.filter(seat => @seats[seat].is_present() and not game.has_chosen(seat))
}

// Any line from a seat shows that its player is paying attention again.
pub fn Room.wake(edit self, seat: Size) {
  :dozing(client) = @seats[seat].presence else return
  @seats[seat].presence = :here(client)
  @tell_all("{@seats[seat].name} is back.")
}

pub fn Room.pause(edit self, seat: Size, now: MonotonicTime) {
  claim succeeds
    == (undecided(@seats, @game).has(seat) and turn_clock.may_pause(old @clock, seat, now))
  claim if succeeds {
    turn_clock.has_paused(old @clock, @clock, seat, now)
  } else {
    @clock == old @clock
  }

  claim identical(@game, old @game) and @seats == old @seats

  // The room will need attention within five minutes, even if nobody types another line.
  claim if succeeds { @overdue(now + 5m) is not none }

  @clock.pause(seat, @awaited(), now) catch objection {
    refuse(screen.pause_objection(objection, @names()))
  }

  @tell_all("{@seats[seat].name} pauses the clock.")
}

pub fn Room.unpause(edit self, seat: Size, now: MonotonicTime) {
  claim succeeds == turn_clock.is_paused_by(old @clock, seat)
  claim if succeeds {
    turn_clock.goes_on(old @clock, @clock, is_anyone_kept_waiting(self), now)
  } else {
    @clock == old @clock
  }

  claim identical(@game, old @game) and @seats == old @seats
  claim turn_clock.keeps_pauses(old @clock, @clock, now)

  ended = @clock.unpause(seat, @turn() is :waiting, now) catch objection {
    refuse(screen.pause_objection(objection, @names()))
  }

  @tell_pause_ended(ended)
}

fn Room.tell_pause_ended(edit self, ended: EndedPause) {
  EndedPause { pause, ending } = ended
  name = @seats[pause.seat].name
  if ending is :used_up { @tell_all("{name}'s five minutes of pause are up.") }
  if @clock.state is :running(_) {
    @tell_all("The clock runs again: {screen.seconds_left(pause.left)}.")
  } else if ending is not :no_longer_awaited {
    @tell_all("{name} ends the pause. Nobody is waiting, so no clock is running.")
  }
}

// What has lasted too long, and has to be ended even if nobody types another line.
pub type Overdue = abandonment | turn | pause

pub fn Room.overdue(self, now: MonotonicTime) -> Overdue? {
  if @abandoned_at is some(since) and now >= since + abandonment_limit { return :abandonment }
  if @clock.has_run_out(now) { return :turn }
  if @clock.is_pause_up(now) { :pause } else { none }
}

pub spec fn is_past_deadline(room: Room, now: MonotonicTime) -> Bool {
  room.clock.state is :running(deadline) and deadline <= now
}

// Stops waiting for the players who were holding things up.
pub fn Room.stop_waiting(edit self) {
  claim every at, seat in @seats {
    if undecided(old @seats, @game).has(at) {
      seat.presence is :dozing(_)
    } else {
      seat == (old @seats)[at]
    }
  }

  late = @awaited()
  if late.is_empty() { return }
  for seat, edit each in @seats {
    if late.has(seat) and each.presence is :here(client) { each.presence = :dozing(client) }
  }

  names = @names()
  @tell_each(List.filled_by(@seats.size, reader => out_of_time(late, reader, names)))
}

fn out_of_time(late: [Size], reader: Size, names: [Text]) -> Text {
  late
    .map(seat => if seat == reader {
      "Time's up. The autopilot plays for you until you're back. Type look to return."
    } else {
      "{names[seat]} is out of time, and the autopilot takes over."
    })
    .join("\n")
}

// Ends the turn if everyone who is here has chosen, and starts the clock if only some have.
pub fn Room.advance(edit self, now: MonotonicTime) {
  claim before Room.end_turn(room) { is_ready(room) }
  claim if is_ready(old self) { Room.end_turn called }

  @note_abandonment(now)
  @update_clock(now)
  if @turn() is :ready { @end_turn() }
}

fn Room.note_abandonment(edit self, now: MonotonicTime) {
  is_abandoned = @seats.all(seat => seat.client() is none)
  @abandoned_at = if is_abandoned { @abandoned_at else now } else { none }
}

type Turn = idle | waiting | ready

fn Room.turn(self) -> Turn {
  claim (result is :ready) == is_ready(self)
  claim (result is :waiting) == is_anyone_kept_waiting(self)

  game = @game else return :idle
  is_anyone_waiting = any at, seat in @seats { seat.is_present() and game.has_chosen(at) }
  is_anyone_awaited = any at, seat in @seats { seat.is_present() and not game.has_chosen(at) }
  if not is_anyone_waiting { return :idle }
  if is_anyone_awaited { :waiting } else { :ready }
}

// Tells the clock who is waiting for whom, and the players what it did about that.
pub fn Room.update_clock(edit self, now: MonotonicTime) {
  claim if turn_clock.stays_paused(old @clock, undecided(@seats, @game), now) {
    @clock == old @clock
  } else {
    turn_clock.goes_on(old @clock, @clock, is_anyone_kept_waiting(self), now)
  }

  // Nobody who has gone, has chosen or has used up their pause keeps the others waiting with one.
  claim if @clock.state is :paused(pause) {
    turn_clock.pause_left(@clock, pause.seat, now) > 0s
      and @seats[pause.seat].presence is :here(_)
      and @game is some(playing)
      and game.noted(playing, pause.seat) is none
  }

  // However a pause ends, its player keeps just what they hadn't used.
  claim turn_clock.keeps_pauses(old @clock, @clock, now)

  awaited = @awaited()
  change = @clock.update(awaited, @turn() is :waiting, now) else return
  match change {
    :started => @tell_each(warnings(awaited, @seats.size, @clock.limit))
    :pause_ended(ended) => @tell_pause_ended(ended)
  }
}

spec fn is_anyone_kept_waiting(room: Room) -> Bool {
  playing = room.game else return false
  not is_ready(room) and any at, seat in room.seats {
    seat.presence is :here(_) and game.noted(playing, at) is not none
  }
}

fn warnings(awaited: [Size], seats: Size, limit: Duration) -> List<Text?> {
  List.filled_by(seats, seat => if awaited.has(seat) {
    "You have {limit} to choose."
  } else {
    none
  })
}

fn Room.end_turn(edit self) {
  (report, game) = play_turn(@game.take() else panic("only a game has turns"))
  @tell_all(narration.report(report, @names()))
  if game.board.phase() is not :over { return @begin_turn(game) }

  @tell_all(narration.final_scores(game.board, @names()))
  @seats.retain(seat => seat.client() is not none or seat.presence is :bot)
  @tell_all("{@roster()} Type start to sail again.")
}

// The autopilot chooses as late as it can, to give a missing player every chance to come back.
fn play_turn(take playing: Game) -> (Report, Game) {
  // A choice that a player has made stands, even if they've since gone.
  claim if result.0 is :picks(boardings) {
    every each in boardings {
      if game.noted(old playing, each.creature.owner) is some(choice) {
        choice is :pick(card, wanted) and card == each.creature.species and wanted == each.wanted
      }
    }
  }

  claim if result.0 is :landfall(landfall) {
    every creature in (old playing).board.raft.creatures() {
      if game.noted(old playing, creature.owner) is some(:land(numbers)) {
        landfall.landed.has(creature) == numbers.has(creature.number)
      }
    }
  }

  // Of a player who has a pact, exactly its creatures go ashore.
  claim every creature in (old playing).board.raft.creatures() {
    if game.pact_of(old playing, creature.owner) is some(terms) {
      result.0 is :landfall(landfall)
        and landfall.landed.has(creature) == terms.numbers.has(creature.number)
    }
  }

  for seat in 0..playing.board.players {
    invariant every each: Size {
      game.noted(old playing, each) is none
        or game.noted(playing, each) == game.noted(old playing, each)
    }

    if playing.has_chosen(seat) { continue }
    playing.choose(seat, autopilot.choose(playing.view(seat))) catch _ {
      panic("the autopilot keeps to the rules")
    }
  }

  report = playing.reveal() else panic("everyone has chosen")
  (report, playing)
}
