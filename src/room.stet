// The players who sit together, and their game. A room uses no ports: it leaves what they should be
// told in `notices`, for the lobby to deliver.
import sha256
import ./autopilot
import ./board { Choice }
import ./command { Name }
import ./game { Game }
import ./mail { ClientId }
import ./narration
import ./raft { PlayerCount }
import ./refusal { refuse }
import ./screen
import ./voyage

const max_players = 6

// How long a game is kept once all of its players have been cut off.
const abandonment_limit = 30m

// The autopilot plays for everyone who isn't here. A player who ran out of time is `dozing`. One
// who was cut off may come back, and one who is `gone` may not. Those seats last until the game
// ends.
type Presence = here(ClientId) | dozing(ClientId) | cut_off | gone | bot

// Whoever has the `key` can take the seat on a new connection.
data Seat { name: Text, presence: Presence, key: Text? = none }

fn Seat.client(self) -> ClientId? {
  match @presence {
    :here(client) | :dozing(client) => client
    :cut_off | :gone | :bot => none
  }
}

pub data Notice { client: ClientId, lines: Text }

// A `deadline` is set while one player is waiting for another.
pub type Room {
  name: Name,
  turn_limit: Duration,
  seats: List<Seat> = [],
  game: Game? = none,
  deadline: MonotonicTime? = none,
  pub readonly abandoned_at: MonotonicTime? = none,
  notices: List<Notice> = [],
}

pub fn Room.new(take name: Name, turn_limit: Duration) -> Room { Room { name, turn_limit } }

pub fn Room.take_notices(edit self) -> List<Notice> { @notices.take() }

pub fn Room.names(self) -> List<Text> { @seats.map(seat => seat.name) }

pub fn Room.is_open(self) -> Bool { @game is none and @seats.size < max_players }

// Nobody is here, and nobody can come back.
pub fn Room.is_deserted(self) -> Bool { @seats.all(seat => seat.presence is :gone | :bot) }

pub fn Room.seat_of(self, client: ClientId) -> Size {
  @seats.find_where(seat => seat.client() == client) else panic("the lobby knows who is where")
}

fn Room.tell(edit self, seat: Size, lines: Str) {
  if @seats[seat].client() is some(client) { @notices.push(Notice { client, lines }) }
}

fn Room.tell_all(edit self, lines: Str) {
  for seat in 0..@seats.size { @tell(seat, lines) }
}

fn Room.tell_others(edit self, actor: Size, lines: Str) {
  for seat in 0..@seats.size {
    if seat != actor { @tell(seat, lines) }
  }
}

fn Room.roster(self) -> Text { "In {@name}: {@names().join(", ")}." }

fn Room.refuse_if_under_way(self) {
  if @game is not none { refuse("A game is under way in {@name}.") }
}

pub fn Room.join(edit self, client: ClientId, name: Name, key: Str) {
  @refuse_if_under_way()
  if not @is_open() { refuse("That room is full.") }
  if @names().has(name) { refuse("Someone in that room has that name.") }
  @seats.push(Seat { name, presence: :here(client), key })
  @tell_all("{name} joins. {@roster()}")
  @tell(@seats.size - 1, "Type start when everyone is here, or bots N to add computer players.")
}

pub fn Room.leave(edit self, seat: Size) {
  name = @seats[seat].name
  if @game is none {
    @seats.remove(seat)
    return @tell_all("{name} leaves. {@roster()}")
  }

  @seats[seat] = Seat { name, presence: :gone, key: none }
  @tell_all("{name} leaves, and the autopilot takes over.")
}

pub fn Room.cut_off(edit self, seat: Size) {
  if @game is none { return @leave(seat) }
  @seats[seat].presence = :cut_off
  @tell_all("{@seats[seat].name} is cut off, and the autopilot takes over until they're back.")
}

pub fn Room.seat_with_key(self, key: Str) -> Size? {
  @seats.find_where(seat => seat.key is some(own) and sha256.constant_time_eq(own, key))
}

pub fn Room.client_at(self, seat: Size) -> ClientId? { @seats[seat].client() }

pub fn Room.resume(edit self, seat: Size, client: ClientId) {
  @seats[seat].presence = :here(client)
  @tell_all("{@seats[seat].name} is back.")
  @look(seat)
}

// The brackets keep a player's words from passing for the server's.
pub fn Room.say(edit self, seat: Size, words: Str) { @tell_all("<{@seats[seat].name}> {words}") }

pub fn Room.set_bots(edit self, count: Size) {
  @refuse_if_under_way()
  free = max_players - @seats.count(seat => seat.presence is not :bot)
  if count > free {
    refuse("The room has seats for only {free.with_noun("bot", "bots")}.")
  }

  // No player's name can have a hyphen, so these are never taken.
  @seats.retain(seat => seat.presence is not :bot)
  for number in 1..=count { @seats.push(Seat { name: "bot-{number}", presence: :bot }) }
  @tell_all(@roster())
}

// `below(n)` has to return a random number from 0 to n - 1.
pub fn Room.start(edit self, below: fn(Int) -> Int) {
  @refuse_if_under_way()
  players =
    PlayerCount.of(@seats.size) else refuse("It takes two. Wait for a friend, or type bots 1.")
  game = Game(voyage.draw(players, below))
  for seat in 0..@seats.size {
    key = @seats[seat].key else continue
    @tell(seat, "Off we drift! If you're cut off, reconnect and type:\n  resume {@name} {key}")
  }

  @tell_all(screen.route(game.board, @names()))
  @begin_turn(game)
}

fn Room.begin_turn(edit self, take game: Game) {
  for seat in 0..@seats.size {
    if @seats[seat].client() is not none { @tell(seat, screen.turn(game.view(seat), @names())) }
  }

  @game = game
}

pub fn Room.look(edit self, seat: Size) {
  game = @game else return @tell(seat, "{@roster()} Type start when everyone is here.")
  view = game.view(seat)
  var lines = [screen.route(view.board, @names()), screen.turn(view, @names())].list()
  if view.choice is some(choice) { lines.push(screen.choice(view, choice)) }
  @tell(seat, lines.join("\n"))
}

pub fn Room.choose(edit self, seat: Size, choice: Choice) {
  edit game = @game else refuse("The game hasn't begun. Type start when everyone is here.")
  had_chosen = game.has_chosen(seat)
  game.choose(seat, choice) catch objection { refuse(screen.objection(objection)) }
  @tell(seat, screen.choice(game.view(seat), choice))

  awaited = @awaited().map(each => @seats[each].name)
  if awaited.is_empty() { return }
  @tell(seat, "Waiting for {awaited.join(", ")}. You can change your mind until then.")
  if not had_chosen { @tell_others(seat, "{@seats[seat].name} has chosen.") }
}

// The players who are here and have yet to choose.
fn Room.awaited(self) -> List<Size> {
  game = @game else return []
  seats: List<Size> = List.filled_by(@seats.size, seat => seat)
  seats.filter(seat => @seats[seat].presence is :here(_) and not game.has_chosen(seat))
}

// Any command from a seat shows that its player is paying attention again.
pub fn Room.wake(edit self, seat: Size) {
  :dozing(client) = @seats[seat].presence else return
  @seats[seat].presence = :here(client)
  @tell_all("{@seats[seat].name} is back.")
}

pub fn Room.is_overdue(self, now: MonotonicTime) -> Bool {
  (@deadline is some(deadline) and now >= deadline)
    or (@abandoned_at is some(since) and now >= since + abandonment_limit)
}

// Stops waiting for the players who were holding things up.
pub fn Room.stop_waiting(edit self) {
  for seat in @awaited() {
    @seats[seat].presence = :dozing(@seats[seat].client() else panic("an awaited player is here"))
    @tell(seat, "Time's up. The autopilot plays for you until you're back. Type look to return.")
    @tell_others(seat, "{@seats[seat].name} is out of time, and the autopilot takes over.")
  }
}

// Ends the turn if everyone who is here has chosen, and starts the clock if only some have. While
// nobody is waiting there's no clock, and the autopilot doesn't play on by itself.
pub fn Room.advance(edit self, now: MonotonicTime) {
  is_abandoned = @seats.all(seat => seat.client() is none)
  @abandoned_at = if is_abandoned { @abandoned_at else now } else { none }

  awaited = @awaited()
  is_anyone_waiting =
    @game is not none and @seats.count(seat => seat.presence is :here(_)) > awaited.size
  if not is_anyone_waiting {
    @deadline = none
  } else if awaited.is_empty() {
    @deadline = none
    @end_turn()
  } else if @deadline is none {
    @deadline = now + @turn_limit
    for seat in awaited { @tell(seat, "You have {@turn_limit} to choose.") }
  }
}

// The autopilot chooses as late as it can, to give a missing player every chance to come back.
fn Room.end_turn(edit self) {
  var game = @game.take() else panic("only a game has turns")
  for seat in 0..@seats.size {
    if game.has_chosen(seat) { continue }
    game.choose(seat, autopilot.choose(game.view(seat))) catch _ {
      panic("the autopilot keeps to the rules")
    }
  }

  report = game.reveal() else panic("everyone has chosen")
  @tell_all(narration.report(report, @names()))
  if game.board.phase() is not :over { return @begin_turn(game) }

  @tell_all(narration.final_scores(game.board, @names()))
  @seats.retain(seat => seat.client() is not none or seat.presence is :bot)
  @tell_all("{@roster()} Type start to sail again.")
}
