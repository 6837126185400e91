// The state that all connections share. A change runs on a draft, so if it's refused or panics, the
// state stays as it was and the other connections carry on.
import codec
import shared_state { SharedState, Table, Tx, Visitor }
import tasks
import ./command { Command, Name }
import ./directory { Directory }
import ./guide
import ./mail { ClientId, Mail }
import ./refusal { refuse }
import ./room { Room }
import ./species { Species }

pub const max_rooms = 5_000

// A pause may end a second late at most, and that includes the time that it takes to check.
const clock_check_interval = 500ms

pub shared port Shared = SharedState<Lobby>

// `places` has the room of each client that's in one.
pub type Lobby {
  turn_limit: Duration,
  pub mail: Mail = Mail(),
  rooms: Table<Name, Room> = Table(),
  directory: Directory = Directory(),
  places: Table<ClientId, Name> = Table(),
}

fn Lobby.visit_tables(edit self, edit visitor: Visitor) {
  @mail.visit_tables(edit visitor)
  @rooms.visit(edit visitor)
  @directory.visit_tables(edit visitor)
  @places.visit(edit visitor)
}

pub fn new(turn_limit: Duration) -> SharedState<Lobby> {
  shared_state.new(Lobby { turn_limit }, Lobby.visit_tables)
}

pub fn Lobby.connect(edit self, edit tx: Tx) -> ClientId {
  client = @mail.open()
  @mail.tell(edit tx, client, guide.welcome)
  client
}

pub fn Lobby.disconnect(edit self, edit tx: Tx, client: ClientId) {
  if @places.get(client) is some(name) {
    @change_room(edit tx, name, (edit room) => room.cut_off(room.seat_of(client)))
    @places.remove(client)
  }

  @mail.close(client)
}

// Takes note that a client has sent a line, whatever it says. This has to be a change of its own,
// so that a refusal of the line doesn't undo it.
pub fn Lobby.hear(edit self, edit tx: Tx, client: ClientId) {
  name = @places.get(client) else return
  @change_room(edit tx, name, (edit room) => room.hear(client, Clock.monotonic()))
}

pub fn Lobby.obey(edit self, edit tx: Tx, client: ClientId, command: Command) {
  match command {
    :rooms => @mail.tell(edit tx, client, @list_rooms())
    :join(name, player) => @join(edit tx, client, name, player)
    :bots(count) => @at_seat(edit tx, client, (edit room, _) => room.set_bots(count))
    :start => @at_seat(edit tx, client, (edit room, _) => room.start(n => Random.below(n)))
    :choose(choice) => @at_seat(edit tx, client, (edit room, seat) => room.choose(seat, choice))
    :forecast(numbers) => {
      @at_seat(edit tx, client, (edit room, seat) => room.forecast(seat, numbers))
    }
    :offer(numbers) => @at_seat(edit tx, client, (edit room, seat) => room.offer(seat, numbers))
    :withdraw => @at_seat(edit tx, client, (edit room, seat) => room.withdraw(seat))
    :accept(number) => @at_seat(edit tx, client, (edit room, seat) => room.accept(seat, number))
    :decline(number) => @at_seat(edit tx, client, (edit room, seat) => room.decline(seat, number))
    :pause => @at_seat(edit tx, client, (edit room, seat) => room.pause(seat, Clock.monotonic()))
    :unpause =>
      @at_seat(edit tx, client, (edit room, seat) => room.unpause(seat, Clock.monotonic()))
    :look => @look(edit tx, client)
    :say(words) => @at_seat(edit tx, client, (edit room, seat) => room.say(seat, words))
    :leave => {
      @at_seat(edit tx, client, (edit room, seat) => room.leave(seat))
      @places.remove(client)
      @mail.tell(edit tx, client, "You leave the room.")
    }
    :resume(name, key) => @resume(edit tx, client, name, key)
    :rules => @mail.tell(edit tx, client, guide.rules)
    :species => @mail.tell(edit tx, client, guide.cards(Species.all))
    :help => @mail.tell(edit tx, client, guide.help)
    :quit => @mail.hang_up(edit tx, client, "Fair winds!")
    :malformed(reason) => refuse(reason)
  }
}

fn Lobby.list_rooms(self) -> Text {
  names = @directory.listed.keys().sorted()
  if names.is_empty() {
    return "No room is waiting for players. Join any name to open one."
  }

  var lines = names.map(name => "  {name}: {@rooms.at(name).names().join(", ")}")
  others = @directory.unlisted.size()
  if others > 0 { lines.push("  and {others} more") }
  "Waiting for players:\n{lines.join("\n")}"
}

fn Lobby.join(edit self, edit tx: Tx, client: ClientId, name: Name, player: Name) {
  @refuse_if_seated(client)
  if not @rooms.has(name) { @open_room(name) }
  key = codec.hex(Random.bytes(16))
  @take_seat(edit tx, client, name, (edit room) => room.join(client, player, key))
}

// When there are too many rooms, the game that has been abandoned for longest makes way.
fn Lobby.open_room(edit self, name: Name) {
  if @rooms.size() >= max_rooms {
    oldest =
      @directory.abandoned.first() else refuse("The server has too many rooms. Try again later.")
    @close_room(oldest)
  }

  @rooms.put(name, Room(name, @turn_limit))
}

fn Lobby.close_room(edit self, name: Name) {
  @rooms.remove(name)
  @directory.remove(name)
}

fn Lobby.refuse_if_seated(self, client: ClientId) {
  name = @places.get(client) else return
  if @rooms.at(name).is_under_way() {
    refuse("You're playing in {name}. Typing leave would give up that seat for good.")
  }

  refuse("You're in {name}. Type leave first.")
}

fn Lobby.look(edit self, edit tx: Tx, client: ClientId) {
  @at_seat(edit tx, client, (edit room, seat) => room.look(seat, Clock.monotonic()))
}

fn Lobby.resume(edit self, edit tx: Tx, client: ClientId, name: Name, key: Str) {
  // If one that was just replaced took the seat back, both connections would close.
  if @mail.is_closing(client) { return }
  if @is_own_key(client, name, key) { return @look(edit tx, client) }
  @refuse_if_seated(client)

  seat = @rooms.get(name)?.seat_with_key(key)
    else return @mail.hang_up(edit tx, client, "! No seat has that key. The game may be over.")
  @hang_up_on_seat(edit tx, name, seat)
  @take_seat(edit tx, client, name, (edit room) => {
    now = Clock.monotonic()
    room.resume(seat, client, now)
    room.look(seat, now)
  })
}

// Whether this is the room and the key of the seat that the client already holds.
fn Lobby.is_own_key(self, client: ClientId, name: Name, key: Str) -> Bool {
  if @places.get(client) != name { return false }
  room = @rooms.at(name)
  room.seat_with_key(key) == room.seat_of(client)
}

// A seat's old connection may be dead without the server knowing it yet, so a new one replaces it.
fn Lobby.hang_up_on_seat(edit self, edit tx: Tx, name: Name, seat: Size) {
  replaced = @rooms.at(name).client_at(seat) else return
  @places.remove(replaced)
  @mail.hang_up(edit tx, replaced, "Your seat was resumed on another connection.")
}

// Every way into a room goes through here. The room hears the line that took the seat, as it will
// each later one.
fn Lobby.take_seat<E>(
  edit self,
  edit tx: Tx,
  client: ClientId,
  name: Name,
  sit: fn(edit Room) fails E,
) {
  @places.put(client, name)
  @change_room(edit tx, name, (edit room) => {
    sit(edit room)
    room.hear(client, Clock.monotonic())
  })
}

// Lets a client act from its own seat, and no other.
fn Lobby.at_seat<E>(edit self, edit tx: Tx, client: ClientId, act: fn(edit Room, Size) fails E) {
  name = @places.get(client) else refuse("Join a room first: join ROOM NAME")
  @change_room(edit tx, name, (edit room) => act(edit room, room.seat_of(client)))
}

// Every change to a room goes through here, so that no turn is left ready to end, no notice is
// left undelivered, and the directory is never out of date.
fn Lobby.change_room<E>(edit self, edit tx: Tx, name: Name, change: fn(edit Room) fails E) {
  edit room = @rooms.at_to_edit(name)
  change(edit room)
  room.advance(Clock.monotonic())
  for notice in room.take_notices() { @mail.tell(edit tx, notice.client, notice.lines) }
  if room.is_deserted() { @close_room(name) } else { @directory.update(name, room) }
}

// Runs until the server stops. A panic in one room doesn't affect the others.
pub fn keep_time() {
  while tasks.sleep(clock_check_interval) is :woke {
    now = Clock.monotonic()
    overdue = shared_state.read(
      Shared,
      state => state.rooms.keys_where((_, room) => room.overdue(now) is not none),
    )
    for name in overdue {
      tasks.isolated(
        () => shared_state.change(Shared, (state, tx) => state.time_out(edit tx, name, now))
      ) catch why {
        Log.line("a room's clock failed: {why}")
      }
    }
  }
}

// The room may have moved on since it was found to be overdue.
fn Lobby.time_out(edit self, edit tx: Tx, name: Name, now: MonotonicTime) {
  // Nobody runs out of time early, or while the clock is paused.
  claim before Room.stop_waiting(late) { room.is_past_deadline(late, now) }

  overdue = @rooms.get(name)?.overdue(now) else return
  match overdue {
    :abandonment => @close_room(name)
    :turn => @change_room(edit tx, name, (edit room) => room.stop_waiting())
    :pause => @change_room(edit tx, name, (edit room) => room.update_clock(Clock.monotonic()))
  }
}
