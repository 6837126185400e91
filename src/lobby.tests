import random
import ./refusal { Refusal }

pub fn empty() -> Lobby { Lobby { turn_limit: 2m } }

pub fn share(take state: Lobby) -> SharedState<Lobby> {
  shared_state.new(state, Lobby.visit_tables)
}

pub fn get_room(state: Lobby, name: Name) -> Room? { copy state.rooms.get(name) }

pub fn put_room(edit state: Lobby, name: Name, take room: Room) { state.rooms.put(name, room) }

pub fn check_clock(edit state: Lobby, edit tx: Tx, name: Name) {
  state.time_out(edit tx, name, Clock.monotonic())
}

// Connects a new client, who begins a game with a bot in a room of their own.
fn Lobby.start_alone(edit self, name: Name) -> ClientId {
  var tx = Tx.for_test()
  client = @connect(edit tx)
  for command in [Command.join(name, "ann"), :bots(1), :start] { @obey(edit tx, client, command) }
  client
}

test "abandoned games can't keep new rooms from opening" {
  var state = Lobby { turn_limit: 2m }, tx = Tx.for_test()
  for number in 2..max_rooms {
    name = Name("r{number}")
    state.rooms.put(name, Room(name, 2m))
  }

  for name in [Name("older"), "newer"] {
    client = state.start_alone(name)
    state.disconnect(edit tx, client)
    _ = tasks.sleep(1s)
  }

  _ = state.start_alone("first")
  expect state.rooms.has("newer") and not state.rooms.has("older")
  _ = state.start_alone("second")
  expect state.start_alone("third") fails Refusal { .. }
}

// Each of these rooms has a player waiting in it.
fn with_waiting_rooms(count: Int) -> Lobby {
  var state = empty(), tx = Tx.for_test()
  for number in 0..count {
    client = state.connect(edit tx)
    state.obey(edit tx, client, :join(Name("r{number}"), "ann"))
  }

  state
}

// A test counts steps in place of time, so this doesn't depend on the machine.
const cheap = tasks.Limits { cpu: :total(100us) }

test "listing the rooms is cheap on a full server" {
  state = with_waiting_rooms(max_rooms)
  list = tasks.isolated(limits: cheap, () => state.list_rooms())
  expect list.lines().size == 52 and list.ends_with("  and 4950 more")
}

test "no command's work grows with the number of rooms" (commands: [Command; 20]) {
  set_time_limit(120s)
  with Shared = share(with_waiting_rooms(max_rooms)) {
    seated = shared_state.read(Shared, state => state.places.keys())
    for at, command in commands {
      newcomer = shared_state.change(Shared, (state, tx) => state.connect(edit tx))
      for client in [newcomer, seated[at]] {
        tasks.isolated(limits: cheap, () => {
          shared_state.change(
            Shared,
            (state, tx) => state.obey(edit tx, client, command),
          ) catch _ {}
        })
      }
    }
  }
}

// Has a room's only player, or a newcomer if they're away, try a command or drop out.
fn Lobby.stir(edit self, name: Name, edit rng: random.Rng) {
  var draft = copy self, tx = Tx.for_test()
  found = get_room(self, name)
  client = found?.client_at(0) else draft.connect(edit tx)
  key = if found is some(table) { room.key_of(table, "ann") else "" } else { "" }
  commands = [Command.join(name, "ann"), :bots(1), :bots(5), :start, :leave, :resume(name, key)]
  if commands.get(rng.below(commands.size + 1)) is some(command) {
    draft.obey(edit tx, client, command) catch _ { return }
  } else {
    draft.disconnect(edit tx, client)
  }

  check_clock(edit draft, edit tx, name)
  self = draft
}

test "the directory agrees with a search of the rooms, as they open, sail and close" (seed: Int) {
  set_time_limit(120s)
  var rng = random.new(seed), state = with_waiting_rooms(rng.between(45, 55))
  var open = state.rooms.keys(), abandoned = List<Name>()
  for _ in 0..300 {
    _ = tasks.sleep(1m)
    state.stir(Name("r{rng.between(46, 53)}"), edit rng)

    open = state.search(open, each => each.is_open())
    abandoned = state.search(abandoned, each => each.abandoned_at is not none)
    expect state.directory.listed.keys() == open.first_items(50)
    expect state.directory.listed.keys() + state.directory.unlisted.keys() == open
    expect state.directory.abandoned.keys() == abandoned
  }
}

// The rooms that match, beginning with those that matched `earlier`.
fn Lobby.search(self, earlier: [Name], matches: fn(Room) -> Bool) -> List<Name> {
  found = @rooms.keys_where((_, each) => matches(each))
  earlier.filter(name => found.has(name)) + found.filter(name => not earlier.has(name))
}
