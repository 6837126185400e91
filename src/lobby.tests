import ./refusal { Refusal }

pub fn empty() -> Lobby { Lobby { turn_limit: 2m } }

pub fn share(take state: Lobby) -> SharedState<Lobby> {
  shared_state.new(state, Lobby.visit_tables)
}

pub fn get_room(state: Lobby, name: Name) -> Room? { copy state.rooms.get(name) }

pub fn put_room(edit state: Lobby, name: Name, take room: Room) { state.rooms.put(name, room) }

pub fn check_clock(edit state: Lobby, edit tx: Tx, name: Name) {
  state.time_out(edit tx, name, Clock.monotonic())
}

// Connects a new client, who begins a game with a bot in a room of their own.
fn Lobby.start_alone(edit self, name: Name) -> ClientId {
  var tx = Tx.for_test()
  client = @connect(edit tx)
  for command in [Command.join(name, "ann"), :bots(1), :start] { @obey(edit tx, client, command) }
  client
}

test "abandoned games can't keep new rooms from opening" {
  var state = Lobby { turn_limit: 2m }, tx = Tx.for_test()
  for number in 2..max_rooms {
    name = Name("r{number}")
    state.rooms.put(name, Room(name, 2m))
  }

  for name in [Name("older"), "newer"] {
    client = state.start_alone(name)
    state.disconnect(edit tx, client)
    _ = tasks.sleep(1s)
  }

  _ = state.start_alone("first")
  expect state.rooms.has("newer") and not state.rooms.has("older")
  _ = state.start_alone("second")
  expect state.start_alone("third") fails Refusal { .. }
}
