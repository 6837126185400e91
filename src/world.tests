// A server with no network, for tests of what players type and are sent. Each line goes through the
// real lobby. The players are those in `samples.names`, and their room is tonga.
import shared_state { Tx }
import tasks
import ./board { View }
import ./game { Game }
import ./lobby { Lobby, Shared }
import ./mail { ClientId }
import ./room { Room }
import ./samples
import ./session

// What each player is sent, by name.
pub type Sent = Map<Text, Text>

pub data Link { player: Text, client: ClientId }

// `links` has the connections that are open, with the newest last.
pub type World { state: Lobby = lobby.empty(), pub readonly links: List<Link> = [] }

pub fn World.new() -> World { World {} }

// A world where these people are partway through this game, with bots in its other seats.
pub fn World.playing(take playing: Game, people: [Text]) -> World {
  var world = World()
  for player in people { _ = world.send(player, "join tonga {player}") }
  _ = world.send(people[0], "bots {playing.board.players - people.size}")
  _ = world.send(people[0], "start")

  var staged = world.room() else panic("they've just joined")
  room.put_game(edit staged, playing)
  world.put_room(staged)
  world
}

pub fn World.room(self) -> Room? { lobby.get_room(@state, "tonga") }

pub fn World.put_room(edit self, take changed: Room) {
  lobby.put_room(edit @state, "tonga", changed)
}

pub fn World.view(self, player: Str) -> View? { room.view_of(try @room(), player) }

// The number of this player's eldest creature.
pub fn World.eldest(self, player: Str) -> Int {
  view = @view(player) else panic("they have no seat")
  view.board.creatures_of(view.seat)[0].number
}

pub fn World.key(self, player: Str) -> Text? { room.key_of(try @room(), player) }

// The newest connection of this player's, which is the one that they type on.
pub fn World.client_of(self, player: Str) -> ClientId? {
  @links.last_where(link => link.player == player)?.client
}

pub fn World.connect(edit self, player: Str) -> ClientId {
  var tx = Tx.for_test()
  client = @state.connect(edit tx)
  @links.push(Link { player, client })
  client
}

pub fn World.close(edit self, client: ClientId) {
  var tx = Tx.for_test()
  @state.disconnect(edit tx, client)
  @links.retain(link => link.client != client)
}

// Empties the outboxes, and closes the connections that the server has hung up on.
pub fn World.deliver(edit self) -> Sent {
  var sent = Map.of(samples.names, player => (player, Text("")))
  loop {
    link = copy @links.first_where(each => @state.mail.has_output(each.client)) else return sent
    outbox = @state.mail.take_outbox(link.client)
    sent[link.player] += outbox.text
    if outbox.is_last { @close(link.client) }
  }
}

// Types a line, on a new connection if the player has none.
pub fn World.send(edit self, player: Str, line: Str) -> Sent {
  client = @client_of(player) else @connect(player)
  with Shared = lobby.share(@state) {
    session.handle_line(client, line)
    @state = shared_state.read(Shared, state => copy state)
  }

  @deliver()
}

// Checks the room's clock, as the server does twice a second.
pub fn World.check_clock(edit self) -> Sent {
  var tx = Tx.for_test()
  lobby.check_clock(edit @state, edit tx, "tonga")
  @deliver()
}

pub fn World.wait(edit self, time: Duration) -> Sent {
  _ = tasks.sleep(time)
  @check_clock()
}

// Resumes a player's seat on a new connection, whether or not their old one is still open.
pub fn World.resume(edit self, player: Str) -> Sent {
  _ = @connect(player)
  @send(player, "resume tonga {@key(player) else panic("they have no seat")}")
}

// Types a line that mustn't be refused.
pub fn World.play(edit self, player: Str, line: Str) {
  expect_no_refusal(@send(player, line)[player])
}

fn expect_no_refusal(reply: Str) { expect not reply.lines().any(line => line.starts_with("! ")) }

// The reply to a line that nobody else may hear of, and that mustn't change what any seat knows.
pub fn World.ask(edit self, player: Str, line: Str) -> Text {
  before = @views()
  sent = @send(player, line)
  expect sent.all((reader, text) => reader == player or text == "")
  expect @views() == before
  sent[player].trim_end()
}

fn World.views(self) -> List<View?> {
  table = @room() else return []
  table.names().map(name => room.view_of(table, name))
}

// Picks the first card in this player's hand.
pub fn World.pick(edit self, player: Str) -> Sent {
  view = @view(player) else panic("they have no seat")
  sent = @send(player, "pick {view.hand[0].name}")
  expect_no_refusal(sent[player])
  sent
}

// Plays a leg's five picks.
pub fn World.draft(edit self, players: [Text]) {
  for _ in 0..5 {
    for player in players { _ = @pick(player) }
  }
}
