// The players who sit together. A room uses no ports: it leaves what they should be told in
// `notices`, for the lobby to deliver.
import ./command { Name }
import ./mail { ClientId }
import ./refusal { refuse }

const max_players = 6

data Seat { name: Text, client: ClientId }

pub data Notice { client: ClientId, lines: Text }

pub type Room { name: Name, seats: List<Seat> = [], notices: List<Notice> = [] }

pub fn Room.new(take name: Name) -> Room { Room { name } }

pub fn Room.take_notices(edit self) -> List<Notice> { @notices.take() }

pub fn Room.names(self) -> List<Text> { @seats.map(seat => seat.name) }

pub fn Room.is_open(self) -> Bool { @seats.size < max_players }

// Nobody is here, and nobody can come back.
pub fn Room.is_deserted(self) -> Bool { @seats.is_empty() }

pub fn Room.seat_of(self, client: ClientId) -> Size {
  @seats.find_where(seat => seat.client == client) else panic("the lobby knows who is where")
}

fn Room.tell(edit self, seat: Size, lines: Str) {
  @notices.push(Notice { client: @seats[seat].client, lines })
}

fn Room.tell_all(edit self, lines: Str) {
  for seat in 0..@seats.size { @tell(seat, lines) }
}

fn Room.roster(self) -> Text { "In {@name}: {@names().join(", ")}." }

pub fn Room.join(edit self, client: ClientId, name: Name) {
  if not @is_open() { refuse("That room is full.") }
  if @names().has(name) { refuse("Someone in that room has that name.") }
  @seats.push(Seat { name, client })
  @tell_all("{name} joins. {@roster()}")
}

pub fn Room.leave(edit self, seat: Size) {
  name = @seats.remove(seat).name
  @tell_all("{name} leaves. {@roster()}")
}

// The brackets keep a player's words from passing for the server's.
pub fn Room.say(edit self, seat: Size, words: Str) { @tell_all("<{@seats[seat].name}> {words}") }
