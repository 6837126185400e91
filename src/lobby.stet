// The state that all connections share. A change runs on a draft, so if it's refused or panics, the
// state stays as it was and the other connections carry on.
import shared_state { SharedState, Tx, Visitor }
import ./command { Command }
import ./guide
import ./mail { ClientId, Mail }
import ./species { Species }

pub shared port Shared = SharedState<Lobby>

pub type Lobby { pub mail: Mail = Mail() }

fn Lobby.visit_tables(edit self, edit visitor: Visitor) { @mail.visit_tables(edit visitor) }

pub fn new() -> SharedState<Lobby> { shared_state.new(Lobby {}, Lobby.visit_tables) }

pub fn Lobby.connect(edit self, edit tx: Tx) -> ClientId {
  client = @mail.open()
  @mail.tell(edit tx, client, guide.welcome)
  client
}

pub fn Lobby.disconnect(edit self, client: ClientId) { @mail.close(client) }

pub fn Lobby.obey(edit self, edit tx: Tx, client: ClientId, command: Command) {
  match command {
    :species => @mail.tell(edit tx, client, guide.cards(Species.all))
    :help => @mail.tell(edit tx, client, guide.help)
    :quit => @mail.hang_up(edit tx, client, "Fair winds!")
  }
}
