// What each client has yet to be sent. Only a client's own task writes to its socket, so its
// replies and notices stay in order, and a slow client delays nobody else.
import shared_state { Table, Tx, Visitor }
import tasks

// A client that falls further behind than this is disconnected.
const max_outbox_size = 64 << 10
const output_added = tasks.Notify.new()

pub type ClientId = distinct Int

// What a room has to tell a client. Only `new` can make one, so a claim can limit who does.
pub type Notice { pub readonly client: ClientId, pub readonly lines: Text }

pub fn Notice.new(client: ClientId, take lines: Text) -> Notice { Notice { client, lines } }

// If `is_last` is set, the connection ends once the text has been sent.
pub data Outbox { text: Text = "", is_last: Bool = false }

pub type Mail { outboxes: Table<ClientId, Outbox> = Table(), opened: Int = 0 }

pub fn Mail.new() -> Mail { Mail {} }

pub fn Mail.visit_tables(edit self, edit visitor: Visitor) { @outboxes.visit(edit visitor) }

// Wakes whenever something is added to this client's outbox.
pub fn arrival(client: ClientId) -> tasks.Notify { output_added.derive(Int(client)) }

pub fn Mail.open(edit self) -> ClientId {
  @opened += 1
  client = ClientId(@opened)
  @outboxes.put(client, Outbox {})
  client
}

pub fn Mail.close(edit self, client: ClientId) { @outboxes.remove(client) }

// Sends one or more lines. The last newline is added here.
pub fn Mail.tell(edit self, edit tx: Tx, client: ClientId, lines: Str) {
  edit outbox = @outboxes.at_to_edit(client)
  if outbox.is_last { return }
  outbox.is_last = outbox.text.size + lines.size > max_outbox_size
  outbox.text.add(if outbox.is_last { "You fell too far behind.\n" } else { "{lines}\n" })
  tx.wake_all(arrival(client))
}

// Sends a last message, after which the connection is closed.
pub fn Mail.hang_up(edit self, edit tx: Tx, client: ClientId, lines: Str) {
  @tell(edit tx, client, lines)
  @outboxes.at_to_edit(client).is_last = true
}

pub fn Mail.is_closing(self, client: ClientId) -> Bool { @outboxes.at(client).is_last }

pub fn Mail.has_output(self, client: ClientId) -> Bool { @outboxes.at(client).text != "" }

pub fn Mail.take_outbox(edit self, client: ClientId) -> Outbox {
  replace(edit @outboxes.at_to_edit(client), Outbox {})
}

test "a client that falls too far behind is cut off" {
  var mail = Mail(), tx = Tx.for_test()
  client = mail.open()
  for _ in 0..100 { mail.tell(edit tx, client, "x".repeat(1000)) }
  outbox = mail.take_outbox(client)
  expect outbox.is_last and outbox.text.ends_with("x\nYou fell too far behind.\n")
  expect outbox.text.size < 66_000
}
