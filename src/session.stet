// Handles one connection: it passes each line to the lobby, and sends whatever is in its outbox.
import net
import rate_limit
import shared_state
import tasks
import server/listener
import ./command { Command }
import ./lobby { Shared }
import ./mail { ClientId }
import ./pace

pub const options: listener.Options = listener.Options {
  idle_timeout: 1h,
  shutdown_timeout: 4s,
  files_per_connection: 0,
  memory_per_connection: 128 << 10,
  limits: tasks.Limits { cpu: :per_slice(10s), memory: 8 << 20 },
}

// However the connection ends, even in a panic, its Session is dropped, and that runs the cleanup.
unique type Session { client: ClientId } cleanup disconnect(client)

fn disconnect(client: ClientId) {
  shared_state.change(Shared, (state, tx) => state.disconnect(edit tx, client))
}

pub fn handle_connection(edit connection: listener.Connection) {
  session = Session { client: shared_state.change(Shared, (state, tx) => state.connect(edit tx)) }
  var bucket = rate_limit.Bucket.full(pace.per_connection, Clock.monotonic())
  loop {
    outbox = shared_state.change(Shared, (state, _) => state.mail.take_outbox(session.client))
    connection.send(outbox.text)
    if outbox.is_last { return }

    connection.mark_idle()
    line = connection.read_line_or(
      command.max_read_size,
      mail.arrival(session.client),
      () => shared_state.read(Shared, state => state.mail.has_output(session.client)),
    ) else continue

    keep_pace(edit connection, edit bucket)
    handle_line(session.client, line)
  }
}

fn keep_pace(edit connection: listener.Connection, edit bucket: rate_limit.Bucket) {
  while bucket.try_take(pace.per_connection, Clock.monotonic()) is :wait(delay) {
    connection.flush()
    if tasks.sleep(delay) is not :woke { fail listener.EndReason.aborted }
  }
}

pub fn handle_line(client: ClientId, line: [u8]) {
  request = command.of_line(line) else return
  carry_out(client, request) catch e {
    shared_state.change(Shared, (state, tx) => state.mail.tell(edit tx, client, "! {e.reason}"))
  }
}

fn carry_out(client: ClientId, request: Command) {
  shared_state.change(Shared, (state, tx) => state.hear(edit tx, client))
  shared_state.change(Shared, (state, tx) => state.obey(edit tx, client, request))
}

// The listener calls this whenever a connection ends, unless handle_connection returned normally.
pub fn send_goodbye(socket: net.Conn, reason: listener.EndReason) {
  goodbye = match reason {
    :full => "The server is full. Try again later.\n"
    :draining => "The server is shutting down.\n"
    :idle => "You've been silent for too long. Goodbye.\n"
    :too_long => "That line is too long. Goodbye.\n"
    :stopped(_) | :closed | :aborted => return
  }

  _ = Net.write(socket, goodbye)
}
