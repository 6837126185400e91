// These tests run the real main on a simulated network and clock, so a wait takes no time and a
// race can be repeated.
import tasks
import server/scenarios { checkpoint, close, send_sigterm, write_bytes }

fn with_server(scenario: fn()) {
  scenarios.run(main, settings: ["--listen", "127.0.0.1:8090"], scenario)
}

// Sends a line on the named connection, which stays open, and returns what arrives within a second.
fn send(connection: Str, line: Str) -> Text {
  write_bytes(connection, "{line}\n", 1s).bytes().utf8_lossy()
}

fn receive(connection: Str) -> Text { write_bytes(connection, "", 1s).bytes().utf8_lossy() }

// Seats these players in the room tonga, each on a connection of the same name.
fn gather(players: [Str]) {
  for player in players { _ = send(player, "join tonga {player}") }
  for player in players { _ = receive(player) }
}

test "a player is welcomed, is forgiven a typo, and can quit" with scenarios {
  with_server(() => {
    expect receive("ann").starts_with("~~~ Passengers on the Pumice ~~~\n")
    expect send("ann", "hlep") == "! I don't know that command. Type help for a list.\n"
    expect send("ann", " ") == ""
    expect send("ann", "help\r").starts_with("Commands:\n")

    reply = write_bytes("ann", "quit\nhelp\n", 1s)
    expect reply.bytes() == "Fair winds!\n" and reply.is_closed()
  })
}

test "anyone can list the species" with scenarios {
  with_server(() => {
    _ = receive("ann")
    expect send("ann", "species").lines().size == 16
  })
}

test "a web page's request is cut off before its body is obeyed" with scenarios {
  with_server(() => {
    _ = receive("browser")
    reply = write_bytes("browser", "POST / HTTP/1.1\r\nHost: a\r\n\r\nhelp\n", 1s)
    expect reply.is_closed() and not reply.bytes().contains("Commands")
  })
}

test "a shutdown doesn't wait for an idle player" with scenarios {
  with_server(() => {
    _ = receive("ann")
    since = checkpoint()
    send_sigterm()
    expect receive("ann") == "The server is shutting down.\n"
    expect since.exit_codes() == [0]
    elapsed_ms = checkpoint().at - since.at
    expect elapsed_ms < 3000
  })
}

test "players meet in a room, and other rooms don't hear them" with scenarios {
  with_server(() => {
    gather(["ann"])
    expect send("bo", "say hi").ends_with("! Join a room first: join ROOM NAME\n")
    expect send("bo", "join tonga ann") == "! Someone in that room has that name.\n"
    expect send("bo", "join tonga bo").contains("bo joins. In tonga: ann, bo.\n")
    expect send("bo", "join fiji bo") == "! You're in tonga. Type leave first.\n"
    _ = send("cy", "join fiji cy")

    expect send("bo", "say Hello") == "<bo> Hello\n"
    expect receive("ann") == "bo joins. In tonga: ann, bo.\n<bo> Hello\n"
    expect send("cy", "rooms") == "Waiting for players:\n  fiji: cy\n  tonga: ann, bo\n"
  })
}

test "a room closes when its last player has left or been cut off" with scenarios {
  with_server(() => {
    gather(["ann", "bo"])
    close("bo")
    expect receive("ann") == "bo leaves. In tonga: ann.\n"
    expect send("ann", "leave") == "You leave the room.\n"
    expect send("ann", "rooms").starts_with("No room is waiting")
  })
}

test "of seven players who join at once, six get a seat" with scenarios {
  with_server(() => {
    replies = simulate(only: [], () => tasks.map_index(7, i => send("p{i}", "join tonga p{i}")))
    expect replies.count(reply => reply.contains("! That room is full.")) == 1
    expect replies.count(reply => reply.contains(" joins.")) == 6
  })
}
