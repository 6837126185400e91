// Starting and stopping the server, and what a newcomer is told. The other tests that run the real
// main are in scenes/.
import server/scenarios { checkpoint, run_command, send_sigterm, write_bytes }
import ./samples { pair }
import ./scenes/helpers { receive, send, set_sail, simple_move, with_server }

test "the server doesn't start with a turn limit outside 1s to 30m" with scenarios {
  scenarios.run(main, autostart: false, () => {
    ended = run_command("--listen 127.0.0.1:8090 --turn-limit {each("0s", "31m")}")
    expect ended.exit_code == 2 and ended.stderr.contains("has to be from 1s to 30m")
    expect not ended.stdout.contains("listening")
  })
}

test "a player is given the turn limit that the server was started with" with scenarios {
  (limit, seconds) = each(("1s", 1), ("5m", 300), ("30m", 1800))
  scenarios.run(main, settings: ["--listen", "127.0.0.1:8090", "--turn-limit", limit], () => {
    _ = send("ann", simple_move(set_sail(pair)[0]))
    expect receive("bob") == "ann has chosen.\nYou have {seconds}s to choose.\n"
  })
}

test "a player is welcomed, is forgiven a typo, and can quit" with scenarios {
  with_server(() => {
    expect receive("ann").starts_with("~~~ Passengers on the Pumice ~~~\n")
    expect send("ann", "hlep") == "! I don't know that command. Type help for a list.\n"
    expect send("ann", " ") == ""
    expect send("ann", "help\r").starts_with("Commands:\n")

    reply = write_bytes("ann", "quit\nhelp\n", 1s)
    expect reply.bytes() == "Fair winds!\n" and reply.is_closed()
  })
}

test "anyone can read the rules and list the species" with scenarios {
  with_server(() => {
    _ = receive("ann")
    expect send("ann", "rules").contains("pass the rest on, 5 times.")
    expect send("ann", "species").lines().size == 16
  })
}

test "a shutdown doesn't wait for an idle player" with scenarios {
  with_server(() => {
    _ = receive("ann")
    since = checkpoint()
    send_sigterm()
    expect receive("ann") == "The server is shutting down.\n"
    expect since.exit_codes() == [0]
    elapsed_ms = checkpoint().at - since.at
    expect elapsed_ms < 3000
  })
}
