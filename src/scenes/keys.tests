// Being cut off, and resuming a seat with its key.
import tasks
import server/scenarios { close, wait, write_bytes }
import ../samples { pair, trio }
import ./helpers {
  draft, options, pause_at_a_landing, receive, resume_line, send, set_sail, simple_move,
  with_server,
}

test "a player who is cut off comes back to the same hand" with scenarios {
  with_server(() => {
    screens = set_sail(pair)
    expect resume_line(screens[0]) != resume_line(screens[1])
    close("ann")
    close("bob")

    // The autopilot hasn't played on in the empty room.
    back = send("phone", resume_line(screens[1]))
    expect back.contains("bob is back.") and options(back) == options(screens[1])

    // It does play for ann, now that bob would be kept waiting.
    expect send("phone", simple_move(back)).contains("ann's #1 ")
    expect send("ann", resume_line(screens[0])).contains("pick 2 of 5")
  })
}

test "a key moves a seat to a new connection, and closes the old one" with scenarios {
  with_server(() => {
    screens = set_sail(pair)
    expect send("ann", resume_line(screens[0])) == send("ann", "look")
    line = "{resume_line(screens[0])}\n"
    closed =
      simulate(only: [], () => tasks.map_index(2, i => write_bytes("new{i}", line, 1s).is_closed()))
    expect write_bytes("ann", "", 1s).is_closed()
    expect closed.sorted() == [false, true]
    expect receive("bob") == "ann is back.\nann is back.\n"
  })
}

test "a resume for the seat that a connection already holds does just what look does"
    with scenarios {
  with_server(() => {
    screens = set_sail(pair)
    line = resume_line(screens[1])
    close("bob")
    _ = receive("ann")
    _ = send("bob", line)
    expect send("bob", line) == send("bob", "look")
    expect receive("ann") == "bob is back.\n"

    _ = send("ann", simple_move(screens[0]))
    wait(122s)
    second = receive("ann")
    expect receive("bob").contains("Time's up.")
    expect send("bob", line) == "bob is back.\n" + send("bob", "look")
    expect receive("ann") == "bob is back.\n"
    expect send("ann", simple_move(second)).contains("Waiting for bob.")
  })
}

test "any other resume or join from a seat is refused, and costs nothing" with scenarios {
  with_server(() => {
    anns_line = resume_line(pause_at_a_landing()[0])
    for line in [Text("resume tonga 0123"), anns_line, "join fiji bob"] {
      expect send("bob", line)
        == "! You're playing in tonga. Typing leave would give up that seat for good.\n"
    }

    expect receive("ann") == ""
    for player in pair { expect send(player, "look").ends_with(", paused by bob.\n") }

    _ = send("di", "join fiji di")
    expect send("di", "resume tonga 0123") == "! You're in fiji. Type leave first.\n"
    expect send("di", "look").starts_with("In fiji: di.")
  })
}

test "when a seat's old and new connections both resume it, one keeps it and its pause"
    with scenarios {
  with_server(() => {
    line = "{resume_line(pause_at_a_landing()[1])}\n"

    // After a burst, the old connection always has a line that's waiting its turn.
    writes = [("bob", line.repeat(each(1, 100))), ("phone", line)]
    _ = simulate(only: [], () => tasks.map(writes, ((name, text)) => write_bytes(name, text, 1s)))
    wait(20s)
    expect send("ann", "look").ends_with(", paused by bob.\n")
    expect send("phone", "look").ends_with(", paused by bob.\n")
  })
}

test "a wrong key, or the key of a seat that was given up, closes the connection" with scenarios {
  with_server(() => {
    screens = set_sail(pair)
    _ = send("bob", "leave")
    line = each("resume tonga 00", "resume fiji 00", resume_line(screens[1]))
    reply = write_bytes("eve", "{line}\n", 1s)
    expect reply.bytes().ends_with("! No seat has that key. The game may be over.\n")
    expect reply.is_closed()
  })
}

test "a key that's nearly right, or is for another room, shows nothing of the seat" with scenarios {
  with_server(() => {
    key = Text(resume_line(set_sail(pair)[0]).trim_prefix("  resume tonga "))
    expect key.size == 32
    _ = send("cy", "join fiji cy")
    _ = receive("eve")
    guess = each(
      "tonga {key[..31]}",
      "tonga {key[..31]}x",
      "tonga x{key[1..]}",
      "tonga {key}0",
      "fiji {key}",
    )
    expect send("eve", "resume {guess}") == "! No seat has that key. The game may be over.\n"
    expect receive("ann") == ""
  })
}

test "keys follow their players into the next game, when the seats have shifted" with scenarios {
  with_server(() => {
    first = set_sail(trio)
    close("ann")
    players = trio[1..]
    var screens = copy first[1..]
    for _ in 0..4 {
      _ = draft(players, screens)
      _ = send("bob", "stay")
      screens[1] = send("cy", "stay")
      screens[0] = receive("bob")
    }

    expect screens.all(screen => screen.ends_with("In tonga: bob, cy. Type start to sail again.\n"))
    second = [send("bob", "start"), receive("cy")]
    for at, screen in second { expect resume_line(screen) == resume_line(first[at + 1]) }

    back = send("phone", resume_line(first[2]))
    expect back.contains("\ncy is back.\n") and options(back) == options(second[1])
    replaced = write_bytes("cy", "", 1s)
    expect replaced.bytes() == "Your seat was resumed on another connection.\n"
    expect replaced.is_closed()

    _ = receive("tablet")
    refused = write_bytes("tablet", "{resume_line(first[0])}\n", 1s)
    expect refused.bytes() == "! No seat has that key. The game may be over.\n"
    expect refused.is_closed()
  })
}

test "a player who has chosen ends the turn by coming back to an empty room" with scenarios {
  with_server(() => {
    screens = set_sail(pair)
    _ = send("ann", simple_move(screens[0]))
    close("ann")
    _ = receive("bob")
    close("bob")
    wait(1s)
    (until_then, rest) = send("ann", resume_line(screens[0])).cut_text("The picks are revealed")
    expect options(until_then) == options(screens[0])
    expect rest is some(next) and next.contains("pick 2 of 5")
  })
}

test "an abandoned game is kept for half an hour" with scenarios {
  with_server(() => {
    screens = set_sail(pair)
    close("ann")
    close("bob")
    minutes = each(29, 31)
    wait(1m * minutes)
    expect send("ann", resume_line(screens[0])).contains("ann is back.") == (minutes < 30)
  })
}
