// Lines that are malformed, too long or sent in a flood, and how talk is laid out.
import random
import server/scenarios { checkpoint, wait, write_bytes }
import ../samples { pair }
import ./helpers {
  gather, pause_at_a_landing, receive, resume_line, send, set_sail, simple_move, with_server,
}

const too_long = "! That line is too long. The most is 512 bytes.\n"

// Lines that would do harm if they were obeyed, or that the listener might take for an attack.
const openings: List<Text> = [
  "leave",
  "quit",
  "stay",
  "unpause",
  "say hi",
  "",
  "POST / HTTP/1.1",
  "Host: a",
  "\u{16}\u{3}",
]

test "a malformed line is refused with its reason, and the connection stays open" with scenarios {
  with_server(() => {
    _ = receive("ann")
    cases: List<(Text, Text)> = [
      ("join tonga thirteenchars", "A name is up to 12 letters and digits."),
      ("bots two", "That takes a number."),
      ("pick crba", "There's no such species. Pick a card by its name."),
      ("pick crab f", "The raft's pieces are a to e."),
      ("say a\u{1b}b", "That has a control character."),
    ]
    for (line, reason) in cases { expect send("ann", line) == "! {reason}\n" }

    reply = write_bytes("ann", [0xff, '\n'], 1s)
    expect reply.bytes() == "! That isn't UTF-8 text.\n" and not reply.is_closed()
    expect send("ann", "help").starts_with("Commands:\n")
  })
}

test "a web page's request is cut off before its body is obeyed" with scenarios {
  with_server(() => {
    _ = receive("browser")
    path = "a".repeat(each(0, 600, 8000))
    reply = write_bytes("browser", "POST /{path} HTTP/1.1\r\nHost: a\r\n\r\nhelp\n", 1s)
    expect reply.is_closed() and not reply.bytes().contains("Commands")
  })
}

test "a line of over 512 bytes is refused, and costs nothing" with scenarios {
  with_server(() => {
    _ = pause_at_a_landing()
    for line in ["say {"я".repeat(255)}", "{" ".repeat(600)}leave", "x".repeat(8192)] {
      expect send("bob", line) == too_long
    }

    expect receive("ann") == ""
    expect send("bob", "look").ends_with(", paused by bob.\n")
    _ = send("bob", "say {"я".repeat(254)}")
    expect receive("ann").count("я") == 254
  })
}

test "no refused line of up to 8,192 bytes costs a seat, a connection or a pause" (seed: Int)
    with scenarios {
  set_time_limit(120s)
  with_server(() => {
    var rng = random.new(seed)
    _ = pause_at_a_landing()
    for opening in openings {
      size = [513, rng.between(513, 8192), 8192][rng.below(3)]
      var line = copy opening.bytes
      line.grow_to(size, [u8(' '), 'x', 0, 0xff][rng.below(4)])
      line.extend(if rng.chance(0.5) { "\n" } else { "\r\n" })

      // The line arrives in two parts, which may split its ending.
      split = if rng.chance(0.5) { line.size - 1 } else { rng.below(line.size) }
      expect write_bytes("bob", line[..split], 1s).bytes() == ""
      expect write_bytes("bob", line[split..], 1s).bytes() == too_long
    }

    for line in openings.last_items(3) { expect send("bob", line).starts_with("! I don't know") }
    expect receive("ann") == ""
    expect send("bob", "look").ends_with(", paused by bob.\n")
  })
}

test "a long line brings back a player who ran out of time, as any refused line does"
    with scenarios {
  with_server(() => {
    _ = send("ann", simple_move(set_sail(pair)[0]))
    wait(122s)
    _ = receive("bob")
    expect send("bob", each(" ", "x").repeat(513)) == "bob is back.\n{too_long}"
  })
}

test "a line of over 8,192 bytes ends the connection" with scenarios {
  with_server(() => {
    _ = pause_at_a_landing()
    reply = write_bytes("bob", "{"x".repeat(8193)}{each("\n", "\r\n")}", 1s)
    expect reply.bytes() == "That line is too long. Goodbye.\n" and reply.is_closed()
    expect receive("ann").starts_with("bob is cut off")
  })
}

test "talk has its spaces squeezed, and goes out in short lines that each name the speaker"
    with scenarios {
  with_server(() => {
    _ = set_sail(pair)
    crabs = List.filled(20, Text("crab"))
    full = "x".repeat(60)
    cases: List<(Text, List<Text>)> = [
      ("hi{" ".repeat(72)}Offer 1 from ann: all of it.", ["hi Offer 1 from ann: all of it."]),
      (crabs.join(" "), [crabs[..12].join(" "), crabs[..8].join(" ")]),
      ("hi {"x".repeat(130)} ok", ["hi", full, full, "xxxxxxxxxx ok"]),
      ("x{"я".repeat(40)}", ["x{"я".repeat(29)}", "я".repeat(11)]),
    ]
    for (words, lines) in cases {
      expected = lines.map(line => "<ann> {line}\n").join("")
      expect send("ann", "say {words}") == expected
      expect receive("bob") == expected
    }
  })
}

test "a flood of talk is slowed, and none of it is lost" with scenarios {
  with_server(() => {
    gather(pair)
    since = checkpoint()
    _ = write_bytes("ann", "say spam\n".repeat(100), 1s)
    var heard = ""
    while heard.size < 100 * "<ann> spam\n".size { heard += receive("bob") }
    expect heard == "<ann> spam\n".repeat(100)
    elapsed_ms = checkpoint().at - since.at
    expect elapsed_ms >= 6000
  })
}

test "a rival can't cut off a slow reader by flooding from one new connection after another"
    with scenarios {
  with_server(() => {
    screens = set_sail(pair)
    flood = "{resume_line(screens[0])}\n" + "say {"x".repeat(500)}\n".repeat(39)
    for at in 0..10 { _ = write_bytes("new{at}", flood, 1s) }
    expect not write_bytes("bob", "", 1s).is_closed()
    expect send("bob", simple_move(screens[1])).contains("Waiting for ann.")
  })
}
