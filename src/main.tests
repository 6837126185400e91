// These tests run the real main on a simulated network and clock, so a wait takes no time and a
// race can be repeated.
import random
import tasks
import server/scenarios { checkpoint, close, run_command, send_sigterm, wait, write_bytes }
import ./samples { pair, trio }

fn with_server(scenario: fn()) {
  scenarios.run(main, settings: ["--listen", "127.0.0.1:8090"], scenario)
}

// Sends a line on the named connection, which stays open, and returns what arrives within a second.
fn send(connection: Str, line: Str) -> Text {
  write_bytes(connection, "{line}\n", 1s).bytes().utf8_lossy()
}

fn receive(connection: Str) -> Text { write_bytes(connection, "", 1s).bytes().utf8_lossy() }

// Seats these players in the room tonga, each on a connection of the same name.
fn gather(players: [Text]) {
  for player in players { _ = send(player, "join tonga {player}") }
  for player in players { _ = receive(player) }
}

// Starts a game, and returns the screen that each player is shown.
fn set_sail(players: [Text]) -> List<Text> {
  gather(players)
  first = send(players[0], "start")
  [first].list() + players[1..].map(receive)
}

// The first word of each row in the last table of cards: a species, or a creature's number.
fn options(screen: Str) -> List<Text> {
  lines = screen.lines()
  heading = lines.find_last_where(line => line.starts_with("  species")) else panic("{screen}")
  rows = lines[heading + 1..].filter(line => line.starts_with("  "))
  rows.map(row => Text(row.words().first() else panic("{screen}")))
}

// A legal move for the last turn on this screen.
fn simple_move(screen: Str) -> Text {
  prompt = screen.lines().last_where(line => line.starts_with("Your move")) else panic("{screen}")
  if prompt == "Your move: stay" { return "stay" }
  "{if prompt.contains("pick") { "pick" } else { "land" }} {options(screen)[0]}"
}

// Plays a leg's five picks from these screens, and returns each player's screen for the landing.
fn draft(players: [Text], take screens: List<Text>) -> List<Text> {
  for _ in 0..5 {
    for at, player in players { screens[at] = send(player, simple_move(screens[at])) }
    for at, player in players { screens[at] += receive(player) }
  }

  screens
}

fn resume_line(screen: Str) -> Text {
  screen.lines().first_where(line => line.starts_with("  resume ")) else panic("{screen}")
}

test "the server doesn't start with a turn limit outside 1s to 30m" with scenarios {
  scenarios.run(main, autostart: false, () => {
    ended = run_command("--listen 127.0.0.1:8090 --turn-limit {each("0s", "31m")}")
    expect ended.exit_code == 2 and ended.stderr.contains("has to be from 1s to 30m")
    expect not ended.stdout.contains("listening")
  })
}

test "a player is given the turn limit that the server was started with" with scenarios {
  (limit, seconds) = each(("1s", 1), ("5m", 300), ("30m", 1800))
  scenarios.run(main, settings: ["--listen", "127.0.0.1:8090", "--turn-limit", limit], () => {
    _ = send("ann", simple_move(set_sail(pair)[0]))
    expect receive("bob") == "ann has chosen.\nYou have {seconds}s to choose.\n"
  })
}

test "a player is welcomed, is forgiven a typo, and can quit" with scenarios {
  with_server(() => {
    expect receive("ann").starts_with("~~~ Passengers on the Pumice ~~~\n")
    expect send("ann", "hlep") == "! I don't know that command. Type help for a list.\n"
    expect send("ann", " ") == ""
    expect send("ann", "help\r").starts_with("Commands:\n")

    reply = write_bytes("ann", "quit\nhelp\n", 1s)
    expect reply.bytes() == "Fair winds!\n" and reply.is_closed()
  })
}

test "anyone can read the rules and list the species" with scenarios {
  with_server(() => {
    _ = receive("ann")
    expect send("ann", "rules").contains("pass the rest on, 5 times.")
    expect send("ann", "species").lines().size == 16
  })
}

test "a web page's request is cut off before its body is obeyed" with scenarios {
  with_server(() => {
    _ = receive("browser")
    path = "a".repeat(each(0, 600, 8000))
    reply = write_bytes("browser", "POST /{path} HTTP/1.1\r\nHost: a\r\n\r\nhelp\n", 1s)
    expect reply.is_closed() and not reply.bytes().contains("Commands")
  })
}

test "a shutdown doesn't wait for an idle player" with scenarios {
  with_server(() => {
    _ = receive("ann")
    since = checkpoint()
    send_sigterm()
    expect receive("ann") == "The server is shutting down.\n"
    expect since.exit_codes() == [0]
    elapsed_ms = checkpoint().at - since.at
    expect elapsed_ms < 3000
  })
}

test "players meet in a room, and other rooms don't hear them" with scenarios {
  with_server(() => {
    gather(["ann"])
    expect send("bob", "say hi").ends_with("! Join a room first: join ROOM NAME\n")
    expect send("bob", "join tonga ann") == "! Someone in that room has that name.\n"
    expect send("bob", "join tonga bob").contains("bob joins. In tonga: ann, bob.\n")
    expect send("bob", "join fiji bob") == "! You're in tonga. Type leave first.\n"
    _ = send("cy", "join fiji cy")

    expect send("bob", "say Hello") == "<bob> Hello\n"
    expect receive("ann") == "bob joins. In tonga: ann, bob.\n<bob> Hello\n"
    expect send("cy", "rooms") == "Waiting for players:\n  fiji: cy\n  tonga: ann, bob\n"
  })
}

test "a room closes when its last player has left or been cut off" with scenarios {
  with_server(() => {
    gather(pair)
    close("bob")
    expect receive("ann") == "bob leaves. In tonga: ann.\n"
    expect send("ann", "leave") == "You leave the room.\n"
    expect send("ann", "rooms").starts_with("No room is waiting")
  })
}

test "of seven players who join at once, six get a seat" with scenarios {
  with_server(() => {
    replies = simulate(only: [], () => tasks.map_index(7, i => send("p{i}", "join tonga p{i}")))
    expect replies.count(reply => reply.contains("! That room is full.")) == 1
    expect replies.count(reply => reply.contains(" joins.")) == 6
  })
}

test "the others learn only that a player has chosen, until everyone has" with scenarios {
  with_server(() => {
    screens = set_sail(pair)
    hand = options(screens[0])
    before = send("bob", "look")
    expect send("ann", "pick {hand[0]} a")
      .starts_with("You pick the {hand[0]}, for piece a.\nWaiting for bob.")
    expect receive("bob") == "ann has chosen.\nYou have 120s to choose.\n"
    _ = send("ann", "pick {hand[5]} b")
    expect send("bob", "look") == before + "Waiting for bob: 120s left.\n"

    revealed = "ann's #1 {hand[5]} boards b.\n  bob's #2 {options(screens[1])[0]} boards e.\n"
    next = send("bob", simple_move(screens[1]))
    expect next.contains(revealed) and receive("ann").contains(revealed)
    expect options(next) == hand[..5]
  })
}

test "players who pick at once see one reveal" with scenarios {
  with_server(() => {
    screens = set_sail(trio)
    replies =
      simulate(only: [], () => tasks.map_index(3, i => send(trio[i], simple_move(screens[i]))))
    for i, reply in replies {
      heard = reply + receive(trio[i])
      expect heard.count("The picks are revealed") == 1 and heard.count(" boards ") == 3
    }
  })
}

test "a landing party stays secret through a refusal and a resumed seat, until a time-out"
    with scenarios {
  with_server(() => {
    first = set_sail(trio)
    own = options(draft(trio, first)[0])
    before = send("bob", "look")

    expect send("ann", "land {own[0]}").starts_with("You send ashore {own[0]} ")
    expect send("ann", "land 99") == "! You have no creature #99 aboard.\n"
    _ = send("ann", "land {own[1]}")
    close("ann")
    expect receive("bob")
      == "ann has chosen.\nYou have 120s to choose.\n"
        + "ann is cut off, and the autopilot takes over until they're back.\n"
    expect send("phone", resume_line(first[0])).contains("You send ashore {own[1]} ")
    expect receive("bob") == "ann is back.\nYou have 120s to choose.\n"

    // A rival is refused in the same words, whether or not the creature is in the party.
    for number in own {
      expect send("bob", "land {number}") == "! You have no creature {number} aboard.\n"
    }

    expect send("bob", "look") == before + "Waiting for bob, cy: 120s left.\n"
    _ = send("bob", "stay")
    wait(2m)
    landfall = receive("bob")
    expect landfall.starts_with("cy is out of time, and the autopilot takes over.\n\nLandfall at")
    expect own.filter(number => landfall.contains("\n    {number} ")) == [own[1]]
  })
}

test "players who land at once see one landfall, with each one's party" with scenarios {
  with_server(() => {
    parties = draft(trio, set_sail(trio)).map(screen => options(screen)[0])
    replies = simulate(only: [], () => tasks.map_index(3, i => send(trio[i], "land {parties[i]}")))
    for i, reply in replies {
      heard = reply + receive(trio[i])
      expect heard.count("Landfall at") == 1 and heard.count("\n    #") == 3
      expect parties.all(number => heard.contains("\n    {number} "))
      until_then = heard.cut_text("Landfall at").0
      expect parties.filter(number => until_then.contains("{number} ")) == [parties[i]]
    }
  })
}

test "an acceptance that races a change of mind binds to the terms it named, or not at all"
    with scenarios {
  with_server(() => {
    own = draft(trio, set_sail(trio)).map(screen => options(screen))
    _ = send("ann", "offer {own[0][0]} {own[1][0]}")
    lines = [each("withdraw", "offer {own[0][1]} {own[1][1]}", "land {own[0][1]}"), "accept 1"]
    replies = simulate(only: [], () => tasks.map_index(2, i => send(trio[i], lines[i])))
    has_pact = replies[1].contains("ann and bob have made a pact.")
    expect has_pact == not replies[1].contains("! No offer 1 is open to you.")
    expect has_pact or not lines[0].starts_with("land")

    for player in trio[..2] {
      expect send(player, "stay").contains("! You have a pact") == has_pact
    }

    report = send("cy", "stay")
    expect report.contains("Landfall at")
    landed = own.flat_map(numbers => numbers).filter(number => report.contains("\n    {number} "))
    expect landed == if has_pact { [own[0][0], own[1][0]].list() } else { [] }
  })
}

test "of three offers round the table that are accepted at once, one becomes a pact"
    with scenarios {
  with_server(() => {
    own = draft(trio, set_sail(trio)).map(screen => options(screen)[0])
    for i, player in trio { _ = send(player, "offer {own[i]} {own[(i + 1) % 3]}") }
    replies = simulate(only: [], () => tasks.map(trio, player => send(player, "accept 1")))
    expect replies.count(reply => reply.contains("! No offer 1 is open to you.")) == 2
    expect replies.all(reply => reply.count("have made a pact.") == 1)
  })
}

test "bots can fill a room, and sit after the people whenever they're set" with scenarios {
  with_server(() => {
    gather(["ann"])
    _ = receive("bob")
    _ = send("ann", "bots 5")
    expect send("bob", "rooms") == "No room is waiting for players. Join any name to open one.\n"
    expect send("bob", "join tonga bob") == "! That room is full.\n"

    _ = send("ann", "bots 1")
    expect send("bob", "join tonga bob").starts_with("bob joins. In tonga: ann, bot-1, bob.\n")
    expect send("bob", "bots 2") == "In tonga: ann, bob, bot-1, bot-2.\n"
    expect send("bob", "bots 0") == "In tonga: ann, bob.\n"
  })
}

test "a game needs two to six players, and takes no more once it has begun" with scenarios {
  with_server(() => {
    gather(["ann"])
    expect send("ann", "start").starts_with("! It takes two.")
    expect send("ann", "stay").starts_with("! The game hasn't begun.")
    expect send("ann", "bots 6") == "! The room has seats for only 5 bots.\n"
    _ = send("ann", "bots 5")
    expect send("ann", "bots 1") == "In tonga: ann, bot-1.\n"
    _ = send("ann", "start")
    expect send("ann", "stay") == "! No island is in reach yet. It's time to pick.\n"
    for line in ["start", "bots 0"] {
      expect send("ann", line) == "! A game is under way in tonga.\n"
    }

    expect send("bob", "join tonga bob").ends_with("! A game is under way in tonga.\n")
    expect send("bob", "rooms").starts_with("No room is waiting")
  })
}

// The rows of the table of the raft's pieces on this screen.
fn piece_rows(screen: Str) -> List<Text> {
  table = screen.cut_text("after this island\n").1 else panic("{screen}")
  table.cut_text("\nAboard").0.lines().map(row => Text(row))
}

test "screens say when a hand goes no further, and when the raft no longer matters" with scenarios {
  with_server(() => {
    var screens = set_sail(pair), shown = List<Text>()
    for turn in 0..24 {
      shown.push(screens[0])
      moves = screens.map(screen => if turn % 6 == 5 { "stay" } else { simple_move(screen) })
      _ = send("ann", moves[0])
      screens[1] = send("bob", moves[1])
      screens[0] = receive("ann")
    }

    expect shown[3].contains("pick 4 of 5")
      and shown[3].contains("\nYour hand (the rest go to bob):\n")
    expect shown[4].contains("\nYour hand (the last pick of this leg):\n")
    expect shown[17].contains("Leg 3 of 4") and shown[17].contains(": landing ==")
    expect not piece_rows(shown[17]).any(row => row.contains("drifts away"))
    for screen in shown[18..] {
      rows = piece_rows(screen)
      expect not rows.is_empty() and rows.all(row => row.ends_with("drifts away"))
    }
  })
}

test "a game goes on to its end when a player leaves, and the room can play again" with scenarios {
  with_server(() => {
    screens = set_sail(pair)
    _ = send("ann", simple_move(screens[0]))
    _ = send("bob", "leave")
    var screen = receive("ann")
    expect screen.starts_with("bob leaves, and the autopilot takes over.\n\nThe picks are revealed")
    for _ in 1..24 { screen = send("ann", simple_move(screen)) }
    expect screen.contains("== The voyage is over ==")
    expect screen.ends_with("In tonga: ann. Type start to sail again.\n")

    _ = send("bob", "join tonga bob")
    expect send("bob", "start").contains("== Leg 1 of 4")
  })
}

test "a player who is cut off comes back to the same hand" with scenarios {
  with_server(() => {
    screens = set_sail(pair)
    expect resume_line(screens[0]) != resume_line(screens[1])
    close("ann")
    close("bob")

    // The autopilot hasn't played on in the empty room.
    back = send("phone", resume_line(screens[1]))
    expect back.contains("bob is back.") and options(back) == options(screens[1])

    // It does play for ann, now that bob would be kept waiting.
    expect send("phone", simple_move(back)).contains("ann's #1 ")
    expect send("ann", resume_line(screens[0])).contains("pick 2 of 5")
  })
}

test "a key moves a seat to a new connection, and closes the old one" with scenarios {
  with_server(() => {
    screens = set_sail(pair)
    expect send("ann", resume_line(screens[0])) == send("ann", "look")
    line = "{resume_line(screens[0])}\n"
    closed =
      simulate(only: [], () => tasks.map_index(2, i => write_bytes("new{i}", line, 1s).is_closed()))
    expect write_bytes("ann", "", 1s).is_closed()
    expect closed.sorted() == [false, true]
    expect receive("bob") == "ann is back.\nann is back.\n"
  })
}

test "a resume for the seat that a connection already holds does just what look does"
    with scenarios {
  with_server(() => {
    screens = set_sail(pair)
    line = resume_line(screens[1])
    close("bob")
    _ = receive("ann")
    _ = send("bob", line)
    expect send("bob", line) == send("bob", "look")
    expect receive("ann") == "bob is back.\n"

    _ = send("ann", simple_move(screens[0]))
    wait(122s)
    second = receive("ann")
    expect receive("bob").contains("Time's up.")
    expect send("bob", line) == "bob is back.\n" + send("bob", "look")
    expect receive("ann") == "bob is back.\n"
    expect send("ann", simple_move(second)).contains("Waiting for bob.")
  })
}

// At the first landing, ann stays aboard and bob pauses. Returns the game's first screens.
fn pause_at_a_landing() -> List<Text> {
  first = set_sail(pair)
  _ = draft(pair, first)
  _ = send("ann", "stay")
  _ = send("bob", "pause")
  _ = receive("ann")
  first
}

test "any other resume or join from a seat is refused, and costs nothing" with scenarios {
  with_server(() => {
    anns_line = resume_line(pause_at_a_landing()[0])
    for line in [Text("resume tonga 0123"), anns_line, "join fiji bob"] {
      expect send("bob", line)
        == "! You're playing in tonga. Typing leave would give up that seat for good.\n"
    }

    expect receive("ann") == ""
    for player in pair { expect send(player, "look").ends_with(", paused by bob.\n") }

    _ = send("di", "join fiji di")
    expect send("di", "resume tonga 0123") == "! You're in fiji. Type leave first.\n"
    expect send("di", "look").starts_with("In fiji: di.")
  })
}

test "when a seat's old and new connections both resume it, one keeps it and its pause"
    with scenarios {
  with_server(() => {
    line = "{resume_line(pause_at_a_landing()[1])}\n"

    // After a burst, the old connection always has a line that's waiting its turn.
    writes = [("bob", line.repeat(each(1, 100))), ("phone", line)]
    _ = simulate(only: [], () => tasks.map(writes, ((name, text)) => write_bytes(name, text, 1s)))
    wait(20s)
    expect send("ann", "look").ends_with(", paused by bob.\n")
    expect send("phone", "look").ends_with(", paused by bob.\n")
  })
}

test "a wrong key, or the key of a seat that was given up, closes the connection" with scenarios {
  with_server(() => {
    screens = set_sail(pair)
    _ = send("bob", "leave")
    line = each("resume tonga 00", "resume fiji 00", resume_line(screens[1]))
    reply = write_bytes("eve", "{line}\n", 1s)
    expect reply.bytes().ends_with("! No seat has that key. The game may be over.\n")
    expect reply.is_closed()
  })
}

test "a key that's nearly right, or is for another room, shows nothing of the seat" with scenarios {
  with_server(() => {
    key = Text(resume_line(set_sail(pair)[0]).trim_prefix("  resume tonga "))
    expect key.size == 32
    _ = send("cy", "join fiji cy")
    _ = receive("eve")
    guess = each(
      "tonga {key[..31]}",
      "tonga {key[..31]}x",
      "tonga x{key[1..]}",
      "tonga {key}0",
      "fiji {key}",
    )
    expect send("eve", "resume {guess}") == "! No seat has that key. The game may be over.\n"
    expect receive("ann") == ""
  })
}

test "keys follow their players into the next game, when the seats have shifted" with scenarios {
  with_server(() => {
    first = set_sail(trio)
    close("ann")
    players = trio[1..]
    var screens = copy first[1..]
    for _ in 0..4 {
      _ = draft(players, screens)
      _ = send("bob", "stay")
      screens[1] = send("cy", "stay")
      screens[0] = receive("bob")
    }

    expect screens.all(screen => screen.ends_with("In tonga: bob, cy. Type start to sail again.\n"))
    second = [send("bob", "start"), receive("cy")]
    for at, screen in second { expect resume_line(screen) == resume_line(first[at + 1]) }

    back = send("phone", resume_line(first[2]))
    expect back.contains("\ncy is back.\n") and options(back) == options(second[1])
    replaced = write_bytes("cy", "", 1s)
    expect replaced.bytes() == "Your seat was resumed on another connection.\n"
    expect replaced.is_closed()

    _ = receive("tablet")
    refused = write_bytes("tablet", "{resume_line(first[0])}\n", 1s)
    expect refused.bytes() == "! No seat has that key. The game may be over.\n"
    expect refused.is_closed()
  })
}

test "a player who has chosen ends the turn by coming back to an empty room" with scenarios {
  with_server(() => {
    screens = set_sail(pair)
    _ = send("ann", simple_move(screens[0]))
    close("ann")
    _ = receive("bob")
    close("bob")
    wait(1s)
    (until_then, rest) = send("ann", resume_line(screens[0])).cut_text("The picks are revealed")
    expect options(until_then) == options(screens[0])
    expect rest is some(next) and next.contains("pick 2 of 5")
  })
}

test "a silent player holds up one turn for two minutes, and can come back" with scenarios {
  with_server(() => {
    screens = set_sail(pair)

    // There's no clock until someone is waiting.
    wait(10m)
    expect receive("bob") == ""
    _ = send("ann", simple_move(screens[0]))

    // Talking doesn't buy more time.
    wait(110s)
    expect not send("bob", "say hmm").contains("Time's up")
    wait(12s)
    expect receive("bob").starts_with("Time's up.")
    second = receive("ann")
    expect second.contains("bob is out of time") and second.contains("pick 2 of 5")

    third = send("ann", simple_move(second))
    expect third.contains("pick 3 of 5")
    expect send("bob", "look").contains("bob is back.")
    expect send("ann", simple_move(third)).contains("Waiting for bob.")
  })
}

test "a player who ran out of time is waited for again, even if their move is refused"
    with scenarios {
  with_server(() => {
    screens = set_sail(pair)
    _ = send("ann", simple_move(screens[0]))
    wait(122s)
    second = receive("ann")
    _ = receive("bob")

    reply = send("bob", "stay")
    expect send("ann", simple_move(second)).contains("Waiting for bob.")
    expect reply == "bob is back.\n! No island is in reach yet. It's time to pick.\n"
  })
}

test "a new game waits for a player who ran out of time at the end of the last" with scenarios {
  with_server(() => {
    var screens = set_sail(pair)
    for leg in 1..=4 {
      _ = draft(pair, screens)
      _ = send("ann", "stay")
      if leg == 4 { wait(122s) }
      screens[1] = if leg == 4 { receive("bob") } else { send("bob", "stay") }
      screens[0] = receive("ann")
    }

    expect screens[1].contains("Time's up.") and screens[1].contains("The voyage is over")
    screens = [send("ann", "start"), receive("bob")]
    expect not screens.any(screen => screen.contains("is back"))

    _ = send("ann", simple_move(screens[0]))
    expect receive("bob") == "ann has chosen.\nYou have 120s to choose.\n"
    expect send("ann", "look").ends_with("\nWaiting for bob: 120s left.\n")
    card = options(screens[1])[5]
    expect send("bob", "pick {card} a").contains("bob's #2 {card} boards a.")
  })
}

test "when two players run out of time, each hears of the other, and of nobody's cards"
    with scenarios {
  with_server(() => {
    screens = set_sail(trio)
    _ = send("ann", simple_move(screens[0]))
    wait(121s)
    expect receive("ann").starts_with("""
      bob is out of time, and the autopilot takes over.
      cy is out of time, and the autopilot takes over.

      The picks are revealed:
      """)
    expect receive("cy").starts_with("""
      ann has chosen.
      You have 120s to choose.
      bob is out of time, and the autopilot takes over.
      Time's up. The autopilot plays for you until you're back. Type look to return.

      The picks are revealed:
      """)
  })
}

test "the clock stops if the player who was waiting is cut off, and their choice stands"
    with scenarios {
  with_server(() => {
    screens = set_sail(pair)
    card = options(screens[0])[5]
    _ = send("ann", "pick {card} a")
    close("ann")
    wait(5m)
    expect not receive("bob").contains("Time's up")
    expect send("bob", simple_move(screens[1])).contains("ann's #1 {card} boards a.")
  })
}

test "of two players who pause at once, one does" with scenarios {
  with_server(() => {
    _ = send("ann", simple_move(set_sail(trio)[0]))
    players = trio[1..]
    replies = simulate(only: [], () => tasks.map(players, player => send(player, "pause")))
    is_refused = replies.map(reply => reply.contains("! The clock is already paused"))
    expect is_refused.sorted() == [false, true]
    expect receive("ann") == "{if is_refused[0] { "cy" } else { "bob" }} pauses the clock.\n"
  })
}

test "a pause at the deadline either prevents the time-out or is refused" with scenarios {
  with_server(() => {
    _ = send("ann", simple_move(set_sail(pair)[0]))
    wait(119.5s + 250ms * each(0..8))
    reply = send("bob", "pause")
    wait(1m)
    has_paused = reply.contains("bob pauses the clock.")
    expect has_paused != reply.contains("! No clock is running.")
    expect has_paused != receive("ann").contains("bob is out of time")
    if not has_paused { return }

    _ = send("bob", "unpause")
    wait(2s)
    expect receive("ann").contains("bob is out of time")
  })
}

// ann picks, and 90s later bob pauses.
fn pause_with_30s_left() {
  _ = send("ann", simple_move(set_sail(pair)[0]))
  wait(90s)
  _ = send("bob", "pause")
}

test "a silent player's pause ends after five minutes, and the game goes on" with scenarios {
  with_server(() => {
    pause_with_30s_left()
    wait(299s)
    expect send("ann", "look").ends_with("\nWaiting for bob: 30s left, paused by bob.\n")
    wait(1s)
    for player in pair {
      expect receive(player)
        == "bob's five minutes of pause are up.\nThe clock runs again: 30s left.\n"
    }

    wait(27s)
    expect receive("ann") == ""
    wait(2s)
    expect receive("ann")
      .starts_with("bob is out of time, and the autopilot takes over.\n\nThe picks")
  })
}

test "a backlog of blank lines on a closed connection doesn't prolong a pause" with scenarios {
  with_server(() => {
    pause_with_30s_left()
    _ = write_bytes("bob", "\n".repeat(45_000), 1s)
    close("bob")
    wait(330s)
    expect receive("ann").contains("The picks are revealed")
  })
}

test "an hour of silence cuts a player off even in a pause, and the game goes on" with scenarios {
  with_server(() => {
    screens = set_sail(trio)
    _ = send("cy", "look")

    // What the others say doesn't keep cy's connection open.
    wait(55m)
    for player in ["bob", "ann"] { _ = send(player, "say hello?") }
    _ = send("ann", simple_move(screens[0]))
    wait(90s)
    _ = send("bob", "pause")
    wait(209s)
    expect send("ann", "look").ends_with("\nWaiting for bob, cy: 30s left, paused by bob.\n")
    wait(2s)
    expect receive("ann") == "cy is cut off, and the autopilot takes over until they're back.\n"
    wait(121s)
    expect receive("ann").starts_with("""
      bob's five minutes of pause are up.
      The clock runs again: 30s left.
      bob is out of time, and the autopilot takes over.

      The picks are revealed:
      """)
  })
}

test "an abandoned game is kept for half an hour" with scenarios {
  with_server(() => {
    screens = set_sail(pair)
    close("ann")
    close("bob")
    minutes = each(29, 31)
    wait(1m * minutes)
    expect send("ann", resume_line(screens[0])).contains("ann is back.") == (minutes < 30)
  })
}

test "talk has its spaces squeezed, and goes out in short lines that each name the speaker"
    with scenarios {
  with_server(() => {
    _ = set_sail(pair)
    crabs = List.filled(20, Text("crab"))
    full = "x".repeat(60)
    cases: List<(Text, List<Text>)> = [
      ("hi{" ".repeat(72)}Offer 1 from ann: all of it.", ["hi Offer 1 from ann: all of it."]),
      (crabs.join(" "), [crabs[..12].join(" "), crabs[..8].join(" ")]),
      ("hi {"x".repeat(130)} ok", ["hi", full, full, "xxxxxxxxxx ok"]),
      ("x{"я".repeat(40)}", ["x{"я".repeat(29)}", "я".repeat(11)]),
    ]
    for (words, lines) in cases {
      expected = lines.map(line => "<ann> {line}\n").join("")
      expect send("ann", "say {words}") == expected
      expect receive("bob") == expected
    }
  })
}

test "a flood of talk is slowed, and none of it is lost" with scenarios {
  with_server(() => {
    gather(pair)
    since = checkpoint()
    _ = write_bytes("ann", "say spam\n".repeat(100), 1s)
    var heard = ""
    while heard.size < 100 * "<ann> spam\n".size { heard += receive("bob") }
    expect heard == "<ann> spam\n".repeat(100)
    elapsed_ms = checkpoint().at - since.at
    expect elapsed_ms >= 6000
  })
}

test "a rival can't cut off a slow reader by flooding from one new connection after another"
    with scenarios {
  with_server(() => {
    screens = set_sail(pair)
    flood = "{resume_line(screens[0])}\n" + "say {"x".repeat(500)}\n".repeat(39)
    for at in 0..10 { _ = write_bytes("new{at}", flood, 1s) }
    expect not write_bytes("bob", "", 1s).is_closed()
    expect send("bob", simple_move(screens[1])).contains("Waiting for ann.")
  })
}

test "a malformed line is refused with its reason, and the connection stays open" with scenarios {
  with_server(() => {
    _ = receive("ann")
    cases: List<(Text, Text)> = [
      ("join tonga thirteenchars", "A name is up to 12 letters and digits."),
      ("bots two", "That takes a number."),
      ("pick crba", "There's no such species. Pick a card by its name."),
      ("pick crab f", "The raft's pieces are a to e."),
      ("say a\u{1b}b", "That has a control character."),
    ]
    for (line, reason) in cases { expect send("ann", line) == "! {reason}\n" }

    reply = write_bytes("ann", [0xff, '\n'], 1s)
    expect reply.bytes() == "! That isn't UTF-8 text.\n" and not reply.is_closed()
    expect send("ann", "help").starts_with("Commands:\n")
  })
}

const too_long = "! That line is too long. The most is 512 bytes.\n"

test "a line of over 512 bytes is refused, and costs nothing" with scenarios {
  with_server(() => {
    _ = pause_at_a_landing()
    for line in ["say {"я".repeat(255)}", "{" ".repeat(600)}leave", "x".repeat(8192)] {
      expect send("bob", line) == too_long
    }

    expect receive("ann") == ""
    expect send("bob", "look").ends_with(", paused by bob.\n")
    _ = send("bob", "say {"я".repeat(254)}")
    expect receive("ann").count("я") == 254
  })
}

// Lines that would do harm if they were obeyed, or that the listener might take for an attack.
const openings: List<Text> = [
  "leave",
  "quit",
  "stay",
  "unpause",
  "say hi",
  "",
  "POST / HTTP/1.1",
  "Host: a",
  "\u{16}\u{3}",
]

test "no refused line of up to 8,192 bytes costs a seat, a connection or a pause" (seed: Int)
    with scenarios {
  set_time_limit(120s)
  with_server(() => {
    var rng = random.new(seed)
    _ = pause_at_a_landing()
    for opening in openings {
      size = [513, rng.between(513, 8192), 8192][rng.below(3)]
      var line = copy opening.bytes
      line.grow_to(size, [u8(' '), 'x', 0, 0xff][rng.below(4)])
      line.extend(if rng.chance(0.5) { "\n" } else { "\r\n" })

      // The line arrives in two parts, which may split its ending.
      split = if rng.chance(0.5) { line.size - 1 } else { rng.below(line.size) }
      expect write_bytes("bob", line[..split], 1s).bytes() == ""
      expect write_bytes("bob", line[split..], 1s).bytes() == too_long
    }

    for line in openings.last_items(3) { expect send("bob", line).starts_with("! I don't know") }
    expect receive("ann") == ""
    expect send("bob", "look").ends_with(", paused by bob.\n")
  })
}

test "a long line brings back a player who ran out of time, as any refused line does"
    with scenarios {
  with_server(() => {
    _ = send("ann", simple_move(set_sail(pair)[0]))
    wait(122s)
    _ = receive("bob")
    expect send("bob", each(" ", "x").repeat(513)) == "bob is back.\n{too_long}"
  })
}

test "a line of over 8,192 bytes ends the connection" with scenarios {
  with_server(() => {
    _ = pause_at_a_landing()
    reply = write_bytes("bob", "{"x".repeat(8193)}{each("\n", "\r\n")}", 1s)
    expect reply.bytes() == "That line is too long. Goodbye.\n" and reply.is_closed()
    expect receive("ann").starts_with("bob is cut off")
  })
}
