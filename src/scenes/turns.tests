// What players see of picks, landings and pacts, even when they act at once.
import tasks
import server/scenarios { close, wait }
import ../samples { pair, trio }
import ./helpers { draft, options, receive, resume_line, send, set_sail, simple_move, with_server }

// The rows of the table of the raft's pieces on this screen.
fn piece_rows(screen: Str) -> List<Text> {
  table = screen.cut_text("after this island\n").1 else panic("{screen}")
  table.cut_text("\nAboard").0.lines().map(row => Text(row))
}

test "the others learn only that a player has chosen, until everyone has" with scenarios {
  with_server(() => {
    screens = set_sail(pair)
    hand = options(screens[0])
    before = send("bob", "look")
    expect send("ann", "pick {hand[0]} a")
      .starts_with("You pick the {hand[0]}, for piece a.\nWaiting for bob.")
    expect receive("bob") == "ann has chosen.\nYou have 120s to choose.\n"
    _ = send("ann", "pick {hand[5]} b")
    expect send("bob", "look") == before + "Waiting for bob: 120s left.\n"

    revealed = "ann's #1 {hand[5]} boards b.\n  bob's #2 {options(screens[1])[0]} boards e.\n"
    next = send("bob", simple_move(screens[1]))
    expect next.contains(revealed) and receive("ann").contains(revealed)
    expect options(next) == hand[..5]
  })
}

test "players who pick at once see one reveal" with scenarios {
  with_server(() => {
    screens = set_sail(trio)
    replies =
      simulate(only: [], () => tasks.map_index(3, i => send(trio[i], simple_move(screens[i]))))
    for i, reply in replies {
      heard = reply + receive(trio[i])
      expect heard.count("The picks are revealed") == 1 and heard.count(" boards ") == 3
    }
  })
}

test "a landing party stays secret through a refusal and a resumed seat, until a time-out"
    with scenarios {
  with_server(() => {
    first = set_sail(trio)
    own = options(draft(trio, first)[0])
    before = send("bob", "look")

    expect send("ann", "land {own[0]}").starts_with("You send ashore {own[0]} ")
    expect send("ann", "land 99") == "! You have no creature #99 aboard.\n"
    _ = send("ann", "land {own[1]}")
    close("ann")
    expect receive("bob")
      == "ann has chosen.\nYou have 120s to choose.\n"
        + "ann is cut off, and the autopilot takes over until they're back.\n"
    expect send("phone", resume_line(first[0])).contains("You send ashore {own[1]} ")
    expect receive("bob") == "ann is back.\nYou have 120s to choose.\n"

    // A rival is refused in the same words, whether or not the creature is in the party.
    for number in own {
      expect send("bob", "land {number}") == "! You have no creature {number} aboard.\n"
    }

    expect send("bob", "look") == before + "Waiting for bob, cy: 120s left.\n"
    _ = send("bob", "stay")
    wait(2m)
    landfall = receive("bob")
    expect landfall.starts_with("cy is out of time, and the autopilot takes over.\n\nLandfall at")
    expect own.filter(number => landfall.contains("\n    {number} ")) == [own[1]]
  })
}

test "players who land at once see one landfall, with each one's party" with scenarios {
  with_server(() => {
    parties = draft(trio, set_sail(trio)).map(screen => options(screen)[0])
    replies = simulate(only: [], () => tasks.map_index(3, i => send(trio[i], "land {parties[i]}")))
    for i, reply in replies {
      heard = reply + receive(trio[i])
      expect heard.count("Landfall at") == 1 and heard.count("\n    #") == 3
      expect parties.all(number => heard.contains("\n    {number} "))
      until_then = heard.cut_text("Landfall at").0
      expect parties.filter(number => until_then.contains("{number} ")) == [parties[i]]
    }
  })
}

test "an acceptance that races a change of mind binds to the terms it named, or not at all"
    with scenarios {
  with_server(() => {
    own = draft(trio, set_sail(trio)).map(screen => options(screen))
    _ = send("ann", "offer {own[0][0]} {own[1][0]}")
    lines = [each("withdraw", "offer {own[0][1]} {own[1][1]}", "land {own[0][1]}"), "accept 1"]
    replies = simulate(only: [], () => tasks.map_index(2, i => send(trio[i], lines[i])))
    has_pact = replies[1].contains("ann and bob have made a pact.")
    expect has_pact == not replies[1].contains("! No offer 1 is open to you.")
    expect has_pact or not lines[0].starts_with("land")

    for player in trio[..2] {
      expect send(player, "stay").contains("! You have a pact") == has_pact
    }

    report = send("cy", "stay")
    expect report.contains("Landfall at")
    landed = own.flat_map(numbers => numbers).filter(number => report.contains("\n    {number} "))
    expect landed == if has_pact { [own[0][0], own[1][0]].list() } else { [] }
  })
}

test "of three offers round the table that are accepted at once, one becomes a pact"
    with scenarios {
  with_server(() => {
    own = draft(trio, set_sail(trio)).map(screen => options(screen)[0])
    for i, player in trio { _ = send(player, "offer {own[i]} {own[(i + 1) % 3]}") }
    replies = simulate(only: [], () => tasks.map(trio, player => send(player, "accept 1")))
    expect replies.count(reply => reply.contains("! No offer 1 is open to you.")) == 2
    expect replies.all(reply => reply.count("have made a pact.") == 1)
  })
}

test "screens say when a hand goes no further, and when the raft no longer matters" with scenarios {
  with_server(() => {
    var screens = set_sail(pair), shown = List<Text>()
    for turn in 0..24 {
      shown.push(screens[0])
      moves = screens.map(screen => if turn % 6 == 5 { "stay" } else { simple_move(screen) })
      _ = send("ann", moves[0])
      screens[1] = send("bob", moves[1])
      screens[0] = receive("ann")
    }

    expect shown[3].contains("pick 4 of 5")
      and shown[3].contains("\nYour hand (the rest go to bob):\n")
    expect shown[4].contains("\nYour hand (the last pick of this leg):\n")
    expect shown[17].contains("Leg 3 of 4") and shown[17].contains(": landing ==")
    expect not piece_rows(shown[17]).any(row => row.contains("drifts away"))
    for screen in shown[18..] {
      rows = piece_rows(screen)
      expect not rows.is_empty() and rows.all(row => row.ends_with("drifts away"))
    }
  })
}
