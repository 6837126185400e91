// Time-outs and pauses, as the server's own timer finds them.
import tasks
import server/scenarios { close, wait, write_bytes }
import ../samples { pair, trio }
import ./helpers { draft, options, receive, send, set_sail, simple_move, with_server }

// ann picks, and 90s later bob pauses.
fn pause_with_30s_left() {
  _ = send("ann", simple_move(set_sail(pair)[0]))
  wait(90s)
  _ = send("bob", "pause")
}

test "a silent player holds up one turn for two minutes, and can come back" with scenarios {
  with_server(() => {
    screens = set_sail(pair)

    // There's no clock until someone is waiting.
    wait(10m)
    expect receive("bob") == ""
    _ = send("ann", simple_move(screens[0]))

    // Talking doesn't buy more time.
    wait(110s)
    expect not send("bob", "say hmm").contains("Time's up")
    wait(12s)
    expect receive("bob").starts_with("Time's up.")
    second = receive("ann")
    expect second.contains("bob is out of time") and second.contains("pick 2 of 5")

    third = send("ann", simple_move(second))
    expect third.contains("pick 3 of 5")
    expect send("bob", "look").contains("bob is back.")
    expect send("ann", simple_move(third)).contains("Waiting for bob.")
  })
}

test "a player who ran out of time is waited for again, even if their move is refused"
    with scenarios {
  with_server(() => {
    screens = set_sail(pair)
    _ = send("ann", simple_move(screens[0]))
    wait(122s)
    second = receive("ann")
    _ = receive("bob")

    reply = send("bob", "stay")
    expect send("ann", simple_move(second)).contains("Waiting for bob.")
    expect reply == "bob is back.\n! No island is in reach yet. It's time to pick.\n"
  })
}

test "a new game waits for a player who ran out of time at the end of the last" with scenarios {
  with_server(() => {
    var screens = set_sail(pair)
    for leg in 1..=4 {
      _ = draft(pair, screens)
      _ = send("ann", "stay")
      if leg == 4 { wait(122s) }
      screens[1] = if leg == 4 { receive("bob") } else { send("bob", "stay") }
      screens[0] = receive("ann")
    }

    expect screens[1].contains("Time's up.") and screens[1].contains("The voyage is over")
    screens = [send("ann", "start"), receive("bob")]
    expect not screens.any(screen => screen.contains("is back"))

    _ = send("ann", simple_move(screens[0]))
    expect receive("bob") == "ann has chosen.\nYou have 120s to choose.\n"
    expect send("ann", "look").ends_with("\nWaiting for bob: 120s left.\n")
    card = options(screens[1])[5]
    expect send("bob", "pick {card} a").contains("bob's #2 {card} boards a.")
  })
}

test "when two players run out of time, each hears of the other, and of nobody's cards"
    with scenarios {
  with_server(() => {
    screens = set_sail(trio)
    _ = send("ann", simple_move(screens[0]))
    wait(121s)
    expect receive("ann").starts_with("""
      bob is out of time, and the autopilot takes over.
      cy is out of time, and the autopilot takes over.

      The picks are revealed:
      """)
    expect receive("cy").starts_with("""
      ann has chosen.
      You have 120s to choose.
      bob is out of time, and the autopilot takes over.
      Time's up. The autopilot plays for you until you're back. Type look to return.

      The picks are revealed:
      """)
  })
}

test "the clock stops if the player who was waiting is cut off, and their choice stands"
    with scenarios {
  with_server(() => {
    screens = set_sail(pair)
    card = options(screens[0])[5]
    _ = send("ann", "pick {card} a")
    close("ann")
    wait(5m)
    expect not receive("bob").contains("Time's up")
    expect send("bob", simple_move(screens[1])).contains("ann's #1 {card} boards a.")
  })
}

test "of two players who pause at once, one does" with scenarios {
  with_server(() => {
    _ = send("ann", simple_move(set_sail(trio)[0]))
    players = trio[1..]
    replies = simulate(only: [], () => tasks.map(players, player => send(player, "pause")))
    is_refused = replies.map(reply => reply.contains("! The clock is already paused"))
    expect is_refused.sorted() == [false, true]
    expect receive("ann") == "{if is_refused[0] { "cy" } else { "bob" }} pauses the clock.\n"
  })
}

test "a pause at the deadline either prevents the time-out or is refused" with scenarios {
  with_server(() => {
    _ = send("ann", simple_move(set_sail(pair)[0]))
    wait(119.5s + 250ms * each(0..8))
    reply = send("bob", "pause")
    wait(1m)
    has_paused = reply.contains("bob pauses the clock.")
    expect has_paused != reply.contains("! No clock is running.")
    expect has_paused != receive("ann").contains("bob is out of time")
    if not has_paused { return }

    _ = send("bob", "unpause")
    wait(2s)
    expect receive("ann").contains("bob is out of time")
  })
}

test "a silent player's pause ends after five minutes, and the game goes on" with scenarios {
  with_server(() => {
    pause_with_30s_left()
    wait(299s)
    expect send("ann", "look").ends_with("\nWaiting for bob: 30s left, paused by bob.\n")
    wait(1s)
    for player in pair {
      expect receive(player)
        == "bob's five minutes of pause are up.\nThe clock runs again: 30s left.\n"
    }

    wait(27s)
    expect receive("ann") == ""
    wait(2s)
    expect receive("ann")
      .starts_with("bob is out of time, and the autopilot takes over.\n\nThe picks")
  })
}

test "a backlog of blank lines on a closed connection doesn't prolong a pause" with scenarios {
  with_server(() => {
    pause_with_30s_left()
    _ = write_bytes("bob", "\n".repeat(45_000), 1s)
    close("bob")
    wait(330s)
    expect receive("ann").contains("The picks are revealed")
  })
}

test "an hour of silence cuts a player off even in a pause, and the game goes on" with scenarios {
  with_server(() => {
    screens = set_sail(trio)
    _ = send("cy", "look")

    // What the others say doesn't keep cy's connection open.
    wait(55m)
    for player in ["bob", "ann"] { _ = send(player, "say hello?") }
    _ = send("ann", simple_move(screens[0]))
    wait(90s)
    _ = send("bob", "pause")
    wait(209s)
    expect send("ann", "look").ends_with("\nWaiting for bob, cy: 30s left, paused by bob.\n")
    wait(2s)
    expect receive("ann") == "cy is cut off, and the autopilot takes over until they're back.\n"
    wait(121s)
    expect receive("ann").starts_with("""
      bob's five minutes of pause are up.
      The clock runs again: 30s left.
      bob is out of time, and the autopilot takes over.

      The picks are revealed:
      """)
  })
}
