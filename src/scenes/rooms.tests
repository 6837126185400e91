// Meeting in a room, adding bots, starting a game and leaving one.
import tasks
import server/scenarios { close }
import ../samples { pair }
import ./helpers { gather, receive, send, set_sail, simple_move, with_server }

test "players meet in a room, and other rooms don't hear them" with scenarios {
  with_server(() => {
    gather(["ann"])
    expect send("bob", "say hi").ends_with("! Join a room first: join ROOM NAME\n")
    expect send("bob", "join tonga ann") == "! Someone in that room has that name.\n"
    expect send("bob", "join tonga bob").contains("bob joins. In tonga: ann, bob.\n")
    expect send("bob", "join fiji bob") == "! You're in tonga. Type leave first.\n"
    _ = send("cy", "join fiji cy")

    expect send("bob", "say Hello") == "<bob> Hello\n"
    expect receive("ann") == "bob joins. In tonga: ann, bob.\n<bob> Hello\n"
    expect send("cy", "rooms") == "Waiting for players:\n  fiji: cy\n  tonga: ann, bob\n"
  })
}

test "a room closes when its last player has left or been cut off" with scenarios {
  with_server(() => {
    gather(pair)
    close("bob")
    expect receive("ann") == "bob leaves. In tonga: ann.\n"
    expect send("ann", "leave") == "You leave the room.\n"
    expect send("ann", "rooms").starts_with("No room is waiting")
  })
}

test "of seven players who join at once, six get a seat" with scenarios {
  with_server(() => {
    replies = simulate(only: [], () => tasks.map_index(7, i => send("p{i}", "join tonga p{i}")))
    expect replies.count(reply => reply.contains("! That room is full.")) == 1
    expect replies.count(reply => reply.contains(" joins.")) == 6
  })
}

test "bots can fill a room, and sit after the people whenever they're set" with scenarios {
  with_server(() => {
    gather(["ann"])
    _ = receive("bob")
    _ = send("ann", "bots 5")
    expect send("bob", "rooms") == "No room is waiting for players. Join any name to open one.\n"
    expect send("bob", "join tonga bob") == "! That room is full.\n"

    _ = send("ann", "bots 1")
    expect send("bob", "join tonga bob").starts_with("bob joins. In tonga: ann, bot-1, bob.\n")
    expect send("bob", "bots 2") == "In tonga: ann, bob, bot-1, bot-2.\n"
    expect send("bob", "bots 0") == "In tonga: ann, bob.\n"
  })
}

test "a game needs two to six players, and takes no more once it has begun" with scenarios {
  with_server(() => {
    gather(["ann"])
    expect send("ann", "start").starts_with("! It takes two.")
    expect send("ann", "stay").starts_with("! The game hasn't begun.")
    expect send("ann", "bots 6") == "! The room has seats for only 5 bots.\n"
    _ = send("ann", "bots 5")
    expect send("ann", "bots 1") == "In tonga: ann, bot-1.\n"
    _ = send("ann", "start")
    expect send("ann", "stay") == "! No island is in reach yet. It's time to pick.\n"
    for line in ["start", "bots 0"] {
      expect send("ann", line) == "! A game is under way in tonga.\n"
    }

    expect send("bob", "join tonga bob").ends_with("! A game is under way in tonga.\n")
    expect send("bob", "rooms").starts_with("No room is waiting")
  })
}

test "a game goes on to its end when a player leaves, and the room can play again" with scenarios {
  with_server(() => {
    screens = set_sail(pair)
    _ = send("ann", simple_move(screens[0]))
    _ = send("bob", "leave")
    var screen = receive("ann")
    expect screen.starts_with("bob leaves, and the autopilot takes over.\n\nThe picks are revealed")
    for _ in 1..24 { screen = send("ann", simple_move(screen)) }
    expect screen.contains("== The voyage is over ==")
    expect screen.ends_with("In tonga: ann. Type start to sail again.\n")

    _ = send("bob", "join tonga bob")
    expect send("bob", "start").contains("== Leg 1 of 4")
  })
}
