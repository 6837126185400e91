# Passengers on the Pumice

This is a server for a pass-the-hand drafting game, which two to six players reach over TCP with any line-by-line client. Sea creatures board a drifting stone raft, and have to land together with what they eat, which may belong to a rival. Whoever scores the most for the colonies that last wins.

## Start a game

Build the server and start it:

    stet build
    tmp/main --listen 127.0.0.1:9000

Connect from another terminal:

    nc 127.0.0.1 9000

Here ann starts a game against two computer players, and makes her first pick. Type the lines that are marked with `>`, without the mark.

    ~~~ Passengers on the Pumice ~~~
    Draft sea creatures onto a drifting stone raft, and land them with what they eat.
    Type join ROOM NAME to sit down, rules to learn the game, or help.
    > join tonga ann
    ann joins. In tonga: ann.
    Type start when everyone is here, or bots N to add computer players.
    > bots 2
    In tonga: ann, bot-1, bot-2.
    > start
    Off we drift! If you're cut off, reconnect and type:
      resume tonga e4fb75b792819914dda724e365f4b258

    The currents lead past:
      1. Wrasse Reef: 4 space each, wrasse +3
      2. Oyster Cay: 5 space each, oyster +3
      3. Barnacle Stack: 6 space each, barnacle +3
      4. Crab Key: 8 space each, crab +3

    == Leg 1 of 4, to Wrasse Reef: pick 1 of 5 ==
      piece  space  float  after this island
      a        0/9      6  sinks if 3 or more space stays
      b        0/9      9  sinks if 6 or more space stays
      c        0/9     15  floats
      d        0/9     27  floats
      e       0/12     48  floats
    Aboard:
      ann    0 pts
      bot-1  0 pts
      bot-2  0 pts
    Spare food: none
    Your hand (the rest go to bot-1):
      species    space  needs        gives        points
      diatoms        1  -            3 plankton        1
      sargassum      2  -            5 weed            2
      barnacle       1  1 plankton   1 shellfish       2
      coral          2  2 plankton   2 polyps          5
      starfish       2  3 shellfish  -                 8
      moray          2  2 fish       -                13
    Your move: pick SPECIES [PIECE]
    > pick diatoms
    You pick the diatoms.

    The picks are revealed:
      ann's #1 diatoms boards e.
      bot-1's #2 diatoms boards e.
      bot-2's #3 algae boards e.

The screen for the second pick follows. The deal is random, so your key on the `resume` line, the islands and the species that they favor, your hand and the bots' picks will all differ. If your hand has no diatoms, pick any card that it does have.

## How to play

Friends join the same room under their own names before someone types `start`. The raft passes four islands, and each leg of the voyage has four steps:

1. **Draft.** Five times, `pick` a card, as in `pick crab`, and pass the hand on. `pick crab e` asks for piece e of the raft.
2. **Land.** Secretly send creatures ashore by number, as in `land 3 7`, or `stay`. You can bargain with `say` first. Promises aren't binding, but a pact is.
3. **Sink.** Each piece soaks up water, faster if it's loaded, and the waterlogged ones go down with their passengers.
4. **Feed and score.** Whoever is short of food starves, on the raft and on the island. The colonies that last score their points, and one more for each portion that a rival eats.

`rules` explains it in full, `species` lists the cards, and `help` lists the commands.

### Pacts

At a landing, two players can agree to go ashore together.

- `try 1 2 4` shows you alone the report that there would be if just those creatures landed, whoever owns them.
- `offer 1 2 4` proposes the whole landing of you and one rival. It needs at least one creature each, and each share has to fit the shore. You're both shown the points, and who would starve. You have one offer at a time, and `withdraw` ends it.
- `accept 1` makes offer 1 a pact, and `decline 1` turns it down. A pact becomes both players' choice, and neither can change it, even by leaving.

The others learn only that you have a pact, and their elders can still take your food. A bot answers at once, and accepts just if it would score more than it could alone. `look` shows your offers, your pact, and who else has one.

### The clock

Once one player has chosen, the others have two minutes. Starting the server with `--turn-limit 5m` would make that five, and the limit can be from `1s` to `30m`. An autopilot plays for anyone who is out of time or cut off, until they're back. `look` ends with who is being waited for, and how long they have.

If you're being waited for, `pause` stops the clock for a short break. Talk, choices and bargaining go on. The clock runs again from where it stopped when you type `unpause`, choose or make a pact, and also if you leave or are cut off. You have five minutes of pause in all for each pick or landing, and reconnecting doesn't renew them. When they're up, the clock runs again by itself.

### Talk and connections

Talk goes out in short lines that each begin with the speaker's name, as in `<ann> hello`, so that it can't pass for an offer or any other word from the server. That protects screens of 80 columns or more. On a narrower one, check an offer with `look`.

If you're cut off, reconnect and type the `resume` line that you were shown when the game began. If you already have that seat, it just does what `look` does. A line of over 512 bytes is refused, and one of over 8,192 closes the connection.

## A server for friends

The server is meant for people who trust each other, and has these limits:

- Connections aren't encrypted, and anyone who can reach the server can join a room that's waiting.
- Anyone can fill the server. One client could take all 5,000 rooms, which would push out every game whose players are all cut off, and keep others from opening a room.
- Games don't outlive a restart.
- Nobody waits for a player who is cut off, so the game may be over before they're back.
- Silence counts during a pause. An hour of it cuts a player off, even one who is only waiting.

## What's proved

`stet prove --thorough` proves the rules in this section for every input. Wherever a proof stops short, the rest is listed under [What's only tested](#whats-only-tested). The proofs don't rule out an internal error. A command that meets one is undone.

**Feeding one place**

- A creature survives only if it eats its whole meal, of the right food, from survivors in the same place. So losses carry up the chain.
- No portion is eaten twice, and the survivors in a place never need more of a food than they give.
- No creature starves while enough of its food is left over, or because a younger one ate first.
- The eldest eat first. Each portion comes from the eater's owner while they have one, and otherwise from a rival, and in both cases from the eldest host that has any left.

The proofs take the creatures as listed with the eldest first.

**The draft**

- Any card in a player's hand may be picked, and no other. A pick that names a piece is refused if that piece already has no room for it.
- The picks that are revealed are the ones that were chosen, one for each seat, and just those board the raft.
- The lowest score boards first. A pick gets the piece that it named if that has room, and otherwise the most buoyant one that does.
- No piece carries more than its space, and nobody rides on one that has sunk. A pick is washed away only if no piece has room.
- The rest of each hand goes to the neighbor in that leg's direction, or is dropped after the fifth pick.
- Each leg has five picks and then a landing, and the game goes on until the route's last island.

**A landfall**

- A party is accepted just when it's the player's own, it fits on the shore, and they have no pact. Exactly those who were named by their owners go ashore, and they leave the raft.
- The island feeds just those who landed. Each becomes a colony or starves, by the rules of feeding.
- Each piece soaks by the load that stayed, and one that sinks takes just those who are on it. The raft then feeds just those who are left. At the last island it neither sinks nor feeds.
- A score is exactly the points of the player's own colonies that lasted, the islands' bonuses, and one for each of their portions that a rival ate there. A draft scores nothing, and earlier islands never change.
- The winners are just those with the highest score.

**Pacts and forecasts**

- A pact is made only by accepting an offer that's open to that seat, under that number. It has that offer's terms, and binds just its two players. Their other offers end.
- A pact lasts until the reveal, and then exactly its creatures go ashore for those two, whatever they or the autopilot do. Making or ending an offer changes no choice.
- A forecast is given just when it's a landing, the creatures are aboard and each share fits. If just those creatures do land, the landfall is the one that was forecast.

**Turns**

A player is *present* if they're connected and aren't out of time.

- A new game waits for everyone who is connected, even if they ran out of time in the last.
- A turn ends just when someone is present, and everyone who is present has chosen.
- Unless it's paused, the clock runs just while one of them has chosen and another hasn't. It starts with the whole limit, and isn't extended while it runs.
- Nobody is timed out before the deadline, or while the clock is paused. A time-out affects just those who hadn't chosen.
- A player can pause just when the clock is running, they're being waited for and they have some pause left, and only they can unpause. Neither command changes a choice, an offer or a pact.
- A pause lasts until its player unpauses, chooses, is no longer present or has no pause left. The clock then goes on with exactly the time that was left, or is off if nobody is kept waiting.
- A pause is due to end within five minutes. However it ends, its player keeps just the part that they hadn't used, and resuming a seat adds nothing to that.

These are proved of `start`, `pause`, `unpause`, time-outs, and the step that brings a room's turn and clock up to date.

**Talk**

- Every line that talk is laid out in begins with the speaker's name in angle brackets, and is under 80 bytes.

**Secrets**

- Nothing on the board changes and no hand moves until every seat has chosen. The autopilot never replaces a player's choice.
- What a room tells a player, even in a refusal, doesn't depend on the others' hands, choices, keys or offers to each other, or on what's still to be dealt. That holds through joining, talk, choices, forecasts, offers and their answers, pauses, time-outs, lost connections and resumed seats.
- A player does learn who has chosen, who has a pact with whom, what's on the clock, and their own offers and pact. At a reveal they learn its outcome, and their own next hand.
- An offer that's replaced by one to someone else looks to its rival just like one that's withdrawn.
- A room finds a seat for a key only if it's exactly that seat's key.

The proof of secrecy stops at the room, and says nothing of how long a reply takes.

## What's only tested

`stet test --thorough --scripts` runs the tests. They check the rules in this section, which no proof covers.

**The game**

- Hands are dealt as they should be, tied players take turns to board, and the autopilot plays sensibly.
- Creatures keep their order, and each a number of its own, from one island to the next.
- Each pick meets just one fate over a whole game.

**Bargaining**

- An offer names just two players' creatures, offers are numbered in order, and both players are told when one ends.
- A bot accepts just the offers that beat what it could score alone.
- The autopilot never accepts an offer for a player who is away.

src/bargaining.tests has worked cases, and src/pact.tests compares people's random bargaining with a plain model.

**The clock**

- The step that brings a room's turn and clock up to date follows every change to a room.
- No other command, such as `say` or `offer`, resets the clock, breaks a pause or renews the five minutes. Each new turn does renew them.
- A player is timed out at the deadline, and is waited for again once they're back. A pause that's due ends within a second.
- Nobody can hold up a game for good by leaving or falling silent, even in a pause.

src/turn_clock.tests compares the clock, and the seconds that are shown, with a plain model.

**What players type and read**

- Commands are read correctly, and the screens and reports say what happened.
- The room sends talk in just the lines that were laid out, under the right name. Those lines keep every word and break where they should, which src/speech.tests checks against a plain model.

**Seats and secrets**

- A connection acts for just its own seat, needs the key to resume one, and is sent just its own lines.
- A bot's yes or no depends on no secret. The bot is given just the board and the terms.
- No `resume`, `join` or refused line of up to 8,192 bytes costs a seated player their seat, connection or pause.

src/session.tests plays random games in two worlds that differ only in secrets, and compares what a player is sent. It also tries drawn rooms and keys all through random games, and src/scenes/lines.tests draws long lines.

**The server**

- Rooms, the making of keys and the pace of lines are tested in src/scenes/, on a simulated network with players acting at once.
- No command's work grows with the number of rooms, which src/lobby.tests checks on a full server.
- The built server plays forty full tables at once in test/run.stet.

## Where things are

The program is in src/, and each module's tests are beside it. AGENTS.md says where a new test goes.

| Modules | Job |
|-|-|
| species, food_chain, raft, island, voyage | the cards, the rules and the deal |
| board, game | what's in plain sight, and the secrets |
| pact, bargaining | offers and pacts, and who may know of them |
| autopilot | the computer player |
| screen, narration, speech, guide, command, refusal | what players read and type |
| turn_clock | the rules of the clock and its pauses |
| room | one table's seats |
| room/turns, room/offers, room/timekeeping, room/notices | the rest of a room: its turns, its offers, its clock and what it tells players |
| lobby, directory, mail, pace | all the rooms, each client's outbox, and the pace of lines |
| session, main | one connection, and starting the server |
| secrecy, proofs/ | the proof that a room keeps secrets, and lemmas |
| samples.tests, world.tests | the helpers that tests share |
| scenes/ | the tests that run the real main on a simulated network |
