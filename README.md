# Passengers on the Pumice

A pass-the-hand drafting game for two to six players, served over TCP. Sea creatures board a drifting stone raft, and have to land together with what they eat, which may belong to a rival.

## Play

Build the server and start it:

    stet build
    tmp/main --listen 127.0.0.1:9000

Each player connects with any line-by-line client, such as `nc 127.0.0.1 9000`. To try it alone against two computer players, type:

    join tonga ann
    bots 2
    start

Friends join the same room under their own names before someone types `start`. On the way to each of four islands:

1. **Draft.** Five times, `pick` a card, as in `pick crab`, and pass the hand on. `pick crab e` asks for piece e of the raft.
2. **Land.** Secretly send creatures ashore by number, as in `land 3 7`, or `stay`. Bargain with `say` first. Promises aren't binding.
3. **Sink.** Each piece soaks up water, faster if it's loaded, and the waterlogged ones go down with their passengers.
4. **Feed and score.** Whoever is short of food starves, on the raft and on the island. The colonies that last score their points, and one more for each portion that a rival eats.

`rules` explains it in full, `species` lists the cards, and `help` lists the commands.

Once one player has chosen, the others have two minutes, which `--turn-limit 5m` would make five. An autopilot plays for anyone who is out of time or cut off, until they're back. Connections aren't encrypted, and anyone who can reach the server can join a room that's waiting.

## What's proved

- A creature survives only if it eats its whole meal, of the right food, from survivors in the same place. So losses carry up the chain.
- No portion is eaten twice, and the survivors in a place never need more of a food than they give.
- No creature starves while enough of its food is left over.
- No piece carries more than its space, and nobody rides on one that has sunk. A pick is washed away only if no piece has room.
- A creature goes ashore only if its owner named it, and no player lands more than the island allows.
- Nothing on the board changes and no hand moves until every seat has chosen.
- A player's view of the game is the same whatever the others hold or have chosen, and whatever is still to be dealt. That each connection is sent only its own seat's view, and acts only for that seat, is only tested.

## What's only tested

Who eats first, when pieces sink, dealing and passing, scoring, the screens, the autopilot, and that each pick meets just one fate. So are rooms, keys and the turn clock, on a simulated network with players acting at once. test/run.stet plays forty full tables on the built server.

## Where things are

All of it is in src/.

| Modules | Job |
|-|-|
| species, food_chain, raft, island, voyage | the cards, the rules and the deal |
| board, game | what's in plain sight, and the secrets |
| screen, narration, guide, command, refusal | what players read and type |
| autopilot | the computer player |
| room, lobby, mail, talk, main | seats, clocks and connections |
