# Notes

## Open questions

SPEC.md is a brief, so the species, the numbers and the commands are ours. These readings of it could have gone another way:

- **Is the raft one place, or is each piece a place?** It's one place. Pieces matter only for space and for sinking.
- **Does being eaten kill a creature?** No. A card is a small population that gives a few portions and lives on.
- **What if a player never chooses?** "Once everyone has chosen" would let one player hold up a game for good, so an autopilot chooses for a player who has gone or run out of time.
- **Should a game outlive the server?** It doesn't. Games are short, and are kept in memory.
- **Should the raft sink and feed at the last island?** It doesn't, since nobody on it can score. So the last report leaves out those who would have drowned or starved aboard.
- **Will strangers be able to reach the server?** It assumes friends: there's no encryption, no private room, and no limit on the rooms of one address. So one client can fill all 5,000 rooms in a second, which pushes out every game whose players are all cut off, and keeps others from opening a room for as long as its connections stay. A limit for each address would stop that, and would also bind a club that shares one.
- **Should a player who returns partway through a turn get more time?** They get what's left on the clock, and aren't told how much that is.

## Rules that must always hold

1. My creature survives only if enough of its food survives in the same place, so a loss carries all the way up the chain.
2. No portion of food is eaten twice.
3. My creature never starves while enough of its food is left over.
4. Nobody sees my hand, or learns what I picked or whom I'm landing, until everyone has chosen. Then all choices are revealed together.
5. No piece of the raft and no shore takes more than it has space for.
6. Only I can send my creatures ashore, and I score only for colonies that last.
7. Nobody can hold up my game for good by leaving or falling silent.
8. Nobody else is shown my key, and nobody can take my seat without it.

## Other rules

The game's own rules are the text that the `rules` command prints, in src/guide.stet.

- Each leg is dealt from a whole deck. A hand has two plants and four animals, and its last card is dropped.
- Hands pass to the next seat on legs 1 and 3, and to the previous one on legs 2 and 4.
- Players who are tied on score take turns to board first. Those who are tied at the end share the win.
- Creatures starve only at an island, so an animal may be drafted before its food.
- A colony is scored once. Nothing happens to an island after the raft has passed it.
- A choice can be changed until the reveal, and it stands if its player is then cut off. The others are told that a player has chosen, but not of a change of mind or a refusal.
- Anyone in a room may set its bots or start its game. Nobody can join a game that's under way, or watch one.
- After a game the room stays together for another, without those who left or were cut off.
- The turn clock runs only while a player who is connected has chosen and is waiting. A player who runs out of time isn't waited for again until they type something, even if it's refused. That carries over into the room's next game.
- The autopilot sees only what its seat would, and never moves unless a player is waiting.
- `leave` gives up a seat for good. After `quit` or a lost connection, the key that's shown at the start of the game resumes it, and closes any older connection to that seat. A wrong key closes the connection.
- A game whose players have all been cut off is kept for 30 minutes. The server holds 5,000 rooms, and when it's full the game that has been abandoned for longest makes way.
- Names of rooms and players are up to 12 letters and digits, and are put in lower case. `rooms` lists the 50 that have been open for longest.
- After a burst of 40 lines, a connection is slowed to 10 a second. It's closed after a line of over 512 bytes, an hour of silence, or falling 64 KB behind.
- A seat keeps that pace too, with a burst of 50, however many connections join or resume it. Lines beyond that are refused.
