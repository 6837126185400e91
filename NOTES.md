# Notes

## Open questions

None.

## Rules that must always hold

1. My creature survives only if enough of its food survives in the same place, so a loss carries all the way up the chain.
2. No portion of food is eaten twice.
3. My creature never starves while enough of its food is left over.
4. Until everyone has chosen, nobody sees my hand, or learns what I picked or whom I'm landing. Then all choices are revealed together. Only the two players in an offer or a pact know its terms, and the others learn only that we have a pact, and nothing of our offers. No forecast, refusal or bot's answer gives a choice away.
5. No piece of the raft and no shore takes more than it has space for.
6. Only I can send my creatures ashore, by my own choice or by terms that I offered or accepted. Once we have a pact, exactly its creatures go ashore for us two, whatever either does next.
7. I score only for colonies that last.
8. When just the creatures that I tried do land, the report is the one that I was shown.
9. Nobody can hold up my game for good by leaving or falling silent.
10. A pause holds only the clock. I never run out of time during one, the clock goes on with just the time that was left, and pausing and unpausing change nobody's choice, offer or pact. Whatever a player does, their pauses last at most five minutes and a second in a turn.
11. Nobody else is shown my key, and nobody can take my seat without it.
12. A refusal changes no offer, pact or choice. No `resume`, `join` or refused line of up to 8,192 bytes from my seat itself costs me that seat, my connection or my pause.
13. Every line of talk begins with its speaker's name in angle brackets, and is under 80 bytes.

## Other rules

### The game

The game's own rules are the text that the `rules` command prints, in src/guide.stet.

- Each leg is dealt from a whole deck, and a hand has two plants and four animals.
- Hands pass to the next seat on legs 1 and 3, and to the previous one on legs 2 and 4.
- Players who are tied on score take turns to board first. Those who are tied at the end share the win.
- The raft is one place. Its pieces matter only for space and for sinking.
- Creatures starve only at an island, so an animal may be drafted before its food.
- A choice can be changed until the reveal, unless it's a pact's, and it stands if its player is then cut off. The others are told that a player has chosen, but not of a change of mind or a refusal.
- The autopilot sees only what its seat would, and never moves unless a player is waiting. It makes no offers, and answers one only for a bot.

### Bargaining

- `try`, `offer`, `withdraw`, `accept` and `decline` are for landings only. A number that's named twice counts once, as in `land`.
- `try` takes no account of choices or pacts, even the player's own.
- An offer is refused if either player has a pact, or the rival has left for good.
- A new offer ends its maker's old one, even if a bot then declines it. An offer stays open if either player chooses, is cut off or runs out of time. It ends silently at the reveal. If it ends unaccepted before that, as it does when either leaves, both are told, but its rival isn't told why.
- Each player's received offers are numbered from 1 through the whole game. The maker is never shown that number, since it would count the others' offers.
- An offer or a `try` isn't a choice, and doesn't start the clock. A pact counts as both players' choices, and the room is told of it in place of "has chosen".

### The clock

- A time-out may come up to a second late. Its player isn't waited for again until they type something, even if it's refused. A new game waits for them too, without saying that they're back.
- While the clock is running or paused, `look` and `resume` end with who is awaited, in order of seat, the seconds left, rounded up and never below 0, and who has paused. That includes a clock that the `resume` itself starts. A player who ran out of time, and returns by some other line, has to `look` to see it.
- A player may pause as often as they like within their five minutes, even at 0s before a time-out. Such a pause is counted from when the clock reached 0s. A pause lasts even if everyone who has chosen leaves or is cut off, or its seat moves to a new connection while it's still connected.
- When a pause ends, the room is told what's left if the clock then runs, and a reveal ends one silently. If nobody is waiting, the next clock has the whole limit, and an `unpause` tells the room that none is running. When a player's five minutes are up, the room is told so, and their pause ends as if they had unpaused.

### Rooms and seats

- Names of rooms and players are up to 12 letters and digits, and are put in lower case. `rooms` lists the 50 that have been open for longest.
- Anyone in a room may set its bots or start its game. Nobody can join a game that's under way, or watch one.
- After a game the room stays together for another, without those who left or were cut off.
- `leave` gives up a seat for good, and `quit` counts as being cut off. Resuming a seat closes any older connection to it. A wrong key closes a connection that has no seat.
- From a seat, a well-formed `join`, or a `resume` of any other seat, is refused, alike whether or not the key is good. During a game, that refusal warns that `leave` is for good.
- A game whose players have all been cut off is kept for 30 minutes. When the server is full, the game that has been abandoned for longest makes way.

### Lines

- A line's size is counted without its ending. One of 513 to 8,192 bytes is refused whole, even if it's blank.
- After a burst of 40 lines, a connection is slowed to 10 a second. A seat keeps that pace too, with a burst of 50, however many connections join or resume it, and lines beyond that are refused.
- A connection that falls 64 KB behind is closed.
- In talk, each run of spaces (U+0020) becomes one. Each line takes as many whole words as fit in 60 bytes after the speaker's name, and the space at a break is dropped. A longer word starts a line, and is broken after the last whole code point that fits. Its rest counts as a word.
