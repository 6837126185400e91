# Notes

## Open questions

None.

## Rules that must always hold

1. My creature survives only if enough of its food survives in the same place, so a loss carries all the way up the chain.
2. No portion of food is eaten twice.
3. My creature never starves while enough of its food is left over.
4. Nobody sees my hand, or learns what I picked or whom I'm landing, until everyone has chosen. Then all choices are revealed together. The one exception is that my partner in a pact knows its terms. No forecast, refusal or bot's answer gives a choice away.
5. No piece of the raft and no shore takes more than it has space for.
6. Only I can send my creatures ashore, by my own choice or pact, and I score only for colonies that last.
7. Nobody can hold up my game for good by leaving or falling silent.
8. Nobody else is shown my key, and nobody can take my seat without it.
9. I'm bound only by terms that I offered or accepted. Once we have a pact, exactly its creatures go ashore for us two, whatever either does next.
10. Until the reveal, the others learn only that we have a pact, and nothing of our offers or its terms.
11. When just the creatures that I tried do land, the report is the one that I was shown.
12. A refusal changes no offer, pact or choice.
13. I never run out of time while the clock is paused, and it goes on with just the time that was left.
14. Pausing and unpausing change nobody's choice, offer or pact.
15. Whatever a player does, their pauses last at most five minutes and a second in a turn.
16. No `resume`, `join` or refused line of up to 8,192 bytes from my seat itself costs me that seat, my connection or my pause.
17. Every line of talk begins with its speaker's name in angle brackets, and is under 80 bytes.

## Other rules

The game's own rules are the text that the `rules` command prints, in src/guide.stet.

- Each leg is dealt from a whole deck. A hand has two plants and four animals, and its last card is dropped.
- Hands pass to the next seat on legs 1 and 3, and to the previous one on legs 2 and 4.
- Players who are tied on score take turns to board first. Those who are tied at the end share the win.
- The raft is one place. Its pieces matter only for space and for sinking.
- Creatures starve only at an island, so an animal may be drafted before its food.
- At the last island the raft neither sinks nor feeds, so that report, and a `try` there, has no losses aboard.
- A colony is scored once. Nothing happens to an island after the raft has passed it.
- A choice can be changed until the reveal, unless it's a pact's, and it stands if its player is then cut off. The others are told that a player has chosen, but not of a change of mind or a refusal.
- `try`, `offer`, `withdraw`, `accept` and `decline` are for landings only. A number that's named twice counts once, as in `land`.
- `try` is refused if a creature isn't aboard or an owner's share doesn't fit. It takes no account of choices or pacts, even the player's own.
- An offer names creatures of its maker and of exactly one rival, and each share has to fit. It's refused if either has a pact, or the rival has left for good.
- A player has one open offer at most, and a new one ends the old, even if a bot then declines it. An offer stays open if either player chooses, is cut off or runs out of time. It ends if either leaves or makes a pact, and silently at the reveal.
- Each player's received offers are numbered from 1 through the whole game. The maker is never shown that number, since it would count the others' offers.
- Both players are told when an offer ends unaccepted before the reveal. Its rival isn't told why, since a new offer to someone else is a secret.
- An offer or a `try` isn't a choice and doesn't touch the clock, though like any line it brings back a player who ran out of time. A pact counts as both players' choices, and the room is told of it in place of "has chosen".
- A bot accepts just when its points in the offer are more than the most that it could score if it alone landed. Bots make no offers, and the autopilot never makes or answers one for a person.
- Anyone in a room may set its bots or start its game. Nobody can join a game that's under way, or watch one.
- After a game the room stays together for another, without those who left or were cut off.
- The turn clock runs only while a player who is connected has chosen and is waiting. A player who runs out of time isn't waited for again until they type something, even if it's refused, or a new game starts. A new game waits for everyone who is connected, and doesn't say that they're back.
- While the clock is running or paused, `look` and `resume` end with who is awaited, in order of seat, the seconds left, rounded up and never below 0, and who has paused. That includes a clock that the `resume` itself starts. A player who ran out of time, and returns by some other line, has to `look` to see it.
- Only a player who is awaited may pause, and only a running clock, as often as they like until their five minutes for that turn are used up. That includes the moment at 0s before a time-out, which may come up to a second late. Such a pause is counted from when the clock reached 0s.
- A pause ends when its player unpauses, chooses, makes a pact, leaves or is cut off. When their five minutes are up, the room is told so, and it ends as if they had unpaused. The room is told what's left if the clock then runs, and a reveal ends a pause silently. Moving a seat that's still connected to a new connection doesn't end it.
- A pause lasts even if everyone who has chosen leaves or is cut off, so a rival can't break it by reconnecting. If it ends while nobody is waiting, no clock runs, and the next one has the whole limit. An `unpause` then tells the room so.
- The autopilot sees only what its seat would, and never moves unless a player is waiting.
- `leave` gives up a seat for good. After `quit` or a lost connection, the key that's shown at the start of the game resumes it, and closes any older connection to that seat. A wrong key closes a connection that has no seat.
- A `resume` for the seat that the connection already holds does just what `look` does. Any other well-formed `resume` or `join` from a seat is refused, alike whether or not the key is good. During a game, that refusal warns that `leave` is for good.
- In talk, each run of spaces (U+0020) becomes one. Each line takes as many whole words as fit in 60 bytes after the speaker's name, and the space at a break is dropped. A longer word starts a line, and is broken after the last whole code point that fits. Its rest counts as a word.
- Games are kept in memory, and don't outlive the server.
- A game whose players have all been cut off is kept for 30 minutes. The server holds 5,000 rooms, and when it's full the game that has been abandoned for longest makes way.
- Names of rooms and players are up to 12 letters and digits, and are put in lower case. `rooms` lists the 50 that have been open for longest.
- After a burst of 40 lines, a connection is slowed to 10 a second. It's closed after a line of over 8,192 bytes, an hour of silence, or falling 64 KB behind.
- A line of 513 to 8,192 bytes without its ending, even a blank one, is refused whole, and counts as any other refused line does.
- A seat keeps that pace too, with a burst of 50, however many connections join or resume it. Lines beyond that are refused.
