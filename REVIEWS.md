# Reviews

## 2027-01-08, at 89bd02b

One minor bug, and none in the game's rules.

### Bug: a pause can outlast its player's connection by more than an hour

It takes a player who means to stall.

- **Input.** ann and bob start a game, and ann picks. bob types `pause`, sends 45,000 newlines in one write, and closes his connection. From then on ann types only `look`.
- **Right answer.** bob is cut off and the picks are revealed, as they are at once without the newlines. README.md and NOTES.md say that a pause ends when its player is cut off, and that an hour of silence cuts them off. Rule 7 rests on that.
- **What it did.** ann wasn't told that bob had gone, and her `look` kept ending "Waiting for bob: 120s left, paused by bob." On the built server it still did after 150 seconds, until she typed `say hi`, which got bob cut off. On the simulated network it still did after 70 minutes, and the game had moved on by 80.

### For the owner to decide

README.md or NOTES.md names each of these gaps. I saw each, and each could hurt a player.

1. **Should a pause have a limit, given that strangers can join?** A stranger joined ann's room, typed `start` before her friend came, and paused once she had picked. The friend couldn't join, and ann couldn't end the pause.
2. **Should silence count during a pause?** ann picked at 0:00, bob paused at 1:30, and nobody typed anything more. By 60:30 ann and cy, who were only waiting for bob, had been cut off. By 92:30 the game was gone, and bob's key was refused. This was on the simulated network.
3. **Should one client be able to fill the server?** Sending `join`, `bots 1`, `start` and `quit` for 5,100 rooms took under a second, and destroyed a game whose players had just been cut off. With 5,000 connections each holding a room, nobody else could open one.
4. **Should games outlive a restart?** After one, a player's key was refused.

### What I tried, and found right

- 400 whole games of two to six players on the built server, 100 at a time, against a model of my own. It checked the passing of hands, boarding, full rafts, sinking, both food chains, scores, winners and forecasts, with 1,463 pacts, pauses and resumed seats mixed in.
- 100 games against a bot, two in each room. Its answers to 2,690 offers agreed with a search of every party that it could land.
- Pauses: held past the deadline, repeated, ended by the wrong player, moved to a new connection, ended with nobody waiting, and asked for just after a time-out.
- Odd lines: emoji, control characters, invalid UTF-8, odd spaces, huge numbers, exactly 512 bytes, a line split around a notice, and a half-closed connection.
- Up to five rivals flooding one reader at once, and `rooms` on a full server.

### What's called proved

In a scratch copy I made three slips: `say` reset the clock, the autopilot answered offers for an absent person, and creatures' numbers began again after each island. Every claim was still proved, though tests caught each slip. README.md now says that those parts are only tested.
