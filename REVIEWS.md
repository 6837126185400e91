# Reviews

## 2027-01-08, at 89bd02b

One minor bug, and none in the game's rules.

### Bug: a pause can outlast its player's connection by more than an hour

It takes a player who means to stall.

- **Input.** ann and bob start a game, and ann picks. bob types `pause`, sends 45,000 newlines in one write, and closes his connection. From then on ann types only `look`.
- **Right answer.** bob is cut off and the picks are revealed, as they are at once without the newlines. README.md and NOTES.md say that a pause ends when its player is cut off, and that an hour of silence cuts them off. Rule 7 rests on that.
- **What it did.** ann wasn't told that bob had gone, and her `look` kept ending "Waiting for bob: 120s left, paused by bob." On the built server it still did after 150 seconds, until she typed `say hi`, which got bob cut off. On the simulated network it still did after 70 minutes, and the game had moved on by 80.

### For the owner to decide

README.md or NOTES.md names each of these gaps. I saw each, and each could hurt a player.

1. **Should a pause have a limit, given that strangers can join?** A stranger joined ann's room, typed `start` before her friend came, and paused once she had picked. The friend couldn't join, and ann couldn't end the pause.
2. **Should silence count during a pause?** ann picked at 0:00, bob paused at 1:30, and nobody typed anything more. By 60:30 ann and cy, who were only waiting for bob, had been cut off. By 92:30 the game was gone, and bob's key was refused. This was on the simulated network.
3. **Should one client be able to fill the server?** Sending `join`, `bots 1`, `start` and `quit` for 5,100 rooms took under a second, and destroyed a game whose players had just been cut off. With 5,000 connections each holding a room, nobody else could open one.
4. **Should games outlive a restart?** After one, a player's key was refused.

### What I tried, and found right

- 400 whole games of two to six players on the built server, 100 at a time, against a model of my own. It checked the passing of hands, boarding, full rafts, sinking, both food chains, scores, winners and forecasts, with 1,463 pacts, pauses and resumed seats mixed in.
- 100 games against a bot, two in each room. Its answers to 2,690 offers agreed with a search of every party that it could land.
- Pauses: held past the deadline, repeated, ended by the wrong player, moved to a new connection, ended with nobody waiting, and asked for just after a time-out.
- Odd lines: emoji, control characters, invalid UTF-8, odd spaces, huge numbers, exactly 512 bytes, a line split around a notice, and a half-closed connection.
- Up to five rivals flooding one reader at once, and `rooms` on a full server.

### What's called proved

In a scratch copy I made three slips: `say` reset the clock, the autopilot answered offers for an absent person, and creatures' numbers began again after each island. Every claim was still proved, though tests caught each slip. README.md now says that those parts are only tested.

## 2027-01-08, a second review, at 2543cd9

I looked where the first review didn't, and found one more minor bug. The code hasn't changed, so that review's bug and questions are still open.

### Bug: a second `resume` tells a player to type `leave`, which loses their seat for good

- **Input.** ann and bob start a game in tonga. bob is cut off, reconnects, and pastes his `resume tonga KEY` line twice. He then does as he's told: `leave`, and the `resume` line again.
- **Right answer.** He's told that he already has that seat, or is shown his screen again. NOTES.md says that `leave` gives up a seat for good, so it can never be the way to resume that seat.
- **What it did.** The second `resume` got "! You're in tonga. Type leave first." `leave` gave no warning. The next `resume` got "! No seat has that key. The game may be over." and closed the connection, and `join` was refused. With only bots for rivals, the whole game was gone. The same happened to a player who had run out of time, and typed `resume` just once to come back.

### For the owner to decide

I saw each of these on the built server. NOTES.md or README.md allows all but the first, which neither mentions.

5. **Should `say` be able to pass for an offer?** ann offered bob a pact worth 1 point to him, and then sent five `say` lines padded with spaces. Folded to a screen of 80 by 24, they pushed the real offer off the top, and ended with two lines of their own: "Offer 1 from ann: …" and "If nobody else lands: ann 1, bob 19. Type accept 1 or decline 1." bob's `accept 1` bound him to the real terms, and he scored 1. ann has to guess his screen's width, and `look` shows the truth.
6. **Should a typing slip cost a player their turn?** bob paused a landing to bargain, and said 255 Cyrillic letters, which is over 512 bytes. He was cut off, and the autopilot landed his creatures at once. A `resume` with a mistyped key also cut him off from the seat that he already held.
7. **Should a player who is cut off get any time to come back?** With bob cut off, a script played all 24 of ann's turns in 2 ms. His key was then refused, and he never saw the scores.
8. **Should a time-out carry over into the next game?** bob ran out of time at the last landing, and ann typed `start`. He was shown "Your move: pick SPECIES [PIECE]", but the autopilot picked for him the moment that she did.

### What I tried, and found right

- 42,000 screens from 500 games, against a model of my own: loads, which pieces will sink, who is short of food, and spare food. In the same games, the warning on a landing party, the colonies that `resume` lists, and tied players' turns to board. Players had names such as `you`, `0` and `crab`.
- The autopilot's 2,000 landings for players who were cut off, against a search of every party. The deal's 48,000 cards came in the deck's proportions.
- 147,000 random commands in 30 rooms with a real one-second clock, resets and rematches. There was no panic, and no key or speech under the wrong player.
- Keys after the seats shift between games, an old key when a newcomer has the same name, four `resume`s at once, and one that's refused for its pace.
- 5,000 six-seat games at their last landing, on 10,000 connections, all timing out together. They took 200 MB, and none was over 0.7 s late. A shutdown then took half a second.
- Nine minutes of talk and rematches on the same connections, while 53,000 other rooms came and went. Memory stayed at 3 MB.
- A player who pauses, keeps sending and never reads, who was cut off after 83 s.
- Each kind of Unicode space around `say`, input a byte at a time, talk that looks like HTTP or a command, the edges of `--turn-limit`, and a port that's in use.
