# Notes

## Open questions

SPEC.md is a brief, so the species, the numbers and the commands are ours. These readings of it could have gone another way:

- **Is the raft one place, or is each piece a place?** It's one place. Pieces matter only for space and for sinking.
- **Does being eaten kill a creature?** No. A card is a small population that gives a few portions and lives on.
- **What if a player never chooses?** "Once everyone has chosen" would let one player hold up a game for good, so an autopilot chooses for a player who has gone or run out of time.
- **Should a game outlive the server?** It doesn't. Games are short, and are kept in memory.

## Rules that must always hold

1. My creature survives only if enough of its food survives in the same place, so a loss carries all the way up the chain.
2. No portion of food is eaten twice.
3. My creature never starves while enough of its food is left over.
4. Nobody sees my hand, or learns what I picked or whom I'm landing, until everyone has chosen. Then all choices are revealed together.
5. No piece of the raft and no shore takes more than it has space for.
6. Only I can send my creatures ashore, and I score only for colonies that last.
7. Nobody can hold up my game for good by leaving or falling silent.
