// Helpers that several modules' tests share.
import random
import ./raft { PlayerCount }
import ./voyage { Voyage }

pub fn seeded_voyage(players: PlayerCount, seed: Int) -> Voyage {
  var rng = random.new(seed)
  voyage.draw(players, n => rng.below(n))
}
