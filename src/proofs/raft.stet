// The lemmas that the proofs in raft.stet use along the way.
part of raft

spec fn above_water(passengers: [Passenger], water: [Size; 5], players: Int) -> [Passenger] {
  passengers.filter(each => water[Int(each.piece)] < each.piece.float * players)
}

// Water in one piece makes no difference to those on the others.
proof fn soaking_one(
  all: [Passenger],
  before: [Size; 5],
  after: [Size; 5],
  players: Int,
  piece: Piece,
) {
  require before[Int(piece)] < piece.float * players
  require every other: Piece { other == piece or after[Int(other)] == before[Int(other)] }

  spec dry = above_water(all, before, players)
  claim dry.filter(each => each.piece == piece) == all.filter(each => each.piece == piece)
  claim above_water(all, after, players)
    == if after[Int(piece)] < piece.float * players {
      dry
    } else {
      dry.filter(each => each.piece != piece)
    }

  if all.size > 0 {
    soaking_one(all[..all.size - 1], before, after, players, piece)
  }
}
