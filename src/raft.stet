// The raft: its pieces, who is on each, and how they sink.
part proofs/raft

import ./food_chain { Creature }

// Both numbers are for each player, so the raft grows with the table.
// `float` is how much water a piece can take on before it sinks.
pub table Piece | space: Size | float: Size {
  a             | 3           | 2
  b             | 3           | 3
  c             | 3           | 5
  d             | 3           | 9
  e             | 4           | 16
}

pub data Passenger { creature: Creature, piece: Piece }

pub const max_players = 6

pub type PlayerCount = Int where 2 <= it <= max_players

// `water` is how much each piece has soaked up. The passengers are in the order that they boarded.
pub type Raft {
  players: PlayerCount,
  water: [Size; 5] = [0; 5],
  pub readonly passengers: List<Passenger> = [],
}
  // No piece carries more than it has space for.
  claim every piece: Piece { load_on(@passengers, piece) <= piece.space * @players }

  // Nobody rides on a piece that has sunk.
  claim every passenger in @passengers {
    @water[Int(passenger.piece)] < passenger.piece.float * @players
  }

fn load_on(passengers: [Passenger], piece: Piece) -> Int {
  claim result == space_taken(passengers, piece)

  passengers.sum(passenger => if passenger.piece == piece {
    passenger.creature.species.space
  } else {
    0
  })
}

// Says the same as `load_on`, so that a slip in that can't change the claims too.
spec fn space_taken(passengers: [Passenger], piece: Piece) -> Int {
  passengers.sum(each => if each.piece == piece { each.creature.species.space } else { 0 })
}

pub fn Raft.new(players: PlayerCount) -> Raft { Raft { players } }

pub fn Raft.space(self, piece: Piece) -> Int { piece.space * @players }

pub fn Raft.load(self, piece: Piece) -> Int { load_on(@passengers, piece) }

// How much more water it takes to sink this piece.
pub fn Raft.float(self, piece: Piece) -> Int { piece.float * @players - @water[Int(piece)] }

// How much water this piece would take on if everyone who is on it stayed.
pub fn Raft.soaking(self, piece: Piece) -> Int { @players + @load(piece) }

pub fn Raft.is_afloat(self, piece: Piece) -> Bool {
  claim result == (@water[Int(piece)] < piece.float * @players)

  @float(piece) > 0
}

pub fn Raft.pieces_afloat(self) -> List<Piece> { Piece.all.filter(piece => @is_afloat(piece)) }

pub fn Raft.has_room(self, piece: Piece, space: Size) -> Bool {
  claim result
    == (@is_afloat(piece) and space <= piece.space * @players - load_on(@passengers, piece))

  @is_afloat(piece) and @load(piece) + space <= @space(piece)
}

pub fn Raft.creatures(self) -> List<Creature> {
  // The claims on a landfall see the raft through this, so it mustn't leave anyone out.
  claim result.size == @passengers.size
  claim every at, creature in result { creature == @passengers[at].creature }

  @passengers.map(passenger => passenger.creature)
}

// Puts a creature on the piece that it wants or, failing that, on the most buoyant one with room.
// Returns none if there's no room anywhere.
pub fn Raft.board(edit self, creature: Creature, wanted: Piece?) -> Piece? {
  // It's washed away only if no piece has room for it.
  claim (result is none) == every piece: Piece {
    (old @water)[Int(piece)] >= piece.float * @players
      or load_on(old @passengers, piece) + creature.species.space > piece.space * @players
  }

  claim if wanted is some(piece) and (old self).has_room(piece, creature.species.space) {
    result == piece
  }

  claim if result is some(piece) and wanted != piece {
    every other: Piece {
      if (old self).has_room(other, creature.species.space) { @float(other) <= @float(piece) }
    }
  }

  // Nobody else comes, goes or moves.
  claim if result is some(piece) {
    @passengers == old @passengers + [Passenger { creature, piece }]
  } else {
    @passengers == old @passengers
  }

  space = creature.species.space
  piece = if wanted is some(choice) and @has_room(choice, space) {
    choice
  } else {
    try Piece.all.filter(each => @has_room(each, space)).max_by(each => @float(each))
  }

  @passengers.push(Passenger { creature, piece })
  piece
}

// Takes off the creatures that their owners have named, and returns them with the eldest first.
// `parties` has a list of creatures' numbers for each seat.
pub fn Raft.disembark(edit self, parties: [List<Int>]) -> List<Creature> {
  claim result == (old self).creatures().filter(creature => is_named(creature, parties))
  claim @passengers == staying(old @passengers, parties)

  leaving = @creatures().filter(creature => is_sent(creature, parties))
  @passengers.retain(passenger => not is_sent(passenger.creature, parties))
  leaving
}

// Says the same as `is_sent`, so that a slip in that can't change the claims too.
pub spec fn is_named(creature: Creature, parties: [List<Int>]) -> Bool {
  creature.owner < parties.size and parties[creature.owner].has(creature.number)
}

pub spec fn staying(passengers: [Passenger], parties: [List<Int>]) -> [Passenger] {
  passengers.filter(passenger => not is_named(passenger.creature, parties))
}

fn is_sent(creature: Creature, parties: [List<Int>]) -> Bool {
  parties.get(creature.owner) is some(party) and party.has(creature.number)
}

pub data Sinking { piece: Piece, drowned: List<Creature> }

// Every piece takes on water, and those that are waterlogged sink with whoever is on them.
pub fn Raft.soak(edit self) -> List<Sinking> {
  claim has_soaked(old self, old @passengers, result, self)
  claim @passengers == (old @passengers).filter(passenger => @is_afloat(passenger.piece))

  var sinkings = List<Sinking>()
  afloat = @pieces_afloat()
  for at, piece in afloat {
    invariant every each: Piece {
      @water[Int(each)]
        == (old @water)[Int(each)]
          + if afloat[..at].has(each) { @players + load_on(old @passengers, each) } else { 0 }
    }

    invariant @passengers == above_water(old @passengers, @water, @players)
    invariant every each: Piece {
      sinkings.count(sinking => sinking.piece == each)
        == if afloat[..at].has(each) and @water[Int(each)] >= each.float * @players { 1 } else { 0 }
    }

    invariant every sinking in sinkings {
      sinking.drowned == riders(old @passengers, sinking.piece)
    }

    prove not afloat[..at].has(piece)
    prove load_on(@passengers, piece) == load_on(old @passengers, piece)
    spec water = @water
    soaking = @soaking(piece)
    if soaking >= @float(piece) {
      aboard = @passengers.filter(passenger => passenger.piece == piece)
      sinkings.push(Sinking { piece, drowned: aboard.map(passenger => passenger.creature) })
      @passengers.retain(passenger => passenger.piece != piece)
    }

    @water[Int(piece)] += soaking
    proof soaking_one(old @passengers, water, @water, @players, piece)
  }

  sinkings
}

// Each piece has lost 1 float for each player, and 1 for each space that those `aboard` take on it.
// Each one that has gone down is reported once, with all who were on it.
pub spec fn has_soaked(
  before: Raft,
  aboard: [Passenger],
  sinkings: [Sinking],
  after: Raft,
) -> Bool {
  every piece: Piece {
    load = space_taken(aboard, piece)
    has_sunk = before.float(piece) > 0 and after.float(piece) <= 0
    after.float(piece)
        == before.float(piece) - (if before.float(piece) > 0 { before.players + load } else { 0 })
      and sinkings.count(sinking => sinking.piece == piece) == if has_sunk { 1 } else { 0 }
  } and every sinking in sinkings { sinking.drowned == riders(aboard, sinking.piece) }
}

spec fn riders(passengers: [Passenger], piece: Piece) -> [Creature] {
  passengers.filter(passenger => passenger.piece == piece).map(passenger => passenger.creature)
}

// Works through the food chain, which spans all the pieces. Removes and returns those who starve.
pub fn Raft.feed(edit self) -> List<Creature> {
  // Everyone who is fed stays aboard.
  claim @creatures() == food_chain.feed((old self).creatures()).survivors()
  claim food_chain.has_fed((old self).creatures(), @creatures(), result)

  // Nobody moves to another piece.
  claim every passenger in @passengers { (old @passengers).has(passenger) }

  meal = food_chain.feed(@creatures())
  var survivors = List<Passenger>()
  for at, passenger in @passengers {
    invariant every survivor in survivors { @passengers.has(survivor) }
    invariant survivors.map(survivor => survivor.creature)
      == meal.diners[..at].filter(diner => diner.is_fed).map(diner => diner.creature)
    invariant every piece: Piece {
      load_on(survivors, piece) <= load_on(@passengers[..at], piece)
    }

    if meal.diners[at].is_fed { survivors.push(passenger) }
  }

  @passengers = survivors
  meal.starved()
}
