// The raft: its pieces, who is on each, and how they sink.
import ./food_chain { Creature }
import ./species { Food }

// Both numbers are for each player, so the raft grows with the table.
// `float` is how much water a piece can take on before it sinks.
pub table Piece | space: Size | float: Size {
  a             | 3           | 2
  b             | 3           | 3
  c             | 3           | 5
  d             | 3           | 9
  e             | 4           | 16
}

pub data Passenger { creature: Creature, piece: Piece }

pub type PlayerCount = Int where 2 <= it <= 6

// `water` is how much each piece has soaked up. The passengers are in the order that they boarded.
pub type Raft {
  players: PlayerCount,
  water: [Size; 5] = [0; 5],
  pub readonly passengers: List<Passenger> = [],
}
  // No piece carries more than it has space for.
  claim every piece: Piece { load_on(@passengers, piece) <= piece.space * @players }

  // Nobody rides on a piece that has sunk.
  claim every passenger in @passengers {
    @water[Int(passenger.piece)] < passenger.piece.float * @players
  }

fn load_on(passengers: [Passenger], piece: Piece) -> Int {
  passengers.sum(passenger => if passenger.piece == piece {
    passenger.creature.species.space
  } else {
    0
  })
}

pub fn Raft.new(players: PlayerCount) -> Raft { Raft { players } }

pub fn Raft.space(self, piece: Piece) -> Int { piece.space * @players }

pub fn Raft.load(self, piece: Piece) -> Int { load_on(@passengers, piece) }

// How much more water it takes to sink this piece.
pub fn Raft.float(self, piece: Piece) -> Int { piece.float * @players - @water[Int(piece)] }

// How much water this piece would take on if everyone who is on it stayed.
pub fn Raft.soaking(self, piece: Piece) -> Int { @players + @load(piece) }

pub fn Raft.is_afloat(self, piece: Piece) -> Bool { @float(piece) > 0 }

pub fn Raft.pieces_afloat(self) -> List<Piece> { Piece.all.filter(piece => @is_afloat(piece)) }

pub fn Raft.has_room(self, piece: Piece, space: Size) -> Bool {
  @is_afloat(piece) and @load(piece) + space <= @space(piece)
}

pub fn Raft.creatures(self) -> List<Creature> { @passengers.map(passenger => passenger.creature) }

// Puts a creature on the piece that it wants or, failing that, on the most buoyant one with room.
// Returns none if there's no room anywhere.
pub fn Raft.board(edit self, creature: Creature, wanted: Piece?) -> Piece? {
  // It's washed away only if no piece has room for it.
  claim (result is none) == every piece: Piece {
    (old @water)[Int(piece)] >= piece.float * @players
      or load_on(old @passengers, piece) + creature.species.space > piece.space * @players
  }

  space = creature.species.space
  piece = if wanted is some(choice) and @has_room(choice, space) {
    choice
  } else {
    try Piece.all.filter(each => @has_room(each, space)).max_by(each => @float(each))
  }

  @passengers.push(Passenger { creature, piece })
  piece
}

// Takes off the creatures that their owners have named, and returns them with the eldest first.
// `parties` has a list of creatures' numbers for each seat.
pub fn Raft.disembark(edit self, parties: [List<Int>]) -> List<Creature> {
  claim result == (old self).creatures().filter(creature => is_sent(creature, parties))

  leaving = @creatures().filter(creature => is_sent(creature, parties))
  @passengers.retain(passenger => not is_sent(passenger.creature, parties))
  leaving
}

pub fn is_sent(creature: Creature, parties: [List<Int>]) -> Bool {
  parties.get(creature.owner) is some(party) and party.has(creature.number)
}

pub data Sinking { piece: Piece, drowned: List<Creature> }

// Every piece takes on water, and those that are waterlogged sink with whoever is on them.
pub fn Raft.soak(edit self) -> List<Sinking> {
  var sinkings = List<Sinking>()
  for piece in @pieces_afloat() {
    soaking = @soaking(piece)
    if soaking >= @float(piece) {
      aboard = @passengers.filter(passenger => passenger.piece == piece)
      sinkings.push(Sinking { piece, drowned: aboard.map(passenger => passenger.creature) })
      @passengers.retain(passenger => passenger.piece != piece)
    }

    @water[Int(piece)] += soaking
  }

  sinkings
}

// Works through the food chain, which spans all the pieces. Removes and returns those who starve.
pub fn Raft.feed(edit self) -> List<Creature> {
  // Whoever is left aboard can live on what the others left aboard give.
  claim every food: Food { stock(@passengers, food) >= 0 }

  // Everyone who is fed stays aboard.
  claim @creatures() == food_chain.feed((old self).creatures()).survivors()
  claim food_chain.has_fed((old self).creatures(), @creatures(), result)

  meal = food_chain.feed(@creatures())
  var survivors = List<Passenger>()
  for at, passenger in @passengers {
    invariant every survivor in survivors { @passengers.has(survivor) }
    invariant survivors.map(survivor => survivor.creature)
      == meal.diners[..at].filter(diner => diner.is_fed).map(diner => diner.creature)
    invariant every piece: Piece {
      load_on(survivors, piece) <= load_on(@passengers[..at], piece)
    }

    invariant every food: Food {
      stock(survivors, food) == food_chain.left_over(meal.diners[..at], food)
    }

    if meal.diners[at].is_fed { survivors.push(passenger) }
  }

  @passengers = survivors
  meal.starved()
}

spec fn stock(passengers: [Passenger], food: Food) -> Int {
  passengers.sum(passenger => passenger.creature.species.surplus(food))
}
