// Compares random bargaining, at any island and with any number of players, with a plain model.
import clock { FakeRandom }
import random
import tasks
import ./board { Board }
import ./food_chain { Creature }
import ./game { Game }
import ./raft { PlayerCount }
import ./samples { names }
import ./world { World }

with Random = FakeRandom()

type Move =
  | land(List<Creature>)
  | offer(List<Creature>)
  | withdraw
  | accept(Int)
  | decline(Int)
  | leave

fn Move.line(self) -> Text {
  match self {
    :land([]) => "stay"
    :land(party) => "land {samples.typed_numbers(party)}"
    :offer(creatures) => "offer {samples.typed_numbers(creatures)}"
    :withdraw => "withdraw"
    :accept(number) => "accept {number}"
    :decline(number) => "decline {number}"
    :leave => "leave"
  }
}

data Proposal { from: Size, to: Size, number: Int, creatures: List<Creature> }

// `history` has every offer that was made, and `ended` those that the last move ended unaccepted.
data Model {
  board: Board,
  history: List<Proposal> = [],
  open: List<Proposal> = [],
  ended: List<Proposal> = [],
  parties: Map<Size, List<Creature>> = Map(),
  bound: List<Size> = [],
  gone: List<Size> = [],
}

fn Model.end(edit self, is_ending: fn(Proposal) -> Bool) {
  @ended = @open.filter(is_ending)
  @open.retain(each => not is_ending(each))
}

fn Model.fits(self, creatures: [Creature], seat: Size) -> Bool {
  creatures.filter(each => each.owner == seat).sum(each => each.species.space)
    <= @board.stop().shore_space
}

// Returns false if the move is refused.
fn Model.play(edit self, seat: Size, move: Move) -> Bool {
  @ended = []
  match move {
    :land(party) => {
      if @bound.has(seat) or not @fits(party, seat) { return false }
      @parties[seat] = party
    }
    :offer(creatures) => {
      owners = Set.of(creatures.map(each => each.owner)).keys()
      [to] = owners.filter(owner => owner != seat) else return false
      if owners.size != 2 or @gone.has(to) { return false }
      if owners.any(owner => @bound.has(owner) or not @fits(creatures, owner)) { return false }
      @end(each => each.from == seat)
      number = @history.count(each => each.to == to) + 1
      proposal = Proposal { from: seat, to, number, creatures }
      @history.push(proposal)
      @open.push(proposal)
    }
    :withdraw => {
      @end(each => each.from == seat)
      return not @ended.is_empty()
    }
    :decline(number) => {
      @end(each => each.to == seat and each.number == number)
      return not @ended.is_empty()
    }
    :accept(number) => {
      at = @open.find_where(each => each.to == seat and each.number == number) else return false
      taken = @open.remove(at)
      pair = [taken.from, taken.to]
      @end(each => pair.has(each.from) or pair.has(each.to))
      @bound.extend(pair)
      for owner in pair {
        @parties[owner] = taken.creatures.filter(each => each.owner == owner)
      }
    }
    :leave => {
      @end(each => each.from == seat or each.to == seat)
      @gone.push(seat)
    }
  }

  true
}

fn Model.any_move(self, seat: Size, edit rng: random.Rng) -> Move {
  number = max(@history.count(each => each.to == seat) - rng.below(2), 0)
  anyone = List.filled_by(3, _ => Size(rng.below(@board.players)))
  match rng.below(30) {
    0 => :leave
    1 => :land([])
    2 => :land(samples.some_creatures(@board, [seat], edit rng))
    3..=5 => :withdraw
    6..=9 => :accept(number)
    10..=12 => :decline(number)
    13..=16 => :offer(Set.of(samples.some_creatures(@board, anyone, edit rng)).keys())
    else => :offer(samples.some_creatures(@board, [seat, anyone[0]], edit rng))
  }
}

fn any_landing(players: PlayerCount, edit rng: random.Rng) -> Game {
  var game = Game(samples.seeded_voyage(players, rng.below(1000)))
  for _ in 0..5 + 6 * rng.below(4) {
    for seat in 0..players {
      game.choose(seat, samples.allowed_choice(game.view(seat), edit rng))
    }

    _ = game.reveal()
  }

  game
}

test "refusals, who is told, and who lands all agree with a plain model" (
  players: PlayerCount,
  seed: Int,
) {
  set_time_limit(120s)
  var rng = random.new(seed)
  playing = any_landing(players, edit rng)
  var model = Model { board: playing.board }, world = World.playing(playing, names[..players])
  while model.gone.size < players {
    seat = Size(rng.below(players))
    if model.gone.has(seat) { continue }
    move = model.any_move(seat, edit rng)
    is_allowed = model.play(seat, move)
    _ = tasks.sleep(100ms)  // This keeps to a seat's pace.
    sent = world.send(names[seat], move.line())
    expect sent[names[seat]].starts_with("! ") == not is_allowed

    made = if is_allowed and move is :offer(_) { model.history.last() } else { none }
    for reader in 0..players {
      text = sent[names[reader]]
      endings = model.ended.count(each => each.from == reader or each.to == reader)
      expect text.count(" has ended.\n") == endings
      if made is some(offer) and offer.to == reader {
        expect text.contains("Offer {offer.number} from {names[seat]}: ")
      } else if reader != seat and (not is_allowed or move is :offer(_) | :withdraw | :decline(_)) {
        // A maker who is declined is also told so.
        expect text.count("\n") == if move is :decline(_) { 2 * endings } else { endings }
      }
    }

    report = sent.values().first_where(text => text.contains("Landfall at")) else continue
    for owner, party in model.parties {
      for creature in model.board.creatures_of(owner) {
        expect report.contains("\n    #{creature.number} ") == party.has(creature)
      }
    }

    return
  }
}
