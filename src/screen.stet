// Shows a player where the game stands. `names` has the players' names, by seat.
import unicode
import ./board { Board, Choice, Objection, View }
import ./food_chain { Creature }
import ./guide
import ./island { favor_bonus }
import ./pact { KnownOffer, Offer, Terms }
import ./raft { Piece }
import ./species { Food }
import ./turn_clock { ClockState, PauseObjection }
import ./voyage { picks_per_leg }

const creatures_per_line = 3

const bargaining_hint =
  "Type try NUMBER... to preview a landing, or offer NUMBER... to propose a pact."

// What `look` shows during a game.
pub fn overview(
  view: View,
  awaited: [Size],
  clock: ClockState,
  now: MonotonicTime,
  names: [Text],
) -> Text {
  var lines = [route(view.board, names), turn(view, names)].list()
  if view.choice is some(chosen) { lines.push(choice(view, chosen)) }
  lines.extend(dealings(view, names))
  if clock_reading(clock, now, names) is some(reading) {
    lines.push("{waiting_for(awaited, names)}: {reading}.")
  }

  lines.join("\n")
}

pub fn waiting_for(awaited: [Size], names: [Text]) -> Text {
  "Waiting for {awaited.map(seat => names[seat]).join(", ")}"
}

// What a player sees on the clock, unless it's off.
fn clock_reading(clock: ClockState, now: MonotonicTime, names: [Text]) -> Text? {
  match clock {
    :off => none
    :running(deadline) => seconds_left(turn_clock.time_left(deadline, now))
    :paused(pause) => "{seconds_left(pause.left)}, paused by {names[pause.seat]}"
  }
}

pub fn seconds_left(left: Duration) -> Text { "{left.round_up(1s).seconds()}s left" }

// What a player is shown at the start of each turn.
pub fn turn(view: View, names: [Text]) -> Text {
  board = view.board
  stage = if board.phase() is :drafting {
    "pick {board.picks + 1} of {picks_per_leg}"
  } else {
    "landing"
  }

  [
    "\n== Leg {board.leg() + 1} of {board.route.size}, to {board.stop().island.title}: {stage} ==",
    pieces(board),
    players(board, names),
    spare_food(board),
    prompt(view, names),
  ].join("\n")
}

// The islands to come, and the colonies on those that have been passed.
pub fn route(board: Board, names: [Text]) -> Text {
  var lines: List<Text> = ["\nThe currents lead past:"]
  for leg, stop in board.route {
    bonus = "{stop.island.favors.name} +{favor_bonus}"
    lines.push("  {leg + 1}. {stop.island.title}: {stop.shore_space} space each, {bonus}")
    settlement = board.settlements.get(leg) else continue
    for seat, name in names {
      own = settlement.colonies.map(colony => colony.creature).filter(each => each.owner == seat)
      if not own.is_empty() {
        lines.push("       {name}: {own.map(each => each.species.name).join(", ")}")
      }
    }
  }

  lines.join("\n")
}

fn pieces(board: Board) -> Text {
  raft = board.raft
  var rows: List<List<Text>> = [["", "piece", "space", "float", "after this island"]]
  for piece in raft.pieces_afloat() {
    space = "{raft.load(piece)}/{raft.space(piece)}"
    rows.push(["", piece.name, space, "{raft.float(piece)}", outlook(board, piece)])
  }

  unicode.format_table(rows, [:left, :left, :right, :right]).trim_end()
}

fn outlook(board: Board, piece: Piece) -> Text {
  if board.is_last_leg() { return "drifts away" }

  // A piece takes on some water even when it's empty.
  raft = board.raft
  fatal_load = raft.float(piece) - (raft.soaking(piece) - raft.load(piece))
  if fatal_load <= 0 { return "SINKS" }
  if fatal_load > raft.space(piece) { return "floats" }
  verb = if raft.load(piece) >= fatal_load { "SINKS" } else { "sinks" }
  "{verb} if {fatal_load} or more space stays"
}

// Each player's score and creatures, with a mark on those that would starve as things stand.
fn players(board: Board, names: [Text]) -> Text {
  hungry = food_chain.feed(board.raft.creatures()).starved()
  var rows = List<List<Text>>()
  for seat, name in names {
    own = board.raft.passengers.filter(each => each.creature.owner == seat).map(each => {
      mark = if hungry.has(each.creature) { "!" } else { "" }
      "{label(each.creature)} on {each.piece.name}{mark}"
    })

    var start: List<Text> = ["", name, "{board.score(seat)} pts"]
    if own.is_empty() { rows.push(start) }
    for line in own.chunks(creatures_per_line) {
      rows.push(start + line)
      start = ["", "", ""]
    }
  }

  legend = if hungry.is_empty() { "" } else { " (! is short of food)" }
  "Aboard{legend}:\n{unicode.format_table(rows, [:left, :left, :right]).trim_end()}"
}

fn spare_food(board: Board) -> Text {
  survivors = food_chain.feed(board.raft.creatures()).survivors()
  spare = Food.all.filter(food => food_chain.surplus(survivors, food) > 0)
  amounts = spare.map(food => food.amount(food_chain.surplus(survivors, food)))
  "Spare food: {if amounts.is_empty() { "none" } else { amounts.join(", ") }}"
}

fn prompt(view: View, names: [Text]) -> Text {
  View { board, seat, hand, .. } = view
  if board.phase() is :drafting {
    fate = if board.picks + 1 < picks_per_leg {
      "the rest go to {names[board.passes_to(seat)]}"
    } else {
      "the last pick of this leg"
    }

    return "Your hand ({fate}):\n{guide.cards(hand)}\nYour move: pick SPECIES [PIECE]"
  }

  own = board.creatures_of(seat)
  if own.is_empty() {
    return "You have nobody to send ashore.\n{bargaining_hint}\nYour move: stay"
  }

  stop = board.stop()
  bonus = "Each {stop.island.favors.name} scores +{favor_bonus} here."
  cards = guide.cards(own.map(each => each.species), own.map(each => "#{each.number}"))
  move = if view.pact is none {
    "{bargaining_hint}\nYour move: land NUMBER..., or stay"
  } else {
    "Your move is settled by your pact."
  }

  "You may land {stop.shore_space} space. {bonus}\n{cards}\n{move}"
}

pub fn label(creature: Creature) -> Text { "#{creature.number} {creature.species.name}" }

// Tells a player what they've chosen, and warns of anyone in a party who depends on a rival.
pub fn choice(view: View, chosen: Choice) -> Text {
  match chosen {
    :pick(card, none) => "You pick the {card.name}."
    :pick(card, some(piece)) => "You pick the {card.name}, for piece {piece.name}."
    :land(numbers) => {
      party = view.board.creatures_of(view.seat).filter(each => numbers.has(each.number))
      if party.is_empty() { return "You send nobody ashore." }
      sending = "You send ashore {party.map(label).join(", ")}."
      hungry = food_chain.feed(party).starved()
      if hungry.is_empty() { return sending }
      "{sending}\nWithout a rival's food, these will starve: {hungry.map(label).join(", ")}."
    }
  }
}

// Who has a pact, the terms of the player's own, and their open offers.
fn dealings(view: View, names: [Text]) -> List<Text> {
  var lines = view.partners.map(pair => "{names[pair.maker]} and {names[pair.rival]} have a pact.")
  if view.pact is some(terms) {
    partner = names[terms.partner_of(view.seat)]
    lines.push("Your pact with {partner}: {prospects(view.board, terms, names)}")
  }

  lines + view.offers.map(known => offer(view.board, known, names))
}

pub fn offer(board: Board, known: KnownOffer, names: [Text]) -> Text {
  match known {
    :made(terms) => "You offer {names[terms.rival]}: {prospects(board, terms, names)}"
    :received(Offer { terms, number }) => {
      answers = "Type accept {number} or decline {number}."
      "Offer {number} from {names[terms.maker]}: {prospects(board, terms, names)} {answers}"
    }
  }
}

// The creatures in some terms, with a mark on those that would starve, and what each side scores.
fn prospects(board: Board, terms: Terms, names: [Text]) -> Text {
  outcome = board.outcome_of(terms)
  creatures = outcome.landed.map(each => {
    mark = if outcome.settlement.starved.has(each) { "!" } else { "" }
    "{label(each)}{mark}"
  })

  points = [terms.maker, terms.rival].map(seat => "{names[seat]} {outcome.settlement.score(seat)}")
  "{creatures.join(", ")}.\nIf nobody else lands: {points.join(", ")}."
}

// This gives no reason, since that may be a new offer to someone else.
pub fn offers_ended(ended: [KnownOffer], names: [Text]) -> Text? {
  if ended.is_empty() { return none }
  lines = ended.map(known => match known {
    :made(terms) => "Your offer to {names[terms.rival]} has ended."
    :received(Offer { terms, number }) => "Offer {number} from {names[terms.maker]} has ended."
  })

  lines.join("\n")
}

pub fn objection(reason: Objection, names: [Text]) -> Text {
  match reason {
    :not_now(:drafting) => "No island is in reach yet. It's time to pick."
    :not_now(:landing) => "The draft is over for this leg. It's time to land or stay."
    :not_now(:over) => "The game is over."
    :not_in_hand(card) => "There's no {card.name} in your hand."
    :no_room(piece) => "Piece {piece.name} has sunk, or has no room for that."
    :not_yours(number) => "You have no creature #{number} aboard."
    :shore_too_small(needed, space) => "They need {needed} space, and you may land only {space}."
    :not_aboard(number) => "There's no creature #{number} aboard."
    :share_too_large(owner, needed, space) => {
      "{names[owner]}'s share needs {needed} space, and each player may land only {space}."
    }
    :none_of_yours => "An offer needs at least one creature of yours."
    :no_rival => "An offer needs at least one creature of a rival's."
    :several_rivals => "An offer can name the creatures of only one rival."
    :nothing_to_withdraw => "You have no open offer to withdraw."
    :no_such_offer(number) => "No offer {number} is open to you."
    :bound => "You have a pact, so your landing is settled."
    :rival_bound(rival) => "{names[rival]} already has a pact."
  }
}

pub fn pause_objection(reason: PauseObjection, names: [Text]) -> Text {
  match reason {
    :not_running => "No clock is running."
    :already_paused(pauser) => "The clock is already paused, by {names[pauser]}."
    :not_awaited => "You've chosen, so nobody is waiting for you."
    :used_up => "You've used your five minutes of pause for this turn."
    :not_paused => "The clock isn't paused."
    :not_yours(pauser) => "Only {names[pauser]}, who paused the clock, can unpause it."
  }
}
