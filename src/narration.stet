// Tells what a reveal did, or what a landing would do. `names` has the players' names, by seat.
import unicode
import ./board { Board, Boarding, Landfall }
import ./food_chain { Creature }
import ./game { Report }
import ./island { Settlement }
import ./screen { label }

pub fn report(revealed: Report, names: [Text]) -> Text {
  match revealed {
    :picks(boardings) => {
      "\nThe picks are revealed:\n" + boardings.map(each => "  {boarding(each, names)}").join("\n")
    }
    :landfall(outcome) => {
      "\nLandfall at {outcome.settlement.island.title}!\n{landfall(outcome, names)}"
    }
  }
}

pub fn forecast(outcome: Landfall, names: [Text]) -> Text {
  "If just these land:\n{landfall(outcome, names)}"
}

fn owned(creature: Creature, names: [Text]) -> Text {
  "{names[creature.owner]}'s {label(creature)}"
}

fn all_owned(creatures: [Creature], names: [Text]) -> Text {
  creatures.map(creature => owned(creature, names)).join(", ")
}

fn boarding(outcome: Boarding, names: [Text]) -> Text {
  who = owned(outcome.creature, names)
  piece = outcome.piece else return "{who} finds no room, and is washed away."
  if outcome.wanted is some(wanted) and wanted != piece {
    return "{who} is crowded off {wanted.name}, and boards {piece.name}."
  }

  "{who} boards {piece.name}."
}

fn landfall(outcome: Landfall, names: [Text]) -> Text {
  var lines = List<Text>()
  for seat, name in names { lines.extend(fortunes(outcome.settlement, seat, name)) }
  for sinking in outcome.sinkings {
    losses = if sinking.drowned.is_empty() {
      ""
    } else {
      ", taking {all_owned(sinking.drowned, names)}"
    }

    lines.push("Piece {sinking.piece.name} sinks{losses}.")
  }

  if not outcome.starved_aboard.is_empty() {
    lines.push("Starved on the raft: {all_owned(outcome.starved_aboard, names)}.")
  }

  lines.join("\n")
}

// What became of one player's landing party.
fn fortunes(settlement: Settlement, seat: Size, name: Str) -> List<Text> {
  var lines = List<Text>()
  for colony in settlement.colonies.filter(each => each.creature.owner == seat) {
    hosting = if colony.shared == 0 { "" } else { ", and {colony.shared} for feeding rivals" }
    lines.push("    {label(colony.creature)} settles for {colony.points}{hosting}")
  }

  for creature in settlement.starved.filter(each => each.owner == seat) {
    lines.push("    {label(creature)} starves for lack of {creature.species.eats.name}")
  }

  heading = if lines.is_empty() {
    "  {name} lands nobody."
  } else {
    "  {name} scores {settlement.score(seat)}:"
  }

  lines.insert(0, heading)
  lines
}

pub fn final_scores(board: Board, names: [Text]) -> Text {
  var rows = List<List<Text>>()
  for seat in List.filled_by(names.size, at => Size(at)).sorted_by(each => -board.score(each)) {
    by_island = board.settlements.map(settlement => "{settlement.score(seat)}").join(" + ")
    rows.push(["", names[seat], "{board.score(seat)}", "= {by_island}"])
  }

  winners = board.leaders().map(seat => names[seat])
  verdict = if winners.size == 1 { "wins" } else { "share the win" }
  scores = unicode.format_table(rows, [:left, :left, :right])
  "\n== The voyage is over ==\n{scores}{winners.join(" and ")} {verdict}!"
}
