// The fixed texts that teach the game.
import unicode
import ./species { Species }

pub const welcome = """
  ~~~ Passengers on the Pumice ~~~
  Draft sea creatures onto a drifting stone raft, and land them with what they eat.
  Type join ROOM NAME to sit down, or help for the commands.
  """

pub const help = """
  Commands:
    rooms                  list the rooms that are waiting for players
    join ROOM NAME         sit down in a room, or open a new one
    bots N                 have N computer players in your room
    start                  begin the game, with two to six players
    pick SPECIES [PIECE]   draft a card, and say which piece it should board
    land NUMBER...         send these creatures ashore
    stay                   send nobody ashore
    look                   show the route, the raft and your move again
    say WORDS              talk to the room; promises aren't binding
    leave                  give up your seat
    resume ROOM KEY        take your seat again after being cut off
    species                list every creature, and what it eats
    help                   show this list
    quit                   disconnect
  """

// A table with a row for each card. `tags` go in front of the rows, if there are any.
pub fn cards(cards: [Species], tags: [Text] = []) -> Text {
  var rows: List<List<Text>> = [["", "species", "space", "needs", "gives", "points"]]
  for at, card in cards {
    needs = if card.is_plant() { "-" } else { "{card.appetite} {card.eats.name}" }
    gives = if card.gives is some(food) { "{card.portions} {food.name}" } else { "-" }
    name = if tags.get(at) is some(tag) { "{tag} {card.name}" } else { "{card.name}" }
    rows.push(["", name, "{card.space}", needs, gives, "{card.points}"])
  }

  unicode.format_table(rows, [:left, :left, :right, :left, :left, :right]).trim_end()
}

expect cards([:algae, :moray]).lines() == [
  "  species  space  needs   gives   points",
  "  algae        1  -       2 weed       1",
  "  moray        2  2 fish  -           13",
]
