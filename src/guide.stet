// The fixed texts that teach the game.
import unicode
import ./island { favor_bonus }
import ./species { Species }
import ./voyage { picks_per_leg }

pub const welcome = """
  ~~~ Passengers on the Pumice ~~~
  Draft sea creatures onto a drifting stone raft, and land them with what they eat.
  Type join ROOM NAME to sit down, rules to learn the game, or help.
  """

pub const help = """
  Commands:
    rooms                  list the rooms that are waiting for players
    join ROOM NAME         sit down in a room, or open a new one
    bots N                 have N computer players in your room
    start                  begin the game, with two to six players
    pick SPECIES [PIECE]   draft a card, and say which piece it should board
    land NUMBER...         send these creatures ashore
    stay                   send nobody ashore
    try NUMBER...          see what would happen if just these landed
    offer NUMBER...        offer a rival a pact to land these, yours and theirs
    withdraw               end your offer
    accept N               make offer N a pact, which binds you both
    decline N              turn offer N down
    pause                  stop the clock before you choose, five minutes a turn
    unpause                end your pause, as choosing also does
    look                   show the game, your move, offers, pacts and the clock
    say WORDS              talk to the room; promises aren't binding
    leave                  give up your seat
    resume ROOM KEY        take your seat again after being cut off
    rules                  explain the game
    species                list every creature, and what it eats
    help                   show this list
    quit                   disconnect
  """

pub const rules = """
  The raft drifts past four islands. Score the most by settling colonies on them.

  DRAFT. On the way to each island everyone is dealt a hand. Pick a card in
  secret and pass the rest on, {picks_per_leg} times. The picks are revealed together and
  board the raft, lowest score first. If you name no piece, or yours fills up,
  your creature takes the piece with the most float that has room. If none has
  room, it's washed away.

  LAND. At the island, everyone secretly sends some of their own creatures
  ashore, up to the space that the island allows each player. Later islands
  allow more. Talk it over first if you like, but promises aren't binding.

  PACTS. A pact is binding. At a landing, try shows you what would happen if just
  the creatures that you name landed, whoever owns them. With offer you name the
  whole landing of you and one rival, at least one creature each. You have one
  offer at a time, which you may withdraw, and they may decline. If they accept,
  you've both chosen, and neither can change. The others learn only that you have
  a pact, and their elders can still take your food. A bot accepts if it would
  score more than it could alone.

  SINK. Each piece then loses 1 float for each player in the game, and 1 for
  each space still taken on it. At 0 it sinks, with everyone who is on it.

  FEED. The island feeds, and so does the raft, each by itself and from the
  bottom of the chain up. A creature needs its whole meal from survivors in the
  same place, whoever owns them. The lowest numbers eat first, and take their
  owner's food before a rival's. Each portion is eaten once, and being eaten
  does no harm. A creature that goes short starves, and feeds nobody.

  SCORE. Each colony that lasts on the island scores its points, {favor_bonus} more if the
  island favors its species, and 1 for each of its portions that a rival eats.
  Whoever is still on the raft after the last island scores nothing.
  """

// A table with a row for each card. `tags` go in front of the rows, if there are any.
pub fn cards(cards: [Species], tags: [Text] = []) -> Text {
  var rows: List<List<Text>> = [["", "species", "space", "needs", "gives", "points"]]
  for at, card in cards {
    needs = if card.is_plant() { "-" } else { card.eats.amount(card.appetite) }
    gives = if card.gives is some(food) { food.amount(card.portions) } else { "-" }
    name = if tags.get(at) is some(tag) { "{tag} {card.name}" } else { "{card.name}" }
    rows.push(["", name, "{card.space}", needs, gives, "{card.points}"])
  }

  unicode.format_table(rows, [:left, :left, :right, :left, :left, :right]).trim_end()
}

expect cards([:algae, :moray]).lines() == [
  "  species  space  needs   gives   points",
  "  algae        1  -       2 weed       1",
  "  moray        2  2 fish  -           13",
]
