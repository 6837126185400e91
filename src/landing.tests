// What players type and are sent as they bargain over one landing, where each may land 4 space:
//   ann, all on e: #1 sargassum, #6 shrimp, #8 shrimp, #10 diatoms, #15 barnacle
//   bob, all on a: #2 moray, #4 wrasse, #9 algae, #11 limpet, #13 oyster
//   cy, all on d: #3 octopus, #5 diatoms, #7 coral, #12 seaslug, #14 algae
import clock { FakeRandom }
import ./game { Game }
import ./samples
import ./talk { World }

with Random = FakeRandom()

const everyone: [Str; 3] = ["ann", "bob", "cy"]

// The report when just #1, #2, #4, #6 and #8 land.
const long_chain = """
    ann scores 8:
      #1 sargassum settles for 2
      #6 shrimp settles for 2, and 2 for feeding rivals
      #8 shrimp settles for 2
    bob scores 19:
      #2 moray settles for 13
      #4 wrasse settles for 6
    cy lands nobody.
  Piece a sinks, taking bob's #9 algae, bob's #11 limpet, bob's #13 oyster.
  Starved on the raft: cy's #3 octopus.
  """

fn at_the_bank() -> World { talk.world_playing(game.at_starfish_bank(), everyone) }

// Types a line that mustn't be refused.
fn play(edit world: World, player: Str, line: Str) {
  expect not world.send(player, line)[player].lines().any(each => each.starts_with("! "))
}

// The reply to a line that nobody else may hear of, and that mustn't change what anyone knows.
fn ask(edit world: World, player: Str, line: Str) -> Text {
  before = everyone.map(each => world.view(each))
  sent = world.send(player, line)
  expect sent.all((reader, text) => reader == player or text == "")
  expect everyone.map(each => world.view(each)) == before
  sent[player].trim_end()
}

test "a forecast is for one player, whatever the others have chosen" {
  var world = at_the_bank()
  if each(false, true) { play(edit world, "cy", "land 3") }
  expect ask(edit world, "ann", "try 1 2 4 6 8") == "If just these land:\n{long_chain}"
  expect ask(edit world, "cy", "try 8 #6 4 2 1 1") == "If just these land:\n{long_chain}"
  expect ask(edit world, "ann", "try").count("lands nobody") == 3
}

test "a forecast needs creatures that are aboard, and shares that fit" {
  var world = at_the_bank()
  expect ask(edit world, "ann", "try 16") == "! There's no creature #16 aboard."
  expect ask(edit world, each("ann", "cy"), "try 1 6 8 10")
    == "! ann's share needs 5 space, and each player may land only 4."
}

test "there's no bargaining before a game, or during a draft" {
  line = each("try", "try 1")
  var world = talk.world_playing(Game(samples.seeded_voyage(3, 1)), everyone)
  expect ask(edit world, "ann", line) == "! No island is in reach yet. It's time to pick."
  play(edit world, "di", "join fiji di")
  expect ask(edit world, "di", line).starts_with("! The game hasn't begun.")
}
