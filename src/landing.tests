// What players type and are sent as they bargain over one landing, where each may land 4 space:
//   ann, all on e: #1 sargassum, #6 shrimp, #8 shrimp, #10 diatoms, #15 barnacle
//   bob, all on a: #2 moray, #4 wrasse, #9 algae, #11 limpet, #13 oyster
//   cy, all on d: #3 octopus, #5 diatoms, #7 coral, #12 seaslug, #14 algae
import clock { FakeRandom }
import tasks
import ./game { Game }
import ./samples
import ./talk { World }

with Random = FakeRandom()

const everyone: [Str; 3] = ["ann", "bob", "cy"]

// The report when just #1, #2, #4, #6 and #8 land.
const long_chain = """
    ann scores 8:
      #1 sargassum settles for 2
      #6 shrimp settles for 2, and 2 for feeding rivals
      #8 shrimp settles for 2
    bob scores 19:
      #2 moray settles for 13
      #4 wrasse settles for 6
    cy lands nobody.
  Piece a sinks, taking bob's #9 algae, bob's #11 limpet, bob's #13 oyster.
  Starved on the raft: cy's #3 octopus.
  """

const long_chain_terms = """
  #1 sargassum, #2 moray, #4 wrasse, #6 shrimp, #8 shrimp.
  If nobody else lands: ann 8, bob 19.
  """

const long_chain_offer = "Offer 1 from ann: {long_chain_terms} Type accept 1 or decline 1.\n"

const pact_made = "ann and bob have made a pact.\n"
const waiting_for_cy = "Waiting for cy: 120s left.\n"
const bound = "! You have a pact, so your landing is settled."

fn at_the_bank() -> World { talk.world_playing(game.at_starfish_bank(), everyone) }

// Types a line that mustn't be refused.
pub fn play(edit world: World, player: Str, line: Str) {
  expect not world.send(player, line)[player].lines().any(each => each.starts_with("! "))
}

// The reply to a line that nobody else may hear of, and that mustn't change what anyone knows.
pub fn ask(edit world: World, player: Str, line: Str) -> Text {
  before = everyone.map(each => world.view(each))
  sent = world.send(player, line)
  expect sent.all((reader, text) => reader == player or text == "")
  expect everyone.map(each => world.view(each)) == before
  sent[player].trim_end()
}

// Returns what a player is sent on coming back.
pub fn resume(edit world: World, player: Str) -> Text {
  key = world.key(player) else panic("they have no seat")
  world.send(player, "resume tonga {key}")[player]
}

// Plays on to the next landing.
fn draft(edit world: World) {
  for _ in 0..5 {
    for player in everyone {
      view = world.view(player) else panic("they have no seat")
      play(edit world, player, "pick {view.hand[0].name}")
    }
  }
}

test "a forecast is for one player, whatever the others have chosen" {
  var world = at_the_bank()
  if each(false, true) { play(edit world, "cy", "land 3") }
  expect ask(edit world, "ann", "try 1 2 4 6 8") == "If just these land:\n{long_chain}"
  expect ask(edit world, "cy", "try 8 #6 4 2 1 1") == "If just these land:\n{long_chain}"
  expect ask(edit world, "ann", "try").count("lands nobody") == 3
}

test "a forecast needs creatures that are aboard, and shares that fit" {
  var world = at_the_bank()
  expect ask(edit world, "ann", "try 16") == "! There's no creature #16 aboard."
  expect ask(edit world, each("ann", "cy"), "try 1 6 8 10")
    == "! ann's share needs 5 space, and each player may land only 4."
}

test "there's no bargaining before a game, or during a draft" {
  line = each("try", "try 1", "offer 1 2", "withdraw", "accept 1", "decline 1")
  var world = talk.world_playing(Game(samples.seeded_voyage(3, 1)), everyone)
  expect ask(edit world, "ann", line) == "! No island is in reach yet. It's time to pick."
  play(edit world, "di", "join fiji di")
  expect ask(edit world, "di", line).starts_with("! The game hasn't begun.")
}

test "an offer is told to its two players, and starts no clock" {
  var world = at_the_bank()
  sent = world.send("ann", "offer 8 6 4 2 1 1")
  expect sent["ann"] == "You offer bob: {long_chain_terms}\n"
  expect sent["bob"] == long_chain_offer and sent["cy"] == ""
  expect world.wait(2m).all((_, text) => text == "")
}

test "a new offer ends the old, and each player's are numbered apart" {
  var world = at_the_bank()
  play(edit world, "ann", "offer 1 2 4 6 8")
  second = world.send("ann", "offer 2 4 10")
  expect second["ann"].starts_with("Your offer to bob has ended.\nYou offer bob: #2 moray!, ")
  expect second["bob"].lines() == [
    "Offer 1 from ann has ended.",
    "Offer 2 from ann: #2 moray!, #4 wrasse!, #10 diatoms.",
    "If nobody else lands: ann 1, bob 0. Type accept 2 or decline 2.",
  ]
  answer = each("accept", "decline")
  expect ask(edit world, "bob", "{answer} 1") == "! No offer 1 is open to you."
  expect ask(edit world, each("ann", "cy"), "{answer} 2") == "! No offer 2 is open to you."

  declined = world.send("bob", "decline 2")
  expect declined["ann"] == "bob declines.\nYour offer to bob has ended.\n"
  expect declined["bob"] == "Offer 2 from ann has ended.\n" and declined["cy"] == ""
  expect ask(edit world, "ann", "withdraw") == "! You have no open offer to withdraw."
  expect world.send("ann", "offer 6 7 10 12 14")["cy"].starts_with("Offer 1 from ann: #6 shrimp")
}

test "a rival can't tell an offer that's withdrawn from one that's taken elsewhere" {
  var world = at_the_bank()
  play(edit world, "ann", "offer 1 2 4 6 8")
  sent = world.send("ann", each("withdraw", "offer 6 7 10 12 14"))
  expect sent["ann"].starts_with("Your offer to bob has ended.\n")
  expect sent["bob"] == "Offer 1 from ann has ended.\n" and not sent["cy"].contains("bob")
}

test "an offer that's refused leaves the old one open, and uses up no number" {
  var world = at_the_bank()
  play(edit world, "ann", "offer 1 2 4 6 8")
  (line, reason) = each(
    ("offer 1 6", "An offer needs at least one creature of a rival's."),
    ("offer 2 4", "An offer needs at least one creature of yours."),
    ("offer 1 2 3", "An offer can name the creatures of only one rival."),
    ("offer 1 2 4 9", "bob's share needs 5 space, and each player may land only 4."),
    ("offer 1 2 6 8 10", "ann's share needs 5 space, and each player may land only 4."),
    ("offer 1 2 16", "There's no creature #16 aboard."),
  )
  expect ask(edit world, "ann", line) == "! {reason}"
  expect world.send("ann", "offer 1 2")["bob"].starts_with("Offer 1 from ann has ended.\nOffer 2 ")
}

test "an offer outlasts a choice and a lost connection, and is shown again" {
  var world = at_the_bank()
  play(edit world, "ann", "offer 1 2 4 6 8")
  play(edit world, "ann", "land 1 6 8")
  play(edit world, "bob", "land 9")
  play(edit world, "ann", "quit")
  expect world.send("bob", "look")["bob"].ends_with(long_chain_offer + waiting_for_cy)
  expect resume(edit world, "ann").ends_with("You offer bob: {long_chain_terms}\n{waiting_for_cy}")
  expect not ask(edit world, "cy", "look").contains("If nobody else lands")
}

test "an offer ends when either player leaves, and can't be made again" {
  var world = at_the_bank()
  (leaver, other) = each(("ann", "bob"), ("bob", "ann"))
  play(edit world, "ann", "offer 1 2 4 6 8")
  sent = world.send(leaver, "leave")
  expect sent["ann"].starts_with("Your offer to bob has ended.\n")
  expect sent["bob"].starts_with("Offer 1 from ann has ended.\n")
  expect sent["cy"] == "{leaver} leaves, and the autopilot takes over.\n"
  expect ask(edit world, other, "offer 1 2") == "! {leaver} has left for good."
}

test "an offer ends silently at the reveal, and the numbers go on at the next island" {
  var world = at_the_bank()
  play(edit world, "ann", "offer 5 10")
  for player in ["ann", "cy"] { play(edit world, player, "stay") }
  sent = world.send("bob", "stay")
  expect sent["cy"].contains("Landfall at") and not sent.any((_, text) => text.contains("ended"))
  expect everyone.all(player => world.view(player)?.offers == [])

  draft(edit world)
  expect ask(edit world, "cy", "decline 1") == "! No offer 1 is open to you."
  expect world.send("ann", "offer 5 10")["cy"].starts_with("Offer 2 from ann: ")
}

// ann and bob have agreed to land the long chain.
fn with_a_pact() -> World {
  var world = at_the_bank()
  play(edit world, "ann", "offer 1 2 4 6 8")
  play(edit world, "bob", "accept 1")
  world
}

test "a pact replaces a choice, and binds both players even if one leaves" {
  var world = at_the_bank()
  play(edit world, "bob", "land 9 11")
  play(edit world, "ann", "offer 8 6 4 2 1")
  expect world.send("bob", "accept 1").values()[..3] == [pact_made, pact_made, pact_made]

  for line in ["stay", "land 1", "offer 3 6"] { expect ask(edit world, "ann", line) == bound }
  for line in ["stay", "land 9 11", "offer 1 2"] { expect ask(edit world, "bob", line) == bound }
  expect ask(edit world, "ann", "withdraw") == "! You have no open offer to withdraw."
  expect ask(edit world, "bob", "decline 1") == "! No offer 1 is open to you."
  expect ask(edit world, "cy", "offer 3 6") == "! ann already has a pact."

  play(edit world, each("ann", "bob"), each("leave", "quit"))
  expect world.send("cy", "stay")["cy"].contains("Landfall at Starfish Bank!\n{long_chain}\n\n")
}

test "a third player's elder can still take a pact's food" {
  var world = with_a_pact()
  report = world.send("cy", "land 3")["cy"]
  expect report.lines().filter(line => line.contains(" scores "))
    == ["  ann scores 9:", "  bob scores 0:", "  cy scores 10:"]
}

test "look shows everyone who has a pact, and only its players its creatures" {
  var world = with_a_pact()
  expect ask(edit world, "cy", "look")
    .ends_with("or stay\nann and bob have a pact.\n{waiting_for_cy.trim_end()}")
  (player, partner) = each(("ann", "bob"), ("bob", "ann"))
  play(edit world, player, "quit")
  shown = resume(edit world, player)
  expect shown.contains("\nYour move is settled by your pact.\n")
  expect shown.ends_with(
    "ann and bob have a pact.\nYour pact with {partner}: {long_chain_terms}\n{waiting_for_cy}"
  )
}

test "a forecast takes no account of a pact" {
  var world = with_a_pact(), fresh = at_the_bank()
  expect ask(edit world, each(everyone), "try 3") == ask(edit fresh, "cy", "try 3")
}

test "a pact lasts for one landing" {
  var world = with_a_pact()
  play(edit world, "cy", "stay")
  draft(edit world)
  expect not ask(edit world, "ann", "look").contains("have a pact")
  play(edit world, "ann", "stay")
}

test "the autopilot doesn't answer an offer for a player who is away" {
  absence = each("quit", "say hmm")
  reports = ["offer 1 2 4 6 8", "look"].map(first => {
    var world = at_the_bank()
    play(edit world, "bob", absence)
    for line in [first, "land 1 6 8"] { play(edit world, "ann", line) }
    world.send("cy", "stay")["ann"] + world.wait(2m)["ann"]
  })

  expect reports[0].contains("Landfall at") and reports[0] == reports[1]
}

test "a player who was cut off can come back and accept" {
  var world = at_the_bank()
  play(edit world, "bob", "quit")
  for line in ["offer 1 2 4 6 8", "land 1 6 8"] { play(edit world, "ann", line) }
  expect resume(edit world, "bob").ends_with("{long_chain_offer}Waiting for bob, cy: 120s left.\n")
  expect world.send("bob", "accept 1")["cy"] == pact_made
}

test "a pact ends its players' other offers, and starts the clock" {
  var world = at_the_bank()
  play(edit world, "ann", "offer 1 2 4 6 8")
  expect world.send("cy", "offer 5 13")["bob"].starts_with("Offer 2 from cy: ")
  sent = world.send("bob", "accept 1")
  expect sent["cy"] == "Your offer to bob has ended.\n{pact_made}You have 120s to choose.\n"
  expect sent["bob"] == "Offer 2 from cy has ended.\n{pact_made}" and sent["ann"] == pact_made
  expect ask(edit world, "bob", "accept 2") == "! No offer 2 is open to you."
}

test "a pact ends the offer that its accepter made, and those to its maker" {
  var world = at_the_bank()
  play(edit world, "bob", "offer 1 2 4 6 8")
  play(edit world, "ann", "offer 3 6")
  play(edit world, "cy", "offer 5 13")
  expect world.send("ann", "accept 1")["cy"].lines()[..3] == [
    "Offer 1 from ann has ended.",
    "Your offer to bob has ended.",
    "bob and ann have made a pact.",
  ]
  expect everyone.all(player => world.view(player)?.offers == [])
}

test "neither an offer nor a pact buys more time" {
  var world = at_the_bank()
  play(edit world, "ann", "stay")
  _ = tasks.sleep(119s)
  play(edit world, "ann", "offer 1 2 4 6 8")
  if each(false, true) { play(edit world, "bob", "accept 1") }
  expect world.wait(1s)["cy"].contains("Time's up.")
}

// The bot in cy's seat could score 12 alone.
fn with_a_bot() -> World { talk.world_playing(game.at_starfish_bank(), ["ann", "bob"]) }

test "a bot declines what it could score alone, and accepts one point more" {
  var world = with_a_bot()
  declined = world.send("ann", "offer 1 3 5 6 8 14")
  expect declined["ann"].lines()[1..] == [
    "If nobody else lands: ann 9, bot-1 12.",
    "bot-1 declines.",
    "Your offer to bot-1 has ended.",
  ]
  expect declined["bob"] == "" and world.view("ann")?.offers == []

  expect world.send("ann", "offer 6 7 10 12 14")["bob"]
    == "ann and bot-1 have made a pact.\nYou have 120s to choose.\n"
  expect ask(edit world, "bob", "offer 5 13") == "! bot-1 already has a pact."
  expect world.send("bob", "stay")["ann"].lines().filter(line => line.contains(" scores "))
    == ["  ann scores 5:", "  bot-1 scores 13:"]
}

test "a bot's answer is the same, whatever a third player has chosen" {
  line = each("offer 1 3 5 6 8 14", "offer 6 7 10 12 14")
  answers = ["stay", "land 9 11 13", "land 2 4"].map(choice => {
    var world = with_a_bot()
    play(edit world, "bob", choice)
    Text(world.send("ann", line)["ann"].cut_text("Landfall at").0)
  })

  expect answers.all(answer => answer == answers[0])
}

test "an offer that a bot declines still ends the one before" {
  var world = with_a_bot()
  play(edit world, "ann", "offer 1 2 4 6 8")
  expect world.send("ann", "offer 1 3")["bob"] == "Offer 1 from ann has ended.\n"
}

test "a pact with a bot ends the turn, if nobody else is awaited" {
  var world = talk.world_playing(game.at_starfish_bank(), ["ann"])
  expect world.send("ann", "offer 1 2 4 6 8")["ann"]
    .contains("ann and bot-1 have made a pact.\n\nLandfall at")
}

test "help and rules teach each command" {
  var world = at_the_bank()
  words = ask(edit world, "ann", each("help", "rules"))
  expect ["try", "offer", "withdraw", "accept", "decline"].all(verb => words.contains(" {verb}"))
}
