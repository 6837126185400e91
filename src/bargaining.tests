// What players type and are sent as they bargain over one landing, where each may land 4 space:
//   ann, all on e: #1 sargassum, #6 shrimp, #8 shrimp, #10 diatoms, #15 barnacle
//   bob, all on a: #2 moray, #4 wrasse, #9 algae, #11 limpet, #13 oyster
//   cy, all on d: #3 octopus, #5 diatoms, #7 coral, #12 seaslug, #14 algae
import clock { FakeRandom }
import tasks
import ./game { Game }
import ./samples { pair, trio }
import ./world { World }

with Random = FakeRandom()

// The report when just #1, #2, #4, #6 and #8 land.
const long_chain = """
    ann scores 8:
      #1 sargassum settles for 2
      #6 shrimp settles for 2, and 2 for feeding rivals
      #8 shrimp settles for 2
    bob scores 19:
      #2 moray settles for 13
      #4 wrasse settles for 6
    cy lands nobody.
  Piece a sinks, taking bob's #9 algae, bob's #11 limpet, bob's #13 oyster.
  Starved on the raft: cy's #3 octopus.
  """

const long_chain_terms = """
  #1 sargassum, #2 moray, #4 wrasse, #6 shrimp, #8 shrimp.
  If nobody else lands: ann 8, bob 19.
  """

const long_chain_offer = "Offer 1 from ann: {long_chain_terms} Type accept 1 or decline 1.\n"

const pact_made = "ann and bob have made a pact.\n"
const waiting_for_cy = "Waiting for cy: 120s left.\n"
const bound = "! You have a pact, so your landing is settled."

fn at_the_bank() -> World { World.playing(game.at_starfish_bank(), trio) }

test "a forecast is for one player, whatever the others have chosen" {
  var world = at_the_bank()
  if each(false, true) { world.play("cy", "land 3") }
  expect world.ask("ann", "try 1 2 4 6 8") == "If just these land:\n{long_chain}"
  expect world.ask("cy", "try 8 #6 4 2 1 1") == "If just these land:\n{long_chain}"
  expect world.ask("ann", "try").count("lands nobody") == 3
}

test "a forecast needs creatures that are aboard, and shares that fit" {
  var world = at_the_bank()
  expect world.ask("ann", "try 16") == "! There's no creature #16 aboard."
  expect world.ask(each("ann", "cy"), "try 1 6 8 10")
    == "! ann's share needs 5 space, and each player may land only 4."
}

test "there's no bargaining before a game, or during a draft" {
  line = each("try", "try 1", "offer 1 2", "withdraw", "accept 1", "decline 1")
  var world = World.playing(Game(samples.seeded_voyage(3, 1)), trio)
  expect world.ask("ann", line) == "! No island is in reach yet. It's time to pick."
  world.play("di", "join fiji di")
  expect world.ask("di", line).starts_with("! The game hasn't begun.")
}

test "an offer is told to its two players, and starts no clock" {
  var world = at_the_bank()
  sent = world.send("ann", "offer 8 6 4 2 1 1")
  expect sent["ann"] == "You offer bob: {long_chain_terms}\n"
  expect sent["bob"] == long_chain_offer and sent["cy"] == ""
  expect world.wait(2m).all((_, text) => text == "")
}

test "a new offer ends the old, and each player's are numbered apart" {
  var world = at_the_bank()
  world.play("ann", "offer 1 2 4 6 8")
  second = world.send("ann", "offer 2 4 10")
  expect second["ann"].starts_with("Your offer to bob has ended.\nYou offer bob: #2 moray!, ")
  expect second["bob"].lines() == [
    "Offer 1 from ann has ended.",
    "Offer 2 from ann: #2 moray!, #4 wrasse!, #10 diatoms.",
    "If nobody else lands: ann 1, bob 0. Type accept 2 or decline 2.",
  ]
  answer = each("accept", "decline")
  expect world.ask("bob", "{answer} 1") == "! No offer 1 is open to you."
  expect world.ask(each("ann", "cy"), "{answer} 2") == "! No offer 2 is open to you."

  declined = world.send("bob", "decline 2")
  expect declined["ann"] == "bob declines.\nYour offer to bob has ended.\n"
  expect declined["bob"] == "Offer 2 from ann has ended.\n" and declined["cy"] == ""
  expect world.ask("ann", "withdraw") == "! You have no open offer to withdraw."
  expect world.send("ann", "offer 6 7 10 12 14")["cy"].starts_with("Offer 1 from ann: #6 shrimp")
}

test "a rival can't tell an offer that's withdrawn from one that's taken elsewhere" {
  var world = at_the_bank()
  world.play("ann", "offer 1 2 4 6 8")
  sent = world.send("ann", each("withdraw", "offer 6 7 10 12 14"))
  expect sent["ann"].starts_with("Your offer to bob has ended.\n")
  expect sent["bob"] == "Offer 1 from ann has ended.\n" and not sent["cy"].contains("bob")
}

test "an offer that's refused leaves the old one open, and uses up no number" {
  var world = at_the_bank()
  world.play("ann", "offer 1 2 4 6 8")
  (line, reason) = each(
    ("offer 1 6", "An offer needs at least one creature of a rival's."),
    ("offer 2 4", "An offer needs at least one creature of yours."),
    ("offer 1 2 3", "An offer can name the creatures of only one rival."),
    ("offer 1 2 4 9", "bob's share needs 5 space, and each player may land only 4."),
    ("offer 1 2 6 8 10", "ann's share needs 5 space, and each player may land only 4."),
    ("offer 1 2 16", "There's no creature #16 aboard."),
  )
  expect world.ask("ann", line) == "! {reason}"
  expect world.send("ann", "offer 1 2")["bob"].starts_with("Offer 1 from ann has ended.\nOffer 2 ")
}

test "an offer outlasts a choice and a lost connection, and is shown again" {
  var world = at_the_bank()
  world.play("ann", "offer 1 2 4 6 8")
  world.play("ann", "land 1 6 8")
  world.play("bob", "land 9")
  world.play("ann", "quit")
  expect world.send("bob", "look")["bob"].ends_with(long_chain_offer + waiting_for_cy)
  expect world.resume("ann")["ann"].ends_with("You offer bob: {long_chain_terms}\n{waiting_for_cy}")
  expect not world.ask("cy", "look").contains("If nobody else lands")
}

test "an offer ends when either player leaves, and can't be made again" {
  var world = at_the_bank()
  (leaver, other) = each(("ann", "bob"), ("bob", "ann"))
  world.play("ann", "offer 1 2 4 6 8")
  sent = world.send(leaver, "leave")
  expect sent["ann"].starts_with("Your offer to bob has ended.\n")
  expect sent["bob"].starts_with("Offer 1 from ann has ended.\n")
  expect sent["cy"] == "{leaver} leaves, and the autopilot takes over.\n"
  expect world.ask(other, "offer 1 2") == "! {leaver} has left for good."
}

test "an offer ends silently at the reveal, and the numbers go on at the next island" {
  var world = at_the_bank()
  world.play("ann", "offer 5 10")
  for player in ["ann", "cy"] { world.play(player, "stay") }
  sent = world.send("bob", "stay")
  expect sent["cy"].contains("Landfall at") and not sent.any((_, text) => text.contains("ended"))
  expect trio.all(player => world.view(player)?.offers == [])

  world.draft(trio)
  expect world.ask("cy", "decline 1") == "! No offer 1 is open to you."
  expect world.send("ann", "offer 5 10")["cy"].starts_with("Offer 2 from ann: ")
}

// ann and bob have agreed to land the long chain.
fn with_a_pact() -> World {
  var world = at_the_bank()
  world.play("ann", "offer 1 2 4 6 8")
  world.play("bob", "accept 1")
  world
}

test "a pact replaces a choice, and binds both players even if one leaves" {
  var world = at_the_bank()
  world.play("bob", "land 9 11")
  world.play("ann", "offer 8 6 4 2 1")
  expect world.send("bob", "accept 1").values()[..3] == [pact_made, pact_made, pact_made]

  for line in ["stay", "land 1", "offer 3 6"] { expect world.ask("ann", line) == bound }
  for line in ["stay", "land 9 11", "offer 1 2"] { expect world.ask("bob", line) == bound }
  expect world.ask("ann", "withdraw") == "! You have no open offer to withdraw."
  expect world.ask("bob", "decline 1") == "! No offer 1 is open to you."
  expect world.ask("cy", "offer 3 6") == "! ann already has a pact."

  world.play(each("ann", "bob"), each("leave", "quit"))
  expect world.send("cy", "stay")["cy"].contains("Landfall at Starfish Bank!\n{long_chain}\n\n")
}

test "a third player's elder can still take a pact's food" {
  var world = with_a_pact()
  report = world.send("cy", "land 3")["cy"]
  expect report.lines().filter(line => line.contains(" scores "))
    == ["  ann scores 9:", "  bob scores 0:", "  cy scores 10:"]
}

test "look shows everyone who has a pact, and only its players its creatures" {
  var world = with_a_pact()
  expect world.ask("cy", "look")
    .ends_with("or stay\nann and bob have a pact.\n{waiting_for_cy.trim_end()}")
  (player, partner) = each(("ann", "bob"), ("bob", "ann"))
  world.play(player, "quit")
  shown = world.resume(player)[player]
  expect shown.contains("\nYour move is settled by your pact.\n")
  expect shown.ends_with(
    "ann and bob have a pact.\nYour pact with {partner}: {long_chain_terms}\n{waiting_for_cy}"
  )
}

test "look lists each pact once, in the order of its maker's seat" {
  players = samples.names[..5]
  var world = World.playing(Game(samples.seeded_voyage(5, 1)), players)
  world.draft(players)
  for (maker, rival) in [("di", "ann"), ("bob", "cy")] {
    world.play(maker, "offer {world.eldest(maker)} {world.eldest(rival)}")
    world.play(rival, "accept 1")
  }

  expect world.ask("ed", "look").lines().filter(line => line.ends_with(" have a pact."))
    == ["bob and cy have a pact.", "di and ann have a pact."]
}

test "a forecast takes no account of a pact" {
  var world = with_a_pact(), fresh = at_the_bank()
  expect world.ask(each(trio), "try 3") == fresh.ask("cy", "try 3")
}

test "a pact lasts for one landing" {
  var world = with_a_pact()
  world.play("cy", "stay")
  world.draft(trio)
  expect not world.ask("ann", "look").contains("have a pact")
  world.play("ann", "stay")
}

test "the autopilot doesn't answer an offer for a player who is away" {
  absence = each("quit", "say hmm")
  reports = ["offer 1 2 4 6 8", "look"].map(first => {
    var world = at_the_bank()
    world.play("bob", absence)
    for line in [first, "land 1 6 8"] { world.play("ann", line) }
    world.send("cy", "stay")["ann"] + world.wait(2m)["ann"]
  })

  expect reports[0].contains("Landfall at") and reports[0] == reports[1]
}

test "a player who was cut off can come back and accept" {
  var world = at_the_bank()
  world.play("bob", "quit")
  for line in ["offer 1 2 4 6 8", "land 1 6 8"] { world.play("ann", line) }
  expect world.resume("bob")["bob"].ends_with("{long_chain_offer}Waiting for bob, cy: 120s left.\n")
  expect world.send("bob", "accept 1")["cy"] == pact_made
}

test "a pact ends its players' other offers, and starts the clock" {
  var world = at_the_bank()
  world.play("ann", "offer 1 2 4 6 8")
  expect world.send("cy", "offer 5 13")["bob"].starts_with("Offer 2 from cy: ")
  sent = world.send("bob", "accept 1")
  expect sent["cy"] == "Your offer to bob has ended.\n{pact_made}You have 120s to choose.\n"
  expect sent["bob"] == "Offer 2 from cy has ended.\n{pact_made}" and sent["ann"] == pact_made
  expect world.ask("bob", "accept 2") == "! No offer 2 is open to you."
}

test "a pact ends the offer that its accepter made, and those to its maker" {
  var world = at_the_bank()
  world.play("bob", "offer 1 2 4 6 8")
  world.play("ann", "offer 3 6")
  world.play("cy", "offer 5 13")
  expect world.send("ann", "accept 1")["cy"].lines()[..3] == [
    "Offer 1 from ann has ended.",
    "Your offer to bob has ended.",
    "bob and ann have made a pact.",
  ]
  expect trio.all(player => world.view(player)?.offers == [])
}

test "neither an offer nor a pact buys more time" {
  var world = at_the_bank()
  world.play("ann", "stay")
  _ = tasks.sleep(119s)
  world.play("ann", "offer 1 2 4 6 8")
  if each(false, true) { world.play("bob", "accept 1") }
  expect world.wait(1s)["cy"].contains("Time's up.")
}

// The bot in cy's seat could score 12 alone.
fn with_a_bot() -> World { World.playing(game.at_starfish_bank(), pair) }

test "a bot declines what it could score alone, and accepts one point more" {
  var world = with_a_bot()
  declined = world.send("ann", "offer 1 3 5 6 8 14")
  expect declined["ann"].lines()[1..] == [
    "If nobody else lands: ann 9, bot-1 12.",
    "bot-1 declines.",
    "Your offer to bot-1 has ended.",
  ]
  expect declined["bob"] == "" and world.view("ann")?.offers == []

  expect world.send("ann", "offer 6 7 10 12 14")["bob"]
    == "ann and bot-1 have made a pact.\nYou have 120s to choose.\n"
  expect world.ask("bob", "offer 5 13") == "! bot-1 already has a pact."
  expect world.send("bob", "stay")["ann"].lines().filter(line => line.contains(" scores "))
    == ["  ann scores 5:", "  bot-1 scores 13:"]
}

test "a bot's answer is the same, whatever a third player has chosen" {
  line = each("offer 1 3 5 6 8 14", "offer 6 7 10 12 14")
  answers = ["stay", "land 9 11 13", "land 2 4"].map(choice => {
    var world = with_a_bot()
    world.play("bob", choice)
    Text(world.send("ann", line)["ann"].cut_text("Landfall at").0)
  })

  expect answers.all(answer => answer == answers[0])
}

test "an offer that a bot declines still ends the one before" {
  var world = with_a_bot()
  world.play("ann", "offer 1 2 4 6 8")
  expect world.send("ann", "offer 1 3")["bob"] == "Offer 1 from ann has ended.\n"
}

test "a pact with a bot ends the turn, if nobody else is awaited" {
  var world = World.playing(game.at_starfish_bank(), ["ann"])
  expect world.send("ann", "offer 1 2 4 6 8")["ann"]
    .contains("ann and bot-1 have made a pact.\n\nLandfall at")
}

test "help and rules teach each command" {
  var world = at_the_bank()
  words = world.ask("ann", each("help", "rules"))
  expect ["try", "offer", "withdraw", "accept", "decline"].all(verb => words.contains(" {verb}"))
}
