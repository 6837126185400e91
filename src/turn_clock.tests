// What players type and are sent as the two-minute clock runs.
import clock { FakeRandom }
import tasks
import ./game { Game }
import ./landing { ask, play, resume }
import ./samples
import ./talk { World }

with Random = FakeRandom()

const everyone: [Str; 3] = ["ann", "bob", "cy"]

fn at_first_pick() -> World {
  talk.world_playing(Game(samples.seeded_voyage(3, 1)), everyone)
}

// The line that picks the first card in this player's hand.
fn first_pick(world: World, player: Str) -> Text {
  view = world.view(player) else panic("they have no seat")
  "pick {view.hand[0].name}"
}

// Returns what each player is sent.
fn pick(edit world: World, player: Str) -> Map<Text, Text> {
  world.send(player, first_pick(world, player))
}

// Lets time pass, in which nobody may be sent anything.
fn wait_quietly(edit world: World, time: Duration) {
  expect world.wait(time).all((_, text) => text == "")
}

// ann picked a card this long ago.
fn after_a_pick(time: Duration) -> World {
  var world = at_first_pick()
  _ = pick(edit world, "ann")
  wait_quietly(edit world, time)
  world
}

fn expect_look_to_end(edit world: World, line: Str, readers: [Str] = everyone) {
  for reader in readers {
    expect ask(edit world, reader, "look").lines().last() == line
  }
}

// Just these players run out of time, after exactly this long.
fn expect_time_out(edit world: World, time: Duration, late: [Text]) {
  wait_quietly(edit world, time - 1ms)
  sent = world.wait(1ms)
  expect sent.keys().filter(player => sent[player].contains("Time's up.")) == late
}

test "look shows no clock until someone has chosen" {
  var world = at_first_pick()
  expect_look_to_end(edit world, "Your move: pick SPECIES [PIECE]")
}

test "look and resume end with who is awaited, and the seconds left" {
  var world = after_a_pick(45s)
  expect_look_to_end(edit world, "Waiting for bob, cy: 75s left.")
  wait_quietly(edit world, 500ms)
  expect_look_to_end(edit world, "Waiting for bob, cy: 75s left.")

  _ = pick(edit world, "cy")
  wait_quietly(edit world, 14.5s)
  expect world.move_seat("bob")["bob"].ends_with("\nWaiting for bob: 60s left.\n")
  expect_time_out(edit world, 60s, ["bob"])
}

test "look shows 0s while a time-out is late" {
  var world = after_a_pick(0s)
  _ = tasks.sleep(each(120s, 120.5s, 121s))
  expect_look_to_end(edit world, "Waiting for bob, cy: 0s left.")
}

test "a player whose return starts the clock is shown it" {
  var world = after_a_pick(45s)
  play(edit world, "ann", "quit")
  expect_look_to_end(edit world, "Your move: pick SPECIES [PIECE]", ["bob", "cy"])
  expect resume(edit world, "ann").ends_with("\nWaiting for bob, cy: 120s left.\n")
}
