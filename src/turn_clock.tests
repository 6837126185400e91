// What players type and are sent as the two-minute clock runs and is paused.
import clock { FakeRandom }
import random
import tasks
import ./game { Game }
import ./samples { trio }
import ./species { Species }
import ./world { World }

with Random = FakeRandom()

fn at_first_pick() -> World { World.playing(Game(samples.seeded_voyage(3, 1)), trio) }

// Lets time pass, in which nobody may be sent anything.
fn wait_quietly(edit world: World, time: Duration) {
  expect world.wait(time).all((_, text) => text == "")
}

// ann picked a card this long ago.
fn after_a_pick(time: Duration) -> World {
  var world = at_first_pick()
  _ = world.pick("ann")
  wait_quietly(edit world, time)
  world
}

fn expect_look_to_end(edit world: World, line: Str, readers: [Text] = trio) {
  for reader in readers { expect world.ask(reader, "look").lines().last() == line }
}

// Just these players run out of time, after exactly this long.
fn expect_time_out(edit world: World, time: Duration, late: [Text]) {
  wait_quietly(edit world, time - 1ms)
  sent = world.wait(1ms)
  expect sent.keys().filter(player => sent[player].contains("Time's up.")) == late
}

test "look shows no clock until someone has chosen" {
  var world = at_first_pick()
  expect_look_to_end(edit world, "Your move: pick SPECIES [PIECE]")
}

test "look and resume end with who is awaited, and the seconds left" {
  var world = after_a_pick(45s)
  expect_look_to_end(edit world, "Waiting for bob, cy: 75s left.")
  wait_quietly(edit world, 500ms)
  expect_look_to_end(edit world, "Waiting for bob, cy: 75s left.")

  _ = world.pick("cy")
  wait_quietly(edit world, 14.5s)
  expect world.resume("bob")["bob"].ends_with("\nWaiting for bob: 60s left.\n")
  expect_time_out(edit world, 60s, ["bob"])
}

test "look shows 0s while a time-out is late" {
  var world = after_a_pick(0s)
  _ = tasks.sleep(each(120s, 120.5s, 121s))
  expect_look_to_end(edit world, "Waiting for bob, cy: 0s left.")
}

test "a player whose return starts the clock is shown it" {
  var world = after_a_pick(45s)
  world.play("ann", "quit")
  expect_look_to_end(edit world, "Your move: pick SPECIES [PIECE]", ["bob", "cy"])
  expect world.resume("ann")["ann"].ends_with("\nWaiting for bob, cy: 120s left.\n")
}

const not_paused = "! The clock isn't paused."
const runs_again = "The clock runs again: 30s left.\n"
const paused_by_bob = "Waiting for bob, cy: 30s left, paused by bob."

// bob has just paused, with 30s left.
fn with_a_pause() -> World {
  var world = after_a_pick(90s)
  sent = world.send("bob", "pause")
  expect trio.all(player => sent[player] == "bob pauses the clock.\n")
  world
}

test "there's nothing to pause before a game, or before anyone has chosen" {
  var world = at_first_pick()
  world.play("di", "join fiji di")
  player = each("bob", "di")
  expect world.ask(player, "pause") == "! No clock is running."
  expect world.ask(player, "unpause") == not_paused
  expect world.ask("di", "look") == "In fiji: di. Type start when everyone is here."
}

test "a pause stops the clock, which goes on from where it stopped" {
  var world = with_a_pause()
  wait_quietly(edit world, 50s)
  expect_look_to_end(edit world, paused_by_bob)
  wait_quietly(edit world, 10s)
  sent = world.send("bob", "unpause")
  expect trio.all(player => sent[player] == runs_again)
  expect_time_out(edit world, 30s, ["bob", "cy"])
}

test "only a player who is awaited can pause, and only that player can unpause" {
  var world = after_a_pick(10s)
  expect world.ask("ann", "pause") == "! You've chosen, so nobody is waiting for you."
  expect world.ask("bob", "unpause") == not_paused
  wait_quietly(edit world, 10s)
  world.play("bob", "pause")
  wait_quietly(edit world, 5s)
  expect world.ask(each("bob", "cy"), "pause") == "! The clock is already paused, by bob."
  expect world.ask(each("ann", "cy"), "unpause")
    == "! Only bob, who paused the clock, can unpause it."
  expect_look_to_end(edit world, "Waiting for bob, cy: 100s left, paused by bob.")
}

test "a pause ends when its player chooses, but not if the choice is refused" {
  var world = with_a_pause()
  wait_quietly(edit world, 30s)
  view = world.view("bob") else panic("he has a seat")
  missing = Species.all.first_where(card => not view.hand.has(card)) else panic("a hand has six")
  expect world.ask("bob", "pick {missing.name}") == "! There's no {missing.name} in your hand."
  expect_look_to_end(edit world, paused_by_bob)

  wait_quietly(edit world, 10s)
  sent = world.pick("bob")
  expect trio.all(player => sent[player].ends_with("\n{runs_again}"))
  expect_time_out(edit world, 30s, ["cy"])
}

test "talk and choices go on during a pause, and a reveal ends it silently" {
  var world = with_a_pause()
  expect world.send("cy", "say ready?")["bob"] == "<cy> ready?\n"
  view = world.view("ann") else panic("she has a seat")
  card = view.hand.first_where(each => each != view.hand[0]) else panic("a hand is mixed")
  world.play("ann", "pick {card.name}")
  _ = world.pick("cy")
  wait_quietly(edit world, 40s)
  expect_look_to_end(edit world, "Waiting for bob: 30s left, paused by bob.")

  sent = world.pick("bob")
  for player in trio {
    expect sent[player].contains("ann's #1 {card.name} ") and not sent[player].contains("clock")
  }

  expect world.pick("ann")["bob"] == "ann has chosen.\nYou have 120s to choose.\n"
  expect_time_out(edit world, 120s, ["bob", "cy"])
}

test "a pact ends the pause of either of its players" {
  players = samples.names[..4]
  var world = World.playing(Game(samples.seeded_voyage(4, 1)), players)
  world.draft(players)

  terms = [world.eldest("ann"), world.eldest("bob")]
  world.play("cy", "stay")
  world.play("ann", "offer {terms[0]} {terms[1]}")
  wait_quietly(edit world, 100s)
  world.play(each("ann", "bob"), "pause")
  wait_quietly(edit world, 50s)
  sent = world.send("bob", "accept 1")
  for player in players {
    expect sent[player] == "ann and bob have made a pact.\nThe clock runs again: 20s left.\n"
  }

  wait_quietly(edit world, 20s - 1ms)
  report = world.wait(1ms)["cy"]
  expect report.starts_with("di is out of time, and the autopilot takes over.\n\nLandfall at")
  expect terms.all(number => report.contains("\n    #{number} "))
}

test "a pause ends if its player leaves or is cut off" {
  var world = with_a_pause()
  wait_quietly(edit world, 5m - 1ms)
  sent = world.send("bob", each("leave", "quit"))
  expect ["ann", "cy"].all(player => sent[player].ends_with("\n{runs_again}"))
  expect_time_out(edit world, 30s, ["cy"])
}

test "the turn ends if the player who paused goes, and nobody else is awaited" {
  var world = with_a_pause()
  _ = world.pick("cy")
  heard = world.send("bob", each("leave", "quit"))["ann"]
  expect heard.contains("The picks are revealed") and not heard.contains("clock")
}

test "a pause moves with its seat to a new connection" {
  var world = with_a_pause()
  expect world.resume("bob")["bob"].ends_with("\n{paused_by_bob}\n")
  expect world.send("bob", "unpause")["bob"] == runs_again
}

test "a rival can't break a pause by reconnecting" {
  var world = with_a_pause()
  world.play("ann", "quit")
  expect_look_to_end(edit world, paused_by_bob, ["bob", "cy"])
  expect world.resume("ann")["ann"].ends_with("\n{paused_by_bob}\n")
  wait_quietly(edit world, 5m - 1ms)
  expect world.send("bob", "unpause")["ann"] == runs_again
  expect_time_out(edit world, 30s, ["bob", "cy"])
}

test "no clock runs after a pause if nobody is waiting any more" {
  var world = with_a_pause()
  world.play("ann", each("leave", "quit"))
  expect world.send("bob", "unpause")["cy"]
    == "bob ends the pause. Nobody is waiting, so no clock is running.\n"
  wait_quietly(edit world, 5m)
  expect world.pick("bob")["cy"] == "bob has chosen.\nYou have 120s to choose.\n"
}

test "pausing over and over gains no time from rounding" {
  var world = after_a_pick(110s)
  for _ in 0..10 {
    wait_quietly(edit world, 300ms)
    world.play("bob", "pause")
    wait_quietly(edit world, 700ms)
    world.play("bob", "unpause")
  }

  expect_time_out(edit world, 7s, ["bob", "cy"])
}

const bobs_pause_is_up = "bob's five minutes of pause are up.\n"
const no_pause_left = "! You've used your five minutes of pause for this turn."

// After exactly this long, everyone is told that bob's pause is up, and then the `sequel`.
fn expect_pause_to_run_out(edit world: World, time: Duration, sequel: Str) {
  wait_quietly(edit world, time - 1ms)
  sent = world.wait(1ms)
  for player in trio { expect sent[player] == bobs_pause_is_up + sequel }
}

test "each player has five minutes of pause in a turn, which reconnecting doesn't renew" {
  var world = after_a_pick(10s)
  world.play("bob", "pause")
  wait_quietly(edit world, 3m)
  expect world.send("bob", "quit")["ann"].ends_with("\nThe clock runs again: 110s left.\n")
  _ = world.resume("bob")
  wait_quietly(edit world, 10s)
  world.play("bob", "pause")
  expect_pause_to_run_out(edit world, 2m, "The clock runs again: 100s left.\n")

  wait_quietly(edit world, 5s)
  expect world.ask("bob", "pause") == no_pause_left
  wait_quietly(edit world, 5s)
  world.play("cy", "pause")
  wait_quietly(edit world, 5s)
  for player in ["bob", "cy"] { _ = world.pick(player) }

  _ = world.pick("ann")
  world.play("bob", "pause")
  expect_pause_to_run_out(edit world, 5m, "The clock runs again: 120s left.\n")
}

test "a pause that runs out while nobody is waiting leaves no clock, and isn't renewed" {
  var world = with_a_pause()
  world.play("ann", "quit")
  expect world.wait(5m)["cy"]
    == "{bobs_pause_is_up}bob ends the pause. Nobody is waiting, so no clock is running.\n"
  expect world.resume("ann")["ann"].ends_with("\nWaiting for bob, cy: 120s left.\n")
  expect world.ask("bob", "pause") == no_pause_left
}

test "pausing at 0s, just while the clock is checked, doesn't stretch the five minutes" {
  var world = after_a_pick(0s)
  _ = tasks.sleep(2m)
  for _ in 0..299 {
    _ = tasks.sleep(990ms)
    world.play("bob", "pause")
    wait_quietly(edit world, 10ms)
    world.play("bob", "unpause")
  }

  world.play("bob", "pause")
  expect_pause_to_run_out(edit world, 1s, "The clock runs again: 0s left.\n")
  expect world.wait(1ms)["bob"].starts_with("Time's up.")
}

test "help teaches both commands, and the limit" {
  var world = at_first_pick()
  expect world.ask("ann", "help").contains(each("\n  pause ", "\n  unpause ", "five minutes"))
}

type Trick = pause | unpause | reconnect | move_seat | talk

// Returns what ann is sent when bob tries this.
fn try_trick(edit world: World, trick: Trick) -> Text {
  match trick {
    :pause | :unpause => world.send("bob", trick.name)["ann"]
    :reconnect => {
      gone = world.send("bob", "quit")["ann"]
      gone + world.resume("bob")["ann"]
    }
    :move_seat => world.resume("bob")["ann"]
    :talk => world.send("bob", "say one moment")["ann"]
  }
}

// Times a turn, and the pauses in it, by what a waiting player is told.
type Stopwatch {
  waited: Duration = 0s,
  paused: Duration = 0s,
  is_paused: Bool = false,
  is_over: Bool = false,
}

fn Stopwatch.note(edit self, passed: Duration, heard: Str) {
  if @is_over { return }
  @waited += passed
  if @is_paused { @paused += passed }
  if heard.contains("pauses the clock") { @is_paused = true }
  if heard.contains("The clock runs again") { @is_paused = false }
  @is_over = heard.contains("The picks are revealed")
}

test "whatever a player does each second, they hold up a turn by five minutes at most" (seed: Int) {
  set_time_limit(120s)
  var rng = random.new(seed), world = after_a_pick(0s), watch = Stopwatch {}
  var habits = [Trick.pause].list() + rng.sample(Trick.all, rng.below(3))
  rng.shuffle(edit habits)
  gap = 1ms * rng.between(1, 330)
  rest = 1s - gap * habits.size
  while not watch.is_over {
    for trick in habits {
      _ = tasks.sleep(gap)
      watch.note(gap, try_trick(edit world, trick))
    }

    watch.note(rest, world.wait(rest)["ann"])
    expect watch.paused <= 5m + 1s
    expect watch.waited <= 2m + 5m + 2s
  }
}

// A plain model of one turn, which counts milliseconds down and has no deadline.
type Model {
  chosen: Set<Text> = Set(),
  away: Set<Text> = Set(),
  left_ms: Int? = none,
  pauser: Text? = none,
  pause_left_ms: Map<Text, Int> = Map.of(trio, player => (player, 300_000)),
}

fn Model.awaited(self) -> List<Text> {
  trio.filter(player => not @chosen.has(player) and not @away.has(player))
}

fn Model.is_anyone_waiting(self) -> Bool { @chosen.any(player => not @away.has(player)) }

fn Model.last_line(self) -> Text? {
  suffix = if @pauser is some(name) { ", paused by {name}" } else { "" }
  "Waiting for {@awaited().join(", ")}: {(try @left_ms).ceil_div(1000)}s left{suffix}."
}

fn Model.wait(edit self, passed_ms: Int) {
  if @pauser is some(name) {
    @pause_left_ms[name] -= passed_ms
    if @pause_left_ms[name] <= 0 { @pauser = none }
  } else {
    @left_ms = @left_ms.map(left => left - passed_ms)
  }

  @settle()
}

fn Model.settle(edit self) {
  if @pauser is some(name) and not @awaited().has(name) { @pauser = none }
  if @pauser is none {
    @left_ms = if @is_anyone_waiting() { @left_ms else 120_000 } else { none }
  }
}

// Takes a random step in both the model and the world.
fn Model.take_step(edit self, edit world: World, edit rng: random.Rng) {
  player = trio[rng.below(trio.size)]
  if @away.has(player) {
    _ = world.resume(player)
    @away.swap_remove(player)
  } else {
    match rng.below(8) {
      0 => {
        world.play(player, "quit")
        @away.add(player)
      }
      1 => {
        _ = world.pick(player)
        @chosen.add(player)
      }
      2..=4 => {
        may_pause = @left_ms is not none
          and @pauser is none
          and not @chosen.has(player)
          and @pause_left_ms[player] > 0
        expect world.send(player, "pause")[player].starts_with("! ") != may_pause
        if may_pause { @pauser = player }
      }
      else => {
        may_unpause = @pauser == player
        expect world.send(player, "unpause")[player].starts_with("! ") != may_unpause
        if may_unpause { @pauser = none }
      }
    }
  }

  @settle()
}

test "refusals, the time that's shown, and when a turn ends all agree with a plain model" (
  seed: Int,
) {
  set_time_limit(120s)
  var rng = random.new(seed), model = Model {}, world = at_first_pick()
  loop {
    model.take_step(edit world, edit rng)
    is_long_break = model.pauser is not none and rng.chance(0.3)
    passed_ms = rng.between(100, if is_long_break { 300_000 } else { 40_000 })
    _ = world.wait(1ms * passed_ms)
    model.wait(passed_ms)

    is_late = model.left_ms is some(left) and left <= 0
    is_over = is_late or (model.is_anyone_waiting() and model.awaited().is_empty())
    expect (world.view("ann")?.board.picks == 1) == is_over
    if is_over { return }

    for reader in trio.filter(player => not model.away.has(player)) {
      shown = world.ask(reader, "look")
      if model.last_line() is some(line) {
        expect shown.ends_with("\n{line}")
      } else {
        expect not shown.contains("Waiting for")
      }
    }
  }
}
