// Follows each line from a connection to the outboxes, in two worlds that differ only in what one
// player mustn't know. Whatever anyone does, that player has to be sent the same text in both.
import clock { FakeRandom }
import random
import ./board { View }
import ./pact { Terms }
import ./room
import ./samples { names }
import ./screen
import ./world { Sent, World }

with Random = FakeRandom()

const step_count = 700

// `weight` is how often a step is taken.
table Step    | weight: F64 {
  move        | 10.0
  bad_move    | 8.0
  second_try  | 4.0
  forecast    | 1.0
  offer       | 1.0
  withdraw    | 1.0
  accept      | 1.0
  decline     | 1.0
  pause       | 6.0
  unpause     | 2.0
  join        | 1.0
  bots        | 1.0
  start       | 3.0
  look        | 6.0
  say         | 1.0
  rooms       | 1.0
  typo        | 1.0
  leave       | 0.1
  quit        | 1.0
  drop        | 1.0
  resume      | 5.0
  wrong_key   | 1.0
  time_passes | 5.0
}

fn World.screen(self, player: Str) -> Text? {
  screen.turn(try @view(player), (try @room()).names())
}

fn World.with_other_secrets(take self, watcher: Str, edit rng: random.Rng) -> World {
  var changed = @room() else return self
  room.change_secrets(edit changed, watcher, edit rng)
  @put_room(changed)
  self
}

// Returns none if the step isn't a line, or makes no sense for this player just now.
fn World.line_for(self, step: Step, player: Str, edit rng: random.Rng) -> Text? {
  match step {
    :move => typed(samples.allowed_choice(try @view(player), edit rng))
    :bad_move => typed(samples.refused_choice(try @view(player), edit rng))
    :second_try => {
      // Once a player has chosen, it's a secret even whether another choice is refused.
      view = try @view(player)
      if view.choice is none { none } else { typed(samples.wild_choice(view, edit rng)) }
    }
    :forecast | :offer => {
      view = try @view(player)
      seats = [view.seat, Size(rng.below(view.board.players))]
      numbers = samples.typed_numbers(samples.some_creatures(view.board, seats, edit rng))
      "{if step is :offer { "offer" } else { "try" }} {numbers}"
    }
    :accept | :decline => {
      known = rng.choice((try @view(player)).offers)
      "{step.name} {if known is some(:received(offer)) { offer.number } else { 1 }}"
    }
    :join => "join tonga {player}"
    :bots => "bots {rng.below(3)}"
    :say => "say hello"
    :typo => "pick crba"
    :resume => "resume tonga {try @key(player)}"
    :wrong_key => "resume tonga {rng.below(10)}"
    :start | :withdraw | :pause | :unpause | :look | :rooms | :leave | :quit => Text(step.name)
    :drop | :time_passes => none
  }
}

fn typed(choice: board.Choice) -> Text {
  match choice {
    :pick(card, piece) => "pick {card.name} {piece?.name else ""}"
    :land([]) => "stay"
    :land(numbers) => "land {numbers.map(number => "{number}").join(" ")}"
  }
}

// A player's newest connection has no seat if its resume was refused, though an older one may.
fn World.types_from_seat(self, player: Str) -> Bool {
  table = @room() else return false
  seat = table.names().find(player) else return false
  table.client_at(seat) is some(client) and client == @client_of(player)
}

fn World.take_step(edit self, step: Step, player: Str, take rng: random.Rng) -> Sent {
  if step is :resume and rng.chance(0.5) { _ = @connect(player) }
  client = @client_of(player) else @connect(player)
  if step is :time_passes { return @check_clock() }
  if step is :drop { @close(client) }
  line = @line_for(step, player, edit rng) else return @deliver()
  @send(player, line)
}

// The leg and the number of picks so far, or none between games.
fn World.turn(self) -> (Size, Size)? {
  view = try names.filter_map(player => @view(player)).first()
  (view.board.leg(), view.board.picks)
}

// Chooses the next step and which of `count` players takes it, and lets any time pass.
fn World.next_step(self, count: Size, edit rng: random.Rng) -> (Step, Text) {
  seated = names.filter(player => @key(player) is not none)
  if @turn() is none and rng.chance(0.8) and seated.size < count {
    return (:join, names[rng.below(count)])
  }

  // Most turns are picks, so those are hurried, to leave as many steps for the landings.
  is_landing = @turn() is some((_, 5))
  is_hurried = rng.chance(if is_landing { 0.05 } else { 0.5 })
  late = seated.filter(player => @view(player) is some(view) and view.choice is none)
  if is_hurried and rng.choice(late) is some(player) {
    return (if rng.chance(0.2) { :resume } else { :move }, player)
  }

  if is_landing and rng.chance(0.3) {
    return (if rng.chance(0.7) { :offer } else { :accept }, names[rng.below(count)])
  }

  step = Step.all[rng.weighted(Step.all.map(each => each.weight)) else panic("there are steps")]
  if step is :time_passes { _ = tasks.sleep(1m * rng.between(1, 3)) }
  (step, names[rng.below(count)])
}

test "the steps reach every kind of refusal, a time-out, a resumed seat and the end of a game" {
  set_time_limit(120s)
  var heard = ""
  for seed in 0..10 {
    var rng = random.new(seed), world = World()
    count = 2 + seed % 5
    for _ in 0..step_count {
      (step, actor) = world.next_step(count, edit rng)
      heard += world.take_step(step, actor, random.new(rng.next()))["ann"]
    }
  }

  phrases = [
    "It's time to pick",
    "It's time to land",
    "in your hand",
    "has no room",
    "You have no creature",
    "you may land only",
    "Time's up",
    "is cut off",
    "resumed on another",
    "No seat has that key",
    "You send ashore",
    "If just these land",
    "You offer",
    "Type accept",
    "has ended",
    "have made a pact",
    "You have a pact",
    "pauses the clock",
    "left, paused by",
    "The clock runs again",
    "The voyage is over",
  ]
  expect phrases.filter(phrase => not heard.contains(phrase)) == []
}

// What was sent ahead of a deal or a reveal, such as word of the time-out that led to it.
fn before_news(text: Str) -> Str {
  text.cut_text("Off we drift").0.cut_text("The picks are revealed").0.cut_text("Landfall at").0
}

test "nothing that a player is sent depends on a rival's hand, choice or key" (seed: Int) {
  set_time_limit(120s)
  var rng = random.new(seed), real = World(), twin = World(), watcher = names[0]
  count = rng.between(2, 6)
  for _ in 0..step_count {
    (step, actor) = real.next_step(count, edit rng)
    dice = random.new(rng.next())
    turn = real.turn()
    sent = real.take_step(step, actor, dice)
    is_secret = actor != watcher and step is :move | :bad_move | :second_try
    sent_in_twin =
      twin.take_step(step, actor, if is_secret { random.new(rng.next()) } else { dice })
    expect twin.turn() == real.turn()
    if real.turn() == turn {
      expect sent[watcher] == sent_in_twin[watcher]
    } else {
      expect before_news(sent[watcher]) == before_news(sent_in_twin[watcher])

      // A deal or a reveal is meant to tell, so a new pair of worlds starts from here.
      watcher = names[rng.below(count)]
      twin = (copy real).with_other_secrets(watcher, edit rng)
    }
  }
}

// Someone else can change a player's choice only by accepting that player's open offer.
fn choice_after(before: View?, accepted: Terms?) -> board.Choice? {
  view = try before
  if accepted is some(terms) and view.offers.has(:made(terms)) {
    own = view.board.creatures_of(view.seat).map(each => each.number)
    return :land(terms.numbers.filter(number => own.has(number)))
  }

  view.choice
}

test "a connection is shown only its own player's cards and key, and chooses only for them" (
  seed: Int,
) {
  set_time_limit(120s)
  var rng = random.new(seed), world = World()
  count = rng.between(2, 6)
  for _ in 0..step_count {
    (step, actor) = world.next_step(count, edit rng)
    before = copy world
    sent = world.take_step(step, actor, random.new(rng.next()))
    is_same_turn = world.turn() == before.turn()
    for player in names[..count] {
      if (world.key(player) else before.key(player)) is some(key) {
        expect sent.all((reader, text) => reader == player or not text.contains(key))
      }

      if is_same_turn and player != actor {
        accepted = if step is :accept { world.view(actor)?.pact } else { none }
        expect world.view(player)?.choice == choice_after(before.view(player), accepted)
      }

      // Every table of cards has this heading. A player whose return ends the turn sees two.
      tables = sent[player].count("space  needs")
      if tables == 0 { continue }
      own_screens = Set.of([before.screen(player), world.screen(player)].filter_map(each => each))
      expect own_screens.keys().sum(each => sent[player].count(each)) == tables
    }
  }
}

test "the autopilot moves for a connected player only if they've been silent since a time-out" (
  seed: Int,
) {
  set_time_limit(120s)
  var rng = random.new(seed), world = World(), silent = Set<Text>()
  count = rng.between(2, 6)
  for _ in 0..step_count {
    (step, actor) = world.next_step(count, edit rng)
    undecided = names.filter(player => world.view(player) is some(view) and view.choice is none)
    is_line = world.line_for(step, actor, edit rng) is not none
    was_seated = world.types_from_seat(actor)

    turn = world.turn()
    sent = world.take_step(step, actor, random.new(rng.next()))
    if is_line and (was_seated or world.types_from_seat(actor)) { silent.swap_remove(actor) }
    silent.extend(names.filter(player => sent[player].contains("Time's up")))
    if world.turn() == turn { continue }

    // A time-out counts only in its own game.
    if turn is none { silent = Set() }

    table = world.room() else continue
    for player in undecided.filter(each => room.is_connected(table, each)) {
      has_made_pact = sent[player].lines().any(line => {
        line.ends_with(" have made a pact.") and line.words().has(player)
      })

      expect silent.has(player) or has_made_pact or (player == actor and step is :move)
    }
  }
}

// Plays a random game. Whenever a step leaves its player's newest connection in their seat,
// `check` is given the world and that player.
fn for_seated_players(seed: Int, check: fn(World, Str, edit random.Rng)) {
  var rng = random.new(seed), world = World()
  count = rng.between(2, 6)
  for _ in 0..step_count {
    (step, actor) = world.next_step(count, edit rng)
    _ = world.take_step(step, actor, random.new(rng.next()))
    if world.types_from_seat(actor) { check(world, actor, edit rng) }
  }
}

// The line has to leave the seat, the clock and the connections as `look` would, and tell the
// others no more. Returns its player's reply, and the one that `look` would get.
fn World.expect_harmless(self, player: Str, line: Str) -> (Text, Text) {
  var tried = copy self, looked = copy self
  sent = tried.send(player, line)
  shown = looked.send(player, "look")
  expect tried.links == looked.links and tried.key(player) == looked.key(player)
  expect sent.all((reader, text) => reader == player or text == shown[reader])
  expect tried.send(player, "look") == looked.send(player, "look")
  (sent[player], shown[player])
}

test "no resume or join from a seat costs anything, or advises leaving a game" (seed: Int) {
  set_time_limit(120s)
  for_seated_players(seed, (world, player, edit rng) => {
    whose = if rng.chance(0.3) { Text(player) } else { names[rng.below(names.size)] }
    place = if rng.chance(0.7) { "tonga" } else { "fiji" }
    is_resume = rng.chance(0.7)
    key = world.key(whose) else "0123"
    line = if is_resume { "resume {place} {key}" } else { "join {place} {whose}" }
    (reply, shown) = world.expect_harmless(player, line)
    if (is_resume and place == "tonga" and whose == player) or shown.contains("too many lines") {
      expect reply == shown
    } else if world.turn() is none {
      expect reply.ends_with("! You're in tonga. Type leave first.\n")
    } else {
      expect reply.ends_with(
        "! You're playing in tonga. Typing leave would give up that seat for good.\n"
      )
    }
  })
}

// No time passes here. A seat may send 50 lines at once, and each connection that got to it with
// one of those may then be heard to drop.
test "whatever a rival repeats, on however many connections, a player hears only one burst" (
  seed: Int,
  is_under_way: Bool,
) {
  set_time_limit(120s)
  var rng = random.new(seed), world = World(), seats_used = Set<Int>(), times_heard = 0
  for player in ["ann", "bob"] { _ = world.take_step(:join, player, rng) }
  if is_under_way { _ = world.take_step(:start, "ann", rng) }

  habits = rng.sample(Step.all.filter(step => step is not :time_passes), rng.between(2, 5))
  for _ in 0..step_count {
    if world.room()?.names().find("bob") is some(seat) { seats_used.add(seat) }
    step = habits[rng.below(habits.size)]
    if world.take_step(step, "bob", random.new(rng.next()))["ann"] != "" { times_heard += 1 }
  }

  expect times_heard <= 2 * 50 * seats_used.size
}
