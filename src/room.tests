import random
import ./board { View }
import ./turn_clock { Pause }

// These find a seat by its player's name, and so don't rely on how the code matches it to a client.
pub fn view_of(room: Room, player: Str) -> View? {
  (try room.game).view(try room.names().find(player))
}

pub fn key_of(room: Room, player: Str) -> Text? { room.seats[try room.names().find(player)].key }

pub fn is_connected(room: Room, player: Str) -> Bool {
  room.seats.any(seat => seat.name == player and seat.client() is not none)
}

pub fn put_game(edit room: Room, take playing: Game) { room.game = playing }

// Replaces everything that this player mustn't learn.
pub fn change_secrets(edit room: Room, player: Str, edit rng: random.Rng) {
  spared = room.names().find(player)
  if edit room.game is some(playing) { game.change_secrets(edit playing, spared, edit rng) }
  for edit seat in room.seats {
    if seat.name != player and seat.key is not none { seat.key = "{rng.next()}" }
  }
}

type Step = join | leave | cut_off | resume | bots | start | move | pause | unpause | time_passes

// Does what the lobby would for this client, unless the step makes no sense for it just now.
fn Room.take_step(
  edit self,
  step: Step,
  client: ClientId,
  now: MonotonicTime,
  edit rng: random.Rng,
) {
  name = "p{Int(client)}"
  seated = @seats.find_where(seat => seat.client() == client)
  if step is :time_passes { return }
  seat = seated else {
    if step is :join { @join(client, Name(name), name) }
    if step is :resume and @seat_with_key(name) is some(own) { @resume(own, client, now) }
    return
  }

  if step is :cut_off { return @cut_off(seat) }
  @wake(seat)
  match step {
    :leave => @leave(seat)
    :bots => @set_bots(rng.below(6))
    :start => @start(n => rng.below(n))
    :move => if @game is some(game) { @choose(seat, autopilot.choose(game.view(seat))) }
    :pause => @pause(seat, now)
    :unpause => @unpause(seat, now)
    :join | :resume | :cut_off | :time_passes => @look(seat, now)
  }
}

test "however players come and go, nobody is left waiting without a clock" (seed: Int) {
  var rng = random.new(seed), room = Room("tonga", 2m), now = Clock.monotonic()
  for _ in 0..300 {
    // Half of the steps are moves, so that games get to their end.
    step: Step = if rng.chance(0.5) { :move } else { Step.all[rng.below(Step.all.size)] }
    room.take_step(step, ClientId(rng.below(3)), now, edit rng) catch _ {}
    if step is :time_passes { now += 2m }
    if room.overdue(now) == :turn { room.stop_waiting() }
    room.advance(now)
    _ = room.take_notices()
    if room.is_deserted() { room = Room("tonga", 2m) }

    game = room.game else continue
    expect game.board.players == room.seats.size

    // Only a player who is here, and has yet to choose, can keep the clock paused.
    if room.clock.state is :paused(Pause { seat: pauser, left, .. }) {
      expect room.seats[pauser].presence is :here(_) and not game.has_chosen(pauser)
      expect 0s < left <= 2m and room.overdue(now + 24h) == :pause
      expect room.overdue(now) is none and room.overdue(now + 5m) == :pause
      continue
    }

    for at, seat in room.seats {
      if seat.presence is :here(_) and game.has_chosen(at) {
        expect room.clock.state is :running(deadline) and now < deadline <= now + 2m
      }
    }
  }
}
