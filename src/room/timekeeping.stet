// Connects the clock to the seats, and ends whatever has lasted too long. The clock's own rules
// are in turn_clock.stet.
part of room

// How long a game is kept once all of its players have been cut off.
const abandonment_limit = 30m

// Tells the clock who is waiting for whom, and the players what it did about that.
pub fn Room.update_clock(edit self, now: MonotonicTime) {
  claim if turn_clock.stays_paused(old @clock, undecided(@seats, @game), now) {
    @clock == old @clock
  } else {
    turn_clock.goes_on(old @clock, @clock, is_anyone_kept_waiting(self), now)
  }

  // Nobody who has gone, has chosen or has used up their pause keeps the others waiting with one.
  claim if @clock.state is :paused(pause) {
    turn_clock.pause_left(@clock, pause.seat, now) > 0s
      and @seats[pause.seat].presence is :here(_)
      and @game is some(playing)
      and game.noted(playing, pause.seat) is none
  }

  // However a pause ends, its player keeps just what they hadn't used.
  claim turn_clock.keeps_pauses(old @clock, @clock, now)

  awaited = @awaited()
  change = @clock.update(awaited, @waiting() is :for_others, now) else return
  match change {
    :started => @tell_each(warnings(awaited, @seats.size, @clock.limit))
    :pause_ended(ended) => @tell_pause_ended(ended)
  }
}

fn warnings(awaited: [Size], seats: Size, limit: Duration) -> List<Text?> {
  List.filled_by(seats, seat => if awaited.has(seat) {
    "You have {limit} to choose."
  } else {
    none
  })
}

pub fn Room.pause(edit self, seat: Size, now: MonotonicTime) {
  claim succeeds
    == (undecided(@seats, @game).has(seat) and turn_clock.may_pause(old @clock, seat, now))
  claim if succeeds {
    turn_clock.has_paused(old @clock, @clock, seat, now)
  } else {
    @clock == old @clock
  }

  claim identical(@game, old @game) and @seats == old @seats

  // The room will need attention within five minutes, even if nobody types another line.
  claim if succeeds { @overdue(now + 5m) is not none }

  @clock.pause(seat, @awaited(), now) catch objection {
    refuse(screen.pause_objection(objection, @names()))
  }

  @tell_all("{@seats[seat].name} pauses the clock.")
}

pub fn Room.unpause(edit self, seat: Size, now: MonotonicTime) {
  claim succeeds == turn_clock.is_paused_by(old @clock, seat)
  claim if succeeds {
    turn_clock.goes_on(old @clock, @clock, is_anyone_kept_waiting(self), now)
  } else {
    @clock == old @clock
  }

  claim identical(@game, old @game) and @seats == old @seats
  claim turn_clock.keeps_pauses(old @clock, @clock, now)

  ended = @clock.unpause(seat, @waiting() is :for_others, now) catch objection {
    refuse(screen.pause_objection(objection, @names()))
  }

  @tell_pause_ended(ended)
}

fn Room.tell_pause_ended(edit self, ended: EndedPause) {
  EndedPause { pause, ending } = ended
  name = @seats[pause.seat].name
  if ending is :used_up { @tell_all("{name}'s five minutes of pause are up.") }
  if @clock.state is :running(_) {
    @tell_all("The clock runs again: {screen.seconds_left(pause.left)}.")
  } else if ending is not :no_longer_awaited {
    @tell_all("{name} ends the pause. Nobody is waiting, so no clock is running.")
  }
}

fn Room.note_abandonment(edit self, now: MonotonicTime) {
  is_abandoned = @seats.all(seat => seat.client() is none)
  @abandoned_at = if is_abandoned { @abandoned_at else now } else { none }
}

// What has lasted too long, and has to be ended even if nobody types another line.
pub type Overdue = abandonment | turn | pause

pub fn Room.overdue(self, now: MonotonicTime) -> Overdue? {
  if @abandoned_at is some(since) and now >= since + abandonment_limit { return :abandonment }
  if @clock.has_run_out(now) { return :turn }
  if @clock.is_pause_up(now) { :pause } else { none }
}

pub spec fn is_past_deadline(room: Room, now: MonotonicTime) -> Bool {
  room.clock.state is :running(deadline) and deadline <= now
}

// Stops waiting for the players who were holding things up.
pub fn Room.stop_waiting(edit self) {
  claim every at, seat in @seats {
    if undecided(old @seats, @game).has(at) {
      seat.presence is :dozing(_)
    } else {
      seat == (old @seats)[at]
    }
  }

  late = @awaited()
  if late.is_empty() { return }
  for seat, edit each in @seats {
    if late.has(seat) and each.presence is :here(client) { each.presence = :dozing(client) }
  }

  names = @names()
  @tell_each(List.filled_by(@seats.size, reader => out_of_time(late, reader, names)))
}

fn out_of_time(late: [Size], reader: Size, names: [Text]) -> Text {
  late
    .map(seat => if seat == reader {
      "Time's up. The autopilot plays for you until you're back. Type look to return."
    } else {
      "{names[seat]} is out of time, and the autopilot takes over."
    })
    .join("\n")
}
