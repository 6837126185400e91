// Starting a game, taking each player's choice, and ending a turn once nobody is awaited.
part of room

const not_begun = "The game hasn't begun. Type start when everyone is here."

// `below(n)` has to return a random number from 0 to n - 1.
pub fn Room.start(edit self, below: fn(Int) -> Int) {
  // A new game waits for everyone who is connected, whatever happened in the last.
  claim if succeeds {
    every at, seat in old @seats {
      if seat.client() is not none { @game is some(playing) and is_awaited(@seats, playing, at) }
    }
  }

  @refuse_if_under_way()
  players =
    PlayerCount.of(@seats.size) else refuse("It takes two. Wait for a friend, or type bots 1.")
  @set_sail(Game(voyage.draw(players, below)))
}

fn Room.set_sail(edit self, take game: Game) {
  for edit seat in @seats {
    if seat.presence is :dozing(client) { seat.presence = :here(client) }
  }

  @tell_each(@seats.map(seat => how_to_resume(@name, seat.key)))
  @tell_all(screen.route(game.board, @names()))
  @begin_turn(game)
}

fn how_to_resume(room: Name, key: Text?) -> Text? {
  "Off we drift! If you're cut off, reconnect and type:\n  resume {room} {try key}"
}

fn Room.begin_turn(edit self, take game: Game) {
  @tell_each(screens(@seats, game, @names()))
  @game = game
  @clock.renew_pauses()
}

fn screens(seats: [Seat], game: Game, names: [Text]) -> List<Text?> {
  List.filled_by(seats.size, seat => {
    if seats[seat].client() is none { none } else { screen.turn(game.view(seat), names) }
  })
}

pub fn Room.look(edit self, seat: Size, now: MonotonicTime) {
  game = @game else return @tell(seat, "{@roster()} Type start when everyone is here.")
  @tell(seat, screen.overview(game.view(seat), @awaited(), @clock.state, now, @names()))
}

fn Room.object(self, objection: Objection) -> never {
  refuse(screen.objection(objection, @names()))
}

pub fn Room.choose(edit self, seat: Size, choice: Choice) {
  edit game = @game else refuse(not_begun)
  had_chosen = game.has_chosen(seat)
  game.choose(seat, choice) catch objection { @object(objection) }
  @tell(seat, screen.choice(game.view(seat), choice))

  awaited = @awaited()
  if awaited.is_empty() { return }
  @tell(seat, "{screen.waiting_for(awaited, @names())}. You can change your mind until then.")
  if not had_chosen { @tell_others(seat, "{@seats[seat].name} has chosen.") }
}

// The players who are here and have yet to choose.
fn Room.awaited(self) -> List<Size> {
  claim result == undecided(@seats, @game)

  game = @game else return []
  seats: List<Size> = List.filled_by(@seats.size, seat => seat)
  seats.filter(seat => @seats[seat].is_present() and not game.has_chosen(seat))
}

spec fn undecided(seats: [Seat], playing: Game?) -> [Int] {
  current = playing else return []
  range_list(0, seats.size).filter(at => is_awaited(seats, current, at))
}

spec fn is_awaited(seats: [Seat], playing: Game, at: Int) -> Bool {
  0 <= at < seats.size and seats[at].presence is :here(_) and game.noted(playing, at) is none
}

// Whether anyone who is here has chosen, and if so, what they're waiting for.
type Waiting = nobody | for_others | for_reveal

fn Room.waiting(self) -> Waiting {
  claim (result is :for_reveal) == is_ready(self)
  claim (result is :for_others) == is_anyone_kept_waiting(self)

  game = @game else return :nobody
  is_anyone_waiting = any at, seat in @seats { seat.is_present() and game.has_chosen(at) }
  is_anyone_awaited = any at, seat in @seats { seat.is_present() and not game.has_chosen(at) }
  if not is_anyone_waiting { return :nobody }
  if is_anyone_awaited { :for_others } else { :for_reveal }
}

// Someone is here, and everyone who is here has chosen. Only then may a turn be revealed.
spec fn is_ready(room: Room) -> Bool {
  playing = room.game else return false
  room.seats.any(seat => seat.presence is :here(_)) and every at, seat in room.seats {
    if seat.presence is :here(_) { game.noted(playing, at) is not none }
  }
}

// Someone who is here has chosen, and someone who is here hasn't.
spec fn is_anyone_kept_waiting(room: Room) -> Bool {
  playing = room.game else return false
  not is_ready(room) and any at, seat in room.seats {
    seat.presence is :here(_) and game.noted(playing, at) is not none
  }
}

// Ends the turn if everyone who is here has chosen, and starts the clock if only some have.
pub fn Room.advance(edit self, now: MonotonicTime) {
  claim before Room.end_turn(room) { is_ready(room) }
  claim if is_ready(old self) { Room.end_turn called }

  @note_abandonment(now)
  @update_clock(now)
  if @waiting() is :for_reveal { @end_turn() }
}

fn Room.end_turn(edit self) {
  (report, game) = play_turn(@game.take() else panic("only a game has turns"))
  @tell_all(narration.report(report, @names()))
  if game.board.phase() is not :over { return @begin_turn(game) }

  @tell_all(narration.final_scores(game.board, @names()))
  @seats.retain(seat => seat.client() is not none or seat.presence is :bot)
  @tell_all("{@roster()} Type start to sail again.")
}

// The autopilot chooses as late as it can, to give a missing player every chance to come back.
fn play_turn(take playing: Game) -> (Report, Game) {
  // A choice that a player has made stands, even if they've since gone.
  claim if result.0 is :picks(boardings) {
    every each in boardings {
      if game.noted(old playing, each.creature.owner) is some(choice) {
        choice is :pick(card, wanted) and card == each.creature.species and wanted == each.wanted
      }
    }
  }

  claim if result.0 is :landfall(landfall) {
    every creature in (old playing).board.raft.creatures() {
      if game.noted(old playing, creature.owner) is some(:land(numbers)) {
        landfall.landed.has(creature) == numbers.has(creature.number)
      }
    }
  }

  // Of a player who has a pact, exactly its creatures go ashore.
  claim every creature in (old playing).board.raft.creatures() {
    if game.pact_of(old playing, creature.owner) is some(terms) {
      result.0 is :landfall(landfall)
        and landfall.landed.has(creature) == terms.numbers.has(creature.number)
    }
  }

  for seat in 0..playing.board.players {
    invariant every each: Size {
      game.noted(old playing, each) is none
        or game.noted(playing, each) == game.noted(old playing, each)
    }

    if playing.has_chosen(seat) { continue }
    playing.choose(seat, autopilot.choose(playing.view(seat))) catch _ {
      panic("the autopilot keeps to the rules")
    }
  }

  report = playing.reveal() else panic("everyone has chosen")
  (report, playing)
}
