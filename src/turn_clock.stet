// The clock that limits how long one player may keep another waiting, and the pauses that hold it.
// It knows nothing of the game. The room tells it who is awaited, and whether anyone is kept
// waiting for them.
import ./raft { max_players }

// How long each player may keep the clock paused, in all, in one turn.
const pause_limit = 5m

type PauseTime = Duration where 0s <= it <= pause_limit

// `left` is the time that was on the clock when this seat paused it.
pub data Pause { seat: Size, left: Duration, since: MonotonicTime }

pub type ClockState = off | running(deadline: MonotonicTime) | paused(Pause)

// `past_pauses` has the total length of each seat's finished pauses in this turn.
pub type TurnClock {
  pub readonly limit: Duration,
  pub readonly state: ClockState = :off,
  past_pauses: [PauseTime; max_players] = [0s; max_players],
}

pub fn TurnClock.new(limit: Duration) -> TurnClock { TurnClock { limit } }

pub fn TurnClock.renew_pauses(edit self) { @past_pauses = [0s; max_players] }

// A time-out may come up to a second late, so a clock can still be running after its deadline.
pub fn time_left(deadline: MonotonicTime, now: MonotonicTime) -> Duration {
  max(deadline - now, 0s)
}

pub fn TurnClock.has_run_out(self, now: MonotonicTime) -> Bool {
  @state is :running(deadline) and now >= deadline
}

// How much longer this seat may keep the clock paused in this turn.
fn TurnClock.allowance(self, seat: Size, now: MonotonicTime) -> Duration {
  unused = pause_limit - @past_pauses[seat]
  if @state is :paused(pause) and pause.seat == seat { return time_left(pause.since + unused, now) }

  unused
}

pub fn TurnClock.is_pause_up(self, now: MonotonicTime) -> Bool {
  @state is :paused(pause) and @allowance(pause.seat, now) == 0s
}

// Says the same as `allowance`, so that a slip in that can't change the claims too.
pub spec fn pause_left(clock: TurnClock, seat: Int, now: MonotonicTime) -> Duration {
  if clock.state is :paused(pause) and pause.seat == seat {
    return max(pause.since + (5m - clock.past_pauses[seat]) - now, 0s)
  }

  5m - clock.past_pauses[seat]
}

// Each player has just as much pause left as before.
pub spec fn keeps_pauses(before: TurnClock, after: TurnClock, now: MonotonicTime) -> Bool {
  every seat in 0..max_players {
    pause_left(after, seat, now) == pause_left(before, seat, now)
  }
}

pub type PauseObjection =
  | not_running
  | already_paused(by: Size)
  | not_awaited
  | used_up
  | not_paused
  | not_yours(by: Size)

pub fn TurnClock.pause(edit self, seat: Size, awaited: [Size], now: MonotonicTime)
    fails PauseObjection {
  claim succeeds == (awaited.has(seat) and may_pause(old self, seat, now))
  claim if succeeds { has_paused(old self, self, seat, now) } else { self == old self }

  deadline = match @state {
    :off => fail PauseObjection.not_running
    :running(deadline) => deadline
    :paused(pause) => fail PauseObjection.already_paused(pause.seat)
  }

  if not awaited.has(seat) { fail PauseObjection.not_awaited }
  if @allowance(seat, now) == 0s { fail PauseObjection.used_up }

  // Time past the deadline counts as pause. Otherwise a player could put off their time-out for
  // hours, by pausing for just the moments when the clock is checked.
  @state = :paused(Pause { seat, left: time_left(deadline, now), since: min(now, deadline) })
}

pub spec fn may_pause(clock: TurnClock, seat: Int, now: MonotonicTime) -> Bool {
  clock.state is :running(_) and pause_left(clock, seat, now) > 0s
}

// The pause holds the time that was left, and is counted from now or from a deadline that's past.
pub spec fn has_paused(before: TurnClock, after: TurnClock, seat: Int, now: MonotonicTime) -> Bool {
  before.state is :running(deadline)
    and after.state is :paused(pause)
    and pause.seat == seat
    and pause.left == (if now < deadline { deadline - now } else { 0s })
    and pause.since == min(now, deadline)
    and after.past_pauses == before.past_pauses
}

// A player is no longer awaited once they've chosen or gone.
pub type PauseEnding = unpaused | used_up | no_longer_awaited

pub data EndedPause { pause: Pause, ending: PauseEnding }

pub fn TurnClock.unpause(
  edit self,
  seat: Size,
  is_anyone_kept_waiting: Bool,
  now: MonotonicTime,
) -> EndedPause fails PauseObjection {
  claim succeeds == is_paused_by(old self, seat)
  claim if succeeds {
    goes_on(old self, self, is_anyone_kept_waiting, now)
  } else {
    self == old self
  }

  claim keeps_pauses(old self, self, now)

  :paused(pause) = @state else fail PauseObjection.not_paused
  if seat != pause.seat { fail PauseObjection.not_yours(pause.seat) }
  @end_pause(pause, :unpaused, is_anyone_kept_waiting, now)
}

pub spec fn is_paused_by(clock: TurnClock, seat: Int) -> Bool {
  clock.state is :paused(pause) and pause.seat == seat
}

// Every pause ends here.
fn TurnClock.end_pause(
  edit self,
  pause: Pause,
  ending: PauseEnding,
  is_anyone_kept_waiting: Bool,
  now: MonotonicTime,
) -> EndedPause {
  @past_pauses[pause.seat] = pause_limit - @allowance(pause.seat, now)
  @state = if is_anyone_kept_waiting { :running(now + pause.left) } else { :off }
  EndedPause { pause, ending }
}

// What an update did that the players have to be told of.
pub type ClockChange = started | pause_ended(EndedPause)

// Ends a pause that's over, or else starts or stops the clock.
pub fn TurnClock.update(
  edit self,
  awaited: [Size],
  is_anyone_kept_waiting: Bool,
  now: MonotonicTime,
) -> ClockChange? {
  claim if stays_paused(old self, awaited, now) {
    self == old self
  } else {
    goes_on(old self, self, is_anyone_kept_waiting, now)
  }

  claim keeps_pauses(old self, self, now)

  match @state {
    :paused(pause) => {
      ending = try @ending_of(pause, awaited, now)
      return :pause_ended(@end_pause(pause, ending, is_anyone_kept_waiting, now))
    }
    :off => if is_anyone_kept_waiting {
      @state = :running(now + @limit)
      return :started
    }
    :running(_) => if not is_anyone_kept_waiting { @state = :off }
  }

  none
}

// A pause lasts even if nobody is left waiting, or a rival could break it by reconnecting.
fn TurnClock.ending_of(self, pause: Pause, awaited: [Size], now: MonotonicTime) -> PauseEnding? {
  if not awaited.has(pause.seat) { return :no_longer_awaited }
  if @is_pause_up(now) { :used_up } else { none }
}

pub spec fn stays_paused(clock: TurnClock, awaited: [Int], now: MonotonicTime) -> Bool {
  clock.state is :paused(pause)
    and awaited.has(pause.seat)
    and pause_left(clock, pause.seat, now) > 0s
}

// The clock runs just while someone is kept waiting. It starts with the whole limit, goes on from
// a pause with what was left, and nothing buys more time.
pub spec fn goes_on(
  before: TurnClock,
  after: TurnClock,
  is_anyone_kept_waiting: Bool,
  now: MonotonicTime,
) -> Bool {
  if not is_anyone_kept_waiting { return after.state is :off }
  after.state is :running(deadline)
    and deadline == match before.state {
      :off => now + before.limit
      :running(earlier) => earlier
      :paused(pause) => now + pause.left
    }
}
