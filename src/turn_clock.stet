// The clock that limits how long one player may keep another waiting.

// How long each player may keep the clock paused, in all, in one turn.
pub const pause_limit = 5m

pub type PauseAllowance = Duration where 0s <= it <= pause_limit

// A pause keeps the time that was `left`, and may last `until` its player's allowance is used up.
pub type TurnClock =
  | off
  | running(deadline: MonotonicTime)
  | paused(seat: Size, left: Duration, until: MonotonicTime)

pub fn TurnClock.has_run_out(self, now: MonotonicTime) -> Bool {
  self is :running(deadline) and now >= deadline
}

pub fn TurnClock.is_pause_up(self, now: MonotonicTime) -> Bool {
  self is :paused(_, _, until) and now >= until
}

// What a player sees on the clock, unless it's off. `names` has the players' names, by seat.
pub fn TurnClock.reading(self, now: MonotonicTime, names: [Text]) -> Text? {
  match self {
    :off => none
    :running(deadline) => in_words(time_left(deadline, now))
    :paused(seat, left, _) => "{in_words(left)}, paused by {names[seat]}"
  }
}

// A time-out may come up to a second late, so a clock can still be running after its deadline.
pub fn time_left(deadline: MonotonicTime, now: MonotonicTime) -> Duration {
  max(deadline - now, 0s)
}

pub fn in_words(left: Duration) -> Text { "{left.round_up(1s).seconds()}s left" }

expect [0s, 1us, 1s, 1001ms, 30m].map(in_words)
  == ["0s left", "1s left", "1s left", "2s left", "1800s left"]
