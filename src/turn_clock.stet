// The clock that limits how long one player may keep another waiting.
pub type TurnClock = off | running(deadline: MonotonicTime) | paused(seat: Size, left: Duration)

pub fn TurnClock.has_run_out(self, now: MonotonicTime) -> Bool {
  self is :running(deadline) and now >= deadline
}

// What a player sees on the clock, unless it's off. `names` has the players' names, by seat.
pub fn TurnClock.reading(self, now: MonotonicTime, names: [Text]) -> Text? {
  match self {
    :off => none
    :running(deadline) => in_words(time_left(deadline, now))
    :paused(seat, left) => "{in_words(left)}, paused by {names[seat]}"
  }
}

// A time-out may come up to a second late, so a clock can still be running after its deadline.
pub fn time_left(deadline: MonotonicTime, now: MonotonicTime) -> Duration {
  max(deadline - now, 0s)
}

pub fn in_words(left: Duration) -> Text { "{left.round_up(1s).seconds()}s left" }

expect [0s, 1us, 1s, 1001ms, 30m].map(in_words)
  == ["0s left", "1s left", "1s left", "2s left", "1800s left"]
