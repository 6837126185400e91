// Limits how fast lines are obeyed, so that a player can't flood a rival's outbox and cut them off.
import rate_limit { Bucket, BucketLimit }
import ./refusal { refuse }

// A connection that goes faster than this is slowed down.
pub const per_connection: BucketLimit = BucketLimit { n: 10, per: 1s, burst: 40 }

// Each new connection brings a new burst, so a seat has a limit too. It's a little looser, to keep
// one connection from reaching it alone.
const per_seat = BucketLimit { ..per_connection, burst: per_connection.burst + 10 }

// A bucket stays with its place at the table, so leaving and joining again doesn't refill it.
pub type SeatPaces { buckets: Map<Size, Bucket> = Map() }

pub fn SeatPaces.new() -> SeatPaces { SeatPaces {} }

pub fn SeatPaces.count_line(edit self, seat: Size, now: MonotonicTime) {
  edit bucket = @buckets.get_or_insert(seat, Bucket.full(per_seat, now))
  if bucket.try_take(per_seat, now) is :wait(_) {
    refuse("That seat has sent too many lines. Try again in a moment.")
  }
}

test "a seat that floods is soon heard again, and doesn't silence another" {
  var paces = SeatPaces(), now = Clock.monotonic()
  for _ in 0..50 { paces.count_line(0, now) }
  expect paces.count_line(0, now) fails refusal.Refusal { .. }
  paces.count_line(1, now)
  paces.count_line(0, now + 100ms)
}
