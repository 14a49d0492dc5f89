// Bids, and the points that they earn.
import ./cards { hand_size, seat_count }

pub type Bid = Int where 0 <= it <= hand_size
pub type Bids = [Bid; seat_count]

pub fn points(bid: Bid, taken: Int) -> Int {
  require 0 <= taken <= hand_size
  claim if taken == bid { result == 5 + 5 * bid } else { result == -2 * (taken - bid).abs() }

  // No miss is as good as any exact bid.
  claim (result > 0) == (taken == bid)

  if taken == bid { 5 + 5 * taken } else { -2 * max(taken - bid, bid - taken) }
}

expect points(0, 0) == 5
expect points(3, 3) == 20
expect points(3, 2) == -2
expect points(0, 9) == -18
