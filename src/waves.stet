// The waves that cards make, and the swell that they add up to.
import ./cards { Rank, Seat, hand_size, seat_after, seat_count }

// A wave goes once around the table, a seat each trick.
pub const wave_life = seat_count

// Tricks are counted from 0.
pub type Trick = Int where 0 <= it < hand_size

pub fn wave_size(rank: Rank) -> Int { (rank + 2) / 3 }

// One of the four places where a wave shows.
pub data Stop { seat: Seat, height: Int }

// Where a card's wave is, and how high, this many tricks after the card was played.
pub fn wave_stop(from: Seat, rank: Rank, age: Size) -> Stop {
  require age < wave_life

  size = wave_size(rank)
  Stop { seat: seat_after(from, age + 1), height: if age % 2 == 0 { size } else { -size } }
}

// The waves made so far, added up for each trick and seat. It has rows past the last trick, for
// the waves that outlast the deal.
pub type Swell { heights: [[Int; seat_count]; hand_size + wave_life] }

pub fn Swell.calm() -> Swell {
  claim every trick: Trick, seat: Seat { result.at(trick, seat) == 0 }
  claim result.is_within(0)

  Swell { heights: [[0; seat_count]; hand_size + wave_life] }
}

pub fn Swell.at(self, trick: Trick, seat: Seat) -> Int { @heights[trick][seat] }

pub spec fn Swell.is_within(self, bound: Int) -> Bool {
  every row in 0..hand_size + wave_life, seat in 0..seat_count {
    -bound <= @heights[row][seat] <= bound
  }
}

pub fn Swell.add_wave(edit self, made_in: Trick, from: Seat, rank: Rank) {
  claim every bound: Size {
    if (old self).is_within(bound) { @is_within(bound + 3) }
  }

  claim every trick: Trick, seat: Seat {
    @at(trick, seat) == (old self).at(trick, seat) + wave_height(from, rank, trick - made_in, seat)
  }

  for age in 0..wave_life {
    stop = wave_stop(from, rank, age)
    @heights[made_in + age][stop.seat] += stop.height
  }
}

// The rule as README.md words it, for the claims. It shares no code with the functions above.
pub spec fn wave_height(from: Int, rank: Int, age: Int, seat: Int) -> Int {
  size = if rank <= 3 { 1 } else if rank <= 6 { 2 } else { 3 }
  match (age, (seat - from + 4) % 4) {
    (0, 1) | (2, 3) => size
    (1, 2) | (3, 0) => -size
    else => 0
  }
}
