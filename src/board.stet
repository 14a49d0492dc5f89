// All that every player can see of a deal: the cards played, the swell and the tricks taken.
import ./cards { Card, Seat, Suit, hand_size, seat_after, seat_count }
import ./waves { Swell, Trick }

pub data Play { trick: Trick, seat: Seat, card: Card, strength: Int }

pub type Board {
  pub readonly plays: List<Play>,
  pub readonly turn: Seat,
  pub readonly taken: [Int; seat_count],
  pub readonly swell: Swell,
}
  claim @plays.size <= seat_count * hand_size
  claim every at, play in @plays { play.trick == at / seat_count }

  // Each seat has played once in every finished trick, and those just before the turn in the open
  // one.
  claim every seat: Seat {
    @plays.count(play => play.seat == seat)
      == @plays.size / 4 + Int((@turn + 3 - seat) % 4 < @plays.size % 4)
  }

  // Each finished trick has gone to one seat.
  claim @taken[0] + @taken[1] + @taken[2] + @taken[3] == @plays.size / 4
    and every count in @taken { count >= 0 }

  // The swell is the sum of the waves of the cards played so far.
  claim every trick: Trick, seat: Seat { @swell.at(trick, seat) == waves_at(@plays, trick, seat) }
  claim @swell.is_within(3 * @plays.size)  // So it can't overflow, even past the last trick.

  // A card's strength is exactly its rank plus the waves that earlier cards sent to its seat.
  claim every at, play in @plays {
    play.strength == play.card.rank + waves_at(@plays[..at], play.trick, play.seat)
  }

pub spec fn waves_at(plays: [Play], trick: Int, seat: Int) -> Int {
  plays.sum(play => waves.wave_height(play.seat, play.card.rank, trick - play.trick, seat))
}

pub fn Board.new(leader: Seat) -> Board {
  claim result.plays.is_empty() and result.turn == leader and result.taken == [0, 0, 0, 0]

  Board { plays: [], turn: leader, taken: [0; seat_count], swell: Swell.calm() }
}

pub fn Board.is_over(self) -> Bool { @plays.size == seat_count * hand_size }

// The trick that the next card belongs to.
pub fn Board.trick(self) -> Trick {
  require not @is_over()

  @plays.size / seat_count
}

// The cards that are down in the unfinished trick.
pub fn Board.open_trick(self) -> [Play] { @plays[@plays.size - @plays.size % seat_count..] }

// The last four cards, which are a whole trick when none is open.
pub fn Board.last_trick(self) -> [Play] { @plays.last_items(seat_count) }

pub fn Board.suit_led(self) -> Suit? {
  claim if @plays.size % 4 == 0 {
    result is none
  } else {
    result == @plays[@plays.size / 4 * 4].card.suit
  }

  @open_trick().first()?.card.suit
}

// Whether the seat has answered a lead of this suit with another suit.
pub fn Board.has_shown_lack(self, seat: Seat, suit: Suit) -> Bool {
  claim result == shown_lack(@plays, seat, suit)

  for at, play in @plays {
    led = @plays[at - at % seat_count].card.suit
    if play.seat == seat and led == suit and play.card.suit != suit { return true }
  }

  false
}

pub spec fn shown_lack(plays: [Play], seat: Int, suit: Suit) -> Bool {
  any at in 0..plays.size {
    plays[at].seat == seat and plays[at / 4 * 4].card.suit == suit and plays[at].card.suit != suit
  }
}

// The strength that the card would have if it were played now.
pub fn Board.strength(self, card: Card) -> Int { card.rank + @swell.at(@trick(), @turn) }

// Whether the card would be winning the open trick if it were played now.
pub fn Board.would_be_ahead(self, card: Card) -> Bool {
  trick = @open_trick()
  if trick.is_empty() { return true }
  best = trick[winner(trick)]
  card.suit == best.card.suit and @strength(card) > best.strength
}

// Puts down a card for the seat whose turn it is. Deal.play decides whether that seat may.
pub fn Board.put(edit self, card: Card) {
  require not @is_over()
  claim @plays.size == old @plays.size + 1 and @plays[..old @plays.size] == old @plays
  claim @plays[old @plays.size].card == card and @plays[old @plays.size].seat == old @turn

  // Play goes around the table. After the fourth card, the winner gets the trick and leads next.
  claim if @plays.size % seat_count == 0 {
    @turn == @last_trick()[winner(@last_trick())].seat and every seat: Seat {
      @taken[seat] == old @taken[seat] + if seat == @turn { 1 } else { 0 }
    }
  } else {
    @turn == (old @turn + 1) % 4 and @taken == old @taken
  }

  play = Play { trick: @trick(), seat: @turn, card, strength: @strength(card) }
  @swell.add_wave(play.trick, play.seat, card.rank)
  @plays.push(play)
  if @plays.size % seat_count == 0 {
    trick = @plays.last_items(seat_count)
    @turn = trick[winner(trick)].seat
    @taken[@turn] += 1
  } else {
    @turn = seat_after(@turn)
  }
}

// Returns the position of the card that takes a trick, or that's ahead in an unfinished one.
pub fn winner(trick: [Play]) -> Size {
  require not trick.is_empty()
  claim result < trick.size and trick[result].card.suit == trick[0].card.suit

  // No card of the suit led is stronger, and none that's as strong came earlier.
  claim every at, play in trick {
    if play.card.suit == trick[0].card.suit {
      play.strength < trick[result].strength
        or (play.strength == trick[result].strength and at >= result)
    }
  }

  var best = 0
  for at, play in trick {
    if play.card.suit == trick[0].card.suit and play.strength > trick[best].strength { best = at }
  }

  best
}
