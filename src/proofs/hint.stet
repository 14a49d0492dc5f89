// What it means to make sure of a bid, and why the search may stop early.
part of hint

// In tricks 7, 8 and 9, if some card makes sure of the bid, the hinted card does.
pub spec fn keeps_sure_bid(view: View, bid: Int, hinted: Card) -> Bool {
  if is_late(view) and any card: Card { makes_sure(view, card, bid) } {
    makes_sure(view, hinted, bid)
  }
}

spec fn is_late(view: View) -> Bool { view.board.plays.size / 4 + 1 >= 7 }

// The seat may play the card, and can then always end the deal with exactly its bid.
spec fn makes_sure(view: View, card: Card, bid: Int) -> Bool {
  could_come_next(view, card) and can_make_sure(view.after(card), bid)
}

// The seat chooses its own cards from its view alone. The others may play whatever is legal in any
// deal that fits.
spec fn can_make_sure(view: View, bid: Int) -> Bool {
  decreases 36 - view.board.plays.size

  if view.board.plays.size == 36 {
    view.board.taken[view.seat] == bid
  } else if view.board.turn == view.seat {
    any card: Card {
      could_come_next(view, card) and can_make_sure(view.after(card), bid)
    }
  } else {
    every card: Card {
      if could_come_next(view, card) { can_make_sure(view.after(card), bid) }
    }
  }
}

spec fn tricks_left(view: View) -> Int { 9 - view.board.plays.size / 4 }

// If every card that could come next leaves the same answer, that's the answer now.
proof fn is_settled(view: View, bid: Int, answer: Bool) {
  require view.board.plays.size < 36
  require every card: Card {
    if could_come_next(view, card) { can_make_sure(view.after(card), bid) == answer }
  }

  claim can_make_sure(view, bid) == answer

  deal.some_card_comes_next(view)
}

proof fn is_out_of_reach(view: View, bid: Int) {
  require not 0 <= bid - view.board.taken[view.seat] <= tricks_left(view)
  claim not can_make_sure(view, bid)
  decreases 36 - view.board.plays.size

  if view.board.plays.size < 36 {
    prove every card: Card {
      if could_come_next(view, card) { not can_make_sure(view.after(card), bid) }
    } by {
      is_out_of_reach(view.after(card), bid)
    }

    is_settled(view, bid, false)
  }
}

// No other hand has a card of this suit.
spec fn is_used_up(view: View, suit: Suit) -> Bool {
  every card: Card {
    if card.suit == suit { seen_copies(view.board.plays, view.hand, card) == 1 }
  }
}

spec fn shares_no_suit(view: View) -> Bool {
  every held in view.hand { is_used_up(view, held.suit) }
}

// The seat leads this trick, and nobody can follow it, now or later.
spec fn keeps_the_lead(view: View) -> Bool {
  (plays, first) = (view.board.plays, view.board.plays.size / 4 * 4)
  shares_no_suit(view)
    and view.board.turn == (view.seat + plays.size) % 4
    and if first < plays.size {
      plays[first].seat == view.seat
        and is_used_up(view, plays[first].card.suit)
        and every at in first + 1..plays.size { plays[at].card.suit != plays[first].card.suit }
    }
}

// Another seat leads this trick, and this one can't follow, now or later.
spec fn is_shut_out(view: View) -> Bool {
  (plays, first) = (view.board.plays, view.board.plays.size / 4 * 4)
  shares_no_suit(view)
    and if first == plays.size {
      view.board.turn != view.seat
    } else {
      (every held in view.hand { held.suit != plays[first].card.suit })
        and every at in first..plays.size {
          plays[at].seat != view.seat or plays[at].card.suit != plays[first].card.suit
        }
    }
}

proof fn stays_used_up(view: View, card: Card) {
  require could_come_next(view, card)
  claim every suit: Suit {
    if is_used_up(view, suit) { is_used_up(view.after(card), suit) }
  }

  claim if view.board.turn == view.seat {
    view.hand.has(card)
  } else {
    not is_used_up(view, card.suit)
  }
}

proof fn takes_all_or_none(view: View, bid: Int) {
  require shares_no_suit(view) and view.board.plays.size % 4 == 0
  claim can_make_sure(view, bid)
    == (bid - view.board.taken[view.seat]
      == if view.board.turn == view.seat { view.hand.size } else { 0 })

  if view.board.turn == view.seat { takes_the_rest(view, bid) } else { takes_no_more(view, bid) }
}

proof fn takes_the_rest(view: View, bid: Int) {
  require keeps_the_lead(view)
  claim can_make_sure(view, bid) == (bid == view.board.taken[view.seat] + tricks_left(view))
  decreases 36 - view.board.plays.size

  if view.board.plays.size < 36 {
    answer = bid == view.board.taken[view.seat] + tricks_left(view)
    prove every card: Card {
      if could_come_next(view, card) { can_make_sure(view.after(card), bid) == answer }
    } by {
      still_leads(view, card)
      takes_the_rest(view.after(card), bid)
    }

    is_settled(view, bid, answer)
  }
}

proof fn still_leads(view: View, card: Card) {
  require keeps_the_lead(view) and could_come_next(view, card)

  spec next = view.after(card)
  claim keeps_the_lead(next)
  claim next.board.taken[view.seat] + tricks_left(next)
    == view.board.taken[view.seat] + tricks_left(view)

  stays_used_up(view, card)
}

proof fn takes_no_more(view: View, bid: Int) {
  require is_shut_out(view)
  claim can_make_sure(view, bid) == (bid == view.board.taken[view.seat])
  decreases 36 - view.board.plays.size

  if view.board.plays.size < 36 {
    answer = bid == view.board.taken[view.seat]
    prove every card: Card {
      if could_come_next(view, card) { can_make_sure(view.after(card), bid) == answer }
    } by {
      is_still_shut_out(view, card)
      takes_no_more(view.after(card), bid)
    }

    is_settled(view, bid, answer)
  }
}

proof fn is_still_shut_out(view: View, card: Card) {
  require is_shut_out(view) and could_come_next(view, card)

  spec next = view.after(card)
  claim is_shut_out(next) and next.board.taken[view.seat] == view.board.taken[view.seat]

  stays_used_up(view, card)
}

spec fn after_playing(real: Deal, card: Card) -> Deal fails deal.Refusal {
  var next = real
  next.play(card)
  next
}

// Why following the hints makes a sure bid. At the seat's turn some card makes sure of it, so the
// hinted one does. That card, or any that another seat really plays, leaves the bid sure. And a
// bid that's sure when the deal is over has been made.
pub proof fn sure_bid_is_made(real: Deal, seat: Seat, bid: Bid, card: Card) {
  require is_late(real.view(seat)) and can_make_sure(real.view(seat), bid)
  require real.board.turn != seat or keeps_sure_bid(real.view(seat), bid, card)
  claim if real.board.is_over() {
    real.board.taken[seat] == bid
  } else if after_playing(real, card) returns next {
    can_make_sure(next.view(seat), bid)
  }

  if not real.board.is_over()
      and deal.refusal(real.hands[real.board.turn], real.board.suit_led(), card) is none {
    prove deal.allows_next(real.view(seat), real.hands, card)
    prove makes_sure(real.view(seat), card, bid)
    prove if after_playing(real, card) returns next {
      identical(next.view(seat), real.view(seat).after(card))
    }
  }
}
