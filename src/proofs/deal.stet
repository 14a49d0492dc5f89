// Which cards could come next, for all that one seat knows, and why a deal still fits afterward.
part of deal

// The cards could lie this way, for all that the seat has seen.
pub spec fn could_lie(view: View, hands: Hands) -> Bool {
  could_be_dealt(view.board.plays, hands) and hands[view.seat] == view.hand
}

pub spec fn may_play(hand: [Card], led: Suit, card: Card) -> Bool {
  hand.has(card) and (card.suit == led or every held in hand { held.suit != led })
}

pub spec fn suit_to_follow(start: Board, card: Card) -> Suit {
  if start.plays.size % 4 == 0 {
    card.suit
  } else {
    start.plays[start.plays.size / 4 * 4].card.suit
  }
}

// In some deal that fits the view, whoever's turn it is may play the card.
pub spec fn could_come_next(view: View, card: Card) -> Bool {
  view.board.plays.size < 36 and any hands: Hands { allows_next(view, hands, card) }
}

pub spec fn allows_next(view: View, hands: Hands, card: Card) -> Bool {
  could_lie(view, hands)
    and may_play(hands[view.board.turn], suit_to_follow(view.board, card), card)
}

pub spec fn is_after(next: Board, start: Board, card: Card) -> Bool {
  size = start.plays.size
  next.plays.size == size + 1
    and next.plays[..size] == start.plays
    and next.plays[size].card == card
    and next.plays[size].seat == start.turn
}

pub proof fn one_more_play(start: Board, next: Board, card: Card) {
  require is_after(next, start, card)
  claim every other: Card {
    next.plays.count(play => play.card == other)
      == start.plays.count(play => play.card == other) + Int(other == card)
  }

  claim every seat: Seat {
    cards_left(next.plays, seat) == cards_left(start.plays, seat) - Int(seat == start.turn)
  }

  claim every seat: Seat, suit: Suit {
    shown_lack(next.plays, seat, suit)
      == (shown_lack(start.plays, seat, suit)
        or (seat == start.turn and suit == suit_to_follow(start, card) and card.suit != suit))
  }
}

spec fn hands_after(hands: Hands, seat: Seat, card: Card) -> Hands {
  var rest = hands
  rest[seat] = hands[seat].filter(other => other != card)
  rest
}

proof fn still_fits(start: Board, next: Board, hands: Hands, card: Card) {
  require is_after(next, start, card) and could_be_dealt(start.plays, hands)
  require may_play(hands[start.turn], suit_to_follow(start, card), card)
  claim could_be_dealt(next.plays, hands_after(hands, start.turn, card))

  one_more_play(start, next, card)
  prove copies(start.plays, hands, card) == 1
  prove hands[start.turn].count(held => held == card) == 1
  prove every other: Card {
    held_copies(hands_after(hands, start.turn, card), other)
      == held_copies(hands, other) - Int(other == card)
  } by {
    cases start.turn
  }

  prove every other: Card {
    copies(next.plays, hands_after(hands, start.turn, card), other) == 1
  } by {
    prove copies(start.plays, hands, other) == 1
  }
}

pub proof fn comes_from_the_right_hand(view: View, card: Card) {
  require could_come_next(view, card)
  claim if view.board.turn == view.seat {
    view.hand.has(card)
  } else {
    seen_copies(view.board.plays, view.hand, card) == 0
  }

  prove every hands: Hands {
    if allows_next(view, hands, card) and view.board.turn != view.seat {
      seen_copies(view.board.plays, view.hand, card) == 0
    }
  } by {
    prove hands[view.board.turn].count(held => held == card) >= 1
      and copies(view.board.plays, hands, card) == 1
  }
}

pub proof fn some_card_comes_next(view: View) {
  require view.board.plays.size < 36
  claim any card: Card { could_come_next(view, card) }

  prove every hands: Hands {
    if could_lie(view, hands) {
      any card: Card { could_come_next(view, card) }
    }
  } by {
    hand = hands[view.board.turn]
    card = hand.first_where(held => held.suit == suit_to_follow(view.board, held)) else hand[0]
    prove allows_next(view, hands, card)
  }
}
