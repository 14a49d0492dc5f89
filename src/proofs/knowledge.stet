// Why Knowledge allows just the cards that could come next, and stays true to its view. One card
// from any hand is like an ending of one card, once that hand has been moved to the front.
part of endings

spec fn is_rest_after(rest: Hidden, hidden: Hidden, at: Int, card: Card, led: Suit) -> Bool {
  (every suit: Suit {
    rest.stock[Int(suit)] == hidden.stock[Int(suit)] - Int(suit == card.suit)
  })
    and every hand in 0..3 {
      rest.hands[hand].size == hidden.hands[hand].size - Int(hand == at) and every suit: Suit {
        rest.hands[hand].may_hold[Int(suit)]
          == (hidden.hands[hand].may_hold[Int(suit)]
            and not (hand == at and suit == led and card.suit != led))
      }
    }
}

// It's the turn of the hidden hand at this position.
spec fn is_turn_of(view: View, unseen: [Card], hidden: Hidden, at: Int) -> Bool {
  are_unseen(unseen, view)
    and describes(hidden, view, unseen)
    and view.board.plays.size < 36
    and 0 <= at < 3
    and view.board.turn == (view.seat + 1 + at) % 4
}

spec fn starting_at(hidden: Hidden, at: Int) -> Hidden {
  [a, b, c] = hidden.hands
  Hidden {
    hands: if at == 0 { [a, b, c] } else if at == 1 { [b, c, a] } else { [c, a, b] },
    stock: hidden.stock,
  }
}

proof fn is_like_an_ending(hidden: Hidden, rest: Hidden, at: Int, card: Card, led: Suit) {
  require 0 <= at < 3 and is_rest_after(rest, hidden, at, card, led)
  claim is_rest(starting_at(rest, at), starting_at(hidden, at), led, [card])
  claim is_enough(starting_at(rest, at)) == is_enough(rest)
}

proof fn lies_start_anywhere(view: View, unseen: [Card], hidden: Hidden, at: Int, hands: Hands) {
  require is_turn_of(view, unseen, hidden, at) and hands[view.seat] == view.hand
  claim could_lie(view, hands) == is_sharing(
    starting_at(hidden, at),
    unseen,
    hands[view.board.turn],
    hands[(view.seat + 1 + (at + 1) % 3) % 4],
    hands[(view.seat + 1 + (at + 2) % 3) % 4],
  )

  lies_are_sharings(view, unseen, hidden, hands)
}

proof fn next_card_is_holdable(view: View, unseen: [Card], hidden: Hidden, at: Int, card: Card) {
  require is_turn_of(view, unseen, hidden, at)
  claim if could_come_next(view, card) {
    unseen.has(card) and hidden.hands[at].may_hold[Int(card.suit)]
  }

  prove every hands: Hands {
    if allows_next(view, hands, card) {
      unseen.has(card) and hidden.hands[at].may_hold[Int(card.suit)]
    }
  } by {
    lies_start_anywhere(view, unseen, hidden, at, hands)
  }
}

proof fn next_card_leaves_enough(
  view: View,
  unseen: [Card],
  hidden: Hidden,
  at: Int,
  card: Card,
  rest: Hidden,
) {
  require is_turn_of(view, unseen, hidden, at)
    and unseen.has(card)
    and hidden.hands[at].may_hold[Int(card.suit)]
  require is_rest_after(rest, hidden, at, card, suit_to_follow(view.board, card))
  claim could_come_next(view, card) == is_enough(rest)

  led = suit_to_follow(view.board, card)
  (turned, turned_rest) = (starting_at(hidden, at), starting_at(rest, at))
  is_like_an_ending(hidden, rest, at, card, led)
  if is_enough(rest) {
    enough_allows_next(view, unseen, hidden, at, card, turned_rest)
  } else {
    prove every hands: Hands {
      if allows_next(view, hands, card) { is_enough(turned_rest) }
    } by {
      lies_start_anywhere(view, unseen, hidden, at, hands)
      played_is_allowed(
        turned,
        turned_rest,
        led,
        [card],
        unseen,
        hands[view.board.turn],
        hands[(view.seat + 1 + (at + 1) % 3) % 4],
        hands[(view.seat + 1 + (at + 2) % 3) % 4],
      )
    }
  }
}

// If the rest can be shared out, giving the hand its card back makes a deal that allows the card.
proof fn enough_allows_next(
  view: View,
  unseen: [Card],
  hidden: Hidden,
  at: Int,
  card: Card,
  rest: Hidden,
) {
  require is_turn_of(view, unseen, hidden, at)
    and unseen.has(card)
    and hidden.hands[at].may_hold[Int(card.suit)]
  require is_rest(rest, starting_at(hidden, at), suit_to_follow(view.board, card), [card])
    and is_enough(rest)
  claim could_come_next(view, card)

  (turned, left) = (starting_at(hidden, at), without(unseen, [card]))
  has_room_at_turn(view, unseen, hidden, at)
  is_rest_of(turned, rest, suit_to_follow(view.board, card), [card], unseen)
  enough_is_shared(rest, left)
  prove every a: List<Card>, b: List<Card>, c: List<Card> {
    if is_sharing(rest, left, a, b, c) { could_come_next(view, card) }
  } by {
    sharing_allows_next(view, unseen, hidden, at, card, a + [card], b, c)
  }
}

proof fn has_room_at_turn(view: View, unseen: [Card], hidden: Hidden, at: Int) {
  require is_turn_of(view, unseen, hidden, at)
  claim has_room_for(starting_at(hidden, at), unseen) and hidden.hands[at].size > 0

  prove has_room_for(hidden, unseen)  // The order of the hands doesn't matter.
}

proof fn sharing_allows_next(
  view: View,
  unseen: [Card],
  hidden: Hidden,
  at: Int,
  card: Card,
  a: [Card],
  b: [Card],
  c: [Card],
) {
  require is_turn_of(view, unseen, hidden, at)
    and is_sharing(starting_at(hidden, at), unseen, a, b, c)
  require may_play(a, suit_to_follow(view.board, card), card)
  claim could_come_next(view, card)

  (first, second, third) = if at == 0 { (a, b, c) } else if at == 1 { (c, a, b) } else { (b, c, a) }
  hands: Hands = match view.seat {
    0 => [view.hand, first, second, third]
    1 => [third, view.hand, first, second]
    2 => [second, third, view.hand, first]
    else => [first, second, third, view.hand]
  }

  lies_start_anywhere(view, unseen, hidden, at, hands)
}

proof fn own_card_tells_nothing(
  view: View,
  unseen: [Card],
  hidden: Hidden,
  card: Card,
  next: View,
) {
  require are_unseen(unseen, view) and describes(hidden, view, unseen)
  require view.board.turn == view.seat and view.hand.has(card)
  require next.seat == view.seat
    and deal.is_after(next.board, view.board, card)
    and next.hand == view.hand.filter(other => other != card)
  claim are_unseen(unseen, next) and describes(hidden, next, unseen)

  deal.one_more_play(view.board, next.board, card)
  prove view.hand.count(held => held == card) == 1
}

proof fn describes_the_rest(
  view: View,
  unseen: [Card],
  hidden: Hidden,
  at: Int,
  card: Card,
  rest: Hidden,
  next: View,
) {
  require is_turn_of(view, unseen, hidden, at) and unseen.has(card)
  require is_rest_after(rest, hidden, at, card, suit_to_follow(view.board, card))
  require next.seat == view.seat
    and deal.is_after(next.board, view.board, card)
    and next.hand == view.hand
  claim are_unseen(unseen.filter(other => other != card), next)
  claim describes(rest, next, unseen.filter(other => other != card))

  deal.one_more_play(view.board, next.board, card)
  prove unseen.count_of(card) == 1
  taken_out(unseen, [card])
  prove unseen.filter(other => other != card) == without(unseen, [card])
}
