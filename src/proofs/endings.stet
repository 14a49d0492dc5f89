// Why counting suits finds just the endings that some deal allows. Take an ending's cards out of
// the hands. By Hall's theorem, the rest can be shared out just if each group of hands has enough.
part of endings

spec fn in_suit(cards: [Card], suit: Suit) -> Int { cards.count(card => card.suit == suit) }

spec fn is_stock_of(stock: [Int; 4], cards: [Card]) -> Bool {
  every suit: Suit { stock[Int(suit)] == in_suit(cards, suit) }
}

spec fn is_outline_of(outline: Outline, view: View, seat: Int) -> Bool {
  outline.size == cards_left(view.board.plays, seat) and every suit: Suit {
    outline.may_hold[Int(suit)] == not shown_lack(view.board.plays, seat, suit)
  }
}

spec fn describes(hidden: Hidden, view: View, unseen: [Card]) -> Bool {
  is_stock_of(hidden.stock, unseen)
    and is_outline_of(hidden.hands[0], view, (view.seat + 1) % 4)
    and is_outline_of(hidden.hands[1], view, (view.seat + 2) % 4)
    and is_outline_of(hidden.hands[2], view, (view.seat + 3) % 4)
}

spec fn is_candidate(view: View, unseen: [Card], ending: [Card]) -> Bool {
  are_unseen(unseen, view)
    and view.seat == view.board.turn
    and view.board.plays.size < 36
    and ending.size == 3 - view.board.plays.size % 4
    and every card in ending { unseen.has(card) }
}

spec fn are_holdable(hidden: Hidden, ending: [Card]) -> Bool {
  ending.size <= 3 and every at, card in ending {
    not ending[..at].has(card) and hidden.hands[at].may_hold[Int(card.suit)]
  }
}

spec fn is_rest(rest: Hidden, hidden: Hidden, led: Suit, ending: [Card]) -> Bool {
  (every suit: Suit {
    rest.stock[Int(suit)] == hidden.stock[Int(suit)] - in_suit(ending, suit)
  })
    and every at in 0..3 {
      rest.hands[at].size == hidden.hands[at].size - Int(at < ending.size) and every suit: Suit {
        rest.hands[at].may_hold[Int(suit)]
          == (hidden.hands[at].may_hold[Int(suit)]
            and not (at < ending.size and suit == led and ending[at].suit != led))
      }
    }
}

// How many cards there are that any of these three hands may hold.
spec fn supply(stock: [Int; 4], a: Outline, b: Outline, c: Outline) -> Int {
  (if a.may_hold[0] or b.may_hold[0] or c.may_hold[0] { stock[0] } else { 0 })
    + (if a.may_hold[1] or b.may_hold[1] or c.may_hold[1] { stock[1] } else { 0 })
    + (if a.may_hold[2] or b.may_hold[2] or c.may_hold[2] { stock[2] } else { 0 })
    + (if a.may_hold[3] or b.may_hold[3] or c.may_hold[3] { stock[3] } else { 0 })
}

spec fn is_enough(hidden: Hidden) -> Bool {
  (stock, a, b, c) = (hidden.stock, hidden.hands[0], hidden.hands[1], hidden.hands[2])
  a.size <= supply(stock, a, a, a)
    and b.size <= supply(stock, b, b, b)
    and c.size <= supply(stock, c, c, c)
    and a.size + b.size <= supply(stock, a, b, b)
    and a.size + c.size <= supply(stock, a, c, c)
    and b.size + c.size <= supply(stock, b, c, c)
    and a.size + b.size + c.size <= supply(stock, a, b, c)
}

spec fn fills(hand: [Card], outline: Outline) -> Bool {
  hand.size == outline.size and every card in hand { outline.may_hold[Int(card.suit)] }
}

// The three hands hold just these cards between them, and each fits its outline.
spec fn is_sharing(hidden: Hidden, cards: [Card], a: [Card], b: [Card], c: [Card]) -> Bool {
  fills(a, hidden.hands[0])
    and fills(b, hidden.hands[1])
    and fills(c, hidden.hands[2])
    and every card: Card {
      a.count_of(card) + b.count_of(card) + c.count_of(card) == cards.count_of(card)
    }
}

spec fn has_sharing(hidden: Hidden, cards: [Card]) -> Bool {
  any a: List<Card>, b: List<Card>, c: List<Card> { is_sharing(hidden, cards, a, b, c) }
}

spec fn has_room_for(hidden: Hidden, cards: [Card]) -> Bool {
  cards.size <= 36
    and hidden.hands[0].size >= 0
    and hidden.hands[1].size >= 0
    and hidden.hands[2].size >= 0
    and hidden.hands[0].size + hidden.hands[1].size + hidden.hands[2].size == cards.size
}

proof fn holds_just_its_suits(hand: [Card], outline: Outline) {
  require fills(hand, outline)
  claim outline.size
    == in_suit(hand, :brass) + in_suit(hand, :copper) + in_suit(hand, :silver) + in_suit(hand, :tin)
  claim outline.may_hold[0] or in_suit(hand, :brass) == 0
  claim outline.may_hold[1] or in_suit(hand, :copper) == 0
  claim outline.may_hold[2] or in_suit(hand, :silver) == 0
  claim outline.may_hold[3] or in_suit(hand, :tin) == 0
}

// Hall's theorem, one way: if the cards are shared out, each group of hands had enough.
proof fn shared_is_enough(hidden: Hidden, cards: [Card], a: [Card], b: [Card], c: [Card]) {
  require is_stock_of(hidden.stock, cards) and is_sharing(hidden, cards, a, b, c)
  claim is_enough(hidden)

  prove every suit: Suit {
    in_suit(cards, suit) == in_suit(a, suit) + in_suit(b, suit) + in_suit(c, suit)
  } by {
    same_suits(a + b + c, cards, suit)
  }

  holds_just_its_suits(a, hidden.hands[0])
  holds_just_its_suits(b, hidden.hands[1])
  holds_just_its_suits(c, hidden.hands[2])
}

spec fn after_giving(hidden: Hidden, at: Int, suit: Suit) -> Hidden {
  require 0 <= at < 3

  var next = hidden
  if next.hands[at].size > 0 { next.hands[at].size -= 1 }
  if next.stock[Int(suit)] > 0 { next.stock[Int(suit)] -= 1 }
  next
}

spec fn can_give(hidden: Hidden, at: Int, suit: Suit) -> Bool {
  require 0 <= at < 3

  hidden.hands[at].size > 0
    and hidden.hands[at].may_hold[Int(suit)]
    and is_enough(after_giving(hidden, at, suit))
}

proof fn someone_can_take(hidden: Hidden, suit: Suit) {
  require is_enough(hidden) and hidden.stock[Int(suit)] > 0
  require hidden.stock[0] >= 0
    and hidden.stock[1] >= 0
    and hidden.stock[2] >= 0
    and hidden.stock[3] >= 0
  require hidden.hands[0].size >= 0 and hidden.hands[1].size >= 0 and hidden.hands[2].size >= 0
  require hidden.hands[0].size + hidden.hands[1].size + hidden.hands[2].size
    == hidden.stock[0] + hidden.stock[1] + hidden.stock[2] + hidden.stock[3]
  claim can_give(hidden, 0, suit) or can_give(hidden, 1, suit) or can_give(hidden, 2, suit)

  (a, b, c) = (hidden.hands[0], hidden.hands[1], hidden.hands[2])
  prove can_spare(hidden.stock, a, b, c, suit)
    or can_spare(hidden.stock, b, a, c, suit)
    or can_spare(hidden.stock, c, a, b, suit)

  prove if can_spare(hidden.stock, a, b, c, suit) { can_give(hidden, 0, suit) }
  prove if can_spare(hidden.stock, b, a, c, suit) { can_give(hidden, 1, suit) }
  prove if can_spare(hidden.stock, c, a, b, suit) { can_give(hidden, 2, suit) }
}

// The first hand has room for a card of the suit, and the other two can do without it.
spec fn can_spare(stock: [Int; 4], a: Outline, b: Outline, c: Outline, suit: Suit) -> Bool {
  at = Int(suit)
  a.size > 0
    and a.may_hold[at]
    and (not b.may_hold[at] or b.size < supply(stock, b, b, b))
    and (not c.may_hold[at] or c.size < supply(stock, c, c, c))
    and (not (b.may_hold[at] or c.may_hold[at]) or b.size + c.size < supply(stock, b, c, c))
}

// And the other way: some hand can take the last card and leave enough for each group.
proof fn enough_is_shared(hidden: Hidden, cards: [Card]) {
  require is_stock_of(hidden.stock, cards) and has_room_for(hidden, cards) and is_enough(hidden)
  claim has_sharing(hidden, cards)
  decreases cards.size

  if cards.size == 0 {
    prove is_sharing(hidden, cards, [], [], [])  // With no cards, every hand is empty.
  } else {
    (others, last) = (cards[..cards.size - 1], cards[cards.size - 1])
    someone_can_take(hidden, last.suit)
    at = if can_give(hidden, 0, last.suit) {
      0
    } else if can_give(hidden, 1, last.suit) {
      1
    } else {
      2
    }

    next = after_giving(hidden, at, last.suit)
    enough_is_shared(next, others)
    prove every a: List<Card>, b: List<Card>, c: List<Card> {
      if is_sharing(next, others, a, b, c) { has_sharing(hidden, cards) }
    } by {
      if at == 0 {
        prove is_sharing(hidden, cards, a + [last], b, c)
      } else if at == 1 {
        prove is_sharing(hidden, cards, a, b + [last], c)
      } else {
        prove is_sharing(hidden, cards, a, b, c + [last])
      }
    }
  }
}

spec fn without(cards: [Card], ending: [Card]) -> [Card] {
  cards.filter(card => not ending.has(card))
}

// The ending's card for this hand, if it has yet to play.
spec fn played_by(ending: [Card], at: Int) -> [Card] {
  if 0 <= at < ending.size { [ending[at]] } else { [] }
}

proof fn taken_out(cards: [Card], taken: [Card]) {
  require every card in taken { cards.count_of(card) == 1 and taken.count_of(card) == 1 }
  claim every card: Card {
    without(cards, taken).count_of(card) + taken.count_of(card) == cards.count_of(card)
  }

  claim without(cards, taken).size + taken.size == cards.size
  claim every suit: Suit {
    in_suit(without(cards, taken), suit) + in_suit(taken, suit) == in_suit(cards, suit)
  }

  left = without(cards, taken)

  prove is_permutation(left + taken, cards)
}

proof fn same_suits(one: [Card], other: [Card], suit: Suit) {
  require is_permutation(one, other)
  claim in_suit(one, suit) == in_suit(other, suit)
}

proof fn is_played_by_three(ending: [Card]) {
  require ending.size <= 3
  claim ending == played_by(ending, 0) + played_by(ending, 1) + played_by(ending, 2)
}

spec fn comes_from(hand: [Card], led: Suit, ending: [Card], at: Int) -> Bool {
  if 0 <= at < ending.size { may_play(hand, led, ending[at]) }
}

// A hand that may play its card fits the outline of the rest without it.
proof fn fills_without(
  hidden: Hidden,
  rest: Hidden,
  led: Suit,
  ending: [Card],
  at: Int,
  hand: [Card],
) {
  require 0 <= at < 3 and is_rest(rest, hidden, led, ending)
  require fills(hand, hidden.hands[at]) and comes_from(hand, led, ending, at)
  require every card: Card { hand.count_of(card) <= 1 }
  claim fills(without(hand, played_by(ending, at)), rest.hands[at])
  claim every card: Card {
    without(hand, played_by(ending, at)).count_of(card) + played_by(ending, at).count_of(card)
      == hand.count_of(card)
  }

  taken_out(hand, played_by(ending, at))
}

proof fn is_rest_of(hidden: Hidden, rest: Hidden, led: Suit, ending: [Card], unseen: [Card]) {
  require is_stock_of(hidden.stock, unseen)
    and is_rest(rest, hidden, led, ending)
    and are_holdable(hidden, ending)
  require every card in ending { unseen.count_of(card) == 1 }
  claim is_stock_of(rest.stock, without(unseen, ending))
  claim without(unseen, ending).size + ending.size == unseen.size
  claim every card: Card {
    without(unseen, ending).count_of(card)
        + played_by(ending, 0).count_of(card)
        + played_by(ending, 1).count_of(card)
        + played_by(ending, 2).count_of(card)
      == unseen.count_of(card)
  }

  is_played_by_three(ending)
  taken_out(unseen, ending)
}

proof fn played_is_allowed(
  hidden: Hidden,
  rest: Hidden,
  led: Suit,
  ending: [Card],
  unseen: [Card],
  a: [Card],
  b: [Card],
  c: [Card],
) {
  require is_stock_of(hidden.stock, unseen)
    and is_rest(rest, hidden, led, ending)
    and ending.size <= 3
  require is_sharing(hidden, unseen, a, b, c) and every card: Card { unseen.count_of(card) <= 1 }
  require comes_from(a, led, ending, 0)
    and comes_from(b, led, ending, 1)
    and comes_from(c, led, ending, 2)
  claim are_holdable(hidden, ending) and is_enough(rest)

  prove if ending.size > 0 {
    a.count_of(ending[0]) == 1 and unseen.count_of(ending[0]) == 1
  }

  prove if ending.size > 1 {
    b.count_of(ending[1]) == 1 and unseen.count_of(ending[1]) == 1
  }

  prove if ending.size > 2 {
    c.count_of(ending[2]) == 1 and unseen.count_of(ending[2]) == 1
  }

  is_rest_of(hidden, rest, led, ending, unseen)
  fills_without(hidden, rest, led, ending, 0, a)
  fills_without(hidden, rest, led, ending, 1, b)
  fills_without(hidden, rest, led, ending, 2, c)
  shared_is_enough(
    rest,
    without(unseen, ending),
    without(a, played_by(ending, 0)),
    without(b, played_by(ending, 1)),
    without(c, played_by(ending, 2)),
  )
}

// The ways for the cards to lie are the ways to share out the unseen ones.
proof fn lies_are_sharings(view: View, unseen: [Card], hidden: Hidden, hands: Hands) {
  require describes(hidden, view, unseen)
    and are_unseen(unseen, view)
    and hands[view.seat] == view.hand
  claim could_lie(view, hands) == is_sharing(
    hidden,
    unseen,
    hands[(view.seat + 1) % 4],
    hands[(view.seat + 2) % 4],
    hands[(view.seat + 3) % 4],
  ) by {
    cases view.seat
  }

  prove every card: Card {
    (deal.copies(view.board.plays, hands, card) == 1)
      == (hands[(view.seat + 1) % 4].count_of(card)
          + hands[(view.seat + 2) % 4].count_of(card)
          + hands[(view.seat + 3) % 4].count_of(card)
        == unseen.count_of(card))
  } by {
    cases view.seat
  }
}

// If some deal allows the ending, its hands less those cards are a way to share out the rest.
proof fn possible_is_allowed(
  view: View,
  unseen: [Card],
  hidden: Hidden,
  led: Suit,
  ending: [Card],
  rest: Hidden,
) {
  require describes(hidden, view, unseen)
    and is_candidate(view, unseen, ending)
    and is_rest(rest, hidden, led, ending)
  claim if is_possible(view, led, ending) { are_holdable(hidden, ending) and is_enough(rest) }

  prove every hands: Hands {
    if could_lie(view, hands) and is_legal(view, hands, led, ending) {
      are_holdable(hidden, ending) and is_enough(rest)
    }
  } by {
    lies_are_sharings(view, unseen, hidden, hands)
    played_is_allowed(
      hidden,
      rest,
      led,
      ending,
      unseen,
      hands[(view.seat + 1) % 4],
      hands[(view.seat + 2) % 4],
      hands[(view.seat + 3) % 4],
    )
  }
}

proof fn sharing_is_possible(
  view: View,
  unseen: [Card],
  hidden: Hidden,
  led: Suit,
  ending: [Card],
  a: [Card],
  b: [Card],
  c: [Card],
) {
  require describes(hidden, view, unseen) and is_candidate(view, unseen, ending)
  require is_sharing(hidden, unseen, a, b, c)
  require comes_from(a, led, ending, 0)
    and comes_from(b, led, ending, 1)
    and comes_from(c, led, ending, 2)
  claim is_possible(view, led, ending)

  hands: Hands = match view.seat {
    0 => [view.hand, a, b, c]
    1 => [c, view.hand, a, b]
    2 => [b, c, view.hand, a]
    else => [a, b, c, view.hand]
  }

  lies_are_sharings(view, unseen, hidden, hands)
}

proof fn has_room(view: View, unseen: [Card], hidden: Hidden) {
  require describes(hidden, view, unseen)
    and are_unseen(unseen, view)
    and view.seat == view.board.turn
    and view.board.plays.size < 36
  claim has_room_for(hidden, unseen)
  claim every at in 0..3 - view.board.plays.size % 4 { hidden.hands[at].size > 0 }
}

// If the rest can be shared out, giving each hand its card back makes a deal that allows the
// ending.
proof fn allowed_is_possible(
  view: View,
  unseen: [Card],
  hidden: Hidden,
  led: Suit,
  ending: [Card],
  rest: Hidden,
) {
  require describes(hidden, view, unseen)
    and is_candidate(view, unseen, ending)
    and is_rest(rest, hidden, led, ending)
  require are_holdable(hidden, ending) and is_enough(rest)
  claim is_possible(view, led, ending)

  left = without(unseen, ending)
  has_room(view, unseen, hidden)
  is_rest_of(hidden, rest, led, ending, unseen)
  enough_is_shared(rest, left)
  prove every a: List<Card>, b: List<Card>, c: List<Card> {
    if is_sharing(rest, left, a, b, c) { is_possible(view, led, ending) }
  } by {
    sharing_is_possible(
      view,
      unseen,
      hidden,
      led,
      ending,
      a + played_by(ending, 0),
      b + played_by(ending, 1),
      c + played_by(ending, 2),
    )
  }
}

proof fn possible_is_candidate(view: View, unseen: [Card], led: Suit, ending: [Card]) {
  require are_unseen(unseen, view) and is_possible(view, led, ending)
  claim every card in ending { unseen.has(card) }

  prove every hands: Hands {
    if could_lie(view, hands) and is_legal(view, hands, led, ending) {
      every card in ending { unseen.has(card) }
    }
  } by {
    prove every at, card in ending { unseen.count_of(card) == 1 } by {
      prove hands[(view.seat + 1 + at) % 4].count_of(card) >= 1
        and deal.copies(view.board.plays, hands, card) == 1
      prove deal.seen_copies(view.board.plays, view.hand, card) == 0 by { cases view.seat }
    }
  }
}
