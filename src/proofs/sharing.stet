// Why counting suits finds just the runs that the hidden hands could play. Take a run's cards out
// of the hands. By Hall's theorem, the rest can be shared out just if each group of hands has
// enough.
part of knowledge

spec fn in_suit(cards: [Card], suit: Suit) -> Int { cards.count(card => card.suit == suit) }

spec fn is_stock_of(stock: [Int; 4], cards: [Card]) -> Bool {
  every suit: Suit { stock[Int(suit)] == in_suit(cards, suit) }
}

spec fn is_holdable(hidden: Hidden, run: Run) -> Bool {
  every at, card in run.cards {
    run.first + at < 3
      and not run.cards[..at].has(card)
      and hidden.hands[run.first + at].may_hold[Int(card.suit)]
  }
}

// Whether the hidden hand at this position has a card in the run.
spec fn is_in_run(run: Run, hand: Int) -> Bool { 0 <= hand - run.first < run.cards.size }

// `rest` is what's left of the hidden hands once the run's cards are down.
spec fn is_left_after(rest: Hidden, hidden: Hidden, run: Run) -> Bool {
  (every suit: Suit {
    rest.stock[Int(suit)] == hidden.stock[Int(suit)] - in_suit(run.cards, suit)
  })
    and every at in 0..3 {
      rest.hands[at].size == hidden.hands[at].size - Int(is_in_run(run, at)) and every suit: Suit {
        rest.hands[at].may_hold[Int(suit)]
          == (hidden.hands[at].may_hold[Int(suit)]
            and not (is_in_run(run, at)
              and suit == run.led
              and run.cards[at - run.first].suit != suit))
      }
    }
}

// How many cards there are that any of these three hands may hold.
spec fn supply(stock: [Int; 4], a: Outline, b: Outline, c: Outline) -> Int {
  (if a.may_hold[0] or b.may_hold[0] or c.may_hold[0] { stock[0] } else { 0 })
    + (if a.may_hold[1] or b.may_hold[1] or c.may_hold[1] { stock[1] } else { 0 })
    + (if a.may_hold[2] or b.may_hold[2] or c.may_hold[2] { stock[2] } else { 0 })
    + (if a.may_hold[3] or b.may_hold[3] or c.may_hold[3] { stock[3] } else { 0 })
}

spec fn is_enough(hidden: Hidden) -> Bool {
  (stock, a, b, c) = (hidden.stock, hidden.hands[0], hidden.hands[1], hidden.hands[2])
  a.size <= supply(stock, a, a, a)
    and b.size <= supply(stock, b, b, b)
    and c.size <= supply(stock, c, c, c)
    and a.size + b.size <= supply(stock, a, b, b)
    and a.size + c.size <= supply(stock, a, c, c)
    and b.size + c.size <= supply(stock, b, c, c)
    and a.size + b.size + c.size <= supply(stock, a, b, c)
}

spec fn fills(hand: [Card], outline: Outline) -> Bool {
  hand.size == outline.size and every card in hand { outline.may_hold[Int(card.suit)] }
}

// The three hands hold just these cards between them, and each fits its outline.
spec fn is_sharing(hidden: Hidden, cards: [Card], a: [Card], b: [Card], c: [Card]) -> Bool {
  fills(a, hidden.hands[0])
    and fills(b, hidden.hands[1])
    and fills(c, hidden.hands[2])
    and every card: Card {
      a.count_of(card) + b.count_of(card) + c.count_of(card) == cards.count_of(card)
    }
}

spec fn has_sharing(hidden: Hidden, cards: [Card]) -> Bool {
  any a: List<Card>, b: List<Card>, c: List<Card> { is_sharing(hidden, cards, a, b, c) }
}

spec fn has_room_for(hidden: Hidden, cards: [Card]) -> Bool {
  cards.size <= 36
    and hidden.hands[0].size >= 0
    and hidden.hands[1].size >= 0
    and hidden.hands[2].size >= 0
    and hidden.hands[0].size + hidden.hands[1].size + hidden.hands[2].size == cards.size
}

proof fn holds_just_its_suits(hand: [Card], outline: Outline) {
  require fills(hand, outline)
  claim outline.size
    == in_suit(hand, :brass) + in_suit(hand, :copper) + in_suit(hand, :silver) + in_suit(hand, :tin)
  claim outline.may_hold[0] or in_suit(hand, :brass) == 0
  claim outline.may_hold[1] or in_suit(hand, :copper) == 0
  claim outline.may_hold[2] or in_suit(hand, :silver) == 0
  claim outline.may_hold[3] or in_suit(hand, :tin) == 0
}

// Hall's theorem, one way: if the cards are shared out, each group of hands had enough.
proof fn shared_is_enough(hidden: Hidden, cards: [Card], a: [Card], b: [Card], c: [Card]) {
  require is_stock_of(hidden.stock, cards) and is_sharing(hidden, cards, a, b, c)
  claim is_enough(hidden)

  prove every suit: Suit {
    in_suit(cards, suit) == in_suit(a, suit) + in_suit(b, suit) + in_suit(c, suit)
  } by {
    same_suits(a + b + c, cards, suit)
  }

  holds_just_its_suits(a, hidden.hands[0])
  holds_just_its_suits(b, hidden.hands[1])
  holds_just_its_suits(c, hidden.hands[2])
}

spec fn after_taking(hidden: Hidden, at: Int, suit: Suit) -> Hidden {
  require 0 <= at < 3

  var next = hidden
  if next.hands[at].size > 0 { next.hands[at].size -= 1 }
  if next.stock[Int(suit)] > 0 { next.stock[Int(suit)] -= 1 }
  next
}

spec fn can_take(hidden: Hidden, at: Int, suit: Suit) -> Bool {
  require 0 <= at < 3

  hidden.hands[at].size > 0
    and hidden.hands[at].may_hold[Int(suit)]
    and is_enough(after_taking(hidden, at, suit))
}

proof fn someone_can_take(hidden: Hidden, suit: Suit) {
  require is_enough(hidden) and hidden.stock[Int(suit)] > 0
  require hidden.stock[0] >= 0
    and hidden.stock[1] >= 0
    and hidden.stock[2] >= 0
    and hidden.stock[3] >= 0
  require hidden.hands[0].size >= 0 and hidden.hands[1].size >= 0 and hidden.hands[2].size >= 0
  require hidden.hands[0].size + hidden.hands[1].size + hidden.hands[2].size
    == hidden.stock[0] + hidden.stock[1] + hidden.stock[2] + hidden.stock[3]
  claim can_take(hidden, 0, suit) or can_take(hidden, 1, suit) or can_take(hidden, 2, suit)

  (a, b, c) = (hidden.hands[0], hidden.hands[1], hidden.hands[2])
  prove can_spare(hidden.stock, a, b, c, suit)
    or can_spare(hidden.stock, b, a, c, suit)
    or can_spare(hidden.stock, c, a, b, suit)

  prove if can_spare(hidden.stock, a, b, c, suit) { can_take(hidden, 0, suit) }
  prove if can_spare(hidden.stock, b, a, c, suit) { can_take(hidden, 1, suit) }
  prove if can_spare(hidden.stock, c, a, b, suit) { can_take(hidden, 2, suit) }
}

// The first hand has room for a card of the suit, and the other two can do without it.
spec fn can_spare(stock: [Int; 4], a: Outline, b: Outline, c: Outline, suit: Suit) -> Bool {
  at = Int(suit)
  a.size > 0
    and a.may_hold[at]
    and (not b.may_hold[at] or b.size < supply(stock, b, b, b))
    and (not c.may_hold[at] or c.size < supply(stock, c, c, c))
    and (not (b.may_hold[at] or c.may_hold[at]) or b.size + c.size < supply(stock, b, c, c))
}

// And the other way: some hand can take the last card and leave enough for each group.
proof fn enough_is_shared(hidden: Hidden, cards: [Card]) {
  require is_stock_of(hidden.stock, cards) and has_room_for(hidden, cards) and is_enough(hidden)
  claim has_sharing(hidden, cards)
  decreases cards.size

  if cards.size == 0 {
    prove is_sharing(hidden, cards, [], [], [])  // With no cards, every hand is empty.
  } else {
    (others, last) = (cards[..cards.size - 1], cards[cards.size - 1])
    someone_can_take(hidden, last.suit)
    at = if can_take(hidden, 0, last.suit) {
      0
    } else if can_take(hidden, 1, last.suit) {
      1
    } else {
      2
    }

    next = after_taking(hidden, at, last.suit)
    enough_is_shared(next, others)
    prove every a: List<Card>, b: List<Card>, c: List<Card> {
      if is_sharing(next, others, a, b, c) { has_sharing(hidden, cards) }
    } by {
      if at == 0 {
        prove is_sharing(hidden, cards, a + [last], b, c)
      } else if at == 1 {
        prove is_sharing(hidden, cards, a, b + [last], c)
      } else {
        prove is_sharing(hidden, cards, a, b, c + [last])
      }
    }
  }
}

spec fn without(cards: [Card], taken: [Card]) -> [Card] {
  cards.filter(card => not taken.has(card))
}

// The run's card from the hidden hand at this position, if it has one.
spec fn played_by(run: Run, hand: Int) -> [Card] {
  if is_in_run(run, hand) { [run.cards[hand - run.first]] } else { [] }
}

proof fn taken_out(cards: [Card], taken: [Card]) {
  require every card in taken { cards.count_of(card) == 1 and taken.count_of(card) == 1 }
  claim every card: Card {
    without(cards, taken).count_of(card) + taken.count_of(card) == cards.count_of(card)
  }

  claim without(cards, taken).size + taken.size == cards.size
  claim every suit: Suit {
    in_suit(without(cards, taken), suit) + in_suit(taken, suit) == in_suit(cards, suit)
  }

  left = without(cards, taken)

  prove is_permutation(left + taken, cards)
}

proof fn same_suits(one: [Card], other: [Card], suit: Suit) {
  require is_permutation(one, other)
  claim in_suit(one, suit) == in_suit(other, suit)
}

proof fn is_played_by_three(run: Run) {
  require run.first + run.cards.size <= 3
  claim run.cards == played_by(run, 0) + played_by(run, 1) + played_by(run, 2)
}

spec fn comes_from(hand: [Card], run: Run, at: Int) -> Bool {
  if is_in_run(run, at) { may_play(hand, run.led, run.cards[at - run.first]) }
}

spec fn comes_from_all(a: [Card], b: [Card], c: [Card], run: Run) -> Bool {
  comes_from(a, run, 0) and comes_from(b, run, 1) and comes_from(c, run, 2)
}

// A hand that may play its card fits the outline of the rest without it.
proof fn fills_without(hidden: Hidden, rest: Hidden, run: Run, at: Int, hand: [Card]) {
  require 0 <= at < 3 and is_left_after(rest, hidden, run)
  require fills(hand, hidden.hands[at]) and comes_from(hand, run, at)
  require every card: Card { hand.count_of(card) <= 1 }
  claim fills(without(hand, played_by(run, at)), rest.hands[at])
  claim every card: Card {
    without(hand, played_by(run, at)).count_of(card) + played_by(run, at).count_of(card)
      == hand.count_of(card)
  }

  taken_out(hand, played_by(run, at))
}

// The stock that's left after a run counts just the cards that weren't in it.
proof fn stock_counts_the_others(hidden: Hidden, rest: Hidden, run: Run, unseen: [Card]) {
  require is_stock_of(hidden.stock, unseen) and is_left_after(rest, hidden, run)
  require run.first + run.cards.size <= 3 and is_holdable(hidden, run)
  require every card in run.cards { unseen.count_of(card) == 1 }
  claim is_stock_of(rest.stock, without(unseen, run.cards))
  claim without(unseen, run.cards).size + run.cards.size == unseen.size
  claim every card: Card {
    without(unseen, run.cards).count_of(card)
        + played_by(run, 0).count_of(card)
        + played_by(run, 1).count_of(card)
        + played_by(run, 2).count_of(card)
      == unseen.count_of(card)
  }

  is_played_by_three(run)
  taken_out(unseen, run.cards)
}

// If three hands may play the run, they're a way to share out the rest once those cards are gone.
proof fn played_leaves_enough(
  hidden: Hidden,
  rest: Hidden,
  run: Run,
  unseen: [Card],
  a: [Card],
  b: [Card],
  c: [Card],
) {
  require is_stock_of(hidden.stock, unseen) and is_left_after(rest, hidden, run)
  require is_sharing(hidden, unseen, a, b, c) and every card: Card { unseen.count_of(card) <= 1 }
  require run.first + run.cards.size <= 3 and comes_from_all(a, b, c, run)
  claim is_holdable(hidden, run) and is_enough(rest)

  prove every card in played_by(run, 0) { a.count_of(card) == 1 and unseen.count_of(card) == 1 }
  prove every card in played_by(run, 1) { b.count_of(card) == 1 and unseen.count_of(card) == 1 }
  prove every card in played_by(run, 2) { c.count_of(card) == 1 and unseen.count_of(card) == 1 }

  is_played_by_three(run)
  stock_counts_the_others(hidden, rest, run, unseen)
  fills_without(hidden, rest, run, 0, a)
  fills_without(hidden, rest, run, 1, b)
  fills_without(hidden, rest, run, 2, c)
  shared_is_enough(
    rest,
    without(unseen, run.cards),
    without(a, played_by(run, 0)),
    without(b, played_by(run, 1)),
    without(c, played_by(run, 2)),
  )
}
