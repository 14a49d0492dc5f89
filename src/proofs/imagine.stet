// Why imagining a deal never reaches a dead end. The real deal is one way to fill the room, so the
// count of ways starts above 0, and each card goes to a seat that leaves it above 0.
part of imagine

spec fn places(room: Room) -> Int { room[0] + room[1] + room[2] + room[3] }

spec fn one_less(room: Room, seat: Seat) -> Room {
  var less = room
  if room[seat] > Int.min_value() { less[seat] -= 1 }
  less
}

// No saved count is stale.
spec fn are_right(counts: Counts, view: View, unseen: [Card]) -> Bool {
  every room, count in counts { count == ways(view, unseen, room) }
}

// The number of ways to fill the room with the last of the unseen cards.
spec fn ways(view: View, unseen: [Card], room: Room) -> Int {
  decreases (max(places(room), 0), 2)
  claim 0 <= result <= 1 << (2 * max(places(room), 0))

  if 0 < places(room) <= unseen.size { ways_before(view, unseen, room, 4) } else { 1 }
}

// The ways in which the next card goes to a seat before `end`.
spec fn ways_before(view: View, unseen: [Card], room: Room, end: Int) -> Int {
  require 0 < places(room) <= unseen.size
  decreases (places(room), 1)
  claim 0 <= result <= 1 << (2 * places(room))

  (if end > 0 { ways_by(view, unseen, room, 0) } else { 0 })
    + (if end > 1 { ways_by(view, unseen, room, 1) } else { 0 })
    + (if end > 2 { ways_by(view, unseen, room, 2) } else { 0 })
    + (if end > 3 { ways_by(view, unseen, room, 3) } else { 0 })
}

// The ways in which the next card goes to this seat.
spec fn ways_by(view: View, unseen: [Card], room: Room, seat: Seat) -> Int {
  require 0 < places(room) <= unseen.size
  decreases (places(room), 0)
  claim 0 <= result <= 1 << (2 * (places(room) - 1))

  suit = unseen[unseen.size - places(room)].suit
  if seat == view.seat or room[seat] <= 0 or shown_lack(view.board.plays, seat, suit) { return 0 }
  ways(view, unseen, one_less(room, seat))
}

// How many of these cards are in the hand.
spec fn share(cards: [Card], hand: [Card]) -> Int { cards.count(card => hand.has(card)) }

proof fn a_deal_is_a_way(view: View, unseen: [Card], hands: Hands, room: Room, at: Int) {
  require 0 <= at <= unseen.size and places(room) == unseen.size - at
  require honors_lacks(view.board.plays, hands)
  require every card in unseen {
    held_copies(hands, card) == 1 and not hands[view.seat].has(card)
  }

  require every seat: Seat { room[seat] == share(unseen[at..], hands[seat]) }
  claim ways(view, unseen, room) > 0
  decreases unseen.size - at

  if at < unseen.size {
    card = unseen[at]
    holder: Seat = if hands[0].has(card) {
      0
    } else if hands[1].has(card) {
      1
    } else if hands[2].has(card) {
      2
    } else {
      3
    }

    prove every seat: Seat { hands[seat].has(card) == (seat == holder) }

    a_deal_is_a_way(view, unseen, hands, one_less(room, holder), at + 1)
  }
}

proof fn holds_only_unseen(unseen: [Card], hand: [Card]) {
  require every card in hand { unseen.count_of(card) == 1 and hand.count_of(card) == 1 }
  claim share(unseen, hand) == hand.size

  held = unseen.filter(card => hand.has(card))
  permutation_size(held, hand)
}

proof fn there_is_a_way(view: View, unseen: [Card], room: Room) {
  require are_unseen(unseen, view) and places(room) == unseen.size
  require every seat: Seat {
    room[seat] == if seat == view.seat { 0 } else { cards_left(view.board.plays, seat) }
  }

  claim ways(view, unseen, room) > 0

  prove every hands: Hands {
    if could_lie(view, hands) { ways(view, unseen, room) > 0 }
  } by {
    prove every card in unseen {
      held_copies(hands, card) == 1 and not hands[view.seat].has(card)
    }

    prove every seat: Seat {
      if seat != view.seat { share(unseen, hands[seat]) == hands[seat].size }
    } by {
      prove every card in hands[seat] {
        unseen.count_of(card) == 1 and hands[seat].count_of(card) == 1
      } by {
        prove deal.copies(view.board.plays, hands, card) == 1
        prove hands[seat].count(held => held == card) >= 1
        prove deal.seen_copies(view.board.plays, view.hand, card) == 0
      }

      holds_only_unseen(unseen, hands[seat])
    }

    a_deal_is_a_way(view, unseen, hands, room, 0)
  }
}
