// Imagines where the cards are that a seat can't see.
//
// Handing each card to any seat that may hold it could leave the last cards with nowhere to go, and
// shuffling until a deal fits could take thousands of tries. So this counts the deals that each
// choice leaves possible, and chooses in proportion. It never reaches a dead end, and every deal
// that fits is equally likely.
part proofs/imagine

import random { Rng }
import ./board { Board, shown_lack }
import ./cards { Card, Seat, hand_size, seat_count }
import ./deal { Deal, Hands, View, are_unseen, cards_left, could_lie, held_copies, honors_lacks }

// How many of the unseen cards each seat has yet to be given.
type Room = [Int; seat_count]

// For each Room met so far, the number of ways to fill it with the last of the unseen cards.
type Counts = Map<Room, Int>

// Returns `count` random deals, each of which could be the real one for all that this seat knows.
pub fn imagine_deals(view: View, count: Size, edit rng: Rng) -> List<Deal> {
  claim result.size == count
  claim every imagined in result { fits(imagined, view) }

  // It never reaches a dead end. Its recursion is only as deep as there are unseen cards.
  claim never panics except ["deep recursion"]
  claim terminates

  unseen = view.unseen()
  var counts = Counts(), deals = List<Deal>()
  for _ in 0..count {
    deals.push(imagine_deal(view, unseen, edit counts, edit rng))
  }

  deals
}

// The deal has the real board and the seat's real hand, and gives nobody a suit that they've shown
// they lack.
spec fn fits(imagined: Deal, view: View) -> Bool {
  identical(imagined.board, view.board)
    and imagined.hands[view.seat] == view.hand
    and honors_lacks(view.board.plays, imagined.hands)
}

fn imagine_deal(view: View, unseen: [Card], edit counts: Counts, edit rng: Rng) -> Deal {
  proved require are_unseen(unseen, view) and are_right(counts, view, unseen)
  claim fits(result, view) and are_right(counts, view, unseen)

  var hands: Hands = [[], [], [], []], room = room_at_start(view)
  hands[view.seat] = view.hand
  proof there_is_a_way(view, unseen, room)
  for at, card in unseen {
    invariant are_right(counts, view, unseen) and ways(view, unseen, room) > 0
    invariant hands[view.seat] == view.hand and honors_lacks(view.board.plays, hands)
    invariant every other: Card {
      held_copies(hands, other)
        == view.hand.count(held => held == other) + unseen[..at].count(held => held == other)
    }

    invariant places(room) == unseen.size - at
    invariant every seat: Seat {
      room[seat] >= 0 and hands[seat].size + room[seat] == cards_left(view.board.plays, seat)
    }

    seat = choose_holder(view, unseen, room, edit counts, edit rng)
    hands[seat].push(card)
    room = after_giving(room, seat)
  }

  Deal.of(view.board, hands)
}

fn room_at_start(view: View) -> Room {
  claim every seat: Seat {
    result[seat] == if seat == view.seat { 0 } else { cards_left(view.board.plays, seat) }
  }

  claim places(result) == 36 - view.board.plays.size - view.hand.size

  var room = [hand_size; seat_count]
  for at, play in view.board.plays {
    invariant every seat: Seat { room[seat] == cards_left(view.board.plays[..at], seat) }
    invariant places(room) == 36 - at

    room[play.seat] -= 1
  }

  room[view.seat] = 0
  room
}

fn may_be_given(view: View, room: Room, seat: Seat, card: Card) -> Bool {
  seat != view.seat and room[seat] > 0 and not view.board.has_shown_lack(seat, card.suit)
}

// Chooses a seat for the next card.
fn choose_holder(
  view: View,
  unseen: [Card],
  room: Room,
  edit counts: Counts,
  edit rng: Rng,
) -> Seat {
  proved require 0 < places(room) <= unseen.size <= 27 and every space in room { space >= 0 }
  proved require are_right(counts, view, unseen) and ways(view, unseen, room) > 0
  claim are_right(counts, view, unseen)
  claim ways_by(view, unseen, room, result) > 0
  claim never panics except ["deep recursion"]

  card = unseen[unseen.size - room.sum()]
  var ticket = rng.below(count_ways(view, unseen, room, edit counts))
  for seat in 0..seat_count {
    invariant are_right(counts, view, unseen)
    invariant 0 <= ticket < ways(view, unseen, room) - ways_before(view, unseen, room, seat)

    if not may_be_given(view, room, seat, card) { continue }
    ticket -= count_ways(view, unseen, after_giving(room, seat), edit counts)
    if ticket < 0 { return seat }
  }

  panic("the ways for each seat should add up to the whole")
}

// Counts the ways to fill the room with the last of the unseen cards. The room says how many cards
// that is, so it's enough of a key.
fn count_ways(view: View, unseen: [Card], room: Room, edit counts: Counts) -> Int {
  proved require places(room) <= unseen.size <= 27 and every space in room { space >= 0 }
  proved require are_right(counts, view, unseen)
  claim result == ways(view, unseen, room) and are_right(counts, view, unseen)
  claim never panics except ["deep recursion"]
  decreases places(room)

  card = unseen.get(unseen.size - room.sum()) else return 1
  if counts.get(room) is some(known) { return known }
  var count = 0
  for seat in 0..seat_count {
    invariant are_right(counts, view, unseen) and count == ways_before(view, unseen, room, seat)

    if may_be_given(view, room, seat, card) {
      count += count_ways(view, unseen, after_giving(room, seat), edit counts)
    }
  }

  counts[room] = count
  count
}

fn after_giving(take room: Room, seat: Seat) -> Room {
  claim result == one_less(old room, seat)

  room[seat] -= 1
  room
}
