// Imagines where the cards are that a seat can't see.
//
// Handing each card to any seat that may hold it could leave the last cards with nowhere to go, and
// shuffling until a deal fits could take thousands of tries. So this counts the deals that each
// choice leaves possible, and chooses in proportion. It never reaches a dead end, and every deal
// that fits is equally likely.
import random { Rng }
import ./board { Board, shown_lack }
import ./cards { Card, Seat, hand_size, seat_count }
import ./deal { Deal, Hands, View, cards_left, held_copies, honors_lacks }

// How many of the unseen cards each seat has yet to be given.
type Room = [Int; seat_count]

// For each Room met so far, the number of ways to fill it with the last of the unseen cards.
type Counts = Map<Room, Int>

// Returns `count` random deals, each of which could be the real one for all that this seat knows.
pub fn imagine_deals(view: View, count: Size, edit rng: Rng) -> List<Deal> {
  claim result.size == count
  claim every imagined in result { fits(imagined, view) }

  unseen = view.unseen()
  var counts = Counts(), deals = List<Deal>()
  for _ in 0..count {
    deals.push(imagine_deal(view, unseen, edit counts, edit rng))
  }

  deals
}

// The deal has the real board and the seat's real hand, and gives nobody a suit that they've shown
// they lack.
spec fn fits(imagined: Deal, view: View) -> Bool {
  identical(imagined.board, view.board)
    and imagined.hands[view.seat] == view.hand
    and honors_lacks(view.board.plays, imagined.hands)
}

fn imagine_deal(view: View, unseen: [Card], edit counts: Counts, edit rng: Rng) -> Deal {
  proved require every card: Card {
    unseen.count(other => other == card) + deal.seen_copies(view.board.plays, view.hand, card) == 1
  }

  proved require unseen.size + view.hand.size + view.board.plays.size == 36
  claim fits(result, view)

  var hands: Hands = [[], [], [], []], room = room_at_start(view)
  hands[view.seat] = view.hand
  for at, card in unseen {
    invariant hands[view.seat] == view.hand and honors_lacks(view.board.plays, hands)
    invariant every other: Card {
      held_copies(hands, other)
        == view.hand.count(held => held == other) + unseen[..at].count(held => held == other)
    }

    invariant room[0] + room[1] + room[2] + room[3] == unseen.size - at
    invariant every seat: Seat {
      room[seat] >= 0 and hands[seat].size + room[seat] == cards_left(view.board.plays, seat)
    }

    seat = choose_holder(view, unseen[at..], room, edit counts, edit rng)
    hands[seat].push(card)
    room[seat] -= 1
  }

  Deal.of(view.board, hands)
}

fn room_at_start(view: View) -> Room {
  claim every seat: Seat {
    result[seat] == if seat == view.seat { 0 } else { cards_left(view.board.plays, seat) }
  }

  claim result[0] + result[1] + result[2] + result[3] == 36 - view.board.plays.size - view.hand.size

  var room = [hand_size; seat_count]
  for at, play in view.board.plays {
    invariant every seat: Seat { room[seat] == cards_left(view.board.plays[..at], seat) }
    invariant room[0] + room[1] + room[2] + room[3] == 36 - at

    room[play.seat] -= 1
  }

  room[view.seat] = 0
  room
}

fn may_hold(view: View, room: Room, seat: Seat, card: Card) -> Bool {
  seat != view.seat and room[seat] > 0 and not view.board.has_shown_lack(seat, card.suit)
}

// Chooses a seat for the first of the cards that are left.
fn choose_holder(view: View, left: [Card], room: Room, edit counts: Counts, edit rng: Rng) -> Seat {
  require not left.is_empty()
  claim room[result] > 0
  claim result != view.seat and not shown_lack(view.board.plays, result, left[0].suit)

  // There's always at least one way, since the real deal fits.
  var ticket = rng.below(count_ways(view, left, room, edit counts))
  for seat in 0..seat_count {
    if not may_hold(view, room, seat, left[0]) { continue }
    ticket -= count_ways(view, left[1..], after_giving(room, seat), edit counts)
    if ticket < 0 { return seat }
  }

  panic("the ways for each seat should add up to the whole")
}

// Counts the ways to fill the room with the cards that are left. The room says how many cards that
// is, so it's enough of a key.
fn count_ways(view: View, left: [Card], room: Room, edit counts: Counts) -> Int {
  card = left.first() else return 1
  if counts.get(room) is some(known) { return known }
  var ways = 0
  for seat in 0..seat_count {
    if may_hold(view, room, seat, card) {
      ways += count_ways(view, left[1..], after_giving(room, seat), edit counts)
    }
  }

  counts[room] = ways
  ways
}

fn after_giving(take room: Room, seat: Seat) -> Room {
  room[seat] -= 1
  room
}
