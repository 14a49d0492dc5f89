// The hints for a bid and for a card. Each is a hard opponent's guess, except that in the last
// tricks a hint never gives up a bid that the player can make sure of.
part proofs/hint

import random { Rng }
import ./cards { Card, Seat, Suit, hand_size, seat_count }
import ./deal { Deal, View, could_come_next, seen_copies }
import ./knowledge { Knowledge }
import ./opponent { Level }
import ./score { Bid, Bids }

// The level that a hint guesses at, whatever the opponents' is.
const guess_level = Level.hard

// How many of a deal's last tricks are searched for a sure bid.
const searched_tricks = 3

pub fn for_bid(view: View, so_far: [Bid?; seat_count], edit adviser: Rng) -> Bid {
  opponent.choose_bid(view, so_far, guess_level.samples, edit adviser)
}

// A hint's card, and the generator that it leaves for the next hint. `hint` keeps that generator,
// and `try hint` drops it, so that it doesn't use up a hint.
pub data Hint { card: Card, adviser: Rng }

pub fn for_card(view: View, bids: Bids, take adviser: Rng) -> Hint {
  require view.seat == view.board.turn and not view.hand.is_empty()
  claim deal.is_accepted(view, result.card)
  claim keeps_sure_bid(view, bids[view.seat], result.card)

  // The guess only gives way to a sure card, in the last three tricks, and if it isn't one itself.
  claim last opponent.choose_card returned guessed
    and if result.card != guessed {
      is_late(view)
        and makes_sure(view, result.card, bids[view.seat])
        and not makes_sure(view, guessed, bids[view.seat])
    }

  // The guess is made even if it won't be used, so that later hints get the same random numbers.
  guess = opponent.choose_card(view, bids, guess_level.samples, edit adviser)
  Hint { card: surer_card(view, bids[view.seat], guess) else guess, adviser }
}

// A hint is the same however the cards that the player can't see really lie.
pub proof fn hint_hides_other_hands(one: Deal, other: Deal, seat: Seat, bids: Bids, adviser: Rng) {
  require identical(one.board, other.board) and one.hands[seat] == other.hands[seat]
  require one.board.turn == seat and not one.board.is_over()
  claim for_card(one.view(seat), bids, adviser).card
    == for_card(other.view(seat), bids, adviser).card
}

// In the last tricks, the first card dealt that makes sure of the bid, unless the guess does.
fn surer_card(view: View, bid: Bid, guess: Card) -> Card? {
  if view.board.trick() < hand_size - searched_tricks { return none }
  known = Knowledge.of(view)
  if is_sure_after(known, guess, bid) { return none }
  view.hand.first_where(card => card != guess and is_sure_after(known, card, bid))
}

// Whether the seat may play this card, and can then make sure of its bid.
fn is_sure_after(known: Knowledge, card: Card, bid: Bid) -> Bool {
  require not known.view.board.is_over()
  claim result == makes_sure(known.view, card, bid)

  known.after(card) is some(next) and is_sure(next, bid)
}

// Whether the seat can end with exactly its bid, whatever the others play. The search never picks
// a deal, so the seat's choices can only depend on the cards that it has seen by then.
fn is_sure(known: Knowledge, bid: Bid) -> Bool {
  claim result == can_make_sure(known.view, bid)

  if settled_answer(known, bid) is some(answer) { return answer }

  // At the seat's own turn, one card that leaves the bid sure decides it, and at another's, one
  // that doesn't. This can't use is_sure_after, which is also false for a card that can't be
  // played.
  is_own_turn = known.view.board.turn == known.view.seat
  candidates = known.next_candidates()
  for at, card in candidates {
    invariant every tried in candidates[..at] {
      if could_come_next(known.view, tried) { makes_sure(known.view, tried, bid) != is_own_turn }
    }

    next = known.after(card) else continue
    if is_sure(next, bid) == is_own_turn { return is_own_turn }
  }

  not is_own_turn
}

// Whether the seat can make sure of its bid, if that's plain without a search.
fn settled_answer(known: Knowledge, bid: Bid) -> Bool? {
  claim if result is some(answer) {
    answer == can_make_sure(known.view, bid)
  } else {
    not known.view.board.is_over()
  }

  view = known.view
  needed = bid - view.board.taken[view.seat]
  if view.board.is_over() { return needed == 0 }
  if needed < 0 or needed > hand_size - view.board.trick() {
    proof is_out_of_reach(view, bid)
    return false
  }

  // With none of its suits still out, the seat takes every trick if it leads, and otherwise none.
  // Most of the largest searches end here, which keeps a hint quick.
  if view.board.open_trick().is_empty() and not shares_a_suit(view.hand, known.unseen) {
    proof takes_all_or_none(view, bid)
    return needed == if view.board.turn == view.seat { view.hand.size } else { 0 }
  }

  none
}

fn shares_a_suit(hand: [Card], others: [Card]) -> Bool {
  hand.any(held => others.any(other => other.suit == held.suit))
}
