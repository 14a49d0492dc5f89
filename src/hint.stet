// Which card a hint names. It's a hard opponent's guess, which plays for a lead over the other
// three, except that in the last tricks it never gives up a bid that the player can make sure of.
import random { Rng }
import ./cards { Card, hand_size }
import ./deal { View }
import ./endings { Knowledge }
import ./opponent { Level }
import ./score { Bid, Bids }

// How many of a deal's last tricks are searched for a sure bid.
const searched_tricks = 3

pub fn choose_hint(view: View, bids: Bids, edit adviser: Rng) -> Card {
  require view.seat == view.board.turn and not view.hand.is_empty()

  // The guess is made even if it won't be used, so that later hints get the same random numbers.
  guess = opponent.choose_card(view, bids, Level.hard.samples, edit adviser)
  if view.hand.size > searched_tricks { return guess }
  (known, bid) = (Knowledge.of(view), bids[view.seat])
  if is_sure_after(known, guess, bid) { return guess }
  view.hand.first_where(card => card != guess and is_sure_after(known, card, bid)) else guess
}

// Whether the seat may play this card, and can then make sure of its bid.
fn is_sure_after(known: Knowledge, card: Card, bid: Bid) -> Bool {
  known.after(card) is some(next) and is_sure(next, bid)
}

// Whether the seat can end with exactly its bid, whatever the others play. The search never picks
// a deal, so the seat's choices can only depend on the cards that it has seen by then.
fn is_sure(known: Knowledge, bid: Bid) -> Bool {
  view = known.view
  needed = bid - view.board.taken[view.seat]
  if view.board.is_over() { return needed == 0 }
  if needed < 0 or needed > hand_size - view.board.trick() { return false }

  // With none of its suits still out, the seat takes every trick if it leads, and otherwise none.
  // Most of the largest searches end here, which keeps a hint quick.
  if view.board.open_trick().is_empty() and not shares_a_suit(view.hand, known.unseen) {
    return needed == if view.board.turn == view.seat { view.hand.size } else { 0 }
  }

  if view.board.turn == view.seat {
    view.hand.any(card => is_sure_after(known, card, bid))
  } else {
    known.unseen.all(card => known.after(card) is not some(next) or is_sure(next, bid))
  }
}

fn shares_a_suit(hand: [Card], others: [Card]) -> Bool {
  hand.any(held => others.any(other => other.suit == held.suit))
}
