// How an opponent bids and plays. It imagines some deals, tries each of its choices in all of them,
// plays them out by a rule of thumb, and keeps the choice that ends best. Waves roll through an
// imagined deal as they do the real one, so a card is judged by what its wave does later too.
import random { Rng }
import ./cards { Card, hand_size, seat_count }
import ./deal { Deal, View, legal_cards }
import ./imagine { imagine_deals }
import ./score { Bid, Bids }

// How many deals to imagine for each decision.
pub type Samples = Size where it >= 1

pub table Level | samples: Samples {
  easy          | 1
  medium        | 8
  hard          | 200
}

// What to expect of a seat that hasn't bid yet.
const usual_bid: Bid = hand_size / seat_count

pub fn choose_bid(view: View, so_far: [Bid?; seat_count], samples: Samples, edit rng: Rng) -> Bid {
  claim before imagine_deals(seen, count, _) { identical(seen, view) and count == samples }

  deals = imagine_deals(view, samples, edit rng)
  var bids: Bids = [usual_bid; seat_count]
  for seat, bid in so_far { bids[seat] = bid else usual_bid }
  var outlooks = List<Int>()
  for bid in 0..=hand_size {
    bids[view.seat] = bid
    outlooks.push(deals.sum(imagined => play_out(imagined, bids)[view.seat]))
  }

  outlooks.find_max_by(outlook => outlook) else panic("there's always a bid to make")
}

pub fn choose_card(view: View, bids: Bids, samples: Samples, edit rng: Rng) -> Card {
  require view.seat == view.board.turn and not view.hand.is_empty()

  // An opponent only chooses a card that it holds and may play.
  claim deal.is_accepted(view, result)
  claim before imagine_deals(seen, count, _) { identical(seen, view) and count == samples }

  legal = legal_cards(view.hand, view.board.suit_led())
  if legal is [only] { return only }
  deals = imagine_deals(view, samples, edit rng)
  outlooks = legal.map(card => deals.sum(imagined => lead_after(imagined, card, bids)))
  legal[outlooks.find_max_by(outlook => outlook) else panic("there's always a card to play")]
}

// How far ahead of the other three, added up, the seat to play ends this deal if it plays the card.
fn lead_after(take imagined: Deal, card: Card, bids: Bids) -> Int {
  seat = imagined.board.turn
  imagined.play(card) catch _ { panic("a card that's legal is legal in each imagined deal") }
  points = play_out(imagined, bids)
  points.sum(other => points[seat] - other)
}

// Finishes the deal with every seat following the rule of thumb, and returns their points.
fn play_out(take imagined: Deal, bids: Bids) -> List<Int> {
  while not imagined.board.is_over() {
    card = rule_of_thumb(imagined, bids[imagined.board.turn])
    imagined.play(card) catch _ { panic("the rule of thumb only picks legal cards") }
  }

  List.filled_by(seat_count, seat => score.points(bids[seat], imagined.board.taken[seat]))
}

// Tries for each trick until the bid is made, and then tries to lose the rest.
fn rule_of_thumb(imagined: Deal, bid: Bid) -> Card {
  position = imagined.board
  wants_trick = position.taken[position.turn] < bid
  is_last = position.open_trick().size == seat_count - 1
  legal = legal_cards(imagined.hands[position.turn], position.suit_led())
  best = legal.max_by(card => {
    is_ahead = position.would_be_ahead(card)

    // A heavy card is worth spending to stay ahead of those still to play, and worth shedding when
    // it does no harm.
    prefers_heavy = if wants_trick { is_ahead and not is_last } else { not is_ahead or is_last }
    (is_ahead == wants_trick, if prefers_heavy { card.rank } else { -card.rank })
  })

  best else panic("the seat to play holds a card")
}
