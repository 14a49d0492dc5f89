// Short ways to write down cards and positions, and slow searches to check the real ones against.
import random { Rng }
import ./board { Board }
import ./cards { Card, Seat }
import ./deal { Deal, Hands, legal_cards }

pub fn card(code: Str) -> Card { Card.parse(code) else panic("that isn't a card") }

pub fn hand(codes: Str) -> List<Card> { codes.words().map(code => card(code)) }

pub fn board_after(leader: Seat, codes: Str) -> Board {
  var position = Board.new(leader)
  for played in hand(codes) { position.put(played) }
  position
}

// Gives one seat this hand, and the others the rest of the deck in order.
pub fn deal_around(position: Board, seat: Seat, held: [Card]) -> Deal {
  var rest = cards.deck()
    .filter(card => not held.has(card) and not position.plays.any(play => play.card == card))
  var hands: Hands = [[], [], [], []]
  for other in reverse 0..4 {
    size = 9 - position.plays.count(play => play.seat == other)
    hands[other] = if other == seat { held } else { rest.split_off(rest.size - size) }
  }

  Deal.of(position, hands)
}

// The cards that the seat to play may choose from.
pub fn choices(dealt: Deal) -> List<Card> {
  legal_cards(dealt.hands[dealt.board.turn], dealt.board.suit_led())
}

pub fn random_choice(dealt: Deal, edit rng: Rng) -> Card {
  legal = choices(dealt)
  legal[rng.below(legal.size)]
}

pub fn after_playing(take dealt: Deal, played: Card) -> Deal {
  dealt.play(played) catch _ { panic("that card is legal") }
  dealt
}

// A shuffled deal after this many cards have been played at random.
pub fn random_position(seed: Int, played: Int) -> Deal {
  var rng = random.new(seed), position = Deal.shuffled(rng.below(4), edit rng)
  for _ in 0..played { position.play(random_choice(position, edit rng)) }
  position
}

// Whether the hands could have been held, judged by going back over each trick.
pub fn explains_play(position: Board, hands: Hands) -> Bool {
  for trick in position.plays.chunks(4) {
    led = trick[0].card.suit
    for play in trick {
      if play.card.suit != led and hands[play.seat].any(held => held.suit == led) { return false }
    }
  }

  true
}

// Lists the deals that fit, by trying every seat for every unseen card.
pub fn all_deals(real: Deal, seat: Seat) -> List<Hands> {
  var start: Hands = [[], [], [], []]
  start[seat] = real.hands[seat]
  var deals: List<Hands> = [start]
  for card in cards.deck() {
    if real.hands[seat].has(card) or real.board.plays.any(play => play.card == card) { continue }
    var longer = List<Hands>()
    for hands in deals {
      for holder in 0..4 {
        if hands[holder].size == real.hands[holder].size { continue }
        var next = hands
        next[holder].push(card)
        longer.push(next)
      }
    }

    deals = longer
  }

  deals.filter(hands => explains_play(real.board, hands))
}

// The cards that make sure of this bid for the seat to play. It follows the rule to the letter, by
// playing on in every deal that fits, so it's only for the last three tricks.
pub fn sure_cards(real: Deal, bid: Int) -> List<Card> {
  seat = real.board.turn
  next = after_each_card(all_deals(real, seat).map(hands => Deal.of(real.board, hands)))
  next.filter_map((played, deals) => if is_sure_in(deals, seat, bid) { played } else { none })
}

// The seat can't tell these deals apart, so it has to choose one card for all of them.
fn is_sure_in(deals: [Deal], seat: Seat, bid: Int) -> Bool {
  position = deals[0].board
  if position.is_over() { return position.taken[seat] == bid }
  next = after_each_card(deals)
  if position.turn == seat {
    next.any((_, rest) => is_sure_in(rest, seat, bid))
  } else {
    next.all((_, rest) => is_sure_in(rest, seat, bid))
  }
}

// For each card, what it makes of the deals in which it may be played next.
fn after_each_card(deals: [Deal]) -> Map<Card, List<Deal>> {
  var next = Map<Card, List<Deal>>()
  for dealt in deals {
    for played in choices(dealt) {
      next.get_or_insert(played, []).push(after_playing(dealt, played))
    }
  }

  next
}
