// A deal in progress: the board and the four hands. It may be the real one, or one that an opponent
// imagines, and both are played by the same rules.
part proofs/deal

import random { Rng }
import ./board { Board, Play, shown_lack }
import ./cards { Card, Seat, Suit, hand_size, seat_count }

pub type Hands = [List<Card>; seat_count]

pub type Deal { pub readonly board: Board, pub readonly hands: Hands }
  // Nobody holds a suit that they've failed to follow.
  claim honors_lacks(@board.plays, @hands)

  // Each card of the deck is in exactly one place.
  claim every card: Card { copies(@board.plays, @hands, card) == 1 }

  // Each seat holds all that it hasn't played of its nine cards.
  claim has_right_sizes(@board.plays, @hands)

pub spec fn has_right_sizes(plays: [Play], hands: Hands) -> Bool {
  every seat: Seat { hands[seat].size == cards_left(plays, seat) }
}

pub spec fn cards_left(plays: [Play], seat: Int) -> Int {
  9 - plays.count(play => play.seat == seat)
}

pub spec fn honors_lacks(plays: [Play], hands: Hands) -> Bool {
  every seat: Seat {
    every card in hands[seat] { not shown_lack(plays, seat, card.suit) }
  }
}

pub spec fn copies(plays: [Play], hands: Hands, card: Card) -> Int {
  plays.count(play => play.card == card) + held_copies(hands, card)
}

pub spec fn held_copies(hands: Hands, card: Card) -> Int {
  hands[0].count(held => held == card)
    + hands[1].count(held => held == card)
    + hands[2].count(held => held == card)
    + hands[3].count(held => held == card)
}

pub fn Deal.shuffled(leader: Seat, edit rng: Rng) -> Deal {
  claim result.board.plays.is_empty() and result.board.turn == leader
  claim every hand in result.hands { hand.size == hand_size }

  var pack = cards.deck()
  rng.shuffle(edit pack)
  hands: Hands = [pack[..9], pack[9..18], pack[18..27], pack[27..]]

  Deal { board: Board.new(leader), hands }
}

pub fn Deal.of(take board: Board, take hands: Hands) -> Deal {
  proved require honors_lacks(board.plays, hands)
  proved require every card: Card { copies(board.plays, hands, card) == 1 }
  proved require has_right_sizes(board.plays, hands)
  claim identical(result.board, old board) and result.hands == old hands

  Deal { board, hands }
}

// All that one seat knows of a deal. Opponents are given this, and never the real Deal.
pub type View { pub readonly board: Board, pub readonly seat: Seat, pub readonly hand: List<Card> }
  claim every card in @hand { not shown_lack(@board.plays, @seat, card.suit) }
  claim every card: Card { seen_copies(@board.plays, @hand, card) <= 1 }
  claim @hand.size == cards_left(@board.plays, @seat)
  claim every seat: Seat { cards_left(@board.plays, seat) >= 0 }

  // Some deal fits what the seat has seen, though the view doesn't say which.
  claim any hands: Hands { could_lie(self, hands) }

pub spec fn could_be_dealt(plays: [Play], hands: Hands) -> Bool {
  honors_lacks(plays, hands)
    and has_right_sizes(plays, hands)
    and every card: Card { copies(plays, hands, card) == 1 }
}

pub spec fn seen_copies(plays: [Play], hand: [Card], card: Card) -> Int {
  plays.count(play => play.card == card) + hand.count(held => held == card)
}

pub fn Deal.view(self, seat: Seat) -> View {
  claim identical(result.board, @board) and result.seat == seat and result.hand == @hands[seat]

  prove could_be_dealt(@board.plays, @hands)  // The real hands are the deal that fits.
  View { board: @board, seat, hand: @hands[seat] }
}

// A view is the same whatever the other three hands hold.
pub proof fn view_hides_other_hands(one: Deal, other: Deal, seat: Seat) {
  require identical(one.board, other.board) and one.hands[seat] == other.hands[seat]
  claim identical(one.view(seat), other.view(seat))
}

// What the seat would see once this card was played next, by itself or by another.
pub fn View.after(self, card: Card) -> View {
  proved require could_come_next(self, card)
  claim result.seat == @seat and is_after(result.board, @board, card)
  claim result.hand
    == if @board.turn == @seat { @hand.filter(other => other != card) } else { @hand }

  // A proof may suppose that it returns, even for a card that no search has tried.
  claim never panics
  claim terminates

  var board = @board, hand = @hand
  if board.turn == @seat { hand.retain(other => other != card) }
  board.put(card)
  prove every hands: Hands {
    if allows_next(self, hands, card) {
      could_be_dealt(board.plays, hands_after(hands, @board.turn, card))
        and hands_after(hands, @board.turn, card)[@seat] == hand
    }
  } by {
    still_fits(@board, board, hands, card)
  }

  View { board, seat: @seat, hand }
}

// The cards that are in the other three hands.
pub fn View.unseen(self) -> List<Card> {
  claim are_unseen(result, self)

  deck = cards.deck()
  unseen =
    deck.filter(card => not @hand.has(card) and not @board.plays.any(play => play.card == card))
  proof makes_up_deck(unseen, @board.plays, @hand, deck)
  unseen
}

// These are all the cards that are neither on the board nor in the seat's hand, once each.
pub spec fn are_unseen(unseen: [Card], view: View) -> Bool {
  unseen.size + view.hand.size + view.board.plays.size == 36 and every card: Card {
    unseen.count(other => other == card) + seen_copies(view.board.plays, view.hand, card) == 1
  }
}

proof fn makes_up_deck(unseen: [Card], plays: [Play], hand: [Card], deck: [Card]) {
  require every card: Card {
    unseen.count(other => other == card) + seen_copies(plays, hand, card)
      == deck.count(other => other == card)
  }

  claim unseen.size + hand.size + plays.size == deck.size

  played = plays.map(play => play.card)

  prove every card: Card {
    (unseen + hand + played).count_of(card) == deck.count_of(card)
  }

  permutation_size(unseen + hand + played, deck)
}

pub type Refusal = not_held | must_follow(Suit)

// Why the holder of this hand can't play the card, or none if they can.
pub fn refusal(hand: [Card], led: Suit?, card: Card) -> Refusal? {
  claim (result is none)
    == (hand.has(card)
      and (led is none or card.suit == led or every held in hand { held.suit != led }))
  claim (result is some(:not_held)) == not hand.has(card)
  claim if result is some(:must_follow(suit)) { suit == led }

  if not hand.has(card) { return :not_held }
  suit = try led
  if card.suit != suit and hand.any(held => held.suit == suit) { :must_follow(suit) } else { none }
}

// The seat's card wouldn't be refused, if it were played now.
pub spec fn is_accepted(view: View, card: Card) -> Bool {
  refusal(view.hand, view.board.suit_led(), card) is none
}

pub fn legal_cards(hand: [Card], led: Suit?) -> List<Card> {
  claim every card: Card { result.has(card) == (refusal(hand, led, card) is none) }
  claim result.is_empty() == hand.is_empty()

  following = hand.filter(card => card.suit == led)
  if following.is_empty() { hand } else { following }
}

// Until the deal is over the seat to play has a card that it may play, and then no card is left.
pub proof fn is_played_out(dealt: Deal) {
  claim if dealt.board.is_over() {
    every hand in dealt.hands { hand.is_empty() }
  } else {
    not legal_cards(dealt.hands[dealt.board.turn], dealt.board.suit_led()).is_empty()
  }
}

// Plays a card for the seat whose turn it is.
pub fn Deal.play(edit self, card: Card) {
  require not @board.is_over()

  // A card is accepted just when its player holds it, and either leads, follows suit or can't.
  spec held = old @hands[@board.turn]
  spec earlier = old @board.plays
  claim succeeds
    == (held.has(card)
      and (earlier.size % 4 == 0
        or card.suit == earlier[earlier.size / 4 * 4].card.suit
        or every other in held { other.suit != earlier[earlier.size / 4 * 4].card.suit }))
  claim if fails { identical(self, old self) }

  // That card goes from that hand to the board, and no other card moves.
  claim if succeeds {
    @board.plays.size == earlier.size + 1
      and @board.plays[..earlier.size] == earlier
      and @board.plays[earlier.size].card == card
      and @board.plays[earlier.size].seat == old @board.turn
      and @hands[old @board.turn] == held.filter(other => other != card)
      and every seat: Seat { seat == old @board.turn or @hands[seat] == old @hands[seat] }
  }

  seat = @board.turn
  if refusal(@hands[seat], @board.suit_led(), card) is some(reason) { fail reason }
  prove copies(earlier, @hands, card) == 1
  remove_card(edit @hands, seat, card)
  @board.put(card)
  proof one_more_play(old @board, @board, card)
}

fn remove_card(edit hands: Hands, seat: Seat, card: Card) {
  proved require hands[seat].has(card) and held_copies(hands, card) <= 1
  claim every other: Card {
    held_copies(hands, other) == held_copies(old hands, other) - Int(other == card)
  }

  claim hands[seat].size == old hands[seat].size - 1

  prove hands[seat].count(held => held == card) == 1
  hands[seat].retain(other => other != card)
}
