// What one seat knows of the other three hands, and so which cards they could play.
//
// There can be billions of ways for the unseen cards to lie, so this doesn't list them. It takes
// the cards that might be played, and asks whether the rest could still be shared out.
part proofs/knowledge, proofs/sharing

import ./board { shown_lack }
import ./cards { Card, Suit, hand_size, seat_after, seat_count }
import ./deal {
  Hands, View, are_unseen, cards_left, could_come_next, could_lie, may_play, suit_to_follow,
}

// A view, and what it tells of the other hands. A search keeps these in step from card to card,
// since working them out each time makes it about six times as slow.
pub type Knowledge { pub readonly view: View, pub readonly unseen: List<Card>, hidden: Hidden }
  claim are_unseen(@unseen, @view) and describes(@hidden, @view, @unseen)

pub fn Knowledge.of(view: View) -> Knowledge {
  claim identical(result.view, view)

  unseen = view.unseen()
  Knowledge { view, hidden: Hidden.of(view, unseen), unseen }
}

// The cards that the next one has to be among.
pub fn Knowledge.next_candidates(self) -> [Card] {
  claim every card: Card {
    if could_come_next(@view, card) { result.has(card) }
  } by {
    deal.comes_from_the_right_hand(@view, card)
  }

  if @view.board.turn == @view.seat { @view.hand } else { @unseen }
}

// What would be known once this card was played next, or none if no deal that fits allows that.
pub fn Knowledge.after(self, card: Card) -> Knowledge? {
  require not @view.board.is_over()
  claim (result is not none) == could_come_next(@view, card)
  claim if result is some(next) { identical(next.view, @view.after(card)) }

  led = @view.board.suit_led()
  if @view.board.turn == @view.seat {
    if deal.refusal(@view.hand, led, card) is not none { return none }
    view = @view.after(card)
    proof own_card_tells_nothing(self, card, view)
    return Knowledge { view, unseen: @unseen, hidden: @hidden }
  }

  first = (@view.board.turn + seat_count - 1 - @view.seat) % seat_count
  run = Run { first, led: led else card.suit, cards: [card] }
  proof next_card_is_a_run(self, card, run)
  if not @unseen.has(card) { return none }
  hidden = try @hidden_after(run)
  view = @view.after(card)
  proof describes_the_rest(self, card, run, hidden, view)
  Knowledge { view, unseen: @unseen.filter(other => other != card), hidden }
}

// Cards that other seats play one after another, to a lead of this suit. `first` is where they
// start among the three hidden hands, of which 0 is the one after the seat's own.
pub data Run { first: Size, led: Suit, cards: [Card] }

// In some deal that fits the view, each of those seats may play its card.
pub spec fn could_be_played(view: View, run: Run) -> Bool {
  any hands: Hands { could_lie(view, hands) and may_play_all(view, hands, run) }
}

pub spec fn may_play_all(view: View, hands: Hands, run: Run) -> Bool {
  every at, card in run.cards {
    may_play(hands[(view.seat + 1 + run.first + at) % 4], run.led, card)
  }
}

// The run is of unseen cards, from hidden hands that each have a card left.
pub spec fn is_candidate(known: Knowledge, run: Run) -> Bool {
  run.first + run.cards.size <= 3 and every at, card in run.cards {
    known.unseen.has(card)
      and cards_left(known.view.board.plays, (known.view.seat + 1 + run.first + at) % 4) > 0
  }
}

pub fn Knowledge.allows(self, run: Run) -> Bool {
  claim if is_candidate(self, run) { result == could_be_played(@view, run) }

  @hidden_after(run) is not none
}

// What would be known of the hidden hands after the run, or none if no deal that fits allows it.
// It's inline because the search for a sure bid is a little slower with a call here.
inline fn Knowledge.hidden_after(self, run: Run) -> Hidden? {
  require run.first + run.cards.size <= 3
  claim if is_candidate(self, run) { (result is not none) == could_be_played(@view, run) }
  claim if result is some(rest) { is_left_after(rest, @hidden, run) }

  rest = @hidden.after(run)
  proof counting_is_exact(self, run, rest)
  if @hidden.can_hold(run) and rest.can_be_shared() { rest } else { none }
}

// What's known of a hand that can't be seen, or of several together. Suits are indexed in order.
data Outline { size: Int, may_hold: [Bool; 4] }

fn Outline.of(view: View, steps: Size) -> Outline {
  claim is_outline_of(result, view, (view.seat + steps) % 4)

  seat = seat_after(view.seat, steps)
  var may_hold = [true; 4]
  for suit in Suit.all {
    may_hold[Int(suit)] = not view.board.has_shown_lack(seat, suit)
  }

  Outline { size: hand_size - view.board.plays.count(play => play.seat == seat), may_hold }
}

fn Outline.joined(self, other: Outline) -> Outline {
  var may_hold = @may_hold
  for at in 0..4 { may_hold[at] = may_hold[at] or other.may_hold[at] }
  Outline { size: @size + other.size, may_hold }
}

// The other three hands in the order of play, and how many of each suit they hold between them.
data Hidden { hands: [Outline; 3], stock: [Int; 4] }

fn Hidden.of(view: View, unseen: [Card]) -> Hidden {
  claim describes(result, view, unseen)

  var stock = [0; 4]
  for suit in Suit.all { stock[Int(suit)] = unseen.count(card => card.suit == suit) }
  Hidden { hands: [Outline.of(view, 1), Outline.of(view, 2), Outline.of(view, 3)], stock }
}

// Whether the cards all differ, and nobody has shown that they lack the suit of theirs.
fn Hidden.can_hold(self, run: Run) -> Bool {
  claim result == is_holdable(self, run)

  for at, card in run.cards {
    if run.cards[..at].has(card) or not @hands[run.first + at].may_hold[Int(card.suit)] {
      return false
    }
  }

  true
}

// What would be known of the hands once these cards were down.
fn Hidden.after(self, run: Run) -> Hidden {
  claim is_left_after(result, self, run)

  var rest = self
  for at, card in run.cards {
    edit hand = rest.hands[run.first + at]
    hand.size -= 1
    if card.suit != run.led { hand.may_hold[Int(run.led)] = false }
    rest.stock[Int(card.suit)] -= 1
  }

  rest
}

// By Hall's theorem, the stock can be shared out just if each group of hands has enough to fill it.
fn Hidden.can_be_shared(self) -> Bool {
  claim result == is_enough(self)

  [a, b, c] = @hands
  groups = [a, b, c, a.joined(b), a.joined(c), b.joined(c), a.joined(b).joined(c)]
  groups.all(group => @can_fill(group))
}

fn Hidden.can_fill(self, group: Outline) -> Bool {
  var supply = 0
  for at, count in @stock {
    if group.may_hold[at] { supply += count }
  }

  group.size <= supply
}
