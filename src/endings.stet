// The ways in which the other seats could finish a trick, for all that the seat to play knows.
//
// There can be billions of ways for the unseen cards to lie, so this doesn't list them. It lists
// the cards that could be played, and asks whether the rest could still be shared out.
import ./cards { Card, Suit, hand_size, seat_after, seat_count }
import ./deal { View }

// A card for each seat that has yet to play, in the order of play.
pub type Ending = List<Card>

// Returns each ending that's legal, after a lead of this suit, in some deal that fits the view.
pub fn possible_endings(view: View, led: Suit) -> List<Ending> {
  require view.seat == view.board.turn

  unseen = view.unseen()
  hidden = Hidden.of(view, unseen)
  later_seats = seat_count - 1 - view.board.open_trick().size
  sequences(unseen, later_seats).filter(ending => hidden.allows(ending, led))
}

// Every list of this size that can be made from the choices, with repeats.
fn sequences(choices: [Card], size: Size) -> List<Ending> {
  if size == 0 { return [[]] }
  sequences(choices, size - 1).flat_map(start => choices.map(card => start + [card]))
}

// What's known of a hand that can't be seen, or of several together. Suits are indexed in order.
data Outline { size: Int, may_hold: [Bool; 4] }

fn Outline.of(view: View, steps: Size) -> Outline {
  seat = seat_after(view.seat, steps)
  var may_hold = [true; 4]
  for suit in Suit.all {
    may_hold[Int(suit)] = not view.board.has_shown_lack(seat, suit)
  }

  Outline { size: hand_size - view.board.plays.count(play => play.seat == seat), may_hold }
}

fn Outline.joined(self, other: Outline) -> Outline {
  var may_hold = @may_hold
  for at in 0..4 { may_hold[at] = may_hold[at] or other.may_hold[at] }
  Outline { size: @size + other.size, may_hold }
}

// The other three hands in the order of play, and how many of each suit they hold between them.
data Hidden { hands: [Outline; 3], stock: [Int; 4] }

fn Hidden.of(view: View, unseen: [Card]) -> Hidden {
  var stock = [0; 4]
  for card in unseen { stock[Int(card.suit)] += 1 }
  Hidden { hands: [Outline.of(view, 1), Outline.of(view, 2), Outline.of(view, 3)], stock }
}

// Whether these unseen cards could be played in turn.
fn Hidden.allows(self, ending: Ending, led: Suit) -> Bool {
  var rest = self
  for at, card in ending {
    if ending[..at].has(card) or not @hands[at].may_hold[Int(card.suit)] { return false }
    rest.stock[Int(card.suit)] -= 1
    rest.hands[at].size -= 1
    if card.suit != led { rest.hands[at].may_hold[Int(led)] = false }
  }

  rest.can_be_shared()
}

// By Hall's theorem, the stock can be shared out just if each group of hands has enough to fill it.
fn Hidden.can_be_shared(self) -> Bool {
  [a, b, c] = @hands
  groups = [a, b, c, a.joined(b), a.joined(c), b.joined(c), a.joined(b).joined(c)]
  groups.all(group => @can_fill(group))
}

fn Hidden.can_fill(self, group: Outline) -> Bool {
  var supply = 0
  for at, count in @stock {
    if group.may_hold[at] { supply += count }
  }

  group.size <= supply
}
