// The deck, and the seats around the table.

pub const seat_count = 4
pub const hand_size = 9

// Seats are numbered in the order of play.
pub type Seat = Int where 0 <= it < seat_count

pub fn seat_after(seat: Seat, steps: Size = 1) -> Seat { (seat + steps) % seat_count }

// The suits are the metals that bells are cast from.
pub table Suit | title: Str | letter: Str {
  brass        | "Brass"    | "b"
  copper       | "Copper"   | "c"
  silver       | "Silver"   | "s"
  tin          | "Tin"      | "t"
}

pub type Rank = Int where 1 <= it <= 9
pub data Card { suit: Suit, rank: Rank }

pub Card is Shown {
  fn text(self) -> Text { "{@suit.title} {@rank}" }
}

// The shortest way to type the card.
pub fn Card.code(self) -> Text { "{@suit.letter}{@rank}" }

// Every card, by suit and then by rank.
pub fn deck() -> List<Card> {
  claim result.size == seat_count * hand_size
  claim every card: Card { result.count(other => other == card) == 1 }

  var all = List<Card>()
  for suit in Suit.all {
    for rank in 1..=9 { all.push(Card { suit, rank }) }
  }

  all
}

// Reads a card such as "b7", "7b" or "Brass 7", in any case.
pub fn Card.parse(text: Str) -> Card? {
  typed = text.lower_ascii().replace(" ", "")
  for card in deck() {
    for suit in [card.suit.letter, card.suit.name] {
      if typed == "{suit}{card.rank}" or typed == "{card.rank}{suit}" { return card }
    }
  }

  none
}
