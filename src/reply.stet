// Makes sense of the lines that the player types.
import ./cards { Card, Suit }
import ./deal { legal_cards, refusal }
import ./score { Bid }

// A line that can't be accepted, with what to tell the player.
pub data Mistake { advice: Text }

// A request to read the table, which plays nothing.
pub type Query = look | try_all | try_hint | try_card(Text)

// The line has been trimmed, and is in lower case.
pub fn read_query(line: Str) -> Query? {
  // A card's name is never taken for a query.
  claim result is none or Card.parse(line) is none

  if line == "look" { return :look }
  if line == "try" { return :try_all }
  named = (try line.strip_prefix("try ")).trim()
  if named == "hint" { :try_hint } else { :try_card(named) }
}

pub fn read_bid(line: Str) -> Bid {
  if line.to_int() is some(number) and Bid.of(number) is some(bid) { return bid }
  fail Mistake { advice: "Type a number from 0 to 9, or help." }
}

// Accepts a card's name, its rank alone if that's enough, or an empty line if there's no choice.
pub fn read_card(line: Str, hand: [Card], led: Suit?) -> Card {
  claim if succeeds { refusal(hand, led, result) is none }

  // A card that's named is played just when it may be, and no other is played in its place.
  claim if Card.parse(line) is some(named) {
    if refusal(hand, led, named) is none { succeeds and result == named } else { fails }
  }

  if Card.parse(line) is some(card) {
    return match refusal(hand, led, card) {
      none => card
      :not_held => fail Mistake { advice: "You don't hold {card}." }
      :must_follow(suit) => fail Mistake {
        advice: "You have {suit.title}, so you must follow suit.",
      }
    }
  }

  legal = legal_cards(hand, led)
  if legal.filter(card => line.is_empty() or line == "{card.rank}") is [card] { return card }
  codes = legal.map(card => card.code()).sorted()
  fail Mistake { advice: "Type one of {codes.join(" ")}, or help." }
}
