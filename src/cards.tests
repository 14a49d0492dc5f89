test "the deck has a different card for each place in each hand" {
  expect deck().size == seat_count * hand_size
  expect Set.of(deck()).size == 36
}

test "a card can be typed in each way that it's shown" (card: Card) {
  expect Card.parse(card.code()) == card
  expect Card.parse("{card}") == card
}

test "the rank may come first, and case doesn't matter" {
  expect Card.parse(each("7b", "B7", "7 BRASS", " b 7 ")) == Card { suit: :brass, rank: 7 }
}

test "anything else isn't a card" {
  expect Card.parse(each("", "b", "7", "b0", "b10", "x7", "b7 b8", "b+7", "é7")) is none
}

expect seat_after(3) == 0
expect seat_after(1, 6) == 3
