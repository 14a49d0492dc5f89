import ./helpers { board_after, card }

fn strengths(position: Board) -> List<Int> { position.plays.map(play => play.strength) }

test "a heavy lead lifts the next card over itself" {
  position = board_after(0, "b9 b7 b1 b2")

  expect strengths(position) == [9, 10, 4, 3]
  expect position.turn == 1 and position.taken == [0, 1, 0, 0]
}

test "a tie goes to the earlier card" {
  position = board_after(2, "b9 b6 b1 b2")

  expect strengths(position) == [9, 9, 3, 3]
  expect position.turn == 2
}

test "a card of another suit can't win, but it still makes a wave" {
  position = board_after(0, "b3 t9 b1 c9")

  expect strengths(position) == [3, 10, 4, 10]
  expect position.turn == 2
}

test "last trick's waves can sink a card below zero" {
  position = board_after(0, "b9 b7 b8 b1 c1 c2 c3 c4")

  // Seat 2 leads the second trick, into the trough of seat 0's 9.
  expect strengths(position) == [9, 10, 11, 4, -2, 0, 1, 4]
  expect position.taken == [0, 1, 1, 0]
}

test "the suit led is that of the open trick's first card" {
  expect board_after(0, "").suit_led() is none
  expect board_after(0, "b1 t2").suit_led() == :brass
  expect board_after(0, "b1 b2 b3 b4").suit_led() is none
  expect board_after(0, "b1 b2 b3 b4 s1").suit_led() == :silver
}

test "a seat shows that it lacks a suit by not following it" (seat: Seat, suit: Suit) {
  position = board_after(0, "b9 t2 b1 b2 s1 s2 c3")

  expect position.has_shown_lack(seat, suit) == ((seat, suit) is (1, :brass) | (2, :silver))
}

test "a card would be ahead if it leads, or is the strongest of the suit led" {
  expect board_after(0, "").would_be_ahead(card("b1"))
  expect board_after(0, "b9").would_be_ahead(card("b7"))
  expect not board_after(0, "b9").would_be_ahead(card(each("b6", "t9")))
}
