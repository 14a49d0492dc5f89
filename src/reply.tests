import ./helpers { card, hand }

test "a bid is a number from 0 to 9" {
  expect read_bid("0") == 0 and read_bid("9") == 9
  expect read_bid(each("", "10", "-1", "two", "2 3", "99999999999999999999")) fails Mistake { .. }
}

test "try takes a card after a space, and look takes nothing" {
  expect read_query("look") == :look and read_query("try") == :try_all
  expect read_query(each("try tin 8", "try   tin 8", "try \ttin 8")) == :try_card("tin 8")
  expect read_query(each("", "t8", "tryt8", "trying", "look t8", "looks")) is none
}

test "try hint takes just that word" {
  expect read_query(each("try hint", "try   hint", "try \thint")) == :try_hint
  expect read_query("try hints") == :try_card("hints")
  expect read_query(each("hint", "tryhint")) is none
}

test "a card is refused with the reason" {
  held = hand("b2 t9")

  expect read_card("b3", held, :brass) fails Mistake { advice: "You don't hold Brass 3." }
  expect read_card("t9", held, :brass) fails Mistake {
    advice: "You have Brass, so you must follow suit.",
  }

  expect read_card("t9", held, :silver) == card("t9")
}

test "a rank is enough if only one card that may be played has it" {
  held = hand("t2 b2 b5")

  expect read_card("2", held, :brass) == card("b2")
  expect read_card("2", held, none) fails Mistake { advice: "Type one of b2 b5 t2, or help." }
}

test "an empty line plays a card only if there's no choice" {
  held = hand("t2 b2 b5")

  expect read_card("", held, :tin) == card("t2")
  expect read_card("", held, :brass) fails Mistake { advice: "Type one of b2 b5, or help." }
}
