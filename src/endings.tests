import ./deal { legal_cards }
import ./helpers { all_deals, board_after, deal_around, hand, random_position }

// The ways in which the seats after this one may play, from hands that are all known.
fn legal_endings(hands: Hands, seat: Int, later_seats: Int, led: Suit) -> List<Ending> {
  var endings: List<Ending> = [[]]
  for step in 1..=later_seats {
    legal = legal_cards(hands[(seat + step) % 4], led)
    endings = endings.flat_map(start => legal.map(card => start + [card]))
  }

  endings
}

test "the endings are just those that are legal in some deal that fits" {
  (seed, played) = (each(0..12), each(24..36))
  real = random_position(seed, played)
  seat = real.board.turn
  deals = all_deals(real, seat)
  for led in Suit.all {
    expected = deals.flat_map(hands => legal_endings(hands, seat, 3 - played % 4, led))

    expect Set.of(possible_endings(real.view(seat), led)) == Set.of(expected)
  }
}

fn opening_endings(codes: Str, led: Suit) -> List<Ending> {
  possible_endings(deal_around(board_after(0, ""), 0, hand(codes)).view(0), led)
}

test "the last card of a suit has to be played, by someone" {
  endings = opening_endings("b1 b2 b3 b4 b5 b6 b7 b8 c1", :brass)

  expect endings.all(ending => ending.has(helpers.card("b9")))
  expect endings.size == 3 * 26 * 25
}

test "with none of the suit led out, any three cards could be played" {
  expect opening_endings("b1 b2 b3 b4 b5 b6 b7 b8 b9", :brass).size == 27 * 26 * 25
}
