import ./deal { Deal }
import ./helpers { all_deals, choices, random_position }

test "a card could be played next just if it's legal in some deal that fits" {
  (seed, played, seat) = (each(0..6), each(24..36), each(0..4))
  real = random_position(seed, played)
  known = Knowledge.of(real.view(seat))
  expected = all_deals(real, seat).flat_map(hands => choices(Deal.of(real.board, hands)))

  expect Set.of(cards.deck().filter(card => known.after(card) is not none)) == Set.of(expected)
}

test "what's known after a card is what the seat would then work out from its view" {
  (seed, played, seat) = (each(0..6), each(0..36), each(0..4))
  (real, later) = (random_position(seed, played), random_position(seed, played + 1))

  expect Knowledge.of(real.view(seat)).after(later.board.plays[played].card)
    == Knowledge.of(later.view(seat))
}
