import ./helpers { board_after, card, deal_around, hand, random_choice }

test "a player who has the suit led must follow it" {
  held = hand("b1 b5 t9")

  expect legal_cards(held, :brass) == hand("b1 b5")
  expect refusal(held, :brass, card("t9")) == :must_follow(:brass)
}

test "a player who leads, or lacks the suit led, may play any card" {
  held = hand("b1 b5 t9")

  expect legal_cards(held, each(none, some(Suit.silver))) == held
}

expect refusal(hand("b1"), none, card("b2")) == :not_held

test "any legal cards play a deal out, with a card from each seat in each trick" (
  seed: u32,
  leader: Seat,
) {
  var rng = random.new(seed), game = Deal.shuffled(leader, edit rng)
  while not game.board.is_over() { game.play(random_choice(game, edit rng)) }

  expect game.hands.all(held => held.is_empty())
  expect game.board.taken.sum() == 9
  expect Set.of(game.board.plays.map(play => play.card)) == Set.of(cards.deck())
  for trick in game.board.plays.chunks(4) { expect Set.of(trick.map(play => play.seat)).size == 4 }
}

test "a card that's refused changes nothing" {
  var game = deal_around(board_after(3, "b8"), 0, hand("b6 t9 b5 c1 c2 c3 s1 s2 s3"))

  expect game.play(card("t9")) fails :must_follow(:brass)
  expect game.play(card(each("b8", "b9"))) fails :not_held
  expect game.board.plays.size == 1 and game.hands[0].size == 9
}

test "a shuffle gives each card to each seat about equally often" {
  var rng = random.new(1), times = Map<(Seat, Card), Int>()
  for _ in 0..2000 {
    dealt = Deal.shuffled(0, edit rng)
    for seat in 0..4 {
      for held in dealt.hands[seat] { times.increment((seat, held)) }
    }
  }

  expect times.size == 4 * 36
  expect times.all((_, count) => 403 <= count <= 597)  // That's five standard deviations.
}
