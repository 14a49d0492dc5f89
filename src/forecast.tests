import ./deal { Deal }
import ./helpers {
  after_playing, all_deals, board_after, card, choices, deal_around, hand, random_position,
}

// Plays the card, and then finishes the trick in every legal way.
fn boards_after(start: Deal, played: Card) -> List<Board> {
  dealt = after_playing(start, played)
  if dealt.board.open_trick().is_empty() { return [dealt.board] }
  choices(dealt).flat_map(next => boards_after(dealt, next))
}

// The cards that came after the seat's in the last trick, followed suit and were stronger.
fn beaters(end: Board, seat: Seat) -> List<Threat> {
  trick = end.last_trick()
  at = trick.find_where(play => play.seat == seat) else panic("each seat has played")
  trick[at..]
    .filter(play => play.card.suit == trick[0].card.suit and play.strength > trick[at].strength)
    .map(play => Threat { seat: play.seat, rank: play.card.rank })
}

// Follows the rule to the letter, by playing the trick out in every deal that fits.
fn plain_forecast(real: Deal, played: Card) -> Forecast {
  seat = real.board.turn
  ends = all_deals(real, seat).flat_map(hands => boards_after(Deal.of(real.board, hands), played))
  if ends.all(end => end.turn == seat) { return :sure_to_take }
  if ends.all(end => end.turn != seat) { return :cannot_take }
  :may_take(Set.of(ends.flat_map(end => beaters(end, seat))))
}

test "a forecast is what comes of playing out every deal that fits" {
  (seed, played) = (each(0..20), each(24..36))
  real = random_position(seed, played)
  for choice in choices(real) {
    expect forecast(real.view(real.board.turn), choice) == plain_forecast(real, choice)
  }
}

test "a forecast is borne out, however the real hands finish the trick" {
  (seed, played) = (each(0..6), each(0..36))
  real = random_position(seed, played)
  seat = real.board.turn
  for choice in choices(real) {
    ends = boards_after(real, choice)
    match forecast(real.view(seat), choice) {
      :sure_to_take => { expect ends.all(end => end.turn == seat) }
      :cannot_take => { expect ends.all(end => end.turn != seat) }
      :may_take(threats) => for end in ends {
        expect (end.turn == seat) == beaters(end, seat).is_empty()
        expect beaters(end, seat).all(beater => threats.has(beater))
      }
    }
  }
}

fn opening_lead(codes: Str, lead: Str) -> Forecast {
  forecast(deal_around(board_after(0, ""), 0, hand(codes)).view(0), card(lead))
}

test "a card can't take the trick if someone is bound to beat it" {
  expect opening_lead("b1 b2 b3 b4 b5 b6 b7 b8 c1", "b8") == :cannot_take
}

test "a card that can only be tied is sure to take the trick" {
  // Brass 6 has at most the 9's strength, on the biggest wave.
  expect opening_lead("b7 b8 b9 c1 c2 c3 c4 c5 c6", "b9") == :sure_to_take
}

test "a card that's thrown off suit can lift the next one into a threat" {
  // Agnes has only the Brass 3's wave of 1, but she can send Bruno a wave of 3.
  expect opening_lead("b2 b3 b4 b5 b6 b7 b8 b9 c1", "b3")
    == :may_take(Set.of([Threat { seat: 2, rank: 1 }, Threat { seat: 3, rank: 1 }]))
}
