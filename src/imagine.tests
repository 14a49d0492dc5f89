import ./helpers { random_position }

type Played = Int where 0 <= it <= 36

// Whether the hands could have been held, judged by going back over each trick.
fn explains_play(position: Board, hands: Hands) -> Bool {
  for trick in position.plays.chunks(4) {
    led = trick[0].card.suit
    for play in trick {
      if play.card.suit != led and hands[play.seat].any(held => held.suit == led) { return false }
    }
  }

  true
}

test "an imagined deal has hands of the right sizes, and explains the play so far" (
  seed: u32,
  played: Played,
  seat: Seat,
) {
  real = random_position(seed, played)
  var rng = random.new(seed)
  for imagined in imagine_deals(real.view(seat), 5, edit rng) {
    expect imagined.hands.map(held => held.size) == real.hands.map(held => held.size)
    expect explains_play(real.board, imagined.hands)
  }
}

// Lists the deals that fit, by trying every seat for every unseen card.
fn all_deals(real: Deal, seat: Seat) -> List<Hands> {
  var start: Hands = [[], [], [], []]
  start[seat] = real.hands[seat]
  var deals: List<Hands> = [start]
  for card in cards.deck() {
    if real.hands[seat].has(card) or real.board.plays.any(play => play.card == card) { continue }
    var longer = List<Hands>()
    for hands in deals {
      for holder in 0..4 {
        if hands[holder].size == real.hands[holder].size { continue }
        var next = hands
        next[holder].push(card)
        longer.push(next)
      }
    }

    deals = longer
  }

  deals.filter(hands => explains_play(real.board, hands))
}

test "every deal that fits is imagined about as often as any other" {
  seed = each(0..12)
  real = random_position(seed, 27)
  possible = all_deals(real, 0)
  var rng = random.new(seed), times = Map<Hands, Int>()
  for imagined in imagine_deals(real.view(0), 200 * possible.size, edit rng) {
    times.increment(imagined.hands)
  }

  expect Set.of(times.keys()) == Set.of(possible)
  expect times.all((_, count) => 130 <= count <= 270)  // That's five standard deviations.
}
