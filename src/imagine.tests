import ./helpers { all_deals, explains_play, random_position }

type Played = Int where 0 <= it <= 36

test "an imagined deal has hands of the right sizes, and explains the play so far" (
  seed: u32,
  played: Played,
  seat: Seat,
) {
  real = random_position(seed, played)
  var rng = random.new(seed)
  for imagined in imagine_deals(real.view(seat), 5, edit rng) {
    expect imagined.hands.map(held => held.size) == real.hands.map(held => held.size)
    expect explains_play(real.board, imagined.hands)
  }
}

test "every deal that fits is imagined about as often as any other" {
  seed = each(0..12)
  real = random_position(seed, 27)
  possible = all_deals(real, 0)
  var rng = random.new(seed), times = Map<Hands, Int>()
  for imagined in imagine_deals(real.view(0), 200 * possible.size, edit rng) {
    times.increment(imagined.hands)
  }

  expect Set.of(times.keys()) == Set.of(possible)
  expect times.all((_, count) => 130 <= count <= 270)  // That's five standard deviations.
}
