fn row(swell: Swell, trick: Trick) -> List<Int> { [0, 1, 2, 3].map(seat => swell.at(trick, seat)) }

expect [1, 2, 3, 4, 5, 6, 7, 8, 9].map(rank => wave_size(rank)) == [1, 1, 1, 2, 2, 2, 3, 3, 3]

test "a wave goes once around the table, as a crest and a trough by turns" {
  var swell = Swell.calm()
  swell.add_wave(1, 2, 8)

  expect row(swell, 0) == [0, 0, 0, 0]
  expect row(swell, 1) == [0, 0, 0, 3]
  expect row(swell, 2) == [-3, 0, 0, 0]
  expect row(swell, 3) == [0, 3, 0, 0]
  expect row(swell, 4) == [0, 0, -3, 0]
  expect row(swell, 5) == [0, 0, 0, 0]
}

test "waves that meet at a seat add up" {
  var swell = Swell.calm()
  swell.add_wave(0, 0, 9)
  swell.add_wave(1, 1, 1)

  expect row(swell, 1) == [0, 0, -2, 0]
}

test "the last trick makes waves too" {
  var swell = Swell.calm()
  swell.add_wave(8, 3, 5)

  expect row(swell, 8) == [2, 0, 0, 0]
}
