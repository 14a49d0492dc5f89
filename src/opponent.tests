import ./cards { Seat }
import ./helpers { board_after, card, choices, deal_around, hand, random_choice, random_position }

// Two tricks are left. Tin 8 leads with a strength of 9, and seat 3 can only throw a card away. Its
// heavy card would lift seat 0's Tin 6 or 7 over the lead, and its light card wouldn't.
fn late_discard() -> View {
  followed = "b2 b3 b4 b5 b6 b7 b8 b9 c1 c2 c3 c4 c5 c6 c7 c8 s2 s3 s4 s5 s6 s7 s8 s9 t1 t2 t3 t9"
  position = board_after(0, "{followed} t8 t4")
  Deal.of(position, [hand("t6 t7"), hand("t5"), hand("s1"), hand("b1 c9")]).view(3)
}

test "an opponent sends a big wave to force a trick on a rival who has made their bid" {
  var rng = random.new(each(0..5))

  expect late_discard().board.taken[0] == 1
  expect choose_card(late_discard(), [1, 9, 9, 2], 100, edit rng) == card("c9")
}

test "an opponent holds a big wave back from a rival who needs both tricks" {
  var rng = random.new(each(0..5))

  expect choose_card(late_discard(), [3, 9, 9, 2], 100, edit rng) == card("b1")
}

fn opening_bid(codes: Str) -> Bid {
  dealt = deal_around(board_after(1, ""), 0, hand(codes))
  var rng = random.new(1)
  choose_bid(dealt.view(0), [none; 4], 100, edit rng)
}

test "an opponent bids low on light cards and high on heavy ones" {
  expect opening_bid("b1 b2 b3 c1 c2 s1 s2 t1 t2") == 0
  expect opening_bid("b7 b8 b9 c8 c9 s8 s9 t8 t9") >= 4
}

test "an opponent with a whole suit bids every trick if it leads, and none if it doesn't" {
  (leader, expected) = each((0, 9), (1, 0))
  dealt = deal_around(board_after(leader, ""), 0, hand("b1 b2 b3 b4 b5 b6 b7 b8 b9"))
  var rng = random.new(1)

  expect choose_bid(dealt.view(0), [none; 4], 8, edit rng) == expected
}

test "an opponent scores far more than players who pick cards at random" {
  var totals = [0; 4]
  for seed in 0..40 {
    var rng = random.new(seed), game = random_position(seed, 0), bids: Bids = [2; 4]
    bids[0] = choose_bid(game.view(0), [none; 4], 20, edit rng)
    while not game.board.is_over() {
      game.play(
        if game.board.turn == 0 {
          choose_card(game.view(0), bids, 20, edit rng)
        } else {
          random_choice(game, edit rng)
        }
      )
    }

    for seat in 0..4 {
      totals[seat] += score.points(bids[seat], game.board.taken[seat])
    }
  }

  expect totals[0] >= 200 and totals[1..].all(total => 2 * total < totals[0])
}

// Finishes a deal by the rule of thumb, and scores it by README.md.
fn final_points(take imagined: Deal, bids: Bids) -> List<Int> {
  for _ in imagined.board.plays.size..36 {
    imagined.play(rule_of_thumb(imagined, bids[imagined.board.turn]))
  }

  [0, 1, 2, 3].map(seat => {
    off = (imagined.board.taken[seat] - bids[seat]).abs()
    if off == 0 { 5 + 5 * bids[seat] } else { -2 * off }
  })
}

type FewSamples = Int where 1 <= it <= 6
type Played = Int where 0 <= it < 36

test "no other bid would earn an opponent more in the deals that it imagined" (
  seed: u32,
  seat: Seat,
  heard: [Bid?; 4],
  samples: FewSamples,
) {
  view = random_position(seed, 0).view(seat)
  var rng = random.new(seed), same_rng = random.new(seed), earnings = [0; 10]
  for imagined in imagine_deals(view, samples, edit same_rng) {
    var bids: Bids = [heard[0] else 2, heard[1] else 2, heard[2] else 2, heard[3] else 2]
    for bid in 0..=9 {
      bids[seat] = bid
      earnings[bid] += final_points(imagined, bids)[seat]
    }
  }

  expect earnings[choose_bid(view, heard, samples, edit rng)] == earnings.max()
}

test "no other card would put an opponent further ahead in the deals that it imagined" (
  seed: u32,
  played: Played,
  bids: Bids,
  samples: FewSamples,
) {
  real = random_position(seed, played)
  view = real.view(real.board.turn)
  var rng = random.new(seed), same_rng = random.new(seed), leads = Map<Card, Int>()
  for imagined in imagine_deals(view, samples, edit same_rng) {
    for choice in choices(real) {
      var tried = copy imagined
      tried.play(choice)
      points = final_points(tried, bids)
      leads.get_or_insert(choice, 0) += 4 * points[view.seat] - points.sum()
    }
  }

  expect leads.get(choose_card(view, bids, samples, edit rng)) == leads.values().max()
}

fn thumb_after(leader: Seat, played: Str, bid: Bid) -> Card {
  rule_of_thumb(
    deal_around(board_after(leader, played), 0, hand("b1 b2 b8 b9 c5 c6 s4 s5 t5")),
    bid,
  )
}

test "the rule of thumb tries for a trick until the bid is made, and then tries to lose" {
  expect thumb_after(3, "b5", 1) == card("b9")
  expect thumb_after(3, "b5", 0) == card("b2")

  // The last to play knows that its lightest winner is enough.
  expect thumb_after(1, "b3 b4 b5", 1) == card("b8")
}
