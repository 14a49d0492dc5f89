// Which card a hint names, first in games through the real main, and then in random positions.
import server/scenarios { run_command }
import ./helpers { choices, random_position, sure_cards }
import ./queries { answer }
import ./report { player }
import ./sessions { blind_player, expect_answers, with_game }

test "a hint suggests a move, and changes nothing else" with scenarios {
  with_game(() => {
    arguments = "--seed 3 --deals 1 --level medium"
    plain = run_command(arguments, input: blind_player(2, 1)).stdout
    hinted = run_command(arguments, input: "hint\n2\nhint\n{blind_player(2, 1)[2..]}").stdout
    var lines = hinted.lines()
    for advice in ["An old hand would bid ", "An old hand would play "] {
      at = lines.find_where(line => line.starts_with(advice)) else panic("there was no hint")
      lines.remove_range(at, at + 2)  // The hint, and the question that's asked again.
    }

    expect lines == plain.lines()
  })
}

test "a hint keeps a sure bid, where the guess always misses it" with scenarios {
  expect_answers(
    "--seed 55",
    "3\nt7\ns9\ns3\nc7\nb9\nb6\nc4\nt8\ns7\n2\nt3\nb8\nb2\nb4\nt4\ns7\nc5\nc9\nc3\n"
      + "3\nb7\ns5\nb9\nc7\nc3\nt9\nt2\nc8\nt1\n2\ns4\nc8\nb6\ns3\nc6\nb3\nhint\nc7\nhint\nb1\nc1\n",
    """
      > hint
      An old hand would play Copper 7.
      > hint
      An old hand would play Brass 1.
      """,
  )
}

test "a hint puts a sure bid before spoiling a rival's" with scenarios {
  expect_answers(
    "--seed 99 --deals 1",
    "1\nb1\nc5\nc6\nb6\nt4\ns3\nc1\nhint\ns9\ns1\n",
    """
      > hint
      An old hand would play Silver 9.
      """,
  )
}

test "every hint in the turn keeps a sure bid, and so does try hint" with scenarios {
  expect_answers(
    "--seed 362 --deals 1",
    "1\nb9\nc4\ns2\ns6\ns8\nt8\ntry hint\nhint\nhint\ntry hint\nquit\n",
    """
      > try hint
      An old hand would play Silver 5.
      Silver 5 has strength 6, and is sure to take the trick.
        Swell after it: Bruno -2 in #8, Coral -1 in #9.
      > hint
      An old hand would play Silver 5.
      > hint
      An old hand would play Silver 5.
      > try hint
      An old hand would play Silver 5.
      Silver 5 has strength 6, and is sure to take the trick.
        Swell after it: Bruno -2 in #8, Coral -1 in #9.
      """,
  )
}

test "a hint leads the card that's sure to lose both tricks" with scenarios {
  expect_answers(
    "--seed 861 --deals 1",
    "3\ns3\nt4\nc3\nt2\nc8\nc7\nc6\nhint\nt8\nb1\n",
    """
      > hint
      An old hand would play Tin 8.
      """,
  )
}

test "a hint throws away the card that leaves the bid sure" with scenarios {
  expect_answers(
    "--seed 910 --deals 1",
    "1\nt9\nt3\nb2\ns9\nt1\ns4\nhint\nt5\nhint\nquit\n",
    """
      > hint
      An old hand would play Tin 5.
      > hint
      An old hand would play Silver 2.
      """,
  )
}

test "the hints after a corrected one are the guesses that they would have been" with scenarios {
  expect_answers(
    "--seed 863 --deals 2",
    "3\ns7\nb1\ns8\nb9\nb8\nc7\nc1\nhint\nt4\n\nhint\n2\nhint\nhint\nhint\nhint\nquit\n",
    """
      > hint
      An old hand would play Tin 4.
      > hint
      An old hand would bid 2.
      > hint
      An old hand would play Silver 1.
      > hint
      An old hand would play Silver 1.
      > hint
      An old hand would play Silver 1.
      > hint
      An old hand would play Silver 2.
      """,
  )
}

test "a hint is still the guess where no card is sure" with scenarios {
  expect_answers(
    "--seed 19 --deals 1",
    "2\nc2\ns6\nt4\nc5\nt9\ns4\nhint\nquit\n",
    """
      > hint
      An old hand would play Brass 4.
      """,
  )
}

test "a guess that makes sure of the bid stays, though another card would too" with scenarios {
  expect_answers(
    "--seed 2 --deals 1",
    "1\ns6\nb5\ns1\nt9\nc7\nc4\nhint\nquit\n",
    """
      > hint
      An old hand would play Copper 3.
      """,
  )
}

test "where two cards are sure and the guess isn't, a hint names the one dealt first"
    with scenarios {
  expect_answers(
    "--seed 73 --deals 1 --level easy",
    "hint\n1\nhint\n9s\nhint\ns2\nhint\n1\nhint\n3 Copper\nhint\n2\nhint\n COPPER 1 \n"
      + "hint\n2 Tin\nhint\n1t\nhint\n9\n",
    """
      > hint
      An old hand would bid 1.
      > hint
      An old hand would play Silver 9.
      > hint
      An old hand would play Silver 2.
      > hint
      An old hand would play Brass 1.
      > hint
      An old hand would play Copper 3.
      > hint
      An old hand would play Copper 2.
      > hint
      An old hand would play Copper 1.
      > hint
      An old hand would play Tin 2.
      > hint
      An old hand would play Tin 1.
      > hint
      An old hand would play Copper 9.
      """,
  )
}

// A deal that's been played at random up to the player's turn in this trick, counted from 1.
fn players_turn(seed: Int, trick: Int) -> Deal {
  leader = random_position(seed, 4 * (trick - 1)).board.turn
  random_position(seed, 4 * (trick - 1) + (4 - leader) % 4)
}

// The player needs this many more tricks. The others need none or one, so their bids can be
// spoiled.
fn close_bids(dealt: Deal, needed: Int, edit rng: Rng) -> Bids {
  var bids: Bids = [0; 4]
  for seat, taken in dealt.board.taken {
    bids[seat] = taken + if seat == player { needed } else { rng.below(2) }
  }

  bids
}

test "a hint is a hard opponent's guess, unless only other cards make sure of the bid" {
  (seed, trick) = (each(0..40), each(6..=9))
  real = players_turn(seed, trick)
  var adviser = random.new(seed)
  for needed in 0..=10 - trick {
    bids = close_bids(real, needed, edit adviser)
    var guesser = copy adviser
    guess = opponent.choose_card(real.view(player), bids, 200, edit guesser)
    sure: List<Card> = if trick >= 7 { sure_cards(real, bids[player]) } else { [] }
    hint = for_card(real.view(player), bids, adviser)
    tried = answer(:try_hint, real.view(player), bids, none, adviser)
    adviser = hint.adviser

    expect if sure.is_empty() or sure.has(guess) { hint.card == guess } else { sure.has(hint.card) }
    expect tried[0] == report.hint(hint.card)
    expect adviser.below(1 << 60) == guesser.below(1 << 60)  // So later guesses are the same too.
  }
}

// Whether following the hints makes the player's bid, whatever the others play from these hands.
fn hints_make_bid(dealt: Deal, bids: Bids, adviser: Rng) -> Bool {
  if dealt.board.is_over() { return dealt.board.taken[player] == bids[player] }
  if dealt.board.turn != player {
    return choices(dealt)
      .all(card => hints_make_bid(helpers.after_playing(dealt, card), bids, adviser))
  }

  hint = for_card(dealt.view(player), bids, adviser)
  hints_make_bid(helpers.after_playing(dealt, hint.card), bids, hint.adviser)
}

test "once the player can make sure of their bid, following the hints makes it" {
  (seed, trick) = (each(0..150), each(7..=9))
  real = players_turn(seed, trick)
  var adviser = random.new(seed)
  for needed in 0..=10 - trick {
    bids = close_bids(real, needed, edit adviser)

    expect sure_cards(real, bids[player]).is_empty() or hints_make_bid(real, bids, adviser)
  }
}
