// Whole games match a plain version's, move for move. The referee can't judge this, since any legal
// move looks right to it.
import random { Rng }
import server/scenarios { run_command }
import ./cards { Card, Seat }
import ./deal { Deal }
import ./helpers { random_choice, sure_cards }
import ./opponent { Samples, choose_bid, choose_card }
import ./score { Bid, Bids }
import ./sessions { answers_in, asking_first, names, with_game }

// What the player asks for before they move.
pub type Asking =
  | no_hints
  | one_hint         // before each bid and card
  | hints_and_tries  // three of hint and try hint, before each card

// Says what each opponent and each hint must come up with from one seat's view, the bids made and
// the level. The player bids and plays at random, and `input` is what they type.
pub type PlainGame {
  samples: Samples,
  asking: Asking,
  thinker: Rng,
  adviser: Rng,
  whim: Rng,
  pub input: Text = "",
  moves: List<Text> = [],
}

fn PlainGame.bid(edit self, dealt: Deal, seat: Seat, so_far: [Bid?; 4]) -> Bid {
  if seat != 0 {
    return choose_bid(dealt.view(seat), so_far, @samples, edit @thinker)
  }

  if @asking is :one_hint {
    @input.add("hint\n")
    @moves.push("hint {choose_bid(dealt.view(0), so_far, 200, edit @adviser)}")
  }

  bid = @whim.below(10)
  @input.add("{bid}\n")
  bid
}

fn PlainGame.card(edit self, dealt: Deal, bids: Bids) -> Card {
  seat = dealt.board.turn
  if seat != 0 {
    return choose_card(dealt.view(seat), bids, @samples, edit @thinker)
  }

  match @asking {
    :no_hints => {}
    :one_hint => {
      @input.add("hint\n")
      @moves.push("hint {plain_hint(dealt, bids, edit @adviser)}")
    }
    :hints_and_tries => @mix_hints(dealt, bids)
  }

  card = random_choice(dealt, edit @whim)
  @input.add("{card}\n")
  card
}

// Where two sure cards could replace the guess, either would do. Like the game, this takes the
// first that was dealt.
fn plain_hint(dealt: Deal, bids: Bids, edit adviser: Rng) -> Card {
  guess = choose_card(dealt.view(0), bids, 200, edit adviser)
  if dealt.board.trick() + 1 < 7 { return guess }
  sure = sure_cards(dealt, bids[0])
  if sure.has(guess) { guess } else { sure.first() else guess }
}

// Types three of hint and try hint, at random. Each try hint is followed by a try of its card.
fn PlainGame.mix_hints(edit self, dealt: Deal, bids: Bids) {
  var named = List<Card>()
  for _ in 0..3 {
    var drawn = @adviser
    next = plain_hint(dealt, bids, edit drawn)
    if @whim.below(3) == 0 {
      @adviser = drawn
      named.push(next)
      @input.add("hint\n")
      @moves.push("hint {next}")
    } else {
      card = named.last() else next
      @input.add("try hint\ntry {card}\n")
      @moves.push("hint {card}")
    }
  }
}

pub fn plain_game(
  seed: Int,
  deal_count: Int,
  samples: Samples,
  asking: Asking = :no_hints,
) -> PlainGame {
  var shuffler = random.stream(seed, 0)
  var plain = PlainGame {
    samples,
    asking,
    thinker: random.stream(seed, 1),
    adviser: random.stream(seed, 2),
    whim: random.stream(seed, 3),
  }

  for index in 0..deal_count {
    var dealt = Deal.shuffled(index % 4, edit shuffler), so_far: [Bid?; 4] = [none; 4]
    var bids: Bids = [0; 4]
    for step in 0..4 {
      seat = (index + step) % 4
      bids[seat] = plain.bid(dealt, seat, so_far)
      so_far[seat] = bids[seat]
      plain.moves.push("{names[seat]} {bids[seat]}")
    }

    for _ in 0..36 {
      card = plain.card(dealt, bids)
      plain.moves.push("{names[dealt.board.turn]} {card}")
      dealt.play(card)
    }
  }

  plain
}

fn moves_in(log: Str) -> List<Text> {
  log.lines().filter_map(line => match line.trim_suffix(".").words().list() {
    [name, "bid" | "bids", bid] => "{name} {bid}"
    [name, suit, rank, _, _, _, "=", ..] => "{name} {suit} {rank}"
    ["An", "old", "hand", "would", "bid", bid] => "hint {bid}"
    ["An", "old", "hand", "would", "play", suit, rank] => "hint {suit} {rank}"
    else => none
  })
}

fn expect_same_moves(arguments: Str, plain: PlainGame) {
  with_game(() => {
    expect moves_in(run_command(arguments, input: plain.input).stdout) == plain.moves
  })
}

test "each opponent moves by its own hand, the bids made and the level" with scenarios {
  (level, samples) = each(("easy", 1), ("medium", 8))
  seed = each(0..3)

  expect_same_moves("--seed {seed} --level {level}", plain_game(seed, 4, samples))
}

test "opponents are hard unless a level is given" with scenarios {
  expect_same_moves("--seed 1 --deals 1", plain_game(1, 1, 200))
}

test "a hint is a sure card, or what a hard opponent would do with the player's view"
    with scenarios {
  expect_same_moves("--seed 2 --deals 2 --level easy", plain_game(2, 2, 1, :one_hint))
}

test "asking changes no bid, play or hint" with scenarios {
  plain = plain_game(4, 2, 8, :one_hint)
  input = asking_first("look\ntry\ntry b5\ntry 9\n", plain.input)

  expect_same_moves("--seed 4 --deals 2 --level medium", PlainGame { ..plain, input })
}

test "try hint is a hint's line and a try of its card, and changes nothing else" with scenarios {
  (seed, level, samples) = each((5, "easy", 1), (6, "medium", 8))
  plain = plain_game(seed, 2, samples, :hints_and_tries)
  with_game(() => {
    log = run_command("--seed {seed} --deals 2 --level {level}", input: plain.input).stdout
    printed = answers_in(log)

    expect moves_in(log) == plain.moves
    for at, line in plain.input.lines() {
      if line != "try hint" { continue }
      card = plain.input.lines()[at + 1].trim_prefix("try ")
      expect printed[at + 1].starts_with("{card} has strength ")
      expect printed[at] == "An old hand would play {card}.\n{printed[at + 1]}"
    }
  })
}
