// Runs a game: deals the cards, asks each seat in turn, and prints the log.
import io
import random { Rng }
import ./cards { Card, Seat, hand_size, seat_after, seat_count }
import ./deal { Deal, View, is_accepted }
import ./hint
import ./opponent { Level }
import ./queries { answer }
import ./reply
import ./report { does, player }
import ./score { Bid, Bids }

const help_file: [u8] = embed "help.txt"

pub type DealCount = Int where it >= 1

// The player typed quit, or the input ended.
pub data Left {}

type Game { input: io.Reader, level: Level, shuffler: Rng, thinker: Rng, adviser: Rng }

pub fn play(seed: Int, deal_count: DealCount, level: Level) {
  // Opponents think at the level that was asked for, and know this deal's real bids as they play.
  claim before opponent.choose_bid(view, _, samples, _) { samples == samples_for(view.seat, level) }
  claim before opponent.choose_card(view, bids, samples, _) {
    samples == samples_for(view.seat, level) and last Game.take_bids returned made and bids == made
  }

  // The generators are separate so that a seed gives the same hands however they're played, and so
  // that a hint doesn't change what the opponents do.
  var game = Game {
    input: io.stdin(),
    level,
    shuffler: random.stream(seed, 0),
    thinker: random.stream(seed, 1),
    adviser: random.stream(seed, 2),
  }

  Console.print("TRICKS ON THE SWELL (seed {seed})\n")
  print_help()
  var totals = [0; seat_count]
  for index in 0..deal_count {
    leader = seat_after(player, index % seat_count)
    Console.print("\n=== Deal {index + 1} of {deal_count}. {does(leader, "lead")}. ===")
    var dealt = Deal.shuffled(leader, edit game.shuffler)
    bids = game.take_bids(dealt)
    while not dealt.board.is_over() {
      // Without this, the proof of what opponent.choose_card is given is unsteady.
      invariant game.level == level and last Game.take_bids returned made and bids == made

      game.play_trick(edit dealt, bids)
    }

    for seat, bid in bids { totals[seat] += score.points(bid, dealt.board.taken[seat]) }
    Console.print("")
    print_lines(report.scores(bids, dealt.board.taken, totals))
  }

  Console.print("\n{report.game_result(totals)}")
}

// A choice that's made for the player's seat is a hint.
spec fn samples_for(seat: Seat, level: Level) -> Int {
  if seat == player { Level.hard.samples } else { level.samples }
}

spec fn is_view_of(view: View, dealt: Deal, seat: Seat) -> Bool {
  view.seat == seat and view.hand == dealt.hands[seat] and identical(view.board, dealt.board)
}

// Bidding starts with the leader and goes around the table.
spec fn bids_earlier(other: Int, seat: Int, leader: Int) -> Bool {
  (other - leader + 4) % 4 < (seat - leader + 4) % 4
}

fn Game.take_bids(edit self, dealt: Deal) -> Bids {
  // Whoever thinks about a bid, for an opponent or a hint, has the view of the next seat to bid.
  claim before opponent.choose_bid(view, heard, samples, _) {
    is_view_of(view, dealt, view.seat)
      and samples == samples_for(view.seat, old @level)
      and every other: Seat {
        (heard[other] is not none) == bids_earlier(other, view.seat, dealt.board.turn)
      }
  }

  // An opponent's bid is the one that it chose, having heard the real bids of those before it.
  claim if succeeds {
    every seat: Seat {
      seat == player or any opponent.choose_bid(view, heard, _, _) returned bid {
        view.seat == seat
          and bid == result[seat]
          and every other: Seat { heard[other] is none or heard[other] == result[other] }
      }
    }
  }

  Console.print(report.hand(dealt.hands[player]))
  var so_far: [Bid?; seat_count] = [none; seat_count], bids: Bids = [0; seat_count]
  for step in 0..seat_count {
    seat = seat_after(dealt.board.turn, step)
    view = dealt.view(seat)
    bid = if seat == player {
      @ask_bid(view, so_far)
    } else {
      opponent.choose_bid(view, so_far, @level.samples, edit @thinker)
    }

    so_far[seat] = bid
    bids[seat] = bid
    Console.print("{does(seat, "bid")} {bid}.")
  }

  bids
}

fn Game.play_trick(edit self, edit dealt: Deal, bids: Bids) {
  // This repeats part of play's claim on opponent.choose_card, whose proof is slow without it.
  claim before opponent.choose_card(view, known, samples, _) {
    known == bids and samples == samples_for(view.seat, old @level)
  }

  Console.print("\n--- Trick {dealt.board.trick() + 1} of {hand_size} ---")
  print_lines(report.swell_chart(dealt.board, bids))
  Console.print("")
  for _ in 0..seat_count { @play_turn(edit dealt, bids) }
  Console.print(report.trick_result(dealt.board.last_trick()))
}

fn Game.play_turn(edit self, edit dealt: Deal, bids: Bids) {
  // Whoever thinks about a card, for an opponent or a hint, has the view of the seat to play.
  claim before opponent.choose_card(view, known, samples, _) {
    is_view_of(view, old dealt, old dealt.board.turn)
      and known == bids
      and samples == samples_for(view.seat, old @level)
  }

  // An opponent's card is the one that it chose.
  claim if succeeds and old dealt.board.turn != player {
    last opponent.choose_card returned card and dealt.board.plays.last()?.card == card
  }

  // The player's card is the one that they answered with, when asked about their real hand.
  claim if succeeds and old dealt.board.turn == player {
    last Game.ask_card(_, view, _) returned card
      and is_view_of(view, old dealt, player)
      and dealt.board.plays.last()?.card == card
  }

  view = dealt.view(dealt.board.turn)
  card = if view.seat == player {
    @ask_card(view, bids)
  } else {
    opponent.choose_card(view, bids, @level.samples, edit @thinker)
  }

  dealt.play(card) catch _ { panic("only a legal card is ever chosen") }
  Console.print(report.last_play(dealt.board))
}

fn Game.ask_bid(edit self, view: View, so_far: [Bid?; seat_count]) -> Bid {
  // Only a hint draws random numbers, and only from its own generator.
  claim before opponent.choose_bid(_, _, _, _) { last Game.ask returned "hint" }
  claim identical(@shuffler, old @shuffler) and identical(@thinker, old @thinker)
  claim if opponent.choose_bid never called { identical(@adviser, old @adviser) }

  loop {
    line = @ask("How many tricks will you take?")
    if line == "hint" {
      bid = hint.for_bid(view, so_far, edit @adviser)
      Console.print("An old hand would bid {bid}.")
      continue
    }

    if reply.read_query(line) is not none {
      Console.print("Bid first. Then you can look, or try a card.")
      continue
    }

    return reply.read_bid(line) catch mistake {
      Console.print(mistake.advice)
      continue
    }
  }
}

fn Game.ask_card(edit self, view: View, bids: Bids) -> Card {
  // The question is never asked again after a legal card was named.
  claim before Game.ask(_, _) {
    every Game.ask(_, _) returned line {
      if Card.parse(line) is some(named) { not is_accepted(view, named) }
    }
  }

  // The answer is a legal card, and if the last line named a card, it's that one. Only leaving, or
  // input that can't be read, ends it without a card.
  claim if succeeds {
    is_accepted(view, result)
      and last Game.ask returned line
      and (Card.parse(line) is none or Card.parse(line) == result)
  } else {
    Game.ask failed _
  }

  // A look or a try is answered from the player's view, with the card of this turn's latest hint,
  // or else the generator that a hint would use.
  claim before answer(_, seen, known, hinted, adviser) {
    identical(seen, view)
      and known == bids
      and if Game.ask returned "hint" {
        last hint.for_card returned latest and hinted == latest.card
      } else {
        hinted is none and identical(adviser, old @adviser)
      }
  }

  // Only a hint uses up random numbers, and only from its own generator.
  claim before Game.advise(_, line, _, _, _) { last Game.ask returned typed and line == typed }
  claim identical(@shuffler, old @shuffler)
    and identical(@thinker, old @thinker)
    and (Game.ask returned "hint" or identical(@adviser, old @adviser))

  print_lines(report.card_prompt(view))
  var hinted: Card? = none  // The card that this turn's latest hint named.
  loop {
    line = @ask("Your card?")
    if @advise(line, view, bids, edit hinted) { continue }
    return reply.read_card(line, view.hand, view.board.suit_led()) catch mistake {
      Console.print(mistake.advice)
      continue
    }
  }
}

// Answers a hint, a look or a try at the player's turn. Returns false for any other line.
fn Game.advise(edit self, line: Str, view: View, bids: Bids, edit hinted: Card?) -> Bool {
  proved require if hinted is some(card) { is_accepted(view, card) }

  // A card's name is never taken for one of those.
  claim if result { Card.parse(line) is none }

  // A hint is remembered and moves its generator on, and no other line changes either.
  claim if line == "hint" {
    given = hint.for_card(view, bids, old @adviser)
    hinted == given.card and identical(@adviser, given.adviser)
  } else {
    hinted == old hinted and identical(@adviser, old @adviser)
  }

  // This repeats the `proved require`, which Game.ask_card is otherwise slow to prove next time.
  claim if hinted is some(card) { is_accepted(view, card) }

  if line == "hint" {
    prove Card.parse(line) is none  // Without this, the proof about a card's name is slow.
    given = hint.for_card(view, bids, @adviser)
    @adviser = given.adviser
    hinted = given.card
    Console.print(report.hint(given.card))
    return true
  }

  query = reply.read_query(line) else return false
  print_lines(answer(query, view, bids, hinted, @adviser))
  true
}

// Returns the player's answer, after dealing with the commands that work at any question.
fn Game.ask(edit self, question: Str) -> Text {
  loop {
    Console.print(question)
    typed = @input.read_line() else fail Left {}
    line = typed.utf8_lossy().trim().lower_ascii()
    match line {
      "quit" | "q" => fail Left {}
      "help" | "?" => print_help()
      else => return line
    }
  }
}

fn print_help() { Console.print(help_file.trim_end().utf8_lossy()) }

fn print_lines(lines: [Text]) {
  for line in lines { Console.print(line) }
}
