// Why Knowledge allows just the runs that some deal does, and stays true to its view. The deals
// that fit a view are the ways to share out its unseen cards.
part of knowledge

spec fn is_outline_of(outline: Outline, view: View, seat: Int) -> Bool {
  outline.size == cards_left(view.board.plays, seat) and every suit: Suit {
    outline.may_hold[Int(suit)] == not shown_lack(view.board.plays, seat, suit)
  }
}

spec fn describes(hidden: Hidden, view: View, unseen: [Card]) -> Bool {
  is_stock_of(hidden.stock, unseen)
    and is_outline_of(hidden.hands[0], view, (view.seat + 1) % 4)
    and is_outline_of(hidden.hands[1], view, (view.seat + 2) % 4)
    and is_outline_of(hidden.hands[2], view, (view.seat + 3) % 4)
}

proof fn lies_are_sharings(known: Knowledge, hands: Hands) {
  require hands[known.view.seat] == known.view.hand

  spec view = known.view
  claim could_lie(view, hands) == is_sharing(
    known.hidden,
    known.unseen,
    hands[(view.seat + 1) % 4],
    hands[(view.seat + 2) % 4],
    hands[(view.seat + 3) % 4],
  ) by {
    cases view.seat
  }

  prove every card: Card {
    (deal.copies(view.board.plays, hands, card) == 1)
      == (hands[(view.seat + 1) % 4].count_of(card)
          + hands[(view.seat + 2) % 4].count_of(card)
          + hands[(view.seat + 3) % 4].count_of(card)
        == known.unseen.count_of(card))
  } by {
    cases view.seat
  }
}

proof fn counting_is_exact(known: Knowledge, run: Run, rest: Hidden) {
  require is_left_after(rest, known.hidden, run)
  claim if is_candidate(known, run) {
    could_be_played(known.view, run) == (is_holdable(known.hidden, run) and is_enough(rest))
  }

  if is_candidate(known, run) {
    if is_holdable(known.hidden, run) and is_enough(rest) {
      allowed_is_possible(known, run, rest)
    } else {
      possible_is_allowed(known, run, rest)
    }
  }
}

proof fn possible_is_allowed(known: Knowledge, run: Run, rest: Hidden) {
  require is_candidate(known, run) and is_left_after(rest, known.hidden, run)
  claim if could_be_played(known.view, run) { is_holdable(known.hidden, run) and is_enough(rest) }

  view = known.view
  prove every hands: Hands {
    if could_lie(view, hands) and may_play_all(view, hands, run) {
      is_holdable(known.hidden, run) and is_enough(rest)
    }
  } by {
    lies_are_sharings(known, hands)
    played_leaves_enough(
      known.hidden,
      rest,
      run,
      known.unseen,
      hands[(view.seat + 1) % 4],
      hands[(view.seat + 2) % 4],
      hands[(view.seat + 3) % 4],
    )
  }
}

// If the rest can be shared out, giving each hand its card back makes a deal that allows the run.
proof fn allowed_is_possible(known: Knowledge, run: Run, rest: Hidden) {
  require is_candidate(known, run) and is_left_after(rest, known.hidden, run)
  require is_holdable(known.hidden, run) and is_enough(rest)
  claim could_be_played(known.view, run)

  left = without(known.unseen, run.cards)
  has_room(known, run)
  stock_counts_the_others(known.hidden, rest, run, known.unseen)
  enough_is_shared(rest, left)
  prove every a: List<Card>, b: List<Card>, c: List<Card> {
    if is_sharing(rest, left, a, b, c) { could_be_played(known.view, run) }
  } by {
    sharing_is_possible(
      known,
      run,
      a + played_by(run, 0),
      b + played_by(run, 1),
      c + played_by(run, 2),
    )
  }
}

proof fn has_room(known: Knowledge, run: Run) {
  require is_candidate(known, run)
  claim has_room_for(known.hidden, known.unseen)
  claim every at in 0..3 {
    if is_in_run(run, at) { known.hidden.hands[at].size > 0 }
  }
}

proof fn sharing_is_possible(known: Knowledge, run: Run, a: [Card], b: [Card], c: [Card]) {
  require is_candidate(known, run) and is_sharing(known.hidden, known.unseen, a, b, c)
  require comes_from_all(a, b, c, run)
  claim could_be_played(known.view, run)

  own = known.view.hand
  hands: Hands = match known.view.seat {
    0 => [own, a, b, c]
    1 => [c, own, a, b]
    2 => [b, c, own, a]
    else => [a, b, c, own]
  }

  lies_are_sharings(known, hands)
}

pub proof fn plays_only_unseen(known: Knowledge, run: Run) {
  require run.first + run.cards.size <= 3 and could_be_played(known.view, run)
  claim every card in run.cards { known.unseen.has(card) }

  view = known.view
  prove every hands: Hands {
    if could_lie(view, hands) and may_play_all(view, hands, run) {
      every card in run.cards { known.unseen.has(card) }
    }
  } by {
    prove every at, card in run.cards { known.unseen.count_of(card) == 1 } by {
      prove hands[(view.seat + 1 + run.first + at) % 4].count_of(card) >= 1
        and deal.copies(view.board.plays, hands, card) == 1
      prove deal.seen_copies(view.board.plays, view.hand, card) == 0
    }
  }
}

// The run is just this card, from the hidden hand whose turn it is.
spec fn is_next_card(view: View, card: Card, run: Run) -> Bool {
  view.board.plays.size < 36
    and run.first < 3
    and view.board.turn == (view.seat + 1 + run.first) % 4
    and run.led == suit_to_follow(view.board, card)
    and run.cards == [card]
}

proof fn next_card_is_a_run(known: Knowledge, card: Card, run: Run) {
  require is_next_card(known.view, card, run)
  claim could_come_next(known.view, card)
    == (known.unseen.has(card) and could_be_played(known.view, run))
  claim known.unseen.has(card) == is_candidate(known, run)

  prove could_come_next(known.view, card) == could_be_played(known.view, run)

  if could_be_played(known.view, run) { plays_only_unseen(known, run) }
}

proof fn own_card_tells_nothing(known: Knowledge, card: Card, next: View) {
  spec view = known.view

  require view.board.turn == view.seat and view.hand.has(card)
  require next.seat == view.seat
    and deal.is_after(next.board, view.board, card)
    and next.hand == view.hand.filter(other => other != card)

  claim are_unseen(known.unseen, next) and describes(known.hidden, next, known.unseen)

  deal.one_more_play(view.board, next.board, card)
  prove view.hand.count(held => held == card) == 1
}

proof fn describes_the_rest(known: Knowledge, card: Card, run: Run, rest: Hidden, next: View) {
  spec view = known.view

  require is_next_card(view, card, run) and known.unseen.has(card)
  require is_left_after(rest, known.hidden, run)
  require next.seat == view.seat
    and deal.is_after(next.board, view.board, card)
    and next.hand == view.hand

  spec left = known.unseen.filter(other => other != card)
  claim are_unseen(left, next) and describes(rest, next, left)

  deal.one_more_play(view.board, next.board, card)
  prove known.unseen.count_of(card) == 1
  taken_out(known.unseen, [card])
  prove left == without(known.unseen, [card])
}
