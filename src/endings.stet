// The ways in which the other seats could finish a trick, for all that one seat knows.
import ./cards { Card, Suit, seat_count }
import ./deal { Hands, View, could_lie, may_play }
import ./knowledge { Knowledge, Run, could_be_played, plays_only_unseen }

// A card for each seat that has yet to play, in the order of play.
pub type Ending = List<Card>

// Returns each ending that's legal, after a lead of this suit, in some deal that fits the view.
pub fn possible_endings(view: View, led: Suit) -> List<Ending> {
  require view.seat == view.board.turn and not view.board.is_over()
  claim every ending: Ending { result.has(ending) == is_possible(view, led, ending) }

  known = Knowledge.of(view)
  later_seats = seat_count - 1 - view.board.open_trick().size
  prove every ending: Ending {
    is_possible(view, led, ending)
      == (ending.size == later_seats
        and could_be_played(view, Run { first: 0, led, cards: ending }))
  }

  prove every ending: Ending {
    if is_possible(view, led, ending) {
      every card in ending { known.unseen.has(card) }
    }
  } by {
    plays_only_unseen(known, Run { first: 0, led, cards: ending })
  }

  sequences(known.unseen, later_seats)
    .filter(ending => known.allows(Run { first: 0, led, cards: ending }))
}

pub spec fn is_possible(view: View, led: Suit, ending: [Card]) -> Bool {
  any hands: Hands {
    could_lie(view, hands) and is_legal(view, hands, led, ending)
  }
}

// The ending finishes the trick, and each later seat may play its card from these hands. This is
// the rule that `try` is held to, so it's worded apart from Knowledge's may_play_all.
pub spec fn is_legal(view: View, hands: Hands, led: Suit, ending: [Card]) -> Bool {
  ending.size == 3 - view.board.plays.size % 4
    and every at, card in ending { may_play(hands[(view.seat + 1 + at) % 4], led, card) }
}

// Every list of this size that can be made from the options, with repeats.
fn sequences(options: [Card], size: Size) -> List<Ending> {
  claim every list: Ending {
    result.has(list) == (list.size == size and every card in list { options.has(card) })
  }

  if size == 0 { return [[]] }
  starts = sequences(options, size - 1)
  lists = starts.flat_map(start => options.map(card => start + [card]))
  prove every list: Ending {
    if list.size == size and every card in list { options.has(card) } { lists.has(list) }
  } by {
    prove list == list[..size - 1] + [list[size - 1]]
    prove starts.has(list[..size - 1]) and options.has(list[size - 1])
    prove options.map(card => list[..size - 1] + [card]).has(list)
  }

  lists
}
