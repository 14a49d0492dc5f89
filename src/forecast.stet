// Whether a card will take the trick, for all that its holder knows.
part proofs/forecast

import ./board { Board, Play, waves_at, winner }
import ./cards { Card, Rank, Seat, Suit }
import ./deal { Deal, View, suit_to_follow }
import ./endings { Ending, is_legal, is_possible, possible_endings }
import ./waves { wave_height }

// A rank of the suit led, which this later seat could play with more strength.
pub data Threat { seat: Seat, rank: Rank }

pub type Forecast = sure_to_take | may_take(Set<Threat>) | cannot_take

// Tries the card, for the seat whose turn it is, against every way that the trick could end.
pub fn forecast(view: View, card: Card) -> Forecast {
  require view.seat == view.board.turn and not view.board.is_over()
  claim (result is :cannot_take) == not could_win(view, card)
  claim (result is :may_take(_)) == (could_win(view, card) and could_lose(view, card))
  claim if result is :may_take(listed) {
    every threat: Threat { listed.has(threat) == could_beat(view, card, threat) }
  }

  led = view.board.suit_led() else card.suit
  own = view.board.open_trick().size
  endings = possible_endings(view, led)
  var can_win = false, can_lose = false, threats = Set<Threat>()
  for done, ending in endings {
    invariant can_win == any tried in endings[..done] { takes(view.board, card, tried) }
    invariant can_lose == any tried in endings[..done] { not takes(view.board, card, tried) }
    invariant every threat: Threat {
      threats.has(threat)
        == any tried in endings[..done] { is_beaten_by(view.board, card, tried, threat) }
    }

    prove endings.has(ending)
    trick = finished_trick(copy view.board, card, ending)
    if winner(trick) == own { can_win = true } else { can_lose = true }
    add_threats(edit threats, trick, own)
  }

  prove led == suit_to_follow(view.board, card)
  if not can_win { :cannot_take } else if can_lose { :may_take(threats) } else { :sure_to_take }
}

fn finished_trick(take position: Board, card: Card, ending: [Card]) -> List<Play> {
  proved require position.plays.size < 36 and ending.size == 3 - position.plays.size % 4
  claim result.size == 4
  claim (winner(result) == old position.plays.size % 4) == takes(old position, card, ending)
  claim every threat: Threat {
    shows_threat(result, old position.plays.size % 4, threat)
      == is_beaten_by(old position, card, ending, threat)
  }

  spec start = position
  position.put(card)
  for at, later in ending {
    invariant continues(position.plays, start, card, ending[..at])
    invariant at == ending.size or position.turn == (start.turn + 1 + at) % 4

    position.put(later)
  }

  proof ends_as_foreseen(start, card, ending, position)
  position.last_trick()
}

// Adds the cards that came after the one at `own`, followed suit and were stronger.
fn add_threats(edit threats: Set<Threat>, trick: [Play], own: Size) {
  require own < trick.size
  claim every threat: Threat {
    threats.has(threat) == ((old threats).has(threat) or shows_threat(trick, own, threat))
  }

  for at in own + 1..trick.size {
    play = trick[at]
    if play.card.suit == trick[0].card.suit and play.strength > trick[own].strength {
      threats.add(Threat { seat: play.seat, rank: play.card.rank })
    }
  }
}

spec fn could_win(view: View, card: Card) -> Bool {
  any ending: Ending {
    is_possible(view, suit_to_follow(view.board, card), ending) and takes(view.board, card, ending)
  }
}

spec fn could_lose(view: View, card: Card) -> Bool {
  any ending: Ending {
    is_possible(view, suit_to_follow(view.board, card), ending)
      and not takes(view.board, card, ending)
  }
}

spec fn could_beat(view: View, card: Card, threat: Threat) -> Bool {
  any ending: Ending {
    is_possible(view, suit_to_follow(view.board, card), ending)
      and is_beaten_by(view.board, card, ending, threat)
  }
}
