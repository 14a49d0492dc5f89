// Whether a card will take the trick, for all that its holder knows.
import ./board { Board, Play, winner }
import ./cards { Card, Rank, Seat }
import ./deal { View }
import ./endings { possible_endings }

// A rank of the suit led, which this later seat could play with more strength.
pub data Threat { seat: Seat, rank: Rank }

pub type Forecast = sure_to_take | may_take(Set<Threat>) | cannot_take

// Tries the card, for the seat whose turn it is, against every way that the trick could end.
pub fn forecast(view: View, card: Card) -> Forecast {
  require view.seat == view.board.turn and not view.board.is_over()

  led = view.board.suit_led() else card.suit
  own = view.board.open_trick().size
  var can_win = false, can_lose = false, threats = Set<Threat>()
  for ending in possible_endings(view, led) {
    trick = finished_trick(copy view.board, card, ending)
    if winner(trick) == own { can_win = true } else { can_lose = true }
    for play in trick[own + 1..] {
      if play.card.suit == led and play.strength > trick[own].strength {
        threats.add(Threat { seat: play.seat, rank: play.card.rank })
      }
    }
  }

  if not can_win { :cannot_take } else if can_lose { :may_take(threats) } else { :sure_to_take }
}

fn finished_trick(take position: Board, card: Card, ending: [Card]) -> List<Play> {
  position.put(card)
  for later in ending { position.put(later) }
  position.last_trick()
}
