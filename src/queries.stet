// What `look` and `try` answer, from the player's view alone.
import random { Rng }
import ./cards { Card }
import ./deal { Deal, View, is_accepted }
import ./hint
import ./reply { Query }
import ./report { player }
import ./score { Bids }

// `hinted` is the card that this turn's latest hint named, and `adviser` is the hints' generator.
pub fn answer(query: Query, view: View, bids: Bids, hinted: Card?, adviser: Rng) -> List<Text> {
  proved require if hinted is some(card) { is_accepted(view, card) }

  // A try hint tells of the hinted card, or else of the next hint's, and that card may be played.
  claim if query is :try_hint {
    card = hinted else hint.for_card(view, bids, adviser).card
    is_accepted(view, card) and result == [report.hint(card)] + report.try_card(view, card)
  }

  // A try of a legal card by its name gives those same lines, without the hint's.
  claim if query is :try_card(named)
      and Card.parse(named) is some(card)
      and is_accepted(view, card) {
    result == report.try_card(view, card)
  }

  match query {
    :look => report.look(view, bids)
    :try_all => report.try_all(view)
    :try_hint => report.try_hint(view, hinted else hint.for_card(view, bids, adviser).card)
    :try_card(named) => {
      card = reply.read_card(named, view.hand, view.board.suit_led()) catch mistake {
        return [mistake.advice]
      }

      report.try_card(view, card)
    }
  }
}

// An answer is the same however the cards that the player can't see really lie.
pub proof fn answer_hides_other_hands(
  query: Query,
  one: Deal,
  other: Deal,
  bids: Bids,
  hinted: Card?,
  adviser: Rng,
) {
  require identical(one.board, other.board) and one.hands[player] == other.hands[player]
  require if hinted is some(card) { is_accepted(one.view(player), card) }
  claim answer(query, one.view(player), bids, hinted, adviser)
    == answer(query, other.view(player), bids, hinted, adviser)
}
