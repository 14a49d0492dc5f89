// Short ways to write down cards and positions.
import ./board { Board }
import ./cards { Card, Seat }

pub fn card(code: Str) -> Card { Card.parse(code) else panic("that isn't a card") }

pub fn hand(codes: Str) -> List<Card> { codes.words().map(code => card(code)) }

pub fn board_after(leader: Seat, codes: Str) -> Board {
  var position = Board.new(leader)
  for played in hand(codes) { position.put(played) }
  position
}
