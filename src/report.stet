// The words and charts of the log.
import ./board { Board, Play, winner }
import ./cards { Card, Seat, Suit, hand_size, seat_after, seat_count }
import ./deal { View, legal_cards }
import ./forecast { Threat, forecast }
import ./score { Bid, Bids }
import ./waves { wave_life, wave_size, wave_stop }

pub const player: Seat = 0

pub table name(seat: Seat) -> Str {
  0 => "You"
  1 => "Agnes"
  2 => "Bruno"
  3 => "Coral"
}

// "You bid" or "Agnes bids".
pub fn does(seat: Seat, verb: Str) -> Text {
  if seat == player { "{name(seat)} {verb}" } else { "{name(seat)} {verb}s" }
}

fn signed(number: Int) -> Text {
  if number > 0 { "+{number}" } else { "{number}" }
}

fn column(text: Str) -> Text { text.pad_start(7) }

fn row_title(seat: Seat) -> Text { "  {name(seat).pad_end(6)}" }

pub fn hand(held: [Card]) -> Text { "Your hand: {by_suit(held)}" }

fn by_suit(held: [Card]) -> Text {
  var groups = List<Text>()
  for suit in Suit.all {
    ranks = held.filter(card => card.suit == suit).map(card => "{card.rank}").sorted()
    if not ranks.is_empty() { groups.push("{suit.title} {ranks.join(" ")}") }
  }

  groups.join(" | ")
}

// The swell at each seat, in this trick and in those that the waves so far will reach.
pub fn swell_chart(position: Board, bids: Bids) -> List<Text> {
  now = position.trick()
  end = if position.plays.last() is some(play) { min(play.trick + wave_life, hand_size) } else { 1 }
  var heading = "  Swell   {" ".repeat(13)}{column("now")}"
  for later in now + 1..end { heading.add(column("#{later + 1}")) }
  var lines: List<Text> = ["{heading}   tricks"]
  for seat in 0..seat_count {
    var line = "{row_title(seat)}  {gauge(position.swell.at(now, seat))}"
    for trick in now..end { line.add(column(signed(position.swell.at(trick, seat)))) }
    lines.push("{line}   {position.taken[seat]} of {bids[seat]}")
  }

  lines
}

// Draws a trough to the left of the waterline, and a crest to the right.
fn gauge(height: Int) -> Text {
  trough = "v".repeat(max(-height, 0)).pad_start(6, '~')
  crest = "^".repeat(max(height, 0)).pad_end(6, '~')
  "{trough}|{crest}"
}

// The last card that was played, with the sum that makes its strength.
pub fn last_play(position: Board) -> Text {
  at = position.plays.size - 1
  play = position.plays[at]
  swell = play.strength - play.card.rank
  sum = "{play.card.rank} {if swell < 0 { "-" } else { "+" }} {swell.abs()} = {play.strength}"
  follows = play.card.suit == position.plays[at - at % seat_count].card.suit
  picture = if follows { strength_bar(play) } else { "(off suit)" }
  wave = "wave +{wave_size(play.card.rank)} to {name(seat_after(play.seat))}"
  "{row_title(play.seat)}  {"{play.card}".pad_end(10)}{sum.pad_end(12)}{picture.pad_end(16)}{wave}"
}

// Draws the rank as #, with + for what the swell added and a dot for what it took away.
fn strength_bar(play: Play) -> Text {
  rank = play.card.rank
  if play.strength >= rank {
    return "{"#".repeat(rank)}{"+".repeat(play.strength - rank)}"
  }

  "#".repeat(max(play.strength, 0)).pad_end(rank, '.')
}

pub fn trick_result(trick: [Play]) -> Text {
  best = trick[winner(trick)]
  rivals = trick.filter(play => play.card.suit == best.card.suit and play.seat != best.seat)
  var text = "{does(best.seat, "take")} the trick"
  if rivals.any(play => play.strength == best.strength) { text.add(", as the first in a tie") }
  passed = rivals.filter(play => play.card.rank > best.card.rank and play.strength < best.strength)
  if passed.max_by(play => play.card.rank) is some(rival) {
    return "{text}. The swell carried {best.card} past {rival.card}!"
  }

  "{text}."
}

// The cards that may be played, in the order that a hand is shown.
fn legal_in_order(view: View) -> List<Card> {
  legal_cards(view.hand, view.board.suit_led()).sorted_by(card => card.code())
}

// What the player needs to know to choose a card.
pub fn card_prompt(view: View) -> List<Text> {
  position = view.board
  trick = position.open_trick()
  legal = legal_in_order(view)
  if position.suit_led() is some(led) and not legal.any(card => card.suit == led) {
    return [hand(view.hand), "You have no {led.title}, so play any card. Only its wave counts."]
  }

  swell = "The swell at your seat is {signed(position.swell.at(position.trick(), view.seat))}"
  aim = if trick.is_empty() { "you lead" } else { "{trick[winner(trick)].strength} is to beat" }
  strengths = legal.map(card => {
    mark = if not trick.is_empty() and position.would_be_ahead(card) { " (ahead)" } else { "" }
    "{card.code()}={position.strength(card)}{mark}"
  })

  [hand(view.hand), "{swell}, and {aim}.", "Strengths: {strengths.join(", ")}"]
}

// The answer to `look`: the swell as it now stands, and all that's known of the other hands.
pub fn look(view: View, bids: Bids) -> List<Text> {
  var lines = swell_chart(view.board, bids)
  unseen = view.unseen()
  lines.push(if unseen.is_empty() { "Still out: nothing" } else { "Still out: {by_suit(unseen)}" })
  for seat in 0..seat_count {
    lacking = Suit.all.filter(suit => view.board.has_shown_lack(seat, suit))
    if seat == view.seat or lacking.is_empty() { continue }
    lines.push("{name(seat)} is out of {listed(lacking.map(suit => "{suit.title}"))}.")
  }

  lines
}

// "Tin", "Brass and Tin" or "Brass, Copper and Tin".
fn listed(words: [Text]) -> Text {
  last = words.size - 1
  if last == 0 { words[0] } else { "{words[..last].join(", ")} and {words[last]}" }
}

pub fn hint(card: Card) -> Text { "An old hand would play {card}." }

pub fn try_hint(view: View, card: Card) -> List<Text> { [hint(card)] + try_card(view, card) }

pub fn try_all(view: View) -> List<Text> {
  legal_in_order(view).flat_map(card => try_card(view, card))
}

// What the card would do, if it were played now.
pub fn try_card(view: View, card: Card) -> List<Text> {
  start = "{card} has strength {view.board.strength(card)}, and"
  wave = swell_after(view.board, card)
  match forecast(view, card) {
    :sure_to_take => ["{start} is sure to take the trick.", wave]
    :may_take(threats) => ["{start} may take the trick.", threat_line(threats), wave]
    :cannot_take => ["{start} can't take the trick.", wave]
  }
}

fn threat_line(threats: Set<Threat>) -> Text {
  var groups = List<Text>()
  for seat in 0..seat_count {
    ranks = threats.filter(threat => threat.seat == seat).map(threat => "{threat.rank}").sorted()
    if not ranks.is_empty() { groups.push("{name(seat)} {ranks.join(" ")}") }
  }

  "  Threats: {groups.join(", ")}."
}

// The whole swell at each stop of the card's wave where a card has yet to be played.
fn swell_after(take position: Board, card: Card) -> Text {
  (now, from) = (position.trick(), position.turn)
  position.put(card)
  first = if position.open_trick().is_empty() { now + 1 } else { now }
  var stops = List<Text>()
  for trick in first..min(now + wave_life, hand_size) {
    seat = wave_stop(from, card.rank, trick - now).seat
    time = if trick == now { "now" } else { "in #{trick + 1}" }
    stops.push("{name(seat)} {signed(position.swell.at(trick, seat))} {time}")
  }

  if stops.is_empty() {
    "  Its wave reaches no card."
  } else {
    "  Swell after it: {stops.join(", ")}."
  }
}

// The scores after a deal, where `totals` already includes it.
pub fn scores(bids: Bids, taken: [Int; seat_count], totals: [Int; seat_count]) -> List<Text> {
  var lines: List<Text> = ["  Scores{["bid", "took", "points", "total"].map(column).join("")}"]
  for seat, bid in bids {
    cells = ["{bid}", "{taken[seat]}", signed(score.points(bid, taken[seat])), "{totals[seat]}"]
    lines.push("{row_title(seat)}{cells.map(cell => column(cell)).join("")}")
  }

  lines
}

pub fn game_result(totals: [Int; seat_count]) -> Text {
  best = totals.max() else panic("there are four totals")
  var winners = List<Seat>()
  for seat, total in totals {
    if total == best { winners.push(seat) }
  }

  points = best.with_noun("point", "points")
  if winners is [only] { return "{does(only, "win")} with {points}." }
  "{winners.map(seat => "{name(seat)}").join(" and ")} share the win with {points}."
}
