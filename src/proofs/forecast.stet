// What it means for an ending to leave a card the winner, and why the board agrees.
part of forecast

spec fn own_strength(start: Board, card: Card) -> Int {
  card.rank + waves_at(start.plays, start.plays.size / 4, start.turn)
}

// A later card rides the swell so far, and the wave of the card just before it.
spec fn later_strength(start: Board, card: Card, ending: [Card], at: Int) -> Int {
  require 0 <= at < ending.size

  before = if at == 0 { card } else { ending[at - 1] }
  ending[at].rank
    + waves_at(start.plays, start.plays.size / 4, (start.turn + 1 + at) % 4)
    + wave_height(0, before.rank, 0, 1)
}

spec fn beats(start: Board, card: Card, ending: [Card], at: Int) -> Bool {
  0 <= at < ending.size
    and ending[at].suit == suit_to_follow(start, card)
    and later_strength(start, card, ending, at) > own_strength(start, card)
}

spec fn takes(start: Board, card: Card, ending: [Card]) -> Bool {
  card.suit == suit_to_follow(start, card)
    and (every at in start.plays.size / 4 * 4..start.plays.size {
      start.plays[at].card.suit != card.suit or start.plays[at].strength < own_strength(start, card)
    })
    and every at in 0..ending.size { not beats(start, card, ending, at) }
}

spec fn is_beaten_by(start: Board, card: Card, ending: [Card], threat: Threat) -> Bool {
  any at in 0..ending.size {
    beats(start, card, ending, at)
      and threat.seat == (start.turn + 1 + at) % 4
      and threat.rank == ending[at].rank
  }
}

spec fn shows_threat(trick: [Play], own: Int, threat: Threat) -> Bool {
  0 <= own and any at in own + 1..trick.size {
    trick[at].card.suit == trick[0].card.suit
      and trick[at].strength > trick[own].strength
      and threat.seat == trick[at].seat
      and threat.rank == trick[at].card.rank
  }
}

// The plays are the board's, and then the card and the ending, each from the next seat.
spec fn continues(plays: [Play], start: Board, card: Card, ending: [Card]) -> Bool {
  own = start.plays.size
  plays.size == own + 1 + ending.size
    and plays[..own] == start.plays
    and plays[own].card == card
    and plays[own].seat == start.turn
    and every at, later in ending {
      plays[own + 1 + at].card == later and plays[own + 1 + at].seat == (start.turn + 1 + at) % 4
    }
}

proof fn one_more_wave(plays: [Play], at: Int, trick: Int, seat: Int) {
  require 0 <= at < plays.size
  claim waves_at(plays[..at + 1], trick, seat)
    == waves_at(plays[..at], trick, seat)
      + wave_height(plays[at].seat, plays[at].card.rank, trick - plays[at].trick, seat)
}

proof fn has_later_strength(start: Board, card: Card, ending: [Card], end: Board, at: Int) {
  require continues(end.plays, start, card, ending) and ending.size == 3 - start.plays.size % 4
  require 0 <= at < ending.size
  claim end.plays[start.plays.size + 1 + at].strength == later_strength(start, card, ending, at)

  // Add the waves of the cards that came before it, one by one.
  (own, trick, seat) = (start.plays.size, start.plays.size / 4, (start.turn + 1 + at) % 4)
  one_more_wave(end.plays, own, trick, seat)  // The card that's tried.
  if at >= 1 {
    one_more_wave(end.plays, own + 1, trick, seat)  // The ending's first.
  }

  if at >= 2 { one_more_wave(end.plays, own + 2, trick, seat) }  // And its second.
}

proof fn ends_as_foreseen(start: Board, card: Card, ending: [Card], end: Board) {
  require continues(end.plays, start, card, ending) and ending.size == 3 - start.plays.size % 4
  claim (winner(end.last_trick()) == start.plays.size % 4) == takes(start, card, ending)
  claim every threat: Threat {
    shows_threat(end.last_trick(), start.plays.size % 4, threat)
      == is_beaten_by(start, card, ending, threat)
  }

  (trick, own) = (end.last_trick(), start.plays.size % 4)
  prove every at in 0..ending.size {
    trick[own + 1 + at].card == ending[at]
      and trick[own + 1 + at].seat == (start.turn + 1 + at) % 4
      and trick[own + 1 + at].strength == later_strength(start, card, ending, at)
  } by {
    has_later_strength(start, card, ending, end, at)
  }
}

// However the real hands finish the trick, a sure card takes it, one that can't doesn't, and
// whatever beats a card that may was among its threats.
pub proof fn is_never_wrong(real: Deal, card: Card, ending: Ending, end: Board) {
  require not real.board.is_over() and continues(end.plays, real.board, card, ending)
  require is_legal(real.view(real.board.turn), real.hands, suit_to_follow(real.board, card), ending)

  spec trick = end.last_trick()
  spec own = real.board.open_trick().size
  claim if forecast(real.view(real.board.turn), card) returns told {
    match told {
      :sure_to_take => winner(trick) == own
      :cannot_take => winner(trick) != own
      :may_take(threats) => every at, play in trick {
        if play.card.suit == trick[0].card.suit
            and (play.strength > trick[own].strength
              or (at < own and play.strength == trick[own].strength)) {
          at > own and threats.has(Threat { seat: play.seat, rank: play.card.rank })
        }
      }
    }
  }

  view = real.view(real.board.turn)
  prove deal.could_lie(view, real.hands)  // The real hands are one way for the cards to lie.
  prove is_possible(view, suit_to_follow(real.board, card), ending)
  ends_as_foreseen(real.board, card, ending, end)
}
