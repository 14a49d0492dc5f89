import ./helpers { board_after, deal_around }

fn result_of(codes: Str) -> Text { trick_result(board_after(0, codes).plays) }

fn prompt_after(leader: Seat, played: Str, codes: Str) -> List<Text> {
  card_prompt(deal_around(board_after(leader, played), player, helpers.hand(codes)).view(player))
}

expect hand(helpers.hand("t4 b9 t1 b2")) == "Your hand: Brass 2 9 | Tin 1 4"

test "the chart shows the swell now and to come" {
  expect swell_chart(board_after(0, "b9 b7 b4 b1 c1 c2 c3 c4"), [0, 1, 2, 3]) == [
    "  Swell                    now     #4     #5   tricks",
    "  You     ~~~~~~|^^~~~~     +2     -2     -2   1 of 0",
    "  Agnes   ~~~~~~|^~~~~~     +1     -2     -1   1 of 1",
    "  Bruno   ~~~~~v|~~~~~~     -1     -1     -1   0 of 2",
    "  Coral   ~~~~~~|^^~~~~     +2     +1     -1   0 of 3",
  ]
}

test "a play shows its rank, the swell and its strength" {
  expect last_play(board_after(0, "b9 b7"))
    == "  Agnes   Brass 7   7 + 3 = 10  #######+++      wave +3 to Bruno"
  expect last_play(board_after(0, "b9 b7 b8 b1 c5"))
    == "  Bruno   Copper 5  5 - 3 = 2   ##...           wave +2 to Coral"
  expect last_play(board_after(0, "b9 b7 b8 b1 c1"))
    == "  Bruno   Copper 1  1 - 3 = -2  .               wave +1 to Coral"
  expect last_play(board_after(2, "b1 t2"))
    == "  Coral   Tin 2     2 + 1 = 3   (off suit)      wave +1 to You"
}

test "a trick's result says when a tie or the swell decided it" {
  expect result_of("b9 b1 b2 t9") == "You take the trick."
  expect result_of("b9 b6 b1 b2") == "You take the trick, as the first in a tie."
  expect result_of("b9 b7 b1 b2")
    == "Agnes takes the trick. The swell carried Brass 7 past Brass 9!"
}

test "a winner isn't said to have passed a card that it only tied with" {
  // Brass 6 and Brass 7 both have a strength of 8.
  expect result_of("b5 b6 b3 b7") == "Agnes takes the trick, as the first in a tie."

  // Brass 7 and Brass 9 both have a strength of 10, and Brass 8 has 8.
  expect result_of("b8 b7 t1 b9")
    == "Agnes takes the trick, as the first in a tie. The swell carried Brass 7 past Brass 8!"
}

test "the player's choices come with their strengths" {
  expect prompt_after(0, "", "t1 b2 c1 c2 c3 s4 s5 s6 s7")[1..] == [
    "The swell at your seat is 0, and you lead.",
    "Strengths: b2=2, c1=1, c2=2, c3=3, s4=4, s5=5, s6=6, s7=7, t1=1",
  ]
  expect prompt_after(3, "b8", "b6 t9 b5 c1 c2 c3 s1 s2 s3")[1..]
    == ["The swell at your seat is +3, and 8 is to beat.", "Strengths: b5=8, b6=9 (ahead)"]
  expect prompt_after(3, "b8", "t9 t1 t2 c1 c2 c3 s1 s2 s3")[1..]
    == ["You have no Brass, so play any card. Only its wave counts."]
}

test "a look shows this trick's waves, the cards still out and the opponents' lacks" {
  held = helpers.hand("c2 c3 c4 c5 c6 c7 c8 c9")
  view = deal_around(board_after(1, "t9 t1 s1 c1 s9 s2 b1"), player, held).view(player)

  expect look(view, [0, 1, 2, 3]) == [
    "  Swell                    now     #3     #4     #5   tricks",
    "  You     ~~~~~~|~~~~~~      0     +2     +2      0   0 of 0",
    "  Agnes   ~~~~~v|~~~~~~     -1      0     -2     -3   1 of 1",
    "  Bruno   ~~~~~~|^^~~~~     +2     +1      0     -1   0 of 2",
    "  Coral   ~~~~vv|~~~~~~     -2     -2     -1     -1   0 of 3",
    "Still out: Brass 2 3 4 5 6 7 8 9 | Silver 3 4 5 6 7 8 | Tin 2 3 4 5 6 7 8",
    "Coral is out of Silver and Tin.",
  ]
}

fn tried_after(leader: Seat, played: Str, codes: Str) -> List<Text> {
  try_all(deal_around(board_after(leader, played), player, helpers.hand(codes)).view(player))
}

test "each card that may be played is tried, in the hand's order" {
  expect tried_after(2, "b7 b1", "b9 t9 b5 c1 c2 c3 s1 s2 s3") == [
    "Brass 5 has strength 6, and can't take the trick.",
    "  Swell after it: Agnes +2 now, Bruno -2 in #2, Coral +2 in #3, You -2 in #4.",
    "Brass 9 has strength 10, and may take the trick.",
    "  Threats: Agnes 8.",
    "  Swell after it: Agnes +3 now, Bruno -3 in #2, Coral +3 in #3, You -3 in #4.",
  ]
}

test "the last card's first crest is left out" {
  expect tried_after(1, "b1 b2 b3", "b9 t9 t5 c1 c2 c3 s1 s2 s3") == [
    "Brass 9 has strength 10, and is sure to take the trick.",
    "  Swell after it: Bruno -3 in #2, Coral +3 in #3, You -3 in #4.",
  ]
}

test "the scores show each bid beside what came of it" {
  expect scores([2, 0, 3, 3], [2, 0, 6, 1], [15, 22, -6, 0]) == [
    "  Scores    bid   took points  total",
    "  You         2      2    +15     15",
    "  Agnes       0      0     +5     22",
    "  Bruno       3      6     -6     -6",
    "  Coral       3      1     -4      0",
  ]
}

expect game_result([14, 2, 0, -4]) == "You win with 14 points."
expect game_result([-4, -2, -6, -4]) == "Agnes wins with -2 points."
expect game_result([12, 2, 12, 0]) == "You and Bruno share the win with 12 points."
