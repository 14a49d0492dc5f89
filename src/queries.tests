// What the player is told on typing look, try and try hint, in games through the real main.
import server/scenarios
import ./sessions { expect_answers }

test "asking at the first lead, before and between hints" with scenarios {
  expect_answers(
    "--seed 12 --deals 1 --level hard",
    "look\ntry c8\n2\nlook\ntry c8\nhint\ntry 5\nhint\nhint\nt6\nquit\n",
    """
      > look
      Bid first. Then you can look, or try a card.
      > try c8
      Bid first. Then you can look, or try a card.
      > look
        Swell                    now   tricks
        You     ~~~~~~|~~~~~~      0   0 of 2
        Agnes   ~~~~~~|~~~~~~      0   0 of 1
        Bruno   ~~~~~~|~~~~~~      0   0 of 3
        Coral   ~~~~~~|~~~~~~      0   0 of 2
      Still out: Brass 1 2 3 4 6 7 8 9 | Copper 1 2 3 5 7 9 | Silver 1 3 4 5 6 7 8 | Tin 1 2 3 4 5 7
      > try c8
      Copper 8 has strength 8, and may take the trick.
        Threats: Agnes 7 9, Bruno 7 9, Coral 7 9.
        Swell after it: Agnes +3 now, Bruno -3 in #2, Coral +3 in #3, You -3 in #4.
      > hint
      An old hand would play Tin 6.
      > try 5
      Brass 5 has strength 5, and may take the trick.
        Threats: Agnes 4 6 7 8 9, Bruno 3 4 6 7 8 9, Coral 3 4 6 7 8 9.
        Swell after it: Agnes +2 now, Bruno -2 in #2, Coral +2 in #3, You -2 in #4.
      > hint
      An old hand would play Tin 6.
      > hint
      An old hand would play Tin 8.
      """,
  )
}

test "try alone covers every lead" with scenarios {
  expect_answers(
    "--seed 54 --deals 1 --level easy",
    "2\ntry\nhelp\nquit\n",
    """
      > try
      Brass 1 has strength 1, and can't take the trick.
        Swell after it: Agnes +1 now, Bruno -1 in #2, Coral +1 in #3, You -1 in #4.
      Brass 7 has strength 7, and may take the trick.
        Threats: Agnes 5 6 8 9, Bruno 5 6 8 9, Coral 5 6 8 9.
        Swell after it: Agnes +3 now, Bruno -3 in #2, Coral +3 in #3, You -3 in #4.
      Silver 5 has strength 5, and may take the trick.
        Threats: Agnes 4 6 7, Bruno 3 4 6 7, Coral 3 4 6 7.
        Swell after it: Agnes +2 now, Bruno -2 in #2, Coral +2 in #3, You -2 in #4.
      Silver 8 has strength 8, and may take the trick.
        Threats: Agnes 6 7, Bruno 6 7, Coral 6 7.
        Swell after it: Agnes +3 now, Bruno -3 in #2, Coral +3 in #3, You -3 in #4.
      Silver 9 has strength 9, and may take the trick.
        Threats: Agnes 7, Bruno 7, Coral 7.
        Swell after it: Agnes +3 now, Bruno -3 in #2, Coral +3 in #3, You -3 in #4.
      Tin 6 has strength 6, and may take the trick.
        Threats: Agnes 5, Bruno 4 5, Coral 4 5.
        Swell after it: Agnes +2 now, Bruno -2 in #2, Coral +2 in #3, You -2 in #4.
      Tin 7 has strength 7, and may take the trick.
        Threats: Agnes 5, Bruno 5, Coral 5.
        Swell after it: Agnes +3 now, Bruno -3 in #2, Coral +3 in #3, You -3 in #4.
      Tin 8 has strength 8, and is sure to take the trick.
        Swell after it: Agnes +3 now, Bruno -3 in #2, Coral +3 in #3, You -3 in #4.
      Tin 9 has strength 9, and is sure to take the trick.
        Swell after it: Agnes +3 now, Bruno -3 in #2, Coral +3 in #3, You -3 in #4.
      """,
  )
}

test "a card is sure when the only seat to come lacks the suit" with scenarios {
  expect_answers(
    "--seed 24 --deals 1 --level easy",
    "2\ns9\nb4\nlook\ntry\nquit\n",
    """
      > look
        Swell                    now     #4     #5     #6   tricks
        You     ~~~~~~|^~~~~~     +1     -3     -2      0   0 of 2
        Agnes   ~~~~~~|^^~~~~     +2     -1      0      0   0 of 5
        Bruno   ~~~~~v|~~~~~~     -1     -2     -2     -3   2 of 5
        Coral   ~~~~~~|^^^~~~     +3     +1     -1     -1   0 of 5
      Still out: Brass 6 | Copper 2 3 4 5 6 7 8 9 | Silver 2 4 5 6 | Tin 2 3 4 5 6 8
      Agnes is out of Brass.
      > try
      Brass 1 has strength 2, and can't take the trick.
        Swell after it: Agnes +3 now, Bruno -3 in #4, Coral 0 in #5, You -1 in #6.
      Brass 5 has strength 6, and can't take the trick.
        Swell after it: Agnes +4 now, Bruno -4 in #4, Coral +1 in #5, You -2 in #6.
      Brass 9 has strength 10, and is sure to take the trick.
        Swell after it: Agnes +5 now, Bruno -5 in #4, Coral +2 in #5, You -3 in #6.
      """,
  )
}

test "a card thrown off suit can't take the trick" with scenarios {
  expect_answers(
    "--seed 4 --deals 1 --level easy",
    "2\nc5\nb6\nt7\nlook\ntry\nquit\n",
    """
      > look
        Swell                    now     #5     #6     #7   tricks
        You     ~~~~~~|~~~~~~      0     -1     -3      0   0 of 2
        Agnes   ~~~~~v|~~~~~~     -1     -2     -1      0   1 of 2
        Bruno   ~vvvvv|~~~~~~     -5      0     -1     -1   2 of 2
        Coral   ~~~~~v|~~~~~~     -1     +2     -2     -2   0 of 4
      Still out: Brass 2 5 8 9 | Copper 1 3 7 | Silver 1 2 3 6 8 9 | Tin 1 3 8
      > try
      Brass 3 has strength 3, and can't take the trick.
        Swell after it: Agnes 0 now, Bruno -1 in #5, Coral -1 in #6, You -1 in #7.
      Copper 4 has strength 4, and can't take the trick.
        Swell after it: Agnes +1 now, Bruno -2 in #5, Coral 0 in #6, You -2 in #7.
      Copper 9 has strength 9, and can't take the trick.
        Swell after it: Agnes +2 now, Bruno -3 in #5, Coral +1 in #6, You -3 in #7.
      Silver 4 has strength 4, and can't take the trick.
        Swell after it: Agnes +1 now, Bruno -2 in #5, Coral 0 in #6, You -2 in #7.
      Silver 5 has strength 5, and can't take the trick.
        Swell after it: Agnes +1 now, Bruno -2 in #5, Coral 0 in #6, You -2 in #7.
      Silver 7 has strength 7, and can't take the trick.
        Swell after it: Agnes +2 now, Bruno -3 in #5, Coral +1 in #6, You -3 in #7.
      """,
  )
}

test "a lead is sure when the suit's other cards can't rise above it" with scenarios {
  expect_answers(
    "--seed 128 --deals 1 --level easy",
    "2\nc5\nc4\nt8\nlook\ntry c8\ntry t5\nquit\n",
    """
      > look
        Swell                    now     #5     #6   tricks
        You     ~~~~~v|~~~~~~     -1     +1     -3   1 of 2
        Agnes   ~~~~vv|~~~~~~     -2     -1     -3   0 of 3
        Bruno   ~~~~~v|~~~~~~     -1     +1     -1   0 of 0
        Coral   ~~vvvv|~~~~~~     -4      0     -3   2 of 4
      Still out: Brass 2 4 5 6 7 8 9 | Copper 2 6 | Silver 2 5 6 7 8 9 | Tin 2 3 4
      Agnes is out of Copper.
      Bruno is out of Copper and Tin.
      > try c8
      Copper 8 has strength 7, and is sure to take the trick.
        Swell after it: Agnes +1 now, Bruno -2 in #5, Coral 0 in #6, You -3 in #7.
      > try t5
      Tin 5 has strength 4, and is sure to take the trick.
        Swell after it: Agnes 0 now, Bruno -1 in #5, Coral -1 in #6, You -2 in #7.
      """,
  )
}

test "waves stop at the last trick, and a new deal forgets the old one" with scenarios {
  expect_answers(
    "--seed 2 --deals 2 --level easy",
    "2\nb5\ns1\nc1\nc4\nt9\nc7\ntry\nc3\ntry\nc2\nlook\ntry\n\n3\nlook\nquit\n",
    """
      > try
      Copper 2 has strength 2, and can't take the trick.
        Swell after it: Agnes +1 now, Bruno -3 in #8, Coral 0 in #9.
      Copper 3 has strength 3, and can't take the trick.
        Swell after it: Agnes +1 now, Bruno -3 in #8, Coral 0 in #9.
      Silver 6 has strength 6, and can't take the trick.
        Swell after it: Agnes +2 now, Bruno -4 in #8, Coral +1 in #9.
      > try
      Copper 2 has strength 1, and can't take the trick.
        Swell after it: Bruno -1 in #9.
      Silver 6 has strength 5, and can't take the trick.
        Swell after it: Bruno -2 in #9.
      > look
        Swell                    now   tricks
        You     ~~~~~~|^~~~~~     +1   1 of 2
        Agnes   ~~~~vv|~~~~~~     -2   4 of 1
        Bruno   ~~~~~~|~~~~~~      0   2 of 3
        Coral   ~~~~~~|~~~~~~      0   1 of 1
      Still out: nothing
      Agnes is out of Copper.
      Bruno is out of Brass.
      Coral is out of Brass, Copper and Tin.
      > try
      Silver 6 has strength 7, and can't take the trick.
        Its wave reaches no card.
      > look
        Swell                    now     #2     #3     #4   tricks
        You     ~~~~~~|^^^~~~     +3     -1     +3      0   0 of 3
        Agnes   ~~~~~~|~~~~~~      0     -3     +1     -3   0 of 4
        Bruno   ~~~~~~|^^^~~~     +3      0     +3     -1   0 of 2
        Coral   ~~~~~~|^~~~~~     +1     -3      0     -3   0 of 4
      Still out: Brass 2 3 4 6 7 8 9 | Copper 1 2 4 5 7 8 9 | Silver 1 4 5 9 | Tin 1 2 3 6 7 9
      """,
  )
}

test "a card is named, or refused, as it would be in play" with scenarios {
  expect_answers(
    "--seed 22 --deals 1 --level easy",
    "2\nc4\ntry\ntry b7\ntry t9\ntry 2\ntry x\n TRY  Tin 8 \ntry 4t\nt4\nquit\n",
    """
      > try
      Tin 2 has strength 2, and can't take the trick.
        Swell after it: Bruno +2 in #3, Coral -2 in #4, You -1 in #5.
      Tin 4 has strength 4, and can't take the trick.
        Swell after it: Bruno +1 in #3, Coral -1 in #4, You -2 in #5.
      Tin 8 has strength 8, and is sure to take the trick.
        Swell after it: Bruno 0 in #3, Coral 0 in #4, You -3 in #5.
      > try b7
      You have Tin, so you must follow suit.
      > try t9
      You don't hold Tin 9.
      > try 2
      Tin 2 has strength 2, and can't take the trick.
        Swell after it: Bruno +2 in #3, Coral -2 in #4, You -1 in #5.
      > try x
      Type one of t2 t4 t8, or help.
      > TRY  Tin 8
      Tin 8 has strength 8, and is sure to take the trick.
        Swell after it: Bruno 0 in #3, Coral 0 in #4, You -3 in #5.
      > try 4t
      Tin 4 has strength 4, and can't take the trick.
        Swell after it: Bruno +1 in #3, Coral -1 in #4, You -2 in #5.
      """,
  )
}

test "a card that's ahead can't take the trick if it's bound to be beaten" with scenarios {
  expect_answers(
    "--seed 83 --deals 1 --level easy",
    "2\nt6\nt7\nb2\nb5\nlook\ntry\nquit\n",
    """
      > look
        Swell                    now     #6     #7     #8   tricks
        You     ~~~vvv|~~~~~~     -3      0     -2      0   1 of 2
        Agnes   ~~~~vv|~~~~~~     -2      0     -1      0   1 of 5
        Bruno   ~~~~vv|~~~~~~     -2      0     -1      0   1 of 2
        Coral   ~~~~vv|~~~~~~     -2      0     -3     -1   1 of 1
      Still out: Copper 1 2 3 4 7 8 9 | Silver 2 4 7 8 9 | Tin 2 8
      Coral is out of Tin.
      > try
      Silver 3 has strength 0, and can't take the trick.
        Swell after it: Agnes -1 now, Bruno -1 in #6, Coral -2 in #7, You -1 in #8.
      Silver 5 has strength 2, and may take the trick.
        Threats: Agnes 4 7 8 9, Bruno 2 4 7 8 9.
        Swell after it: Agnes 0 now, Bruno -2 in #6, Coral -1 in #7, You -2 in #8.
      """,
  )
}

test "try hint tells of the card that a hint would name" with scenarios {
  expect_answers(
    "--seed 12 --deals 1 --level hard",
    "2\ntry hint\ntin 6\nquit\n",
    """
      > try hint
      An old hand would play Tin 6.
      Tin 6 has strength 6, and may take the trick.
        Threats: Agnes 5 7, Bruno 4 5 7, Coral 4 5 7.
        Swell after it: Agnes +2 now, Bruno -2 in #2, Coral +2 in #3, You -2 in #4.
      """,
  )
}

test "try hint repeats the card of a hint in the same turn" with scenarios {
  expect_answers(
    "--seed 14 --deals 1 --level easy",
    "2\nhint\ntry hint\ntry hint\nquit\n",
    """
      > hint
      An old hand would play Brass 1.
      > try hint
      An old hand would play Brass 1.
      Brass 1 has strength 1, and can't take the trick.
        Swell after it: Agnes +1 now, Bruno -1 in #2, Coral +1 in #3, You -1 in #4.
      > try hint
      An old hand would play Brass 1.
      Brass 1 has strength 1, and can't take the trick.
        Swell after it: Agnes +1 now, Bruno -1 in #2, Coral +1 in #3, You -1 in #4.
      """,
  )
}

// These are the three hints that seed 12 gives above, of which the last differs.
test "try hint doesn't use up a hint" with scenarios {
  expect_answers(
    "--seed 12 --deals 1 --level hard",
    "2\ntry hint\ntry hint\nhint\nhint\ntry hint\nhint\nquit\n",
    """
      > try hint
      An old hand would play Tin 6.
      Tin 6 has strength 6, and may take the trick.
        Threats: Agnes 5 7, Bruno 4 5 7, Coral 4 5 7.
        Swell after it: Agnes +2 now, Bruno -2 in #2, Coral +2 in #3, You -2 in #4.
      > try hint
      An old hand would play Tin 6.
      Tin 6 has strength 6, and may take the trick.
        Threats: Agnes 5 7, Bruno 4 5 7, Coral 4 5 7.
        Swell after it: Agnes +2 now, Bruno -2 in #2, Coral +2 in #3, You -2 in #4.
      > hint
      An old hand would play Tin 6.
      > hint
      An old hand would play Tin 6.
      > try hint
      An old hand would play Tin 6.
      Tin 6 has strength 6, and may take the trick.
        Threats: Agnes 5 7, Bruno 4 5 7, Coral 4 5 7.
        Swell after it: Agnes +2 now, Bruno -2 in #2, Coral +2 in #3, You -2 in #4.
      > hint
      An old hand would play Tin 8.
      """,
  )
}

test "try hint follows the latest hint, whatever was typed since" with scenarios {
  expect_answers(
    "--seed 20 --deals 1 --level medium",
    "2\nhint\nhint\nlook\ntry b5\nx\nhelp\n TRY   Hint \nquit\n",
    """
      > hint
      An old hand would play Brass 5.
      > hint
      An old hand would play Tin 4.
      > look
        Swell                    now   tricks
        You     ~~~~~~|~~~~~~      0   0 of 2
        Agnes   ~~~~~~|~~~~~~      0   0 of 1
        Bruno   ~~~~~~|~~~~~~      0   0 of 4
        Coral   ~~~~~~|~~~~~~      0   0 of 3
      Still out: Brass 1 2 3 7 8 9 | Copper 1 2 3 4 5 6 7 8 9 | Silver 1 3 5 6 8 9 | Tin 2 3 5 6 7 8
      > try b5
      Brass 5 has strength 5, and may take the trick.
        Threats: Agnes 7 8 9, Bruno 3 7 8 9, Coral 3 7 8 9.
        Swell after it: Agnes +2 now, Bruno -2 in #2, Coral +2 in #3, You -2 in #4.
      > TRY   Hint
      An old hand would play Tin 4.
      Tin 4 has strength 4, and may take the trick.
        Threats: Agnes 3 5 6 7 8, Bruno 2 3 5 6 7 8, Coral 2 3 5 6 7 8.
        Swell after it: Agnes +2 now, Bruno -2 in #2, Coral +2 in #3, You -2 in #4.
      """,
  )
}

test "try hint waits for the bids, and ignores a hint about one" with scenarios {
  expect_answers(
    "--seed 13 --deals 1 --level easy",
    "try hint\nhint\n2\ntryhint\ntry hints\ntry hint\nquit\n",
    """
      > try hint
      Bid first. Then you can look, or try a card.
      > hint
      An old hand would bid 2.
      > tryhint
      Type one of b1 b2 b6 b8 c9 s1 s9 t5 t8, or help.
      > try hints
      Type one of b1 b2 b6 b8 c9 s1 s9 t5 t8, or help.
      > try hint
      An old hand would play Silver 9.
      Silver 9 has strength 9, and may take the trick.
        Threats: Agnes 7 8, Bruno 7 8, Coral 7 8.
        Swell after it: Agnes +3 now, Bruno -3 in #2, Coral +3 in #3, You -3 in #4.
      """,
  )
}

test "try hint forgets a hint from an earlier turn" with scenarios {
  expect_answers(
    "--seed 22 --deals 1 --level easy",
    "2\nhint\nc4\ntry hint\ntin 8\nquit\n",
    """
      > hint
      An old hand would play Silver 3.
      > try hint
      An old hand would play Tin 8.
      Tin 8 has strength 8, and is sure to take the trick.
        Swell after it: Bruno 0 in #3, Coral 0 in #4, You -3 in #5.
      """,
  )
}

test "try hint tells of a card thrown off suit" with scenarios {
  expect_answers(
    "--seed 4 --deals 1 --level easy",
    "2\nc5\nb6\nt7\ntry hint\nquit\n",
    """
      > try hint
      An old hand would play Copper 4.
      Copper 4 has strength 4, and can't take the trick.
        Swell after it: Agnes +1 now, Bruno -2 in #5, Coral 0 in #6, You -2 in #7.
      """,
  )
}

test "try hint tells of the last card" with scenarios {
  expect_answers(
    "--seed 2 --deals 1 --level easy",
    "2\nb5\ns1\nc1\nc4\nt9\nc7\nc3\nc2\ntry hint\n\n",
    """
      > try hint
      An old hand would play Silver 6.
      Silver 6 has strength 7, and can't take the trick.
        Its wave reaches no card.
      """,
  )
}
