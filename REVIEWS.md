# Reviews

## 2027-01-07, at 29a87c9
No bug found.

### What I tried
- 1,500 games (3,451 deals) through the built program, at all three levels and with seeds at both ends of their range, against a referee written from README.md and NOTES.md. It checked each line of the log and about 108,000 answers to a random mix of `look`, `try`, `hint`, `try hint` and mistakes, in odd case and spacing. It worked out each verdict and threat for itself. The games included 637 second hints that changed the card, and wins shared by two, three and four.
- Each of those games again without `look`, `try` or the mistakes. The bids, plays and hints were the same.
- Bad and extreme options, bytes that aren't UTF-8, tabs, CR LF, no last newline, a line of 300 MB, closed input, full output, and the game piped into itself.
- 1,000 deals on hard, which took 65 seconds and no more memory than four.
- The first hands of 8,000 seeds in a row, in which each card came about equally often. Over 600 deals at each level, an opponent averaged about 2 points on easy, 6 on medium and 7 on hard.

### For the owner to decide
**A hint can risk a bid that you're sure to make, and doesn't say so.** NOTES.md allows it: a hint plays as an opponent does, for its lead over the other three, so it will gamble your bid to spoil a rival's. A player may well take it for advice on making their own. Following every hint for 1,800 deals, I saw this at trick 8 in 13 of them, and it cost the bid in 4. I didn't count earlier tricks.

With `--seed 99 --deals 1`, answer `1`, `b1`, `c5`, `c6`, `b6`, `t4`, `s3`, `c1` and `hint`. You hold Silver 1 and 9, and need one trick. Silver 9 makes the bid however the cards lie, for +10. The hint is Silver 1, which ends at -2, and also costs Coral her 20. Should a hint put your own bid first, or the help say what it aims for?

## 2027-01-07, at 1d68655
No bug found. I looked where the review above didn't.

### What I tried
- 4,000 deals on hard, following every hint. A separate solver went through each way that the cards could lie, at everyone's tricks 7 and 8 and at your trick 6, looking for a choice that throws a bid away. See below. All four seats averaged about 7 points, and made 53 to 54% of their bids.
- 12,000 deals with wild bids or the heaviest card each time. They reached strengths of -4 and 14, and wins with a total below zero.
- Seeds -50 to 49, each at all three levels, with different bids, plays and numbers of deals. The hands stayed the same. A hundred games started at once without `--seed` got different seeds, and each printed seed gave its opening again.
- A real terminal: Ctrl-D at the start and in the middle of a line, Ctrl-C, a hang-up, stop and continue, arrow keys and pasted lines. Pipes: a byte at a time, a byte-order mark, non-blocking ends and a slow reader.
- Near misses for bids, cards and commands, such as `+3`, `0x3`, `b55`, `try quit`, `try hint b5` and `try b5 c4`. None played a card, or made a bid that wasn't typed.

### For the owner to decide
**Rarely, a hint throws away a sure bid and gains nothing by it.** This isn't the gamble in the review above: here the hinted card is also worse for your lead over the other three, which NOTES.md says it plays for. I don't count it as a bug, since a hint is only promised to be a hard opponent's choice, and not the best one. In the 4,000 deals I found it once in a hint, and once in an opponent's play (Coral's seventh card in deal 4 of seed 381, if you follow every hint).

    printf '%s\n' 3 t7 s9 s3 c7 b9 b6 c4 t8 s7 2 t3 b8 b2 b4 t4 s7 c5 c9 c3 \
      3 b7 s5 b9 c7 c3 t9 t2 c8 t1 2 s4 c8 b6 s3 c6 b3 hint | tmp/main --seed 55

It's trick 7 of the last deal. You play last, need one trick, and hold Brass 1, Copper 1 and Copper 7. The hint is Copper 1, 200 times out of 200. Over all 36 ways that the cards could lie, and every legal way to play them:
- Copper 7 and then Brass 1 always makes your bid, for +15, and leads the other three by at least 17, added up. You win the game with 70.
- Copper 1 always misses it, for -2, and leads them by at most 2. Following the hints, you lose to Bruno, 53 to 60.

Should hints and hard opponents see a sure finish in the last few tricks, or README.md say that they can miss one?
