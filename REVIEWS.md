# Reviews

## 2027-01-07, at 29a87c9
No bug found.

### What I tried
- 1,500 games (3,451 deals) through the built program, at all three levels and with seeds at both ends of their range, against a referee written from README.md and NOTES.md. It checked each line of the log and about 108,000 answers to a random mix of `look`, `try`, `hint`, `try hint` and mistakes, in odd case and spacing. It worked out each verdict and threat for itself. The games included 637 second hints that changed the card, and wins shared by two, three and four.
- Each of those games again without `look`, `try` or the mistakes. The bids, plays and hints were the same.
- Bad and extreme options, bytes that aren't UTF-8, tabs, CR LF, no last newline, a line of 300 MB, closed input, full output, and the game piped into itself.
- 1,000 deals on hard, which took 65 seconds and no more memory than four.
- The first hands of 8,000 seeds in a row, in which each card came about equally often. Over 600 deals at each level, an opponent averaged about 2 points on easy, 6 on medium and 7 on hard.

### For the owner to decide
**A hint can risk a bid that you're sure to make, and doesn't say so.** NOTES.md allows it: a hint plays as an opponent does, for its lead over the other three, so it will gamble your bid to spoil a rival's. A player may well take it for advice on making their own. Following every hint for 1,800 deals, I saw this at trick 8 in 13 of them, and it cost the bid in 4. I didn't count earlier tricks.

With `--seed 99 --deals 1`, answer `1`, `b1`, `c5`, `c6`, `b6`, `t4`, `s3`, `c1` and `hint`. You hold Silver 1 and 9, and need one trick. Silver 9 makes the bid however the cards lie, for +10. The hint is Silver 1, which ends at -2, and also costs Coral her 20. Should a hint put your own bid first, or the help say what it aims for?
