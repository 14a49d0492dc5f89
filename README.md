# Tricks on the Swell

Tricks on the Swell is a card game for the terminal, set among bell buoys. You play against three opponents, Agnes, Bruno and Coral. In each round, called a trick, everyone puts down one card, and the strongest takes it. Every card also sends a wave around the table that lifts or sinks cards played later. Before each deal is played, you bid how many tricks you'll take, and you score by taking exactly that many.

## Building and playing
Build the game with Stet, and then run it:

    stet build
    tmp/main

That plays four deals against hard opponents. `--deals` sets the number of deals, `--level` is `easy`, `medium` or `hard`, and `--seed` takes a number that gives the same hands again.

Answer each question with a line, which is a bid such as `2`, or a card such as `b7` or `brass 7`. You can also type `hint`, `help` or `quit`, and before you play a card, `look` or `try`.

## The rules
- There are four suits, Brass, Copper, Silver and Tin, with ranks 1 to 9 and no trumps. Each player gets nine cards. Play goes from you to Agnes, Bruno and Coral, and the first bid and lead move on one seat each deal.
- Follow suit if you can. The strongest card of the suit led takes the trick, the earlier card wins a tie, and the winner leads next.
- **A card's strength is its rank plus the swell,** which is the sum of the waves at its seat as it's played. It can be below zero, and it never changes once the card is down.
- Every card makes a wave, even off suit: size 1 for ranks 1 to 3, 2 for 4 to 6, and 3 for 7 to 9. The wave lifts the next seat at once. One trick later it sinks the seat across, two tricks later it lifts the seat before its maker, and three tricks later it sinks its maker. Then it's gone. Each deal starts calm.
- An exact bid scores 5, plus 5 for each trick. A miss costs 2 for each trick that it's off. The highest total wins.

So a 9 that's led lifts the next player's 7 over it, and a heavy card thrown away can force a trick on someone who didn't want one.

## An example
This command bids 2, asks what Copper 8 would do, asks for a hint, plays Tin 6 and quits.

    printf '%s\n' 2 'try c8' hint t6 quit | tmp/main --seed 12 --deals 1

The game prints its title and its help, and then this:

    === Deal 1 of 1. You lead. ===
    Your hand: Brass 5 | Copper 4 6 8 | Silver 2 9 | Tin 6 8 9
    How many tricks will you take?
    You bid 2.
    Agnes bids 1.
    Bruno bids 3.
    Coral bids 2.

    --- Trick 1 of 9 ---
      Swell                    now   tricks
      You     ~~~~~~|~~~~~~      0   0 of 2
      Agnes   ~~~~~~|~~~~~~      0   0 of 1
      Bruno   ~~~~~~|~~~~~~      0   0 of 3
      Coral   ~~~~~~|~~~~~~      0   0 of 2

    Your hand: Brass 5 | Copper 4 6 8 | Silver 2 9 | Tin 6 8 9
    The swell at your seat is 0, and you lead.
    Strengths: b5=5, c4=4, c6=6, c8=8, s2=2, s9=9, t6=6, t8=8, t9=9
    Your card?
    Copper 8 has strength 8, and may take the trick.
      Threats: Agnes 7 9, Bruno 7 9, Coral 7 9.
      Swell after it: Agnes +3 now, Bruno -3 in #2, Coral +3 in #3, You -3 in #4.
    Your card?
    An old hand would play Tin 6.
    Your card?
      You     Tin 6     6 + 0 = 6   ######          wave +2 to Agnes
      Agnes   Tin 3     3 + 2 = 5   ###++           wave +1 to Bruno
      Bruno   Tin 1     1 + 1 = 2   #+              wave +1 to Coral
      Coral   Tin 7     7 + 1 = 8   #######+        wave +3 to You
    Coral takes the trick.

    --- Trick 2 of 9 ---
      Swell                    now     #3     #4   tricks
      You     ~~~~~v|~~~~~~     -1     +1     -2   0 of 2
      Agnes   ~~~vvv|~~~~~~     -3     +1     -1   0 of 1
      Bruno   ~~~~vv|~~~~~~     -2     +3     -1   0 of 3
      Coral   ~~~~~v|~~~~~~     -1     +2     -3   1 of 2

      Coral   Brass 9   9 - 1 = 8   ########.       wave +3 to You
    Your hand: Brass 5 | Copper 4 6 8 | Silver 2 9 | Tin 8 9
    The swell at your seat is +2, and 8 is to beat.
    Strengths: b5=7
    Your card?
    You leave the table, and the bells fall quiet.

Each trick starts with a chart of the swell at each seat, now and in the next tricks, from the waves made so far. Each card's line then shows its strength, with `+` for what the swell added and `.` for what it took.

## Reading the table
At "Your card?", these commands answer, play nothing, and ask again.

`look` prints the swell chart as it now stands, with this trick's waves in it. Then it lists the cards that the other three hold between them, and who has failed to follow which suits.

`try c8` says what that card would do, and `try` alone covers each card that you may play. It considers every way that the cards still out could lie, and every legal way to finish the trick, wise or not. The card `is sure to take` the trick if it wins in all of them, `can't take` it if it wins in none, and otherwise `may take` it. Threats are the ranks of the suit led that each later seat could play with more strength. The last line is the whole swell at each stop of the card's wave where a card has yet to be played.

`try hint` prints a hint's line, and then what `try` says of that card. If you've typed `hint` in this turn, it's the card that the latest one named. Otherwise it's the card that `hint` would name now. It doesn't use up a hint, so later hints are the same with it as without.

## Hints
In tricks 7, 8 and 9, if some card makes sure of your bid, a hint names such a card, even where another might spoil a rival's bid. A card *makes sure of your bid* if, after it, you can always end the deal with exactly your bid:
- however the cards still out lie, given the hands' sizes and the suits shown to be lacking;
- whatever legal cards the others play, wise or not;
- choosing each of your later cards only from what you've seen by then.

Before trick 7, or where no card is sure, a hint is a hard opponent's guess, which plays for your lead over the other three and can risk your bid. A hint doesn't say which kind it is.

## The opponents
For each choice, an opponent imagines deals that fit what it has seen: 1 on easy, 8 on medium and 200 on hard. It tries each bid or card in all of them, plays them out with their waves, and keeps the one that ends best. Its code is given only the board, the bids and its own hand. It doesn't search as a late hint does, so an opponent can miss a sure finish.

## What's proved
The compiler proves these for every input.

- **The rules of play** hold in the real deal and in every imagined one. Strengths, the winner of a trick, the next lead, the cards that are accepted and the points for a bid are as given above. No card is lost or played twice, each player plays once a trick, and the one whose turn it is always has a legal card.
- **Opponents play fair.** Each chooses from its own hand, the real board and the real bids so far, and makes the move that it chose, which is legal. When it imagines deals, it imagines as many as its level says. An imagined deal is always found, keeps the board and that hand, and never gives anyone a suit that they've shown they lack.
- **A card that you name,** once it's recognized, goes down just when you may play it. No line is read as a card that you may not play.
- **`try` is exact.** The verdict and threats that are worked out for a card are just those that come of every way to finish the trick, so the real hands never prove them wrong.
- **A hint for a card** is legal. It's the guess, made as an opponent's is, unless in tricks 7 to 9 only other cards make sure of your bid, and then it's one of those. Once your bid is sure there, following the hints makes it.
- **`try hint`** gives a hint's line and then just what `try` gives for that card, which is legal. After a hint in the same turn, it's the card that the latest one chose.
- **Asking gives nothing away.** A hint for a card, `look` and `try` are the same however the hidden cards lie. Asking uses none of the random numbers for later hands or for the opponents, and a turn without `hint` uses none of those for later hints.

The proofs don't rule out a crash, except while a deal is being imagined, given enough memory and stack. Elsewhere, the game checks as it runs for an overflow, a bad index or an illegal card, and would stop with a message.

## What's only tested
`stet test --scripts` runs the tests, which cover the rest.

- **Whole games.** A separate referee checks the order of bids, leads and turns, the totals and the printed log. A plain version of the game has to match move for move, which checks what the opponents and hints are given, and that each turn is taken in the way that's proved.
- **Chance.** Shuffles and imagined deals are about even, and the shuffle's random numbers are separate from the others.
- **The opponents' skill.** They keep the move that did best in their imagined deals, time their waves and beat random play. The levels mean 1, 8 and 200 deals.
- **Reading and printing.** This covers options, seeds, exit codes, commands, bids, and the names and shortcuts of cards. It also covers all that `look` prints, which card `try` tells of, its strength and swell, and the wording of each answer and hint.
- **The rest of hints.** A hint for a bid is given the right earlier bids, and `try hint` before any `hint` names the card that `hint` would. Even in a turn where you type `hint`, later hints aren't changed by `look`, by `try` or by a sure card's replacing the guess. Hints are quick, and the slowest search found in 160,000 deals took under 0.2 seconds.
