# Tricks on the Swell

A trick-taking game among bell buoys, for the terminal. Every card sends a wave around the table that lifts or sinks cards played later. You bid how many tricks you'll take, and then play against Agnes, Bruno and Coral.

    stet build
    tmp/main                                   # four deals, against hard opponents
    tmp/main --deals 1 --level easy --seed 12  # a seed gives the same hands again

Answer each question with a line: a bid such as `2`, or a card such as `b7` or `brass 7`. You can also type `hint`, `help` or `quit`, and before you play a card, `look` or `try`.

## The rules
- There are four suits, Brass, Copper, Silver and Tin, with ranks 1 to 9 and no trumps. Each player gets nine cards. Play goes from you to Agnes, Bruno and Coral, and the first bid and lead move on one seat each deal.
- Follow suit if you can. The strongest card of the suit led takes the trick, the earlier card wins a tie, and the winner leads next.
- **A card's strength is its rank plus the swell,** which is the sum of the waves at its seat as it's played. It can be below zero.
- Every card makes a wave, even off suit: size 1 for ranks 1 to 3, 2 for 4 to 6, and 3 for 7 to 9. The wave lifts the next seat at once. One trick later it sinks the seat across, two tricks later it lifts the seat before its maker, and three tricks later it sinks its maker. Then it's gone. Each deal starts calm.
- An exact bid scores 5, plus 5 for each trick. A miss costs 2 for each trick that it's off. The highest total wins.

So a 9 that's led lifts the next player's 7 over it, and a heavy card thrown away can force a trick on someone who didn't want one.

## The log
Each trick starts with the swell at each seat, now and in the next tricks, from the waves made so far. Each bell's line then shows its strength, with `+` for what the swell added and `.` for what it took.

    --- Trick 2 of 9 ---
      Swell                    now     #3     #4   tricks
      You     ~~~~vv|~~~~~~     -2     +1     -2   0 of 4
      Agnes   ~~~vvv|~~~~~~     -3     +2     -1   0 of 1
      Bruno   ~~~~vv|~~~~~~     -2     +3     -2   0 of 3
      Coral   ~~~~~v|~~~~~~     -1     +2     -3   1 of 2

      Coral   Brass 9   9 - 1 = 8   ########.       wave +3 to You
      You     Brass 5   5 + 1 = 6   #####+          wave +2 to Agnes

## Reading the table
At "Your card?", two commands answer, play nothing, and ask again.

`look` prints the swell chart as it now stands, with this trick's waves in it, then the cards that the other three hold between them, and who has failed to follow which suits.

    Still out: Brass 2 4 5 6 7 8 9 | Copper 2 6 | Silver 2 5 6 7 8 9 | Tin 2 3 4
    Agnes is out of Copper.
    Bruno is out of Copper and Tin.

`try c8` says what that card would do, and `try` alone covers each card that you may play.

    Copper 8 has strength 8, and may take the trick.
      Threats: Agnes 7 9, Bruno 7 9, Coral 7 9.
      Swell after it: Agnes +3 now, Bruno -3 in #2, Coral +3 in #3, You -3 in #4.

It considers every way that the cards still out could lie, and every legal way to finish the trick, wise or not. The card `is sure to take` the trick if it wins in all of them, `can't take` it if it wins in none, and otherwise `may take` it. Threats are the ranks of the suit led that each later seat could play with more strength. The last line is the whole swell at each stop of the card's wave where a card has yet to be played.

`try hint` prints a hint's line, and then what `try` says of that card. If you've typed `hint` in this turn, it's the card that the latest one named. Otherwise it's the card that `hint` would name now. It doesn't use up a hint, so later hints are the same with it as without.

    An old hand would play Tin 6.
    Tin 6 has strength 6, and may take the trick.
      Threats: Agnes 5 7, Bruno 4 5 7, Coral 4 5 7.
      Swell after it: Agnes +2 now, Bruno -2 in #2, Coral +2 in #3, You -2 in #4.

## Hints
In tricks 7, 8 and 9, if some card makes sure of your bid, a hint names such a card, even where another might spoil a rival's bid. A card *makes sure of your bid* if, after it, you can always end the deal with exactly your bid:
- however the cards still out lie, given the hands' sizes and the suits shown to be lacking;
- whatever legal cards the others play, wise or not;
- choosing each of your later cards only from what you've seen by then.

Before trick 7, or where no card is sure, a hint is a hard opponent's guess, which plays for your lead over the other three and can risk your bid. A hint doesn't say which kind it is.

## The opponents
For each choice, an opponent imagines deals that fit what it has seen: 1 on easy, 8 on medium and 200 on hard. It tries each bid or card in all of them, plays them out with their waves, and keeps the one that ends best. Its code is given only the board, the bids and its own hand. It doesn't search as a late hint does, so an opponent can miss a sure finish.

## What's proved, and what's tested
Proved, for the real deal and for every imagined one:
- A card's strength is exactly its rank plus the waves that earlier cards sent to its seat.
- The strongest card of the suit led takes the trick, the earlier one in a tie, and its player leads next.
- A card is accepted just when the player whose turn it is holds it, and it leads, follows suit or comes from a hand that can't. Opponents only choose such cards.
- Each card is always in exactly one place, in a hand or on the board, and each hand has the right size. Each player plays once a trick and always has a card that they may play, and each trick goes to one player.
- A bid earns the points given above, so any exact bid beats any miss. Adding them to the totals is only tested.

Proved about the opponents and hints:
- An opponent chooses from its own hand, the real board and the real bids made so far, and makes the bid or plays the card that it chose.
- A hint's guess is chosen in the same way, from your hand. That a hint about your bid is given the right earlier bids is only tested.
- Neither is shown another seat's hand. That their random numbers are separate from the shuffle's is only tested.
- Whenever they imagine deals, they imagine as many as `--level` says, or as hard does for a hint. That the levels mean 1, 8 and 200 is only tested.
- An imagined deal is always found. It never gives anyone a suit that they've shown they lack, and it keeps the real board and the opponent's own hand.

Proved about hints for a card, from `hint` or `try hint`:
- In tricks 7, 8 and 9, if some card makes sure of your bid, the hint is such a card. If the guess is one, or none is, or it's an earlier trick, the hint is the guess.
- In those tricks, a bid that you can make sure of stays sure after the hinted card, and after any legal card from another seat. One that's sure when the deal ends has been made. So following the hints makes it.
- A hint names a card that you may play, and is the same however the cards that you can't see really lie.

Proved about what you type:
- A card that you name is accepted just when you may play it from your real hand, and it's the card that goes down. No line is read as a card that you may not play. Reading the line, recognizing a card's name, and the shortcuts are only tested.

Proved about `look` and `try`:
- The verdict on a card, and its threats, are exactly those that come of every way that the unseen cards could lie and every legal way to finish the trick. So however the real hands finish it, a sure card takes the trick, one that can't doesn't, and whatever beats a card that may was among its threats. Choosing the card that you asked about, and putting the verdict and threats into words, are only tested.
- Neither gives away a hidden hand. The answer is the same however the cards that you can't see really lie.
- `try hint` tells of a card that you may play. Its answer is a hint's line, and then just the lines that `try` gives for that card. After a hint in the same turn, it's the card that the latest hint chose. Before one, it's the card that `hint` would name, but that part is only tested.
- Asking uses up none of the random numbers that decide later hands, opponents' choices or hints. For hints, that's proved in a turn where you don't type `hint`, and only tested in one where you do.

Only tested:
- A shuffle gives each card to each seat about equally often, and each deal that fits is about equally likely to be imagined.
- Opponents keep the bid or card that did best in their imagined deals, time their waves, and beat random play.
- The lead moving on each deal, the order in which bids are asked for and shown, that the game takes every turn in the way that's proved above, the totals and the printed log. A separate referee in the tests checks whole games against the rules, from the log alone.
- Whole games match a plain version's, move for move, at each level and with hints. That version uses the real opponents, so it checks what they're given and not how they think. It finds sure cards by playing out every deal that fits.
- A corrected hint leaves later hints as they would have been, and a hint is quick. The slowest search found in 160,000 deals took under 0.2 seconds, and most take under a thousandth.
- What `look` prints, and the strength and the swell that `try` prints.
- Recognizing `look`, `try` and `try hint`, and that whole games have the same bids, plays and hints with them as without.
- That your bid is the one that you typed, and that a hint or an answer is printed as it was worked out.
- `help`, `quit`, seeds, options and exit codes.

The proofs don't rule out a crash, except while a deal is being imagined, given enough memory and stack. Elsewhere, the game checks as it runs for an overflow, a bad index or an illegal card, and would stop with a message.
