# Notes

## Open questions
None.

## What must always hold
1. A card's strength is exactly its printed rank plus the waves at its seat.
2. The strongest card of the suit led takes the trick.
3. Everyone follows suit when able, and no other card of theirs is refused.
4. Opponents never imagine a deal that gives someone a suit they've shown they lack.
5. Opponents never see anyone's hand but their own.
6. No card is lost, or played twice.
7. An exact bid always scores more than a missed one.
8. Opponents choose from the real bids made so far, at the level that was asked for.
9. `try` is never wrong. A sure card takes the trick, one that can't doesn't, and whatever beats a card that may was among its threats.
10. No `look`, `try` or hint gives away a hidden hand. Each is the same however the cards that the player can't see really lie.
11. Asking changes nothing else. The same seed, bids and cards give the same hands and the same moves by the opponents, with or without `look`, `try` and hints. Only `hint` itself can change a later hint, and `try hint` doesn't.
12. A hint names a card that the player may play, and so does `try hint`, which prints a hint's line and then just the lines that `try` gives for that card. Its card is the one that this turn's latest `hint` named, or else the one that `hint` would name now. A hint about the bid doesn't count.
13. In the last three tricks, once the player can make sure of their bid, following the hints makes it. README.md says what makes sure of a bid.

## Other rules
Playing:
- Bids are open, and needn't add up to 9.
- Players with the same highest total share the win.
- The last card's first crest reaches the leader, whose card is down, so it lifts nothing, though the log still says "wave +2 to Agnes". Its three later stops count as usual.
- The log says that the swell carried a trick's winner past a card only if that card followed suit with a higher rank and was weaker. It names the highest of those.
- An opponent bids for its own points, and plays for its lead over the other three, so it will spoil a rival's bid. It plays for the current deal, and ignores the totals.

Typing:
- A rank alone plays a card if just one legal card has that rank, and an empty line plays the only legal card. Case and spaces in a card don't matter, and the rank may come first.
- A line that can't be accepted gets a reason, and the question is asked again.
- `quit`, `q` or the end of the input leaves the game with exit code 0. A bad option, or input that can't be read, exits with 2. Nothing is saved.
- Without `--seed`, the game picks one, and prints it in its first line.

Hints, `look` and `try`:
- All three are the same at every level, and answer without a noticeable wait.
- Each `hint` imagines new deals for its guess, so asking again may change a close choice.
- A guess that makes sure of the bid stays. If it doesn't and two other cards do, the one that was dealt first replaces it.
- `look` and `try` ignore case and extra spaces. During the bidding, either gets "Bid first. Then you can look, or try a card.", whatever follows `try`.
- `look`'s chart has a column for each trick of this deal that a wave so far reaches. With no card left in the other hands, it says "Still out: nothing". Opponents who have failed to follow a suit are listed in seat order.
- `try` needs a space before its card, which is read, or refused, just as a play would be. So `tryhint` and `try hints` get the usual advice. `try` alone goes in the order that the hand is shown.
- `try` takes no bid as evidence of where the cards lie.
- Only a card that may take the trick has threats. A threat is listed even if another card would be stronger still, and a seat with none is left out.
- `try`'s last line leaves out a wave's stops after trick 9, and its first stop when the player plays last. With no stop left, it's "Its wave reaches no card."
