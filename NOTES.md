# Notes

## Open questions
None. SPEC.md is a short brief, and the owner has settled what it left open. README.md gives the rules in full.
- **The deck** has 36 cards and no trumps.
- **A wave** reaches the next seat at once, and then moves one seat a trick. It never changes a card that's already down.
- **The last card's first crest** reaches the leader, whose card is down, so it lifts nothing, though the log still says "wave +2 to Agnes". Its three later stops count as usual.
- **A tie** in strength goes to the card that was played first.
- **Scoring:** only an exact bid earns points.
- **A second hint** may differ on a close choice.
- **Opponents play for the current deal,** and ignore the totals.
- **Your own sure bid comes first** in a late hint, even where another card might spoil a rival's. Opponents can still miss a sure finish.

## What must always hold
1. A card's strength is exactly its printed rank plus the waves at its seat.
2. The strongest card of the suit led takes the trick.
3. Everyone follows suit when able, and no other card of theirs is refused.
4. Opponents never imagine a deal that gives someone a suit they've shown they lack.
5. Opponents never see anyone's hand but their own.
6. No card is lost, or played twice.
7. An exact bid always scores more than a missed one.
8. Opponents choose from the real bids made so far, at the level that was asked for.
9. `try` is never wrong. A sure card takes the trick, one that can't doesn't, and whatever beats a card that may was among its threats.
10. Neither `look` nor `try` gives away a hidden hand. Its answer is the same however the cards that the player can't see really lie.
11. Asking `look` or `try`, even `try hint`, changes nothing else: the same seed and answers give the same hands, bids, plays and hints.
12. `try hint` always tells of a card that the player may play, in just the lines that `try` with that card's name gives.
13. After a hint in the same turn, `try hint` tells of the card that the latest hint named.
14. In the last three tricks, once the player can make sure of their bid, following the hints makes it. README.md says what makes sure of a bid.
15. A hint names a card that the player may play, and is the same however the cards that they can't see really lie.
16. Hints change nothing else: the same seed and answers give the same hands, and the same bids and plays by the opponents.

## Other rules
- A rank alone plays a card if just one legal card has that rank, and an empty line plays the only legal card. Case and spaces in a card don't matter, and the rank may come first.
- A line that can't be accepted gets a reason, and the question is asked again.
- `quit`, `q` or the end of the input leaves the game with exit code 0. A bad option, or input that can't be read, exits with 2. Nothing is saved.
- Bids are open, and needn't add up to 9.
- The log says that the swell carried a trick's winner past a card only if that card followed suit with a higher rank and was weaker. It names the highest of those.
- Players with the same highest total share the win.
- An opponent bids for its own points, and plays for its lead over the other three in that deal, so it will spoil a rival's bid.
- A hint starts as a guess, which is what a hard opponent would do with your view. Asking again imagines new deals, so a close choice may get another answer.
- In tricks 7 to 9, a guess that doesn't make sure of your bid gives way to a card that does, or if two do, to the one that was dealt first. A guess that makes sure of it stays. The wording is the same either way, and so are all later hints.
- A hint is chosen in the same way at every level, and comes without a noticeable wait.
- `look` and `try` ignore case and extra spaces, are the same at every level, and answer without a noticeable wait. During the bidding, either gets "Bid first. Then you can look, or try a card.", whatever follows `try`.
- `look`'s chart has a column for each trick of this deal that a wave so far reaches. With no card left in the other hands, it says "Still out: nothing". Opponents who have failed to follow a suit are listed in seat order.
- `try` needs a space before its card, which is read, or refused, just as a play would be. `try` alone goes in the order that the hand is shown.
- `try hint` prints a hint's line, and then what `try` says of that card. With no `hint` yet in this turn, the card is the one that `hint` would name at that moment. A hint from an earlier turn, or about the bid, doesn't count. `tryhint` and `try hints` get the usual advice.
- `try hint` doesn't use up a hint (rule 11). So asking it again names the same card, and so does the turn's first `hint`, if that comes after it.
- What `try` says of a card is exact, never sampled. It considers every way that the cards still out could lie, given the hands' sizes and the suits shown to be lacking, and every legal way to finish the trick in each. Bids are no evidence.
- Only a card that may take the trick has threats. They're the ranks of the suit led that each later seat could play with more strength, even if another card would be stronger still. A seat with none is left out.
- `try`'s last line leaves out a wave's stops after trick 9, and its first stop when the player plays last. With no stop left, it's "Its wave reaches no card."
- Without `--seed`, the game picks one, and prints it in its first line.
