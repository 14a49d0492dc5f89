# Notes

## Open questions
SPEC.md is a short brief, so these were decided here. README.md gives the rules that came of them.
- **How fast does a wave travel?** It reaches the next seat at once, and then moves one seat a trick. A wave that moved a seat with every card would keep pace with the play, and a player couldn't plan for it.
- **Do waves change a card that's already down?** No. The brief speaks of "later cards", so a card's strength is fixed as it's played.
- **Should the last card of a trick lift anything at once?** Its first crest reaches the leader, whose card is already down, so it changes no strength, though the log still says "wave +2 to Agnes". Its three later stops count as usual. The crest could instead wait for the leader's next card.
- **Who wins a tie in strength?** The card that was played first.
- **Which deck, and what does a prediction score?** The brief gives neither. The deck has 36 cards and no trumps, and only an exact bid earns points.

## What must always hold
1. A card's strength is exactly its printed rank plus the waves at its seat.
2. The strongest card of the suit led takes the trick.
3. Everyone follows suit when able, and no other card of theirs is refused.
4. Opponents never imagine a deal that gives someone a suit they've shown they lack.
5. Opponents never see anyone's hand but their own.
6. No card is lost, or played twice.
7. An exact bid always scores more than a missed one.
8. Opponents choose from the real bids made so far, at the level that was asked for.

## Other rules
- A rank alone plays a card if just one legal card has that rank, and an empty line plays the only legal card. Case and spaces in a card don't matter, and the rank may come first.
- A line that can't be accepted gets a reason, and the question is asked again.
- `quit`, `q` or the end of the input leaves the game with exit code 0. A bad option, or input that can't be read, exits with 2. Nothing is saved.
- Bids are open, and needn't add up to 9.
- The log says that the swell carried a trick's winner past a card only if that card followed suit with a higher rank and was weaker. It names the highest of those.
- Players with the same highest total share the win.
- An opponent bids for its own points, and plays for its lead over the other three in that deal, so it will spoil a rival's bid.
- A hint is what a hard opponent would do with your view. Asking again imagines new deals, so a close choice may get another answer. Asking changes nothing else in the game.
- Without `--seed`, the game picks one, and prints it in its first line.
