Bid how many of the 9 tricks you'll take. An exact bid scores 5, plus 5 a
trick. A miss costs 2 for each trick that you're off.

Follow suit if you can. The strongest bell of the suit led takes the trick, and
the earlier one wins a tie. Strength = rank + the swell at your seat.

Every card makes a wave: size 1 for ranks 1-3, 2 for 4-6 and 3 for 7-9. It goes
once around the table, a seat each trick, as a crest and a trough by turns:
  at once          your wave lifts Agnes, who plays after you
  1 trick later    it sinks Bruno
  2 tricks later   it lifts Coral
  3 tricks later   it comes home, and sinks you
The swell is the sum of the waves at a seat. It can't move a card that's down.

Type a card as b7 or brass 7, or just press Enter if you have no choice.
You can also type hint, help or quit.
Before you play a card, look shows the swell, the cards still out and who lacks
a suit. try b7 shows what that card would do, and try alone covers every card.
try hint shows what an old hand's card would do.
