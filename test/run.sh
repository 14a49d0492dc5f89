#!/bin/sh
# Plays the built program, $PROGRAM. It runs in an empty folder.
set -eu

# Offers a bid and every card, over and over, so that each question gets an answer.
blind_player() {
  for _ in $(seq "$1"); do
    echo 2
    for suit in b c s t; do printf "$suit%s\n" 1 2 3 4 5 6 7 8 9; done
  done
}

# A whole game, with the usual opponents. The same seed and answers give the same log.
blind_player 40 > answers
"$PROGRAM" --seed 5 < answers > first
"$PROGRAM" --seed 5 < answers > second
cmp first second
test "$(grep -cE '^[A-Za-z]+ takes? the trick' first)" = 36
tail -n 1 first | grep -q ' with -*[0-9]* points\.$'

# Each question reaches a pipe before the program waits for its answer.
mkfifo to_game from_game
timeout 30 "$PROGRAM" --seed 5 < to_game > from_game &
exec 3> to_game 4< from_game
read_until() {
  while read -r line <&4; do
    if [ "$line" = "$1" ]; then return; fi
  done
  echo "never saw: $1"
  exit 1
}
read_until 'How many tricks will you take?'
echo 3 >&3
read_until 'Your card?'
echo quit >&3
read_until 'You leave the table, and the bells fall quiet.'
wait $!

# The first lead has the most endings to try. A hundred answers take about two seconds.
{ echo 2; yes try | head -n 100; } | timeout 30 "$PROGRAM" --seed 54 --level easy > tried
test "$(grep -c ' has strength ' tried)" = 900

# This search for a sure bid was the longest of 160,000. Twenty hints take about three seconds.
{ printf '%s\n' 3 b8 s1 c7 c5 c2 b9; yes hint | head -n 20; } |
  timeout 30 "$PROGRAM" --seed 8643 --level easy > hinted
test "$(sed -n '/Trick 7/,$p' hinted | grep -c '^An old hand would play ')" = 20

# A very long line is just another mistake.
head -c 10000000 /dev/zero | tr '\0' x | "$PROGRAM" > long
grep -q 'Type a number from 0 to 9' long

# Input that can't be read is reported, with exit code 2.
code=0
"$PROGRAM" < . > /dev/null 2> complaint || code=$?
test "$code" = 2
grep -q '^swell: .*standard input' complaint
