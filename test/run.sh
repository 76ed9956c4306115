#!/bin/sh
# Plays the built program, $PROGRAM, in an empty folder.
set -eu

# A farmer who never bids loses, and the same seed repeats the game.
yes 0 | head -n 20 > bids
"$PROGRAM" --seed 1 < bids > first
cat bids | "$PROGRAM" --seed 1 > second
cmp first second
grep -qF 'Buridan wins.' first

# Without a seed, it picks one and says which.
"$PROGRAM" < bids > first
seed=$(sed -n 's/^Web \([0-9]*\)\..*/\1/p' first)
"$PROGRAM" --seed "$seed" < bids > second
cmp first second

# Answers that were typed ahead carry over from day to day.
for day in 1 2 3 4 5 6 7 8 9; do cat bids; echo next; done > days
cat days | "$PROGRAM" --seed 1 --days 9 > out
[ "$(tail -n 1 out)" = 'Buridan wins the match, 10 to 0.' ]

# The longest match can be played with fair. Where it's refused, the 0 that follows is the bid.
yes 'fair 0 home d h k e l a o i b p f m c q g j n next' | head -n 400 | tr ' ' '\n' > fair
"$PROGRAM" --seed 1 --days 9 < fair > out
tail -n 1 out | grep -qE 'wins? the match|match is drawn'
grep -qF 'You never overpaid.' out
[ "$(grep -c 'You overpaid' out)" = 0 ]

# A huge line and bytes that aren't text are only bad bids.
{ head -c 20000000 /dev/zero | tr '\0' 9; printf '\n\377\376\n15\r\n'; } | "$PROGRAM" --seed 2 > out
[ "$(grep -c 'Bid a whole number' out)" = 2 ]
grep -qF 'You bid 15,' out

# Input that can't be read is an error, and not a way to quit.
status=0
"$PROGRAM" --seed 2 < . > out 2> errors || status=$?
[ "$status" = 1 ]
grep -q '^donkey: ' errors
[ "$(grep -c 'You leave the donkey' out)" = 0 ]
