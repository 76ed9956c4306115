# Reviews

## 2027-01-07, at 41f8ecc: no bug found

### What was tried
- 10,000 games and matches (329,000 turns) at every skill, against a separate referee that reads the
  paths from the drawn map. It checked the purses, steps, hints, charts, scores and endings, the
  rules for prices in NOTES.md, and Buridan's last bid against every pair of bids. Each game was
  replayed with numbers in place of `fair`, and printed the same.
- Ties, empty purses, turn 20, seeds that wrap to 0, and 20,000 more webs, none slower than 10 ms.
- Odd answers (`+5`, `-0`, `007`, huge numbers, `fair 2`, odd spaces, CR LF, no last newline), wrong
  options, 200 MB of random bytes, 100,000 hints, and the program's own output as its input.
- At a terminal: Ctrl-D, Ctrl-C, stopping and resuming, and a long wait. Closed input and output,
  and a full output device.

### For the owner to decide
Each of these is as README.md or NOTES.md says, but could cost a player something. Type the answers
one to a line.

1. **`fair` is often refused, and doesn't say why.** With `--seed 2`, answer `40 e fair`. The hint
   would say "You hold 10. This step is worth up to 18 carrots.", and `fair` gets only "You hold 10
   carrots. Bid a whole number from 0 to 10.", as a misspelling would. A player who always bids
   `fair` met this in 64 of 500 single games against dozy, 206 against canny and 420 against shrewd.
   Should it bid the whole purse, or at least name the figure? This is NOTES.md's open question.
2. **A price that's rounded down can give up a sure point on turn 20.** With `--seed 14 --days 1`,
   answer `9 e 7 d 0 0 19 e 24 d 35 0 0 0 49 i 16 11 24 4 11 18 13 12`. You hold 42 and need 42,
   Buridan holds 41, and the step is "worth up to 41". `fair` ties, and the match is drawn. `42` and
   `e` win it whatever he bids, and carrots are no use afterward. It's rare, since it takes an odd
   number of carrots in play and a lead of just one. Should that step be priced as one beside a
   haystack is?
3. **A purse that's called enough can still lose with `fair`.** With `--seed 188`, answer
   `9 e 20 d`, and you hold the 21 that you need. Go on with
   `21 20 19 18 19 d 18 17 16 19 d 14 20 d 9 19 d 0 1 3 7`, which is the price each time, or the whole
   purse where that's less. Ties eat the margin, and Buridan wins. Against shrewd, such a player held
   enough at some point on 391 of 500 match days, and then failed to win 133 of them. The owner has
   settled that enough is no promise, but did so before there was `fair`.
4. **Ctrl-C drops a match without its closing table,** even between days. `quit` and Ctrl-D show it.
5. **Making sure of 2 points is charted as overpaying.** With `--seed 162 --days 1`, bid `fair` 18
   times, leading to H, J, J, J, J, F, E, D and A. You hold 89 to his 7, two steps from HOME, and the
   step is worth 0. `8 d 16 home` is sure to score 2, and the chart says "You overpaid by 8 carrots".
   The owner has settled this, and it's listed only as an example.

## 2027-01-07, at 1a6276c: a second look, and no bug found

### What was tried
The first review checked the books, so this one checked Buridan's choices and the advice.

- 21,600 games and match days against an exact solver that includes ties. In the 9,600 where his
  moves were checked, Buridan never missed a sure win beside RIVAL, failed to block beside HOME when
  he could afford to, or led the donkey HOME. At a bid, a need of 0 was always a sure win, and an `x`
  never was.
- 31,200 games and match days by 13 kinds of player. Shrewd was the hardest and dozy the easiest for
  each, except the two that lose nearly every game at any skill.
- Hint maps with three-digit needs, lines over 80 columns, a web repeated within a match (none in
  30,000 seeds), and 500 games started without a seed, four at a time (all different).
- A match with doubled answers: sent a byte at a time, cut off at each of its first 2,500 bytes, and
  run with non-blocking pipes, a reader that stalls for 35 s, and an empty environment. Also a byte
  order mark before the first bid.

### For the owner to decide
Each follows from a limit that README.md or NOTES.md names, but is starker than its wording suggests.
The first review's five still stand. Type the answers one to a line.

1. **`fair` can lose a match to a farmer who has no carrots.** With
   `--seed 294 --rival shrewd --days 1`, answer `0 0 24 d 26 25 24 0 0 0 0 1 0 2 0 0 5`. On turn 17
   you hold 90 and need 79, Buridan holds 0, and the step is worth 0. `fair` four times ties four
   times, he wins 1 to 0, and "You never overpaid." `1 f 2 j 4 i 8 e` wins whatever he does, and is
   charted as overpaying by 1. Of 12,000 games and days played by the hints, 108 reached a certain win
   and then weren't won. Should a step that you have to take be worth at least 1?
2. **The exit with the lowest need can be a certain loss.** With `--seed 865`, answer
   `24 h 6 k 20 30 k 11 10 21 20 8 13 hint`. It says "You'd need 87 at G, 94 at M, 94 at N." But G is
   beside RIVAL and he's richer, so he wins on the next turn. From M or N you can force a draw. This
   came up 51 times in 6,000 single games. Should a hint warn of such an exit?
3. **Shrewd Buridan walks away from a certain win.** With `--seed 294 --rival shrewd`, answer
   `0 0 21 25 m 26 l 1 1 0 3 h 15 0 24 33 m 29 l 0`. He holds 91 to your 1, with five turns left, and
   nothing could stop him from H. He leads to O, six steps from RIVAL. He can miss a win that's just
   two steps off, too: with `--seed 372 --rival shrewd` and
   `19 21 i 19 e 21 d 10 9 8 7 6 5 11 d 0 1 3 0 0 0 7 15`, he bids 12 of his 71 against your 15,
   where 16 and then 32 win. The owner has settled that he needn't search further ahead.
4. **Buridan gives away 2 points where he could hold you to 1.** With `--seed 26 --days 1`, answer
   `20 e 20 d 10 10 20 d 17 16 10 20 d 26 10 d 43 10 d 22 h 4`. He leads to D, beside HOME, while you
   hold 64 to his 34, so `fair home` scores 2. From L he could have kept you to 1. The owner has
   settled that hints needn't weigh 2 points against 1. Does that go for his steps too?
