# Reviews

## 2027-01-07, at 41f8ecc: no bug found

### What was tried
- 10,000 games and matches (329,000 turns) at every skill, against a separate referee that reads the
  paths from the drawn map. It checked the purses, steps, hints, charts, scores and endings, the
  rules for prices in NOTES.md, and Buridan's last bid against every pair of bids. Each game was
  replayed with numbers in place of `fair`, and printed the same.
- Ties, empty purses, turn 20, seeds that wrap to 0, and 20,000 more webs, none slower than 10 ms.
- Odd answers (`+5`, `-0`, `007`, huge numbers, `fair 2`, odd spaces, CR LF, no last newline), wrong
  options, 200 MB of random bytes, 100,000 hints, and the program's own output as its input.
- At a terminal: Ctrl-D, Ctrl-C, stopping and resuming, and a long wait. Closed input and output,
  and a full output device.

### For the owner to decide
Each of these is as README.md or NOTES.md says, but could cost a player something. Type the answers
one to a line.

1. **`fair` is often refused, and doesn't say why.** With `--seed 2`, answer `40 e fair`. The hint
   would say "You hold 10. This step is worth up to 18 carrots.", and `fair` gets only "You hold 10
   carrots. Bid a whole number from 0 to 10.", as a misspelling would. A player who always bids
   `fair` met this in 64 of 500 single games against dozy, 206 against canny and 420 against shrewd.
   Should it bid the whole purse, or at least name the figure? This is NOTES.md's open question.
2. **A price that's rounded down can give up a sure point on turn 20.** With `--seed 14 --days 1`,
   answer `9 e 7 d 0 0 19 e 24 d 35 0 0 0 49 i 16 11 24 4 11 18 13 12`. You hold 42 and need 42,
   Buridan holds 41, and the step is "worth up to 41". `fair` ties, and the match is drawn. `42` and
   `e` win it whatever he bids, and carrots are no use afterward. It's rare, since it takes an odd
   number of carrots in play and a lead of just one. Should that step be priced as one beside a
   haystack is?
3. **A purse that's called enough can still lose with `fair`.** With `--seed 188`, answer
   `9 e 20 d`, and you hold the 21 that you need. Go on with
   `21 20 19 18 19 d 18 17 16 19 d 14 20 d 9 19 d 0 1 3 7`, which is the price each time, or the whole
   purse where that's less. Ties eat the margin, and Buridan wins. Against shrewd, such a player held
   enough at some point on 391 of 500 match days, and then failed to win 133 of them. The owner has
   settled that enough is no promise, but did so before there was `fair`.
4. **Ctrl-C drops a match without its closing table,** even between days. `quit` and Ctrl-D show it.
5. **Making sure of 2 points is charted as overpaying.** With `--seed 162 --days 1`, bid `fair` 18
   times, leading to H, J, J, J, J, F, E, D and A. You hold 89 to his 7, two steps from HOME, and the
   step is worth 0. `8 d 16 home` is sure to score 2, and the chart says "You overpaid by 8 carrots".
   The owner has settled this, and it's listed only as an example.
