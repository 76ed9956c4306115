# Notes

## Open questions
None.

## Rules that must always hold
1. The carrots that we hold and the carrots that were eaten add up to the starting supply.
2. Nobody bids more than they hold.
3. The higher bidder pays their bid to the other, and chooses one step along a path.
4. On a tie the donkey stays put, and eats a carrot from each of us.
5. Nightfall ends any stalemate, and never comes early.
6. The computer chooses its bid before seeing mine, and I don't see its bid before making mine.
7. The donkey starts equally drawn to both haystacks: the web favors neither of us.
8. A match's score is always the sum of the finished days' points. Each day scores once, for one
   farmer at most.
9. Unless I leave, a match ends just when its days are used or its winner is certain.
10. Rules 1 to 7 hold on each day of a match.
11. A turn that I bid with `fair` is never charted as overpaid.
12. The computer bids and steps the same whether I type `fair` or the number that it stood for.
13. If I hold the purse that I need, and would still hold it after outbidding the computer's whole
    purse for my best step, then `fair` never ends in a tie that leaves me short.
14. The computer never takes a gift while it has an exit that's neither a gift nor HOME. An exit is a
    gift if a path leads from it to the other farmer's haystack, that farmer is the richer once the
    step is paid for, and a turn is still to be played.
15. Hints and refusals change nothing in the game, and give away nothing of the computer's sealed bid.

## Other rules
- On a tie, an empty purse feeds the donkey nothing.
- Nightfall in a single game is a draw, wherever the donkey stands and whoever is richer.
- Overpaying is winning a bid for more than the step was worth by the estimate, even if that made
  the win certain. The turn that ends a game or a day never counts, but a step that you pay for and
  then leave without taking does.
- The seed is shown at the start, though it decides the computer's bids as well as the web.
- The computer looks one turn ahead, so it can miss a sure win that's farther off.
- Gifts only limit the computer's steps. It weighs its bids as if it could take any exit.
- A hint's warnings of gifts follow its `You hold` line, one to a line, in the prompt's order.
- A purse that's called enough is no promise, since the estimate leaves out ties.
- A bid can be 0. Whoever wins a bid has to step, even if every path leads the wrong way.
- A step that's bought on the last turn is still taken, and can win.
- The donkey at a haystack wins for its owner, whoever led it there.
- A bid or a step that isn't allowed is asked for again, and costs nothing. Answers ignore case and
  the spaces around them, and a blank line repeats the prompt. `?` means `help`.
- At a bid, `fair` alone stands for what the step is worth, even 0: the figure that `hint` would give
  and the chart shows. It prints no hint. If you hold less, it's refused like any other bad bid, after
  a line that gives that figure. No other refusal has that line.
- `fair` is only a bid. At a step it's refused, and between days it repeats the question.
- The end of input counts as `quit`. Leaving early still shows the chart, if any bids were opened.
- A step's worth is rounded down, and is never more than the computer's purse and one carrot. Beside
  a haystack the game is at stake, so the step is worth that much, or all that you hold if it's less.
- If you hold the purse that you need, a step is never worth more than you can pay and still hold
  what you need at its best exit. That goes beside a haystack too.
- If you hold the purse that you need and wouldn't after a tie, the step is worth the computer's purse
  and one carrot, provided that paying it leaves what you need at the best exit. The tie is judged by
  the purses and turns that it would leave, and a need of `x` counts as short.
- The same seed, skill and answers give the same game. Hints are free, and change nothing.
- The exit code is 0 however the game ends, 2 for a wrong option and 1 if input can't be read.
  It's 101 if output couldn't be written, and 141 for a closed pipe. Ctrl-C leaves with no chart.

## Other rules of a match
- `--days N`, from 1 to 9, plays a match. Day 1 uses the seed, and each later day the next number,
  with 0 after 4294967295. Each day starts afresh, and plays as `--days 1` does on its number, so
  neither the advice nor the computer goes by the score.
- A haystack scores 2 for its owner. At nightfall, the farmer whose haystack is fewer steps from the
  donkey scores 1. Steps follow the arrows. If they're equal, nobody scores.
- The purse that you need is for winning the day in either way, and doesn't weigh 2 points against 1.
  It's 0 where you win whoever leads. Prices follow from it as in a single game.
- The computer plays for the nightfall point all day. On turn 20, at every skill, it makes a bid
  that's sure to win the day if there is one, and takes an exit that's best by its points less yours.
- A winner is certain once the farmer who is behind couldn't draw level with a haystack on every day
  that's left.
- Every finished day, even the last, ends with its chart and the score. Between days only `next`,
  `quit` and help are answers, and anything else just repeats the question.
- Leaving, even between days, prints the usual farewell and leaves the whole match unfinished. A day
  that's cut short shows its chart, scores nothing and has no row in the closing table.
