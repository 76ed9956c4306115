# Notes

## Open questions
None.

## Rules that must always hold
1. The carrots that we hold and the carrots that were eaten add up to the starting supply.
2. Nobody bids more than they hold.
3. The higher bidder pays their bid to the other, and chooses one step along a path.
4. On a tie the donkey stays put, and eats a carrot from each of us.
5. Nightfall ends any stalemate, and never comes early.
6. Buridan chooses his bid before seeing mine, and I don't see his bid before making mine.
7. The donkey starts equally drawn to both haystacks: the web favors neither of us.
8. A match's score is always the sum of the finished days' points. Each day scores once, for one
   farmer at most.
9. Unless I leave, a match ends just when its days are used or its winner is certain.
10. Rules 1 to 7 hold on each day of a match.
11. A turn that I bid with `fair` is never charted as overpaid.
12. Buridan bids and steps the same whether I type `fair` or the number that it stood for.
13. If I hold the purse that I need, and would still hold it after outbidding Buridan's whole
    purse for my best step, then `fair` never ends in a tie that leaves me short.
14. Buridan never takes a gift while he has an exit that's neither a gift nor HOME. An exit is a
    gift if a path leads from it to the other farmer's haystack, that farmer is the richer once the
    step is paid for, and a turn is still to be played.
15. Hints and refusals change nothing in the game, and give away nothing of Buridan's sealed bid.

## Other rules
- A step's price is the bid that breaks even, rounded down, or my whole purse beside a haystack. It's
  never more than the sure bid, which is Buridan's purse and one carrot. If I hold enough, it's never
  more than I can spare either, even beside a haystack. I can spare whatever leaves me my need
  at the best exit. If I hold enough but wouldn't after a tie, it's the sure bid, so long as I can
  spare that. The tie is judged by the purses and turns that it would leave, and a need of `x` counts
  as short.
- Buridan looks one turn ahead, so he can miss a sure win that's farther off. He weighs his bids as if
  he could take any exit, even a gift.
- A hint's warnings of gifts follow its `You hold` line, one to a line, in the prompt's order.
- Answers ignore case and the spaces around them, and a blank line repeats the prompt. `?` means
  `help`.
- `fair` has to be the whole answer, and is refused at a step. It bids even a price of 0, and prints no
  hint. If I can't afford it, the line that gives the price comes before the usual refusal.
- The exit code is 0 however the game ends, 2 for a wrong option and 1 if input can't be read.
  It's 101 if output couldn't be written, and 141 for a closed pipe. Ctrl-C leaves with no chart.

## Other rules of a match
- Day 1 uses the seed, and the number after 4294967295 is 0.
- Neither the advice nor Buridan goes by the score, and my need doesn't weigh 2 points against 1. On
  turn 20, at every skill, his best exit is the best by his points less mine.
- Between days only `next`, `quit` and help are answers, and anything else just repeats the question.
- Leaving, even between days, prints the usual farewell and leaves the whole match unfinished. A day
  that's cut short still shows its chart.
