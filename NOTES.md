# Notes

## Open questions
SPEC.md leaves these open, so each was decided here.

- **What does the donkey eat on a tie if a purse is empty?** Only what's there: one carrot from each
  farmer who has one. Nobody goes into debt.
- **Who wins at nightfall?** Nobody. It's a draw, wherever the donkey stands and whoever is richer.
- **What is overpaying?** Winning a bid for more than the step was worth by the computer's estimate,
  however much the computer bid. The turn that ends the game never counts, since carrots are no use
  after it. That includes the last turn of a draw, but not a turn that you pay for and then leave
  without stepping. So 31 carrots for a step worth 0 on turn 20 is "fairly paid" if you step, and
  overpaid if you quit. Turn 20 could be excused either way, or be judged like any other. A bid above
  the price also counts when it made the win certain, and could be excused.
- **Should the seed be shown before the game ends?** It's in the title, and decides the computer's
  bids as well as the web. So a player can learn a sealed bid by playing that seed in a second
  terminal. Showing it only at the end would stop that, unless they chose it.
- **Should the computer take every sure win?** It only has to beside its haystack. From farther away
  it can let one go, even when shrewd, since it looks one turn ahead. It could search further.
- **Should a purse that's called enough be sure to win?** It isn't, since the estimate leaves out
  ties, which use up turns. Counting them would call for much larger purses, or none would do.

## Rules that must always hold
1. The carrots that we hold and the carrots that were eaten add up to the starting supply.
2. Nobody bids more than they hold.
3. The higher bidder pays their bid to the other, and chooses one step along a path.
4. On a tie the donkey stays put, and eats a carrot from each of us.
5. Nightfall ends any stalemate, and never comes early.
6. The computer chooses its bid before seeing mine, and I don't see its bid before making mine.
7. The donkey starts equally drawn to both haystacks: the web favors neither of us.

## Other rules
- A bid can be 0. Whoever wins a bid has to step, even if every path leads the wrong way.
- A step that's bought on the last turn is still taken, and can win.
- The donkey at a haystack wins for its owner, whoever led it there.
- A bid or a step that isn't allowed is asked for again, and costs nothing. Answers ignore case and
  the spaces around them, and a blank line repeats the prompt. `?` means `help`.
- The end of input counts as `quit`. Leaving early still shows the chart, if any bids were opened.
- A step's worth is rounded down, and is never more than the computer's purse and one carrot. Beside
  a haystack the game is at stake, so the step is worth that much, or all that you hold if it's less.
- If you hold the purse that you need, a step is never worth more than you can pay and still hold
  what you need at its best exit. That goes beside a haystack too.
- The same seed, skill and answers give the same game. Hints are free, and change nothing.
- The exit code is 0 however the game ends, 2 for a wrong option and 1 if input can't be read.
  It's 101 if output couldn't be written, and 141 for a closed pipe. Ctrl-C leaves with no chart.
