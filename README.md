# The Undecided Donkey

This is a bidding game that you play at the terminal. A donkey stands on a web of paths between two
haystacks, and two farmers bid carrots for the right to lead it. You are one farmer, and the program
plays the other, who is called Buridan. Afterward, a chart shows where you paid too much, so that you
can bid better next time.

```
              A ----- B -->-- C
            /   \   /       /   \
          D       E       F ----- G
        /   \   /   \   /       /
   HOME ----- H      (I)      J ----- RIVAL
            /       /   \   /   \   /
          K ----- L       M       N
            \   /       /   \   /
              O --<-- P ----- Q
```

Your haystack is HOME, and Buridan's is RIVAL. The letters are junctions, and the donkey is at the
one in parentheses. A path with an arrow only runs that way.

## Playing a game

    stet build
    tmp/main                    # play on a new web
    tmp/main --rival shrewd     # choose Buridan's skill: dozy (the default), canny or shrewd
    tmp/main --seed 2           # play on the web above

The seed is the web's number, and is shown at the start. It decides Buridan's random choices too, so
the same seed, skill and answers give the same game.

You each start with a purse of 50 carrots. Each turn you both bid in secret, from 0 up to all that
you hold. The higher bidder pays their bid to the other, and has to lead the donkey one step. On a
tie the donkey stays put, and eats a carrot from each purse that isn't empty.

A farmer wins when the donkey reaches their haystack, whoever led it there. Night falls after 20
turns, and a game that nobody has won by then is a draw.

Type one answer to a line. If an answer isn't allowed, you're asked again.

| Type | To |
|-|-|
| a number | bid that many carrots |
| `fair` | bid the step's price, which is explained below |
| a letter, `home` or `rival` | lead the donkey there, once you've won the bid |
| `hint` | see the purse that you need at every junction, with advice on this bid or step |
| `help` | read the rules again |
| `quit` | leave, and see the chart if you've made a bid (the end of input does the same) |

## Needs, prices and gifts

Every carrot that you pay makes Buridan richer, so a step can cost too much. Being outbid for more
than a step is worth is how you get rich enough to win. Hints help you to judge that in three ways.

- Your **need** at a junction is the program's estimate of the smallest purse that wins from there
  by nightfall. An `x` means that no purse would. Holding that much is called holding enough.
- A step's **price** is the most that you should pay for it, which the screen calls what the step is
  worth. If you type `fair` when the price is more than you hold, you're told the price and asked
  again.
- An exit is a spot that's one step away. It's a **gift** if a path leads from it to the other
  farmer's haystack, that farmer is the richer once the step is paid for, and a turn is still to be
  played. A hint at a step warns you of each gift, though you may still go there.

Holding enough is no promise of a win, because needs leave out ties. Following the prices can still
miss a sure win.

## An example, and how to read its chart

This plays four turns on the web above, and then leaves.

    printf '%s\n' 20 e 9 5 fair e quit | tmp/main --seed 2

It prints each turn, and ends with this chart.

```
WHERE YOU OVERPAID

Turn  At  Held  Need  His  Yours  Worth
   1   I    50    55   14     20     16  ================#### +4
   2   E    30    39    9      9     18  ......... tie
   3   E    29    39    9      5     18  .....
   4   I    38    56   13     15     15  ===============

Need is the purse you needed to win. Worth is the most the step should cost.
= fairly paid   # overpaid   . bid but not paid   Each mark is 1 carrot.
You overpaid by 4 carrots, on turn 1 at I.
```

`At` is where the donkey stood as you bid, `Held` is your purse then, and `Need` is your need there.
`His` and `Yours` are the two bids, and `Worth` is the step's price. The bar draws your bid.

1. You paid 20 for a step whose price was 16, so the last 4 marks are overpaid.
2. You both bid 9, so nobody paid, and the donkey ate a carrot from each of you.
3. Buridan outbid you, paid you 9, and led the donkey back to I.
4. `fair` bid the price of 15, which won the step without overpaying.

Overpaying is winning a bid for more than the price, even if that made your win certain. The turn
that ends a game never counts, since carrots are no use afterward. A step that you pay for, and then
leave without taking, does count.

## Playing a match

    tmp/main --days 3

A match lasts from 1 to 9 days. Each day is a game with fresh purses, on the web with the next
number. A haystack scores 2 for its owner. At nightfall, the farmer whose haystack is fewer steps
from the donkey scores 1, and if the steps are equal, nobody does. The steps follow the arrows, and
are shown below the carrots.

In a match, needs and prices go by the purse that wins the day in either way. Your need is 0 where
you win whoever leads. Buridan plays for the nightfall point too, all day long.

Each day ends with its chart and the score, and you type `next` to begin another. The match ends
after its last day, or once the farmer who is behind couldn't draw level with a haystack on every day
that's left. The farmer with more points wins. A table of the finished days closes the match, even if
you quit.

## How the estimate and Buridan work

The program works backward from nightfall. The need at a junction is halfway between the needs at
its best and its worst exit, so a bid of half that gap breaks even, whoever wins it. Each farmer has
their own gap, and the wider one counts, since you may have to stop Buridan. That bid is the usual
price. It changes beside a haystack, when Buridan is poor, and once you hold enough, and NOTES.md has
the exact rule.

Buridan draws one of the bids that risk the least, and the better his skill, the less he will risk.
At any skill, he only takes a gift if each of his exits is a gift or HOME.

## What's proved

The compiler proves these rules for every game. They rely on some jobs that are only tested, which
the next section lists.

These hold in a single game, and on each day of a match:

- The carrots held and the carrots eaten always add up to 100.
- A pair of bids is accepted exactly when it's time to bid and both farmers can afford theirs.
  Buridan never bids more than he holds.
- The higher bidder pays their own bid to the other, and only they may move the donkey: one step,
  along a path. On a tie it stays put, and each purse that isn't empty loses one carrot.
- The game goes on, whatever is in the purses, until the donkey is at a haystack or all 20 turns are
  used. There's never a 21st auction, and a step that was paid for is still taken. A farmer wins
  outright just when the donkey is at their own haystack.
- The purses start equal, and every web's paths are the same when it's turned halfway around, which
  swaps the haystacks and keeps the start.

These hold for what you type, what Buridan does and the advice that you get:

- Each turn Buridan chooses his bid once, before you're asked, with the skill that `--rival` named.
  That's the bid that is opened. He doesn't see your bid, even if you type it ahead.
- While his bid is sealed, all that's printed is the heading, the map and purses, the prompt, a
  refusal, a hint or the help. None of those is worked out from that bid or from the random numbers
  that chose it. The seed, which decides those numbers, is printed before play starts.
- Your bid is your first answer that's a number you can afford, where `fair` stands for the step's
  price at that moment. When you lead, the donkey goes to the spot that you named.
- A turn that you bid with `fair` is recorded with a bid that equals its price, and the chart counts
  no such turn as overpaid.
- Buridan never takes a gift while he has an exit that's neither a gift nor HOME. A step to a
  junction counts as a gift just when the other farmer could then outbid the leader's whole purse,
  and win with one step.
- Hints, help, blank lines and refused answers change nothing in the game, or in what Buridan will
  bid.
- Each turn is recorded for the chart with your own purse, need and price from before the bids were
  opened. The chart counts as overpaid just what you paid above that price. The last turn is
  excused, unless you left before the game ended.
- The purse that you need is never more than the carrots in play, unless it's shown as out of reach.
  A price is never more than Buridan's whole purse and one carrot. It can be more than Buridan
  actually bids, and more than you hold.
- Say that you hold the purse you need, and would still hold it at some exit after outbidding
  Buridan's whole purse. If a tie would leave you short, that bid is the price. So `fair` never ends
  in a tie that leaves you short there.

These hold in a match:

- A haystack scores 2 for its owner. Elsewhere the farmer with the lower count of steps scores 1,
  and equal counts score nothing. No day scores for both.
- Each finished day is scored once, by where the donkey ended it, and adds just those points to the
  score. A day that's cut short isn't scored.
- Unless you leave or input can't be read, the match ends just when the days that you asked for are
  used, or the farmer who is behind couldn't draw level. No day that's left unplayed could have
  changed the winner.
- Each day starts with the donkey at I, 50 carrots each and 20 turns, and gets the next seed.
- The estimate is set up for a match just when `--days` was given.
- The carrots that you overpaid on a day are totaled by the same rule as in its chart.

## What's only tested

The proofs don't show that the program never stops with an error, or that the search for a web ends.
The jobs below are checked by tests, which try many games but not every one.

- **Reading what you type.** The proofs begin once a line has been read as an answer, and don't show
  that it was read correctly, or that every exit's name is accepted. A referee plays whole games and
  matches on paper with its own books, and the program has to print exactly the same lines.
- **Showing you the game.** The proofs don't show that the screen has the right numbers or names the
  right winner, or that each message comes when it should. So they don't rule out a sealed bid being
  given away by which messages are printed. The referee checks these too. Other tests read the paths
  back from the map, and check that a hint warns of just the exits that are gifts.
- **Laying the web.** Each new web is laid again unless the donkey starts three steps from each
  haystack, and every junction offers a choice and leads to both. That check is only tested.
- **Needs and prices.** The proofs take these figures as given, apart from the rules above. Tests
  compare them with a plain version on every turn, and needs with a search of every bid on the first.
  They check that if you hold enough and bid the price, you still hold enough after paying for your
  best step, or after being outbid.
- **Bidding with `fair`.** Tests check that it bids the figure that a hint prints, and that the whole
  game, with all of Buridan's bids and steps, is the same as if you'd typed that number. They also
  check that a refused `fair` gives that figure, and that no other refusal does.
- **The chart.** Tests check that every recorded turn reaches it, and check its cells, bars and last
  line.
- **How well Buridan plays.** Tests check that at each skill he takes a sure win beside his haystack,
  never leads the donkey HOME, and takes the best exit that the rule on gifts leaves him. On turn 20
  of a match day, they try every pair of bids, to check that he makes one that's sure to win if there
  is one, and takes a best exit.
- **A match.** Tests check how the steps to each haystack are counted, how needs allow for nightfall,
  and that no steps or ties can lose you a day where you need 0. They check that a later day is played
  on its seed's web, just as `--days 1` would play it. They also check the closing table, with its
  totals of what you overpaid, and the winner that the last line names.
- **The built program.** Tests check its exit codes, and that a seed repeats a game.

## Finding your way in the code

The rules of play are in src/game.stet. src/play.stet starts a run, src/matches.stet runs a match,
src/day.stet plays a day, and src/answers.stet reads what's typed. Needs and prices come from
src/estimate.stet, and Buridan's choices from src/rival.stet.

A module's tests are beside it, and tests of the whole program are in src/end_to_end/, by subject. To
check a change, run `stet prove --thorough` and then `stet test --thorough --scripts`.
