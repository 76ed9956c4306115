# The Undecided Donkey

A bidding game for the terminal. A donkey stands on a web of paths between two haystacks, and you
have 20 turns to lead it HOME before Farmer Buridan, the computer, leads it to RIVAL.

```
              A ----- B -->-- C
            /   \   /       /   \
          D       E       F ----- G
        /   \   /   \   /       /
   HOME ----- H      (I)      J ----- RIVAL
            /       /   \   /   \   /
          K ----- L       M       N
            \   /       /   \   /
              O --<-- P ----- Q
```

You each start with 50 carrots, and each turn you both bid in secret. The higher bidder pays the
other, and leads the donkey one step. On a tie it stays put, and eats a carrot from each of you.
In a single game, nightfall is a draw. Afterward, a chart shows where you overpaid.

## Playing

    stet build
    tmp/main                             # a new web, against a dozy Buridan
    tmp/main --rival shrewd              # dozy, canny or shrewd
    tmp/main --seed 2                    # the web above
    tmp/main --days 3                    # a match, of 1 to 9 days
    printf '20\ne\nquit\n' | tmp/main --seed 2

Type a number to bid, and a junction's letter, or `home`, to step. At any prompt, `hint` shows the
purse that you need at every junction, `help` repeats the rules, and `quit` leaves.

At a bid, `fair` bids what the step is worth, which is the figure that `hint` gives. If that's more
than you hold, it's refused: you're told the figure, and asked again.

The computer works backward from nightfall. The purse needed at a junction is halfway between those
at its best and its worst neighbor, and a step is worth half of the gap. Each farmer has their own
gap, and the wider one counts, since you may have to stop him. But once you hold enough to win, a
step is never worth more than you can spare. If a tie would leave you short, and you can spare one
carrot more than Buridan holds, it's worth just that.

A purse that's called enough is no promise, and following the prices can still miss a sure win.

The computer draws one of the bids that risk the least, and the better its skill, the less it will
risk. Being outbid for more than a step is worth is how you get rich enough to win.

An exit is a gift if a path leads from it to the other farmer's haystack, that farmer is the richer
once the step is paid for, and a turn is still to be played. At any skill, Buridan only takes a gift
if each of his exits is a gift or HOME. A hint at a step warns you of each of your exits that's a
gift, though you may still go there.

## A match

With `--days N` you play a game a day, each on the next web's number and with fresh purses. A
haystack scores 2 for its owner. At nightfall, the farmer whose haystack is fewer steps from the
donkey scores 1, and if the steps are equal, nobody does. They follow the arrows, and are shown
below the carrots.

Hints, prices and the chart go by the purse that wins the day in either way, which is 0 where you win
whoever leads. Buridan plays for the nightfall point too.

Each day ends with its chart and the score, and `next` begins another. The match ends after day N, or
once the farmer who is behind couldn't draw level. A table of the finished days closes it, even if
you quit.

## What's proved

The rules of play, in a single game and on each day of a match:

- The carrots held and the carrots eaten always add up to 100.
- A pair of bids is accepted exactly when it's time to bid and both farmers can afford theirs. The
  computer never bids more than it holds.
- The higher bidder pays their own bid to the other, and only they may move the donkey: one step,
  along a path. On a tie it stays put, and each purse that isn't empty loses one carrot.
- The game goes on, whatever is in the purses, until the donkey is at a haystack or all 20 turns are
  used. There's never a 21st auction, and a step that was paid for is still taken. A farmer wins
  outright just when the donkey is at their own haystack.
- The purses start equal, and every web's paths are the same when it's turned halfway around, which
  swaps the haystacks and keeps the start.

The game at the terminal:

- Each turn the computer chooses its bid once, before you're asked, with the skill that `--rival`
  named. That's the bid that is opened. It doesn't see your bid, even if you type it ahead.
- While its bid is sealed, all that's printed is the heading, the map and purses, the prompt, a
  refusal, a hint or the help. None of those is worked out from that bid or from the random numbers
  that chose it. The seed, which decides those numbers, is printed before play starts.
- Your bid is your first answer that's a number you can afford, where `fair` stands for the step's
  price at that moment. When you lead, the donkey goes to the spot that you named.
- A turn that you bid with `fair` is recorded with a bid that equals its price, and the chart counts
  no such turn as overpaid.
- The computer never takes a gift while it has an exit that's neither a gift nor HOME. A step to a
  junction counts as a gift just when the other farmer could then outbid the leader's whole purse,
  and win with one step.
- Hints, help, blank lines and refused answers change nothing in the game, or in what the computer
  will bid.
- Each turn is recorded for the chart with your own purse, need and price from before the bids were
  opened. The chart counts as overpaid just what you paid above that price. The last turn is
  excused, unless you left before the game ended.
- The purse that you need is never more than the carrots in play, unless it's shown as out of reach.
  A price is never more than the computer's whole purse and one carrot. It can be more than the
  computer actually bids, and more than you hold.
- Say that you hold the purse you need, and would still hold it at some exit after outbidding the
  computer's whole purse. If a tie would leave you short, that bid is the price. So `fair` never ends
  in a tie that leaves you short there.

A match:

- A haystack scores 2 for its owner. Elsewhere the farmer with fewer steps to go scores 1, and equal
  steps score nothing. No day scores for both. Counting the steps is only tested.
- Each finished day is scored once, by where the donkey ended it, and adds just those points to the
  score. A day that's cut short isn't scored.
- Unless you leave or input can't be read, the match ends just when the days that you asked for are
  used, or the farmer who is behind couldn't draw level. No day that's left unplayed could have
  changed the winner.
- Each day starts with the donkey at I, 50 carrots each and 20 turns, and gets the next number. That
  it then plays on that number's web is only tested.
- The estimate is set up for a match just when `--days` was given. How it then counts nightfall is
  only tested.
- The carrots that you overpaid on a day are totaled by the same rule as in its chart. That the
  closing table shows that total is only tested.

## Where the proofs stop

Two jobs that those rules rely on are only tested:

- Reading what you type. The proofs begin once a line has been read as an answer, or as `hint`,
  `help` or `quit`. They don't show that it was read correctly.
- Showing you the game. The proofs don't show that the screen has the right numbers or names the
  right winner, or that each message comes when it should. So they don't rule out a sealed bid being
  given away by which messages are printed.

The proofs take the estimate's figures as given, apart from the rules above on needs and prices.
They don't show that the program never stops with an error, or that the search for a web ends.

Each new web is checked as it's made, and laid again unless it's playable: the donkey starts three
steps from each haystack, and every junction offers a choice and leads to both. That check is only
tested.

## What's only tested

- Reading what you type, showing you the game, and that any exit's name is accepted. A referee plays
  whole games and matches on paper with its own books, and the program has to print exactly the same
  lines.
- That `fair` bids the figure that a hint prints, and that the whole game, with all of the computer's
  bids and steps, is the same as if you'd typed that number. That a refused `fair` gives that figure,
  and that no other refusal does.
- That a hint at a step warns of just the exits that are gifts.
- That the map shows the paths that can be taken, which a test reads back from the drawing.
- That the recorded turns all reach the chart, and its cells, bars and verdict.
- The estimate, and so the figures in hints and in the chart. It's compared with a plain version on
  every turn, and with a search of every bid on the first. Its needs leave out ties, so a purse that
  it calls enough is no promise of a win.
- That if you hold the purse you need and bid the price, you still hold enough after paying for your
  best step, or after being outbid.
- How well the computer plays at each skill, including that it takes a sure win beside its haystack,
  never leads the donkey HOME, and takes the best of the exits that the rule on gifts leaves it.
- That on turn 20 of a match day it makes a bid that's sure to win if there is one, and takes a best
  exit. That's compared with trying every pair of bids.
- That where a match says you need 0, no steps or ties can lose you the day.
- A match's closing table, and the winner that its last line names.
- That a seed repeats a game, that a later day plays as `--days 1` does on its number, and the exit
  codes of the built program.
