# The Undecided Donkey

A bidding game for the terminal. A donkey stands on a web of paths between two haystacks, and you
have 20 turns to lead it HOME before Farmer Buridan, the computer, leads it to RIVAL.

```
              A ----- B -->-- C
            /   \   /       /   \
          D       E       F ----- G
        /   \   /   \   /       /
   HOME ----- H      (I)      J ----- RIVAL
            /       /   \   /   \   /
          K ----- L       M       N
            \   /       /   \   /
              O --<-- P ----- Q
```

You each start with 50 carrots, and each turn you both bid in secret. The higher bidder pays the
other, and leads the donkey one step. On a tie it stays put, and eats a carrot from each of you.
Nightfall is a draw. Afterward, a chart shows where you overpaid.

## Playing

    stet build
    tmp/main                             # a new web, against a dozy Buridan
    tmp/main --rival shrewd              # dozy, canny or shrewd
    tmp/main --seed 2                    # the web above
    printf '20\ne\nquit\n' | tmp/main --seed 2

Type a number to bid, and a junction's letter, or `home`, to step. At any prompt, `hint` shows the
purse that you need at every junction, `help` repeats the rules, and `quit` leaves.

The computer works backward from nightfall. The purse needed at a junction is halfway between those
at its best and its worst neighbor, and a step is worth half of the gap. It bids near that price,
and the better its skill, the nearer. Being outbid for more than a step is worth is how you get rich
enough to win.

## What's proved

- The carrots held and the carrots eaten always add up to 100.
- A pair of bids is accepted exactly when it's time to bid and both farmers can afford theirs. The
  computer never bids more than it holds.
- The higher bidder pays their own bid to the other, and only they may move the donkey: one step,
  along a path. On a tie it stays put, and each purse that isn't empty loses one carrot.
- Every auction uses up one of the 20 turns, and there's no bidding after the last. A farmer wins
  only with the donkey at their own haystack.
- In each auction, the computer's bid is chosen before you're asked for yours, and that's the bid
  that is opened.
- The purses start equal, and every web's paths are the same when it's turned halfway around.

## What's only tested

- Reading your answers, and all that's printed. Whole games are checked against separate books of
  the carrots, and replayed to see that changing your bid doesn't change the computer's.
- That a web is playable: the donkey starts three steps from each haystack, and every junction
  offers a choice and leads to both.
- The estimate, which is compared with a search of every bid. It leaves out ties, so a purse that
  it calls enough is no promise of a win.
- How well the computer plays, the hints and the chart.
