import ./helpers { bids }

fn turn_of(price: Int, ours: Carrots, his: Carrots) -> Turn {
  Turn { donkey: 9, held: 50, needed: 55, price, bids: bids(ours, his) }
}

fn last_line(turns: [Turn], is_over: Bool) -> Text {
  draw(turns, is_over).lines().last() else panic("the chart is empty")
}

test "shows fair payments, overpayments, lost bids and ties" {
  turns = [
    turn_of(10, 13, 4),
    turn_of(10, 10, 9),
    turn_of(5, 12, 20),
    turn_of(5, 7, 7),
    turn_of(5, 0, 0),
    Turn { donkey: 0, held: 100, needed: none, price: 0, bids: bids(5, 0) },
    turn_of(3, 8, 2),
  ]

  expect draw(turns, true).lines() == [
    "WHERE YOU OVERPAID",
    "",
    "Turn  At  Held  Need  His  Yours  Worth",
    "   1   I    50    55    4     13     10  ==========### +3",
    "   2   I    50    55    9     10     10  ==========",
    "   3   I    50    55   20     12      5  ............",
    "   4   I    50    55    7      7      5  ....... tie",
    "   5   I    50    55    0      0      5  tie",
    "   6   A   100     x    0      5      0  ##### +5",
    "   7   I    50    55    2      8      3  ========",
    "",
    "Need is the purse you needed to win. Worth is the most the step should cost.",
    "= fairly paid   # overpaid   . bid but not paid   Each mark is 1 carrot.",
    "You overpaid by 8 carrots in all. The worst was 5, on turn 6 at A.",
  ]
}

test "the last turn counts only if the game was left unfinished" {
  expect last_line([turn_of(10, 11, 0)], false) == "You overpaid by 1 carrot, on turn 1 at I."
  expect last_line([turn_of(10, 11, 0)], true) == "You never overpaid."
  expect last_line([turn_of(10, 0, 0)], each(true, false)) == "You never paid for a step."
}

test "a row fits the screen, and is marked just when too much was paid" (
  price: Carrots,
  ours: Carrots,
  his: Carrots,
  other_bid: Carrots,
) {
  lines = draw([turn_of(price, ours, his), turn_of(0, other_bid, 0)], false).lines()
  expect lines.all(line => line.size <= 80)
  expect lines[3].has('#') == (ours > his and ours > price)
}
