import ./helpers { bids }

fn turn_of(price: Int, ours: Carrots, his: Carrots) -> Turn {
  Turn { donkey: 9, held: 50, needed: 55, price, bids: bids(ours, his) }
}

fn last_line(turns: [Turn], is_over: Bool) -> Text {
  draw(turns, is_over).lines().last() else panic("the chart is empty")
}

test "shows fair payments, overpayments, lost bids and ties" {
  turns = [
    turn_of(10, 13, 4),
    turn_of(10, 10, 9),
    turn_of(5, 12, 20),
    turn_of(5, 7, 7),
    turn_of(5, 0, 0),
    Turn { donkey: 0, held: 100, needed: none, price: 0, bids: bids(5, 0) },
    turn_of(3, 8, 2),
  ]

  expect draw(turns, true).lines() == [
    "WHERE YOU OVERPAID",
    "",
    "Turn  At  Held  Need  His  Yours  Worth",
    "   1   I    50    55    4     13     10  ==========### +3",
    "   2   I    50    55    9     10     10  ==========",
    "   3   I    50    55   20     12      5  ............",
    "   4   I    50    55    7      7      5  ....... tie",
    "   5   I    50    55    0      0      5  tie",
    "   6   A   100     x    0      5      0  ##### +5",
    "   7   I    50    55    2      8      3  ========",
    "",
    "Need is the purse you needed to win. Worth is the most the step should cost.",
    "= fairly paid   # overpaid   . bid but not paid   Each mark is 1 carrot.",
    "You overpaid by 8 carrots in all. The worst was 5, on turn 6 at A.",
  ]
}

test "the last turn counts only if the game was left unfinished" {
  expect last_line([turn_of(10, 11, 0)], false) == "You overpaid by 1 carrot, on turn 1 at I."
  expect last_line([turn_of(10, 11, 0)], true) == "You never overpaid."
  expect last_line([turn_of(10, 0, 0)], each(true, false)) == "You never paid for a step."
}

test "a row fits the screen, and is marked just when too much was paid" (
  price: Carrots,
  ours: Carrots,
  his: Carrots,
  other_bid: Carrots,
) {
  lines = draw([turn_of(price, ours, his), turn_of(0, other_bid, 0)], false).lines()
  expect lines.all(line => line.size <= 80)
  expect lines[3].has('#') == (ours > his and ours > price)
}

data Sample { held: Carrots, needed: Carrots?, price: Carrots, bids: Amounts }
type Day = List<Sample> where 1 <= it.size <= 20

test "every row and the verdict agree with the turns" (day: Day, is_over: Bool) {
  turns = day.map(sample => Turn {
    donkey: 4,
    held: sample.held,
    needed: sample.needed.map(needed => Int(needed)),
    price: sample.price,
    bids: sample.bids,
  })

  lines = draw(turns, is_over).lines()
  expect lines.size == turns.size + 7 and lines.all(line => line.size <= 80)
  (_, some(legend)) = lines[turns.size + 5].cut_text("Each mark is ") else panic("there's no scale")
  scale = legend.cut(' ').0.to_int() else panic("the scale isn't a number")

  var total = 0, worst = 0, worst_turn = 0
  for at, turn in turns {
    row = lines[at + 3]
    (ours, his) = (turn.bids.player, turn.bids.computer)
    need = if turn.needed is some(needed) { "{needed}" } else { "x" }
    expect row.words().list()[..7].join(" ")
      == "{at + 1} E {turn.held} {need} {his} {ours} {turn.price}"

    counts = ours > his and ours > turn.price and not (is_over and at == turns.size - 1)
    excess = if counts { ours - turn.price } else { 0 }
    expect row.cut('+').1 == if counts { "{excess}"[..] } else { none }
    expect row.ends_with(" tie") == (ours == his)

    // A bar is as long as its bid, rounded up.
    marks = if ours > his { row.count("=") + row.count("#") } else { row.count(".") }
    expect (marks - 1) * scale < ours <= marks * scale
    expect (row.count("#") - 1) * scale < excess <= row.count("#") * scale

    total += excess
    if excess > worst {
      worst = excess
      worst_turn = at + 1
    }
  }

  said = lines[turns.size + 6]
  if total == 0 {
    has_paid = turns.any(turn => turn.bids.player > turn.bids.computer)
    expect said == if has_paid { "You never overpaid." } else { "You never paid for a step." }
  } else {
    expect said.starts_with("You overpaid by {total.with_commas()} carrot")
    expect said.ends_with(", on turn {worst_turn} at E.")
    expect said.contains("in all. The worst was {worst},") == (worst < total)
  }
}
