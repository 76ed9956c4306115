// The closing chart, which sets each of the player's bids beside what the step was worth.
import ./game { Amounts, Carrots }
import ./map
import ./web { Spot }
import ./words

// One turn, with the player's position as they bid.
pub data Turn { donkey: Spot, held: Carrots, needed: Int?, price: Int, bids: Amounts }

// The widest bar that keeps a row within 80 columns.
const bar_width = 30

// Carrots are no use once the game is over, so nothing paid on the deciding turn is too much.
fn overpayment(turn: Turn, ended_the_game: Bool) -> Int {
  // Nobody is blamed for carrots that they didn't pay.
  claim if turn.price >= 0 { 0 <= result <= turn.bids.player }
  claim if turn.bids.player <= turn.bids.computer { result == 0 }

  // Nor for a bid that the hint allowed, as one that's made with `fair` is.
  claim if turn.bids.player <= turn.price { result == 0 }

  if ended_the_game or turn.bids.highest() != :player { return 0 }
  max(turn.bids.player - turn.price, 0)
}

// What overpaying is, by README.md.
spec fn paid_too_much(turns: [Turn], at: Int, is_over: Bool) -> Int {
  turn = turns.get(at) else return 0
  is_deciding = is_over and at + 1 == turns.size
  if turn.bids.player > turn.bids.computer and turn.bids.player > turn.price and not is_deciding {
    turn.bids.player - turn.price
  } else {
    0
  }
}

fn overpayments(turns: [Turn], is_over: Bool) -> List<Int> {
  List.filled_by(turns.size, at => overpayment(turns[at], is_over and at == turns.size - 1))
}

pub fn total_overpaid(turns: [Turn], is_over: Bool) -> Int {
  claim result == range_list(0, turns.size).sum(at => paid_too_much(turns, at, is_over))

  overpayments(turns, is_over).sum()
}

pub fn draw(turns: [Turn], is_over: Bool) -> Text {
  require not turns.is_empty()

  // Each row is drawn from its own turn, and the verdict goes by the same amounts.
  claim row.calls.size == turns.size
  claim before row(number, turn, excess, _) {
    number == row.calls.size + 1
      and turns.get(number - 1) == turn
      and excess == paid_too_much(turns, number - 1, is_over)
  }

  claim before verdict(_, amounts) {
    amounts.size == turns.size
      and every at in 0..turns.size { amounts[at] == paid_too_much(turns, at, is_over) }
  }

  excesses = overpayments(turns, is_over)
  highest = turns.map(turn => turn.bids.player).max() else panic("there's a turn")
  scale = max(highest.ceil_div(bar_width), 1)

  var lines: List<Text> = ["WHERE YOU OVERPAID", "", "Turn  At  Held  Need  His  Yours  Worth"]
  for at, turn in turns { lines.push(row(at + 1, turn, excesses[at], scale)) }
  lines.push("")
  lines.push("Need is the purse you needed to win. Worth is the most the step should cost.")
  lines.push(
    "= fairly paid   # overpaid   . bid but not paid   Each mark is {words.carrots(scale)}."
  )
  lines.push(verdict(turns, excesses))
  lines.join("\n")
}

fn row(number: Int, turn: Turn, excess: Int, scale: Int) -> Text {
  cells = [
    "{number}".pad_start(4),
    map.name(turn.donkey).pad_start(2),
    "{turn.held}".pad_start(4),
    words.needed_text(turn.needed).pad_start(4),
    "{turn.bids.computer}".pad_start(3),
    "{turn.bids.player}".pad_start(5),
    "{turn.price}".pad_start(5),
    bar(turn, excess, scale),
  ]

  cells.join("  ").trim_end()
}

// The excess is rounded up, so that even one carrot too many gets a mark.
fn bar(turn: Turn, excess: Int, scale: Int) -> Text {
  marks = turn.bids.player.ceil_div(scale)
  leader = turn.bids.highest() else return "{".".repeat(marks)} tie".trim_start()
  if leader == :computer { return ".".repeat(marks) }
  if excess == 0 { return "=".repeat(marks) }

  excess_marks = excess.ceil_div(scale)
  "{"=".repeat(marks - excess_marks)}{"#".repeat(excess_marks)} +{excess}"
}

fn verdict(turns: [Turn], excesses: [Int]) -> Text {
  if not turns.any(turn => turn.bids.highest() == :player) { return "You never paid for a step." }
  total = excesses.sum()
  if total == 0 { return "You never overpaid." }

  worst = excesses.find_max_by(excess => excess) else panic("there's a turn")
  where_worst = "on turn {worst + 1} at {map.name(turns[worst].donkey)}"
  if excesses[worst] == total {
    return "You overpaid by {words.carrots(total)}, {where_worst}."
  }

  "You overpaid by {words.carrots(total)} in all. The worst was {excesses[worst]}, {where_worst}."
}
