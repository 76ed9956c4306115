// What the game says.
import ./estimate { Estimate }
import ./game { Amounts, Game }
import ./map
import ./rival { Skill }
import ./scoreboard { Scoreboard }
import ./scoring { Mode, Outcome }
import ./web { Spot, Web }

pub fn help(mode: Mode) -> Text {
  """
    A donkey stands between two haystacks, and can't choose. Lead it HOME before
    Farmer Buridan leads it to his own, at RIVAL.

    Each turn you both bid carrots in secret. The higher bidder pays the other,
    and leads the donkey one step. On a tie it stays put, and eats a carrot from
    each of you. {if mode == :match_day { match_rules } else { single_game_rules }}

    The donkey is drawn like (I). A path with an arrow only runs that way.
    Type hint to see the purse that you need at every junction, help to read
    this again, or quit to leave.
    Type fair to bid what the step is worth.
    """
}

const single_game_rules = "If it's still undecided at nightfall, nobody wins."

const match_rules = """
  Night falls after 20 turns.

  This is a match, and each day starts afresh on a new web, with 50 carrots
  each. A haystack scores 2 points for its owner. At nightfall, the farmer whose
  haystack is fewer steps from the donkey scores 1. If the steps are equal,
  nobody scores. The most points win the match, which ends early if the farmer
  who is behind can't draw level. Between days, type next to go on.
  """

pub fn help_again(mode: Mode) -> Text { "\n{help(mode)}\n" }

pub fn title(seed: u32, skill: Skill) -> Text {
  "THE UNDECIDED DONKEY\nWeb {seed}. Buridan looks {skill.name} today.\n"
}

pub fn carrots(count: Int) -> Text { count.with_noun("carrot", "carrots") }

fn daylight(state: Game) -> Str {
  match state.turns_left {
    1 => "last light"
    2..=4 => "dusk"
    5..=8 => "evening"
    9..=14 => "afternoon"
    else => "morning"
  }
}

pub fn turn_heading(state: Game) -> Text {
  turn = game.turns_in_a_day - state.turns_left + 1
  "\n== Turn {turn} of {game.turns_in_a_day}, {daylight(state)} =="
}

pub fn scene(paths: Web, state: Game, mode: Mode) -> Text {
  purses = "You {state.purses.player}, Buridan {state.purses.computer}, eaten {state.eaten}"
  view = "\n{map.draw(paths, state.donkey)}\n\nCarrots: {purses}."
  if mode == :single_game or web.is_haystack(state.donkey) { return view }

  ours = scoring.steps_to_haystack(paths, state.donkey, :player)
  his = scoring.steps_to_haystack(paths, state.donkey, :computer)
  "{view}\nSteps: {ours} to HOME, {his} to RIVAL."
}

pub fn bid_hint(paths: Web, estimate: Estimate, state: Game) -> Text {
  hint_with(paths, estimate, state, "{step_worth(estimate.fair_price(paths, state))}.")
}

pub fn step_hint(paths: Web, estimate: Estimate, state: Game) -> Text {
  exits = paths.exits(state.donkey)
  choices = exits.map(to => {
    "{needed_text(estimate.purse_needed(state, :player, to))} at {map.name(to)}"
  })

  warnings = exits.filter(to => state.is_gift(paths, :player, to)).map(to => gift_warning(to))
  hint_with(paths, estimate, state, "You'd need {choices.join(", ")}.{warnings.join("")}")
}

fn gift_warning(exit: Spot) -> Text {
  "\nFrom {map.name(exit)}, Buridan can outbid you and reach RIVAL."
}

fn step_worth(price: Int) -> Text { "This step is worth up to {carrots(price)}" }

// The map of needs and the player's purse, followed by the advice.
fn hint_with(paths: Web, estimate: Estimate, state: Game, advice: Str) -> Text {
  needs = map.draw_labeled(paths, state.donkey, spot => {
    needed_text(estimate.purse_needed(state, :player, spot))
  })

  heading = "The purse that you need to win by nightfall, roughly (x is out of reach):"
  "\n{heading}\n\n{needs}\n\nYou hold {state.purses.player}. {advice}"
}

pub fn needed_text(needed: Int?) -> Text {
  if needed is some(count) { "{count}" } else { "x" }
}

pub fn bid_prompt(state: Game) -> Text {
  "Buridan has sealed his bid. What's yours? (0 to {state.purses.player})"
}

pub fn bad_bid(state: Game) -> Text {
  "You hold {carrots(state.purses.player)}. Bid a whole number from 0 to {state.purses.player}."
}

pub fn price_out_of_reach(price: Int) -> Text {
  "{step_worth(price)}, which is more than you hold."
}

pub fn opened_bids(bids: Amounts, before: Game, after: Game) -> Text {
  outcome = match bids.highest() {
    some(:player) => "You pay him {carrots(bids.player)}."
    some(:computer) => "He pays you {carrots(bids.computer)}."
    none => "The donkey stands still, and eats {meal(before, after)}."
  }

  "You bid {bids.player}, and Buridan bid {bids.computer}.\n{outcome}"
}

fn meal(before: Game, after: Game) -> Str {
  if after.purses.player == before.purses.player { return "one of his carrots" }
  if after.purses.computer == before.purses.computer { return "one of your carrots" }
  "a carrot from each"
}

pub fn step_prompt(exits: [Spot]) -> Text {
  "Where do you lead the donkey? ({exits.map(to => map.name(to)).join(", ")})"
}

pub fn bad_step(from: Spot) -> Text { "No path leads there from {map.name(from)}." }

pub fn computer_step(to: Spot) -> Text { "Buridan leads the donkey to {map.name(to)}." }

pub fn ending(outcome: Outcome, mode: Mode) -> Text {
  "\n{what_happened(outcome, mode)} {who_gains(outcome, mode)}"
}

table what_happened(outcome: Outcome, mode: Mode) -> Str {
  :haystack(:player)   | _            => "The donkey has decided: it was your hay all along."
  :haystack(:computer) | _            => "The donkey buries its nose in Buridan's hay."
  _                    | :single_game => "Night falls, and the donkey dozes off, still undecided."
  :nearer(:player)     | :match_day   => "Night falls with the donkey nearer to HOME."
  :nearer(:computer)   | :match_day   => "Night falls with the donkey nearer to RIVAL."
  :level               | :match_day   => "Night falls with the donkey equally near both haystacks."
}

table who_gains(outcome: Outcome, mode: Mode) -> Str {
  :haystack(:player)   | :single_game => "You win!"
  :haystack(:computer) | :single_game => "Buridan wins."
  _                    | :single_game => "It's a draw."
  :haystack(:player)   | :match_day   => "You score 2."
  :haystack(:computer) | :match_day   => "Buridan scores 2."
  :nearer(:player)     | :match_day   => "You score 1."
  :nearer(:computer)   | :match_day   => "Buridan scores 1."
  :level               | :match_day   => "Nobody scores."
}

pub const farewell = "\nYou leave the donkey to its thoughts."

pub fn day_heading(board: Scoreboard) -> Text {
  "\nDay {board.next_day()} of {board.length}. Web {board.next_seed()}."
}

pub fn score(board: Scoreboard) -> Text { "\nScore: {both_scores(board)}." }

fn both_scores(board: Scoreboard) -> Text {
  "You {board.score(:player)}, Buridan {board.score(:computer)}"
}

pub fn next_day_prompt(day: Int) -> Text { "Type next for day {day}, or quit." }

pub fn match_table(days: [scoreboard.Day]) -> Text {
  var text = "\nTHE MATCH\n\nDay         Web  Turns  Ended  You  Buridan  Overpaid"
  for at, day in days {
    cells = [
      "{at + 1}".pad_start(3),
      "{day.seed}".pad_start(10),
      "{day.turns}".pad_start(5),
      map.name(day.donkey).pad_start(5),
      "{day.outcome.points(:player)}".pad_start(3),
      "{day.outcome.points(:computer)}".pad_start(7),
      "{day.overpaid}".pad_start(8),
    ]

    text += "\n{cells.join("  ")}"
  }

  text
}

pub fn match_result(board: Scoreboard) -> Text {
  if not board.is_over() { return "\nThe match is unfinished: {both_scores(board)}." }

  (ours, his) = (board.score(:player), board.score(:computer))
  if ours > his { return "\nYou win the match, {ours} to {his}." }
  if his > ours { return "\nBuridan wins the match, {his} to {ours}." }
  "\nThe match is drawn, {ours} to {his}."
}
