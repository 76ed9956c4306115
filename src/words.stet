// What the game says.
import ./estimate { Estimate }
import ./game { Amounts, Ending, Game }
import ./map
import ./rival { Skill }
import ./web { Spot, Web }

pub const help = """
  A donkey stands between two haystacks, and can't choose. Lead it HOME before
  Farmer Buridan leads it to his own, at RIVAL.

  Each turn you both bid carrots in secret. The higher bidder pays the other,
  and leads the donkey one step. On a tie it stays put, and eats a carrot from
  each of you. If it's still undecided at nightfall, nobody wins.

  The donkey is drawn like (I). A path with an arrow only runs that way.
  Type hint to see the purse that you need at every junction, help to read
  this again, or quit to leave.
  """

pub const help_again = "\n{help}\n"

pub fn title(seed: u32, skill: Skill) -> Text {
  "THE UNDECIDED DONKEY\nWeb {seed}. Buridan looks {skill.name} today.\n"
}

pub fn carrots(count: Int) -> Text { count.with_noun("carrot", "carrots") }

fn daylight(state: Game) -> Str {
  match state.turns_left {
    1 => "last light"
    2..=4 => "dusk"
    5..=8 => "evening"
    9..=14 => "afternoon"
    else => "morning"
  }
}

pub fn turn_heading(state: Game) -> Text {
  turn = game.turns_in_a_day - state.turns_left + 1
  "\n== Turn {turn} of {game.turns_in_a_day}, {daylight(state)} =="
}

pub fn scene(paths: Web, state: Game) -> Text {
  purses = "You {state.purses.player}, Buridan {state.purses.computer}, eaten {state.eaten}"
  "\n{map.draw(paths, state.donkey)}\n\nCarrots: {purses}."
}

pub fn hint(paths: Web, estimate: Estimate, state: Game) -> Text {
  needs = map.draw_labeled(paths, state.donkey, spot => {
    needed_text(estimate.purse_needed(state, :player, spot))
  })

  advice = if state.phase() == :bidding {
    "This step is worth up to {carrots(estimate.fair_price(paths, state))}."
  } else {
    choices = paths.exits(state.donkey).map(to => {
      "{needed_text(estimate.purse_needed(state, :player, to))} at {map.name(to)}"
    })

    "You'd need {choices.join(", ")}."
  }

  heading = "The purse that you need to win by nightfall, roughly (x is out of reach):"
  "\n{heading}\n\n{needs}\n\nYou hold {state.purses.player}. {advice}"
}

pub fn needed_text(needed: Int?) -> Text {
  if needed is some(count) { "{count}" } else { "x" }
}

pub fn bid_prompt(state: Game) -> Text {
  "Buridan has sealed his bid. What's yours? (0 to {state.purses.player})"
}

pub fn bad_bid(state: Game) -> Text {
  "You hold {carrots(state.purses.player)}. Bid a whole number from 0 to {state.purses.player}."
}

pub fn opened_bids(bids: Amounts, before: Game, after: Game) -> Text {
  outcome = match bids.highest() {
    some(:player) => "You pay him {carrots(bids.player)}."
    some(:computer) => "He pays you {carrots(bids.computer)}."
    none => "The donkey stands still, and eats {meal(before, after)}."
  }

  "You bid {bids.player}, and Buridan bid {bids.computer}.\n{outcome}"
}

fn meal(before: Game, after: Game) -> Str {
  if after.purses.player == before.purses.player { return "one of his carrots" }
  if after.purses.computer == before.purses.computer { return "one of your carrots" }
  "a carrot from each"
}

pub fn step_prompt(exits: [Spot]) -> Text {
  "Where do you lead the donkey? ({exits.map(to => map.name(to)).join(", ")})"
}

pub fn bad_step(from: Spot) -> Text { "No path leads there from {map.name(from)}." }

pub fn computer_step(to: Spot) -> Text { "Buridan leads the donkey to {map.name(to)}." }

pub table ending(how: Ending) -> Str {
  :won(:player)   => "The donkey has decided: it was your hay all along. You win!"
  :won(:computer) => "The donkey buries its nose in Buridan's hay. Buridan wins."
  :nightfall      => "Night falls, and the donkey dozes off, still undecided. It's a draw."
}

pub const farewell = "You leave the donkey to its thoughts."
