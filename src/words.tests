import ./game { Carrots }
import ./helpers { after_ties, bids, ended_at, game_at, junctions, lead, web_of }

fn said_after(before: Game, ours: Carrots, his: Carrots) -> Text {
  var after = copy before
  after.settle(bids(ours, his))
  opened_bids(bids(ours, his), before, after)
}

// The game after a first turn that empties this farmer's purse.
fn with_empty_purse(farmer: game.Farmer) -> Game {
  var state = Game.new()
  lead(edit state, if farmer == :player { bids(50, 0) } else { bids(0, 50) }, 8)
  state
}

test "says who pays whom" {
  expect said_after(Game.new(), 7, 3) == "You bid 7, and Buridan bid 3.\nYou pay him 7 carrots."
  expect said_after(Game.new(), 0, 1) == "You bid 0, and Buridan bid 1.\nHe pays you 1 carrot."
}

test "a tie says whose carrots were eaten" {
  tie = "You bid 0, and Buridan bid 0.\nThe donkey stands still, and eats"
  expect said_after(Game.new(), 0, 0) == "{tie} a carrot from each."
  expect said_after(with_empty_purse(:player), 0, 0) == "{tie} one of his carrots."
  expect said_after(with_empty_purse(:computer), 0, 0) == "{tie} one of your carrots."
}

test "a farmer's last carrot is still eaten from each" {
  var state = Game.new()
  lead(edit state, each(bids(49, 0), bids(0, 49)), 8)
  expect said_after(state, 1, 1).ends_with("eats a carrot from each.")
}

fn heading_of(turn: Int) -> Text { turn_heading(after_ties(turn - 1)).trim() }

test heading_of {
  1  => "== Turn 1 of 20, morning =="
  6  => "== Turn 6 of 20, morning =="
  7  => "== Turn 7 of 20, afternoon =="
  12 => "== Turn 12 of 20, afternoon =="
  13 => "== Turn 13 of 20, evening =="
  16 => "== Turn 16 of 20, evening =="
  17 => "== Turn 17 of 20, dusk =="
  19 => "== Turn 19 of 20, dusk =="
  20 => "== Turn 20 of 20, last light =="
}

test "a match shows the steps to each haystack, while the donkey is at a junction" {
  expect scene(web_of(2), ended_at("O"), :match_day)
    .ends_with("eaten 38.\nSteps: 3 to HOME, 5 to RIVAL.")
  expect scene(web_of(2), ended_at(each("HOME", "RIVAL")), :match_day).ends_with("eaten 38.")
  expect scene(web_of(2), ended_at("O"), :single_game).ends_with("eaten 38.")
}

test "the help gives the nightfall rule that applies, and fits the screen" {
  mode = each(Mode.all)
  expect help(mode).contains("nobody wins") == (mode == :single_game)
  expect help(mode).contains("This is a match") == (mode == :match_day)
  expect help(mode).lines().all(line => line.size <= 80)
}

// Plays it out: the player steps, and then both bid all that they hold.
fn loses_at_once(paths: Web, state: Game, to: Spot) -> Bool {
  var later = copy state
  later.step(paths, :player, to)
  if later.phase() != :bidding { return false }
  later.settle(later.purses)
  later.leader == :computer and paths.leads(to, web.right_haystack)
}

test "a hint at a step warns of just the exits from which Buridan wins next turn" (
  seed: u32,
  drawn_purse: Carrots,
) {
  paths = web_of(seed)
  (estimate, turn) = (Estimate.new(paths, each(Mode.all)), each(3, 19, 20))
  purses: List<Carrots> = [1, 50, 51, 52, drawn_purse]
  for donkey in junctions() {
    for purse in purses.filter(purse => purse > 0) {
      var state = game_at(turn, donkey, purse)
      expect not bid_hint(paths, estimate, state).contains("outbid")

      state.settle(bids(1, 0))
      warnings = paths.exits(donkey)
        .filter(to => loses_at_once(paths, state, to))
        .map(to => "From {map.name(to)}, Buridan can outbid you and reach RIVAL.")
      (_, some(advice)) =
        step_hint(paths, estimate, state).cut_text("You hold") else panic("no advice")
      expect advice.lines()[1..].join("\n") == warnings.join("\n")
    }
  }
}
