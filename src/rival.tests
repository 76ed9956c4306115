import random
import ./game { Ending }
import ./helpers { bids, game_at, junctions, lead, road, spot_named, up_to, wander, web_of }
import ./plain
import ./scoring { Mode }

fn rival_on(paths: Web, skill: Skill, mode: Mode = :single_game) -> Rival {
  Rival.new(paths, Estimate.new(paths, mode), skill)
}

// The bids that come up in many draws, on the road.
fn likely_bids(state: Game, skill: Skill) -> List<Carrots> {
  drawn_bids(rival_on(road(), skill), state)
}

fn drawn_bids(rival: Rival, state: Game) -> List<Carrots> {
  var rng = random.new(1), seen = Set<Carrots>()
  for _ in 0..200 { seen.add(rival.choose_bid(state, edit rng)) }
  seen.keys().sorted()
}

test "it varies its bid around the one that breaks even" {
  expect likely_bids(Game.new(), :shrewd) == [23, 24, 25, 26]
}

test "the poorer its skill, the further its bid strays" {
  // These have 3 and 10 carrots more slack than shrewd, on each side.
  expect likely_bids(Game.new(), :canny) == List.filled_by(10, at => 20 + at)
  expect likely_bids(Game.new(), :dozy) == List.filled_by(24, at => 13 + at)
}

test "it takes a sure win beside its haystack" {
  var state = Game.new()
  lead(edit state, bids(0, 1), 10)
  lead(edit state, bids(20, 0), 9)
  lead(edit state, bids(0, 1), 10)
  expect state.purses.player == 32
  expect likely_bids(state, each(Skill.all)) == [33]
}

test "it never lets the donkey home if it can bid enough to stop it" {
  var state = Game.new()
  lead(edit state, bids(30, 0), 8)
  expect likely_bids(state, each(Skill.all)).all(bid => bid >= 20)
}

test "it steps toward its own haystack" {
  var state = Game.new()
  state.settle(bids(0, 20))
  expect rival_on(road(), each(Skill.all)).choose_step(state) == 10
}

test "on any web and any turn, it takes a sure win and stops a loss that it can" (
  seed: u32,
  skill: Skill,
) {
  paths = web_of(seed)
  rival = rival_on(paths, skill, each(Mode.all))
  var rng = random.new(seed)
  for state in wander(paths, seed).filter(state => state.phase() == :bidding) {
    (ours, his) = (state.purses.player, state.purses.computer)
    can_win = paths.leads(state.donkey, web.right_haystack)
    if can_win and his > ours { expect rival.choose_bid(state, edit rng) > ours }
    if paths.leads(state.donkey, web.left_haystack) and his >= ours {
      expect rival.choose_bid(state, edit rng) >= ours
    }

    if his == 0 { continue }
    var leading = copy state
    leading.settle(bids(0, 1))
    to = rival.choose_step(leading)
    expect to != web.left_haystack and (to == web.right_haystack) == can_win
  }
}

type LaterTurn = Int where 3 <= it <= 20

test "at any junction, it takes the best exit that's no gift, if it has one besides HOME" (
  seed: u32,
  skill: Skill,
  drawn_turn: LaterTurn,
  drawn_purse: Carrots,
) {
  paths = web_of(seed)
  rival = rival_on(paths, skill, each(Mode.all))
  turn = each(drawn_turn, 19, 20)
  purses: List<Carrots> = [0, 48, 49, 50, 64, 99, drawn_purse]
  for donkey in junctions() {
    for purse in purses.filter(purse => purse < 100) {
      var state = game_at(turn, donkey, purse)
      state.settle(bids(0, 1))
      can_be_outbid = turn < 20 and state.purses.player > state.purses.computer
      away = plain.exits(paths, donkey).filter(to => to != plain.home)
      safe = away.filter(to => not (can_be_outbid and paths.leads(to, plain.home)))
      allowed = if safe.is_empty() { away } else { safe }
      expect rival.choose_step(state)
        == allowed.max_by(to => rival.outlook_after(state, :computer, to, :computer))
    }
  }
}

// Adds up its bids at every junction of a few webs, early and late, rich and poor.
fn total_bid(skill: Skill, mode: Mode) -> Int {
  var total = 0, rng = random.new(1)
  for seed in 0..3 {
    rival = rival_on(web_of(u32(seed)), skill, mode)
    for donkey in junctions() {
      for purse in 0..=100 by 5 {
        for turn in [5, 15, 19] {
          total += rival.choose_bid(game_at(turn, donkey, purse), edit rng)
        }
      }
    }
  }

  total
}

// These totals were recorded from the program, so that a change to something else, such as its
// steps or the player's prices, can't move its bids unnoticed. Only record them again if you were
// asked to change its bids, or the needs or webs that they come from, and say so in the commit.
// Otherwise a failure here is a fault in your change. The failure prints the new total.
test total_bid {
  :dozy, :single_game   => 42213
  :canny, :single_game  => 43562
  :shrewd, :single_game => 44315
  :dozy, :match_day     => 52117
  :canny, :match_day    => 54767
  :shrewd, :match_day   => 56193
}

// The ways that a player might play.
type Style = fixed(Carrots) | above_break_even(Int) | anything | following(hints: Estimate)

fn Style.choose_bid(self, rival: Rival, state: Game, edit rng: random.Rng) -> Carrots {
  wish = match self {
    :fixed(bid) => bid
    :above_break_even(extra) => rival.estimate.break_even_bid(rival.paths, state) + extra
    :anything => rng.below(state.purses.player + 1)
    :following(hints) => hints.fair_price(rival.paths, state)
  }

  wish.clamp(0, state.purses.player)
}

// A player who isn't following hints steps as the computer would in their place.
fn Style.choose_step(self, rival: Rival, state: Game) -> Spot {
  exits = rival.paths.exits(state.donkey)
  :following(hints) = self else return rival.best_step(state, :player, exits)
  exits.min_by(to => (hints.purse_needed(state, :player, to) else 101, to != plain.home))
    else panic("there's no exit")
}

// Returns the finished game. The computer plays as it would in `mode`.
fn play_out(seed: u32, skill: Skill, style: Style, mode: Mode = :single_game) -> Game {
  paths = web_of(seed)
  rival = rival_on(paths, skill, mode)
  var state = Game.new(), rng = random.stream(seed, 1)
  loop {
    match state.phase() {
      :over(_) => return state
      :stepping(:computer) => state.step(paths, :computer, rival.choose_step(state))
      :stepping(:player) => state.step(paths, :player, style.choose_step(rival, state))
      :bidding => {
        ours = style.choose_bid(rival, state, edit rng)
        state.settle(bids(ours, rival.choose_bid(state, edit rng)))
      }
    }
  }
}

fn count_endings(skill: Skill, style: Style, wanted: Ending) -> Int {
  var count = 0
  for seed in 0..40 {
    if play_out(u32(seed), skill, style).phase() == :over(wanted) { count += 1 }
  }

  count
}

test "it finishes a game by the rules, whatever the player bids" (
  seed: u32,
  skill: Skill,
  bid: Carrots?,
) {
  expect play_out(seed, skill, if bid is some(fixed) { :fixed(fixed) } else { :anything }) succeeds
}

test "it punishes careless bidding" {
  style: Style = each(:fixed(0), :fixed(50), :anything)
  expect count_endings(each(Skill.all), style, :won(:computer)) >= 38
}

test "a careful player can beat each skill, and beats the better ones less often" {
  dozy = count_endings(:dozy, :above_break_even(-1), :won(:player))
  canny = count_endings(:canny, :above_break_even(-1), :won(:player))
  shrewd = count_endings(:shrewd, :above_break_even(-1), :won(:player))
  expect dozy > canny > shrewd > 0
}

// The computer's points less the player's, if a day of a match ends here.
fn margin_at(paths: Web, donkey: Spot) -> Int {
  plain.points(paths, donkey, plain.rival_haystack) - plain.points(paths, donkey, plain.home)
}

test "on the last turn of a match day, it buys or holds the nightfall point" {
  rival = rival_on(web_of(2), each(Skill.all), :match_day)
  var state = game_at(20, web.center, 40)
  expect drawn_bids(rival, state) == [41]
  state.settle(bids(40, 41))
  expect [spot_named("F"), spot_named("M")].has(rival.choose_step(state))

  expect drawn_bids(rival, game_at(20, spot_named("F"), 50)) == [50]
}

// Tries every answer of the player's, on the last turn.
fn is_sure_to_win(paths: Web, margins: [Int], state: Game, bid: Int) -> Bool {
  exits = paths.exits(state.donkey)
  up_to(state.purses.player).all(answer => {
    if answer < bid {
      exits.any(to => margins[to] > 0)
    } else if answer == bid {
      margins[state.donkey] > 0
    } else {
      exits.all(to => margins[to] > 0)
    }
  })
}

type TieCount = Int where 0 <= it <= 17

test "on any last turn of a match day, it makes a sure bid if there is one, and takes a best exit" (
  seed: u32,
  skill: Skill,
  drawn_purse: Carrots,
  ties: TieCount,
) {
  paths = web_of(seed)
  rival = rival_on(paths, skill, :match_day)
  margins = web.all_spots().map(spot => margin_at(paths, spot))
  purses: List<Carrots> = [0, 1, 49, 50, 51, 100, drawn_purse]
  var rng = random.new(seed)
  for donkey in junctions() {
    for purse in purses {
      var state = game_at(20 - ties, donkey, purse)
      for _ in 0..ties { state.settle(bids(0, 0)) }

      bid = rival.choose_bid(state, edit rng)
      expect is_sure_to_win(paths, margins, state, bid)
        == up_to(state.purses.computer).any(other => is_sure_to_win(paths, margins, state, other))

      if bid == 0 { continue }
      state.settle(bids(0, bid))
      expect margins[rival.choose_step(state)] == paths.exits(donkey).map(to => margins[to]).max()
    }
  }
}

// Plays a day of a match against a player who follows the hints, and returns its margin.
fn margin_against_hints(seed: u32, skill: Skill, mode: Mode) -> Int {
  paths = web_of(seed)
  finished = play_out(seed, skill, :following(Estimate.new(paths, :match_day)), mode)
  margin_at(paths, finished.donkey)
}

fn total_margin(skill: Skill, mode: Mode = :match_day) -> Int {
  up_to(39).sum(seed => margin_against_hints(u32(seed), skill, mode))
}

test "in a match, shrewd is still the hardest and dozy the easiest" {
  expect total_margin(:shrewd) > total_margin(:canny) > total_margin(:dozy)
}

test "it plays for the nightfall point, even before the last turn" {
  expect total_margin(:shrewd, :match_day) > total_margin(:shrewd, :single_game)

  // Both haystacks are out of reach by now.
  rival = rival_on(web_of(2), each(Skill.all), :match_day)
  var state = game_at(19, web.center, 50)
  state.settle(bids(0, 1))
  expect margin_at(web_of(2), rival.choose_step(state)) == 1
}
