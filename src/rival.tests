import random
import ./game { Ending }
import ./helpers { bids, lead, road, wander, web_of }

fn rival_on(paths: Web, skill: Skill) -> Rival { Rival.new(paths, Estimate.new(paths), skill) }

// The bids that come up in many draws, on the road.
fn likely_bids(state: Game, skill: Skill) -> List<Carrots> {
  rival = rival_on(road(), skill)
  var rng = random.new(1), seen = Set<Carrots>()
  for _ in 0..200 { seen.add(rival.choose_bid(state, edit rng)) }
  seen.keys().sorted()
}

test "it varies its bid around what the step is worth" {
  expect likely_bids(Game.new(), :shrewd) == [23, 24, 25, 26]
}

test "the poorer its skill, the further its bid strays" {
  // These have 3 and 10 carrots more slack than shrewd, on each side.
  expect likely_bids(Game.new(), :canny) == List.filled_by(10, at => 20 + at)
  expect likely_bids(Game.new(), :dozy) == List.filled_by(24, at => 13 + at)
}

test "it takes a sure win beside its haystack" {
  var state = Game.new()
  lead(edit state, bids(0, 1), 10)
  lead(edit state, bids(20, 0), 9)
  lead(edit state, bids(0, 1), 10)
  expect state.purses.player == 32
  expect likely_bids(state, each(Skill.all)) == [33]
}

test "it never lets the donkey home if it can bid enough to stop it" {
  var state = Game.new()
  lead(edit state, bids(30, 0), 8)
  expect likely_bids(state, each(Skill.all)).all(bid => bid >= 20)
}

test "it steps toward its own haystack" {
  var state = Game.new()
  state.settle(bids(0, 20))
  expect rival_on(road(), each(Skill.all)).choose_step(state, :computer) == 10
}

test "on any web and any turn, it takes a sure win and stops a loss that it can" (
  seed: u32,
  skill: Skill,
) {
  paths = web_of(seed)
  rival = rival_on(paths, skill)
  var rng = random.new(seed)
  for state in wander(paths, seed).filter(state => state.phase() == :bidding) {
    (ours, his) = (state.purses.player, state.purses.computer)
    can_win = paths.leads(state.donkey, web.right_haystack)
    if can_win and his > ours { expect rival.choose_bid(state, edit rng) > ours }
    if paths.leads(state.donkey, web.left_haystack) and his >= ours {
      expect rival.choose_bid(state, edit rng) >= ours
    }

    if his == 0 { continue }
    var leading = copy state
    leading.settle(bids(0, 1))
    to = rival.choose_step(leading, :computer)
    expect to != web.left_haystack and (to == web.right_haystack) == can_win
  }
}

// The ways that a player might bid.
type Style = fixed(Carrots) | above_worth(Int) | anything

fn play_out(seed: u32, skill: Skill, style: Style) -> Ending {
  paths = web_of(seed)
  rival = rival_on(paths, skill)
  var state = Game.new(), rng = random.stream(seed, 1)
  loop {
    match state.phase() {
      :over(ending) => return ending
      :stepping(farmer) => state.step(paths, farmer, rival.choose_step(state, farmer))
      :bidding => {
        wish = match style {
          :fixed(bid) => bid
          :above_worth(extra) => rival.estimate.worth(paths, state) + extra
          :anything => rng.below(state.purses.player + 1)
        }

        state.settle(bids(wish.clamp(0, state.purses.player), rival.choose_bid(state, edit rng)))
      }
    }
  }
}

fn count_endings(skill: Skill, style: Style, wanted: Ending) -> Int {
  var count = 0
  for seed in 0..40 {
    if play_out(u32(seed), skill, style) == wanted { count += 1 }
  }

  count
}

test "it finishes a game by the rules, whatever the player bids" (
  seed: u32,
  skill: Skill,
  bid: Carrots?,
) {
  expect play_out(seed, skill, if bid is some(fixed) { :fixed(fixed) } else { :anything }) succeeds
}

test "it punishes careless bidding" {
  style: Style = each(:fixed(0), :fixed(50), :anything)
  expect count_endings(each(Skill.all), style, :won(:computer)) >= 38
}

test "a careful player can beat each skill, and beats the better ones less often" {
  dozy = count_endings(:dozy, :above_worth(-1), :won(:player))
  canny = count_endings(:canny, :above_worth(-1), :won(:player))
  shrewd = count_endings(:shrewd, :above_worth(-1), :won(:player))
  expect dozy > canny > shrewd > 0
}
