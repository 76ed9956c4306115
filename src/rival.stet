// The computer's play. It's only ever shown the game, which doesn't hold a bid until both are open.
import random
import ./estimate { Estimate, holds_enough, whole }
import ./game { Amounts, Carrots, Farmer, Game }
import ./web { Spot, Web }

// `slack` is how many carrots the computer will risk to keep its bid unpredictable. With none, the
// player could always match it or beat it by one.
pub table Skill | slack: Int {
  dozy          | 12
  canny         | 5
  shrewd        | 2
}

// These are in carrots. Holding the purse that's needed counts for more than the last carrot of it,
// and no slack or purse is worth a day that's won whoever leads, let alone a haystack.
const bonus_for_enough = 2
const bonus_for_sure_day = 500
const bonus_for_haystack = 1000

pub type Rival { pub readonly paths: Web, estimate: Estimate, pub readonly skill: Skill }

pub fn Rival.new(paths: Web, estimate: Estimate, skill: Skill) -> Rival {
  Rival { paths, estimate, skill }
}

// Draws one of the bids whose worst result is nearly the best.
pub fn Rival.choose_bid(self, state: Game, edit rng: random.Rng) -> Carrots uses nothing {
  require state.phase() == :bidding
  claim result <= state.purses.computer

  // One more than the player holds is sure to lead, so more would be wasted.
  limit = min(state.purses.computer, state.purses.player + 1)
  results = List.filled_by(limit + 1, bid => @worst_result(state, bid))
  best = results.max() else panic("a bid of 0 is always possible")

  var good_bids = List<Carrots>()
  for bid in 0..=limit {
    if results[bid] >= best - @skill.slack * whole { good_bids.push(bid) }
  }

  good_bids[rng.below(good_bids.size)]
}

// The player can let a bid pass, or contest it: by one more carrot if they have it, and else with
// all that they hold.
fn Rival.worst_result(self, state: Game, bid: Carrots) -> Int {
  passed = Amounts { player: 0, computer: bid }
  contested = Amounts { player: min(bid + 1, state.purses.player), computer: bid }
  min(@result_of(state, passed), @result_of(state, contested))
}

fn Rival.result_of(self, state: Game, bids: Amounts) -> Int {
  var settled = copy state
  settled.settle(bids) catch _ { panic("only affordable bids are tried") }
  leader = settled.leader else return @outlook(settled, :computer)

  // A bid is weighed by every exit, even a gift that the computer would go on to avoid.
  to = @best_step(settled, leader, @paths.exits(settled.donkey))
  @outlook_after(settled, leader, to, :computer)
}

// The step that the computer has just paid for. It's only a gift if each exit is a gift or HOME.
pub fn Rival.choose_step(self, state: Game) -> Spot {
  require state.phase() == :stepping(:computer)
  claim @paths.leads(state.donkey, result)

  exits = @paths.exits(state.donkey)
  safe_exits = exits.filter(to => {
    to != Farmer.player.haystack and not state.is_gift(@paths, :computer, to)
  })

  @best_step(state, :computer, if safe_exits.is_empty() { exits } else { safe_exits })
}

// The best of these exits for the farmer who has just paid for a step.
fn Rival.best_step(self, state: Game, leader: Farmer, exits: [Spot]) -> Spot {
  exits.max_by(to => @outlook_after(state, leader, to, leader))
    else panic("every junction has an exit")
}

fn Rival.outlook_after(self, state: Game, leader: Farmer, to: Spot, farmer: Farmer) -> Int {
  var stepped = copy state
  stepped.step(@paths, leader, to) catch _ { panic("only the leader's exits are tried") }
  @outlook(stepped, farmer)
}

// How well a farmer stands, where a carrot counts as `whole`. It's halved because a carrot that
// changes hands moves both farmers' standings.
fn Rival.outlook(self, state: Game, farmer: Farmer) -> Int {
  (@standing(state, farmer) - @standing(state, farmer.other())) / 2
}

fn Rival.standing(self, state: Game, farmer: Farmer) -> Int {
  surplus = @estimate.surplus(state, farmer)
  if state.donkey == farmer.haystack { return surplus + bonus_for_haystack * whole }

  needed = @estimate.purse_needed(state, farmer, state.donkey)
  if needed == 0 { return surplus + bonus_for_sure_day * whole }
  if holds_enough(state.purses.of(farmer), needed) {
    surplus + bonus_for_enough * whole
  } else {
    surplus
  }
}
