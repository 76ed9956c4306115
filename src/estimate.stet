// Works backward from nightfall, to estimate the purse that a farmer needs at every junction.
//
// Say that a farmer would need the share `best` of all carrots after the step that they'd choose,
// and `worst` after the other farmer's. With the average of the two, they can bid half of the gap:
// paying it leaves them `best`, and being paid it gives them `worst`. This is Richman's rule. It's
// an estimate here because it leaves out ties, and treats carrots as if they could be cut.
import ./game { Amounts, Carrots, Farmer, Game, Turns }
import ./scoring { Mode }
import ./web { Spot, Web, all_spots, spot_count }

// Each turn halves a share once, so shares of this are exact.
pub const whole = 1 << game.turns_in_a_day

// A farmer needs more than this part of the carrots in play. So `whole` is out of reach.
pub type Share = Int where 0 <= it <= whole

// The shares at each spot, for each number of turns left.
type Shares = [[Share; spot_count]; game.turns_in_a_day + 1]

pub type Estimate { pub readonly mode: Mode, player: Shares, computer: Shares }

pub fn Estimate.new(paths: Web, mode: Mode) -> Estimate {
  Estimate {
    mode,
    player: work_backward(paths, mode, :player),
    computer: work_backward(paths, mode, :computer),
  }
}

fn work_backward(paths: Web, mode: Mode, farmer: Farmer) -> Shares {
  var shares: Shares = [[whole; spot_count]; game.turns_in_a_day + 1]
  shares[0][farmer.haystack] = 0
  if mode == :match_day {
    for spot in all_spots() {
      if scoring.outcome_at(paths, spot) == :nearer(farmer) { shares[0][spot] = 0 }
    }
  }

  for turns in 1..=game.turns_in_a_day {
    for spot in all_spots() {
      shares[turns][spot] = match best_and_worst(paths, spot, shares[turns - 1]) {
        some((best, worst)) => (best + worst) / 2
        none => shares[turns - 1][spot]
      }
    }
  }

  shares
}

// The least and the greatest share that's one step away, or none if no path leaves the spot.
fn best_and_worst(paths: Web, spot: Spot, shares: [Share; spot_count]) -> (Share, Share)? {
  nearby = paths.exits(spot).map(next => shares[next])
  (try nearby.min(), try nearby.max())
}

fn Estimate.shares(self, farmer: Farmer, turns_left: Turns) -> [Share; spot_count] {
  if farmer == :player { @player[turns_left] } else { @computer[turns_left] }
}

// The smallest purse that would win from this spot with this many turns left. It can be more than
// the carrots that are `held`.
fn Estimate.least_purse(self, farmer: Farmer, spot: Spot, turns_left: Turns, held: Carrots) -> Int {
  share = @shares(farmer, turns_left)[spot]
  wins_whoever_leads = spot == farmer.haystack or (@mode == :match_day and share == 0)
  if wins_whoever_leads { 0 } else { share * held / whole + 1 }
}

// The smallest purse that would win from this spot in the time that's left, or none if none would.
pub fn Estimate.purse_needed(self, state: Game, farmer: Farmer, spot: Spot) -> Int? {
  // Nobody is told to gather more carrots than there are.
  claim if result is some(needed) { 0 <= needed <= state.purses.player + state.purses.computer }
  claim (result == 0)
    == (spot == farmer.haystack
      or (@mode == :match_day and @shares(farmer, state.turns_left)[spot] == 0))

  needed = @least_purse(farmer, spot, state.turns_left, state.held())
  if needed <= state.held() { needed } else { none }
}

// `needed` is what `purse_needed` gives.
pub fn holds_enough(purse: Int, needed: Int?) -> Bool { needed is some(least) and purse >= least }

// How far a farmer's purse is above their share, where a carrot counts as `whole`. This ranks
// positions, and can't stand in for `holds_enough`: an empty purse that needs 0 has no surplus.
pub fn Estimate.surplus(self, state: Game, farmer: Farmer) -> Int {
  share = @shares(farmer, state.turns_left)[state.donkey]
  state.purses.of(farmer) * whole - share * state.held()
}

// Half of the gap, in carrots and rounded down. Late in the day, a step can matter more to one
// farmer's chance of winning than to the other's. The wider gap then counts for both, since one has
// to stop the other.
pub fn Estimate.break_even_bid(self, paths: Web, state: Game) -> Carrots {
  require state.phase() == :bidding

  var widest_gap = 0
  for farmer in Farmer.all {
    shares = @shares(farmer, state.turns_left - 1)
    if best_and_worst(paths, state.donkey, shares) is some((best, worst)) {
      widest_gap = max(widest_gap, worst - best)
    }
  }

  widest_gap * state.held() / (2 * whole)
}

// How the player's purse stands against what they need, which decides how a step is priced.
type Footing =
  | short         // They don't hold enough.
  | enough        // They hold enough, and should keep enough.
  | must_not_tie  // They hold enough, but a tie would leave them short, and the sure bid wouldn't.

// The most that the player should pay for the next step. The screen calls it the step's worth.
pub fn Estimate.fair_price(self, paths: Web, state: Game) -> Int {
  require state.phase() == :bidding
  claim 0 <= result <= state.purses.computer + 1

  // With the game at stake, it's the least bid that's sure to lead, or else the whole purse.
  claim if paths.leads(state.donkey, web.left_haystack)
      or (paths.leads(state.donkey, web.right_haystack) and @surplus(state, :player) <= 0) {
    result == min(state.purses.computer + 1, state.purses.player)
  }

  match @footing(paths, state) {
    :short => @full_price(paths, state)
    :enough => min(@full_price(paths, state), @spare_carrots(paths, state))
    :must_not_tie => sure_bid(state)
  }
}

fn Estimate.footing(self, paths: Web, state: Game) -> Footing {
  require state.phase() == :bidding

  needed = @purse_needed(state, :player, state.donkey)
  if not holds_enough(state.purses.player, needed) { return :short }

  tied = state.after_tie()
  needed_after_tie = @purse_needed(tied, :player, tied.donkey)
  if holds_enough(tied.purses.player, needed_after_tie) { return :enough }

  left_after_sure_bid = state.purses.player - sure_bid(state)
  can_outbid = holds_enough(left_after_sure_bid, @need_at_best_exit(paths, state))
  if can_outbid { :must_not_tie } else { :enough }
}

// The price if nothing has to be kept back. Beside a haystack, the whole game is at stake.
fn Estimate.full_price(self, paths: Web, state: Game) -> Int {
  require state.phase() == :bidding

  is_at_stake = paths.exits(state.donkey).any(web.is_haystack)
  limit = if is_at_stake { state.purses.player } else { @break_even_bid(paths, state) }
  min(limit, sure_bid(state))
}

// The least bid of the player's that the computer can't match.
fn sure_bid(state: Game) -> Int { state.purses.computer + 1 }

// What a player who holds enough can pay for their best step, and still hold enough.
fn Estimate.spare_carrots(self, paths: Web, state: Game) -> Carrots {
  needed = @need_at_best_exit(paths, state) else panic("every junction has an exit")
  state.purses.player - needed
}

// The least that the player would need after the next step, or none if there's no step to take.
fn Estimate.need_at_best_exit(self, paths: Web, state: Game) -> Int? {
  exits = paths.exits(state.donkey)
  exits.map(to => @least_purse(:player, to, state.turns_left - 1, state.held())).min()
}

// The player holds the purse that a hint shows for this spot.
spec fn Estimate.is_enough(self, state: Game, spot: Spot) -> Bool {
  @purse_needed(state, :player, spot) is some(needed) and state.purses.player >= needed
}

// Say that the player has enough, and would still have it at the exit `to` after outbidding the
// computer's whole purse.
pub proof fn never_ties_away_enough(estimate: Estimate, paths: Web, state: Game, to: Spot) {
  require state.phase() == :bidding and paths.leads(state.donkey, to)
  require estimate.is_enough(state, state.donkey)
  require after_bids(state, state.purses.computer + 1, state.purses.computer) is some(leading)
    and estimate.is_enough(leading, to)

  // That bid is the price, if a tie would leave them short.
  spec price = estimate.fair_price(paths, state)
  claim if after_bids(state, 0, 0) is some(tied) and not estimate.is_enough(tied, tied.donkey) {
    price == state.purses.computer + 1
  }

  // If the computer can match the price, the tie does them no harm.
  claim if after_bids(state, price, price) is some(tied) { estimate.is_enough(tied, tied.donkey) }
}

// The game once these bids are opened, or none if the rules refuse them.
spec fn after_bids(state: Game, player: Int, computer: Int) -> Game? {
  bids = Amounts { player: try Carrots.of(player), computer: try Carrots.of(computer) }
  var settled = copy state
  settled.settle(bids) catch _ { return none }
  settled
}
