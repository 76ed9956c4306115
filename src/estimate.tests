import ./helpers {
  after_ties, bids, game_at, junctions, lead, road, spot_named, up_to, wander, web_of,
}
import ./plain

fn road_estimate() -> Estimate { Estimate.new(road(), :single_game) }

fn needs_along_road(state: Game, farmer: Farmer) -> List<Int?> {
  estimate = road_estimate()
  spots: List<Spot> = [7, 8, 9, 10, 11]
  spots.map(spot => estimate.purse_needed(state, farmer, spot))
}

test "with all day, a road's junctions need just over a quarter, a half and three quarters" {
  expect needs_along_road(Game.new(), :player) == [0, 26, 51, 76, none]
  expect needs_along_road(Game.new(), :computer) == [none, 76, 51, 26, 0]
  expect road_estimate().break_even_bid(road(), Game.new()) == 25
}

test "dusk raises what's needed, and puts far junctions out of reach" {
  expect needs_along_road(after_ties(18), :player) == [0, 33, 49, none, none]    // of 64 carrots
  expect needs_along_road(after_ties(19), :player) == [0, 32, none, none, none]  // of 62
  expect needs_along_road(after_ties(20), :player) == [0, none, none, none, none]
}

test "on the last turn, half of the carrots breaks even by a haystack, and 0 does elsewhere" {
  estimate = road_estimate()
  expect estimate.break_even_bid(road(), after_ties(19)) == 0

  var state = after_ties(18)
  to: Spot = each(8, 10)
  lead(edit state, bids(1, 0), to)
  expect estimate.break_even_bid(road(), state) == 32
}

test "a fair price is the break-even bid, or by a haystack what makes sure of the step" {
  estimate = road_estimate()
  expect estimate.fair_price(road(), Game.new()) == 25

  var richer = Game.new()
  lead(edit richer, bids(0, 10), each(8, 10))
  expect estimate.fair_price(road(), richer) == 41

  var poorer = Game.new()
  lead(edit poorer, bids(10, 0), each(8, 10))
  expect estimate.fair_price(road(), poorer) == 40
}

test "a fair price is never more than it takes to outbid the computer" {
  var state = Game.new()
  lead(edit state, bids(0, 40), 10)
  lead(edit state, bids(1, 0), 9)
  expect road_estimate().fair_price(road(), state) == 12
}

test "both farmers need the same at the start, and neither has it" (seed: u32) {
  estimate = Estimate.new(web_of(seed), :single_game)
  needed = estimate.purse_needed(Game.new(), :player, web.center) else panic("out of reach")
  expect estimate.purse_needed(Game.new(), :computer, web.center) == needed
  expect needed > 50
}

// Says for each spot and purse whether the player can force a win, by trying every bid. All 100
// carrots are in play, and `ties_to_player` says who leads when the bids are equal.
fn forced_wins(paths: Web, turns: Int, ties_to_player: Bool) -> List<List<Bool>> {
  var wins = all_spots().map(spot => List.filled(101, spot == 7))
  for _ in 0..turns {
    later = copy wins
    for spot in junctions() {
      exits = paths.exits(spot)
      for purse in 0..=100 {
        wins[spot][purse] = up_to(purse).any(bid => {
          outbid = if ties_to_player { bid + 1 } else { bid }
          exits.any(to => later[to][purse - bid])
            and (outbid > 100 - purse or exits.all(to => later[to][purse + outbid]))
        })
      }
    }
  }

  wins
}

test "the estimate lies between the exact answers for winning and for losing every tie" {
  paths = web_of(u32(each(0..6)))
  estimate = Estimate.new(paths, :single_game)
  generous = forced_wins(paths, game.turns_in_a_day, true)
  harsh = forced_wins(paths, game.turns_in_a_day, false)
  for spot in all_spots() {
    needed = estimate.purse_needed(Game.new(), :player, spot) else 101
    least = generous[spot].find(true) else 101
    most = harsh[spot].find(true) else 101
    expect least <= needed <= most
    expect most - least <= 12
  }
}

fn position_of(state: Game) -> plain.Position {
  plain.Position {
    donkey: state.donkey,
    ours: state.purses.player,
    his: state.purses.computer,
    turns_left: state.turns_left,
  }
}

test "needs and prices match a plain version's, all day long" (seed: u32) {
  (paths, mode) = (web_of(seed), each(Mode.all))
  estimate = Estimate.new(paths, mode)
  needs = plain.Needs.new(paths, mode)
  day = wander(paths, seed)
  expect day.size == 21
  for state in day {
    now = position_of(state)
    for farmer in Farmer.all {
      for spot in all_spots() {
        expect estimate.purse_needed(state, farmer, spot) == needs.purse(now, farmer, spot)
      }

      needed = needs.purse(now, farmer, state.donkey) else 101
      purse = state.purses.of(farmer)
      expect holds_enough(purse, estimate.purse_needed(state, farmer, state.donkey))
        == (purse >= needed)
      expect (estimate.surplus(state, farmer) > 0) == (purse >= max(needed, 1))
    }

    if now.turns_left > 0 {
      expect estimate.break_even_bid(paths, state) == needs.break_even_bid(now)
      expect estimate.fair_price(paths, state) == needs.price(now)
    }
  }
}

test "the two farmers are never both told that they can win" (seed: u32) {
  paths = web_of(seed)
  estimate = Estimate.new(paths, each(Mode.all))
  for state in wander(paths, seed) {
    for spot in all_spots() {
      ours = estimate.purse_needed(state, :player, spot) else continue
      his = estimate.purse_needed(state, :computer, spot) else continue
      expect ours + his > state.purses.player + state.purses.computer
    }
  }
}

fn has_enough(estimate: Estimate, state: Game, spot: Spot) -> Bool {
  estimate.purse_needed(state, :player, spot) is some(needed) and state.purses.player >= needed
}

// Every game that one paid step can lead to, and so nearly every split of the carrots.
fn after_any_step(paths: Web, state: Game) -> List<Game> {
  var reached = List<Game>()
  for paid in -state.purses.computer..=state.purses.player {
    for to in paths.exits(state.donkey) {
      var next = copy state
      next.settle(bids(max(paid, 0), max(-paid, 0)))
      leader = next.leader else continue
      next.step(paths, leader, to)
      reached.push(next)
    }
  }

  reached
}

// Every game that's about to bid, one paid step away from a wandering day.
fn varied_auctions(paths: Web, seed: u32) -> List<Game> {
  // The step takes one turn, and the auction after it needs another.
  starts = wander(paths, seed).filter(state => state.turns_left >= 2)
  starts.flat_map(start => after_any_step(paths, start)).filter(state => state.phase() == :bidding)
}

test "a player who has enough and bids the price still has enough, whoever leads" (seed: u32) {
  paths = web_of(seed)
  estimate = Estimate.new(paths, each(Mode.all))
  for state in varied_auctions(paths, seed) {
    if not has_enough(estimate, state, state.donkey) { continue }
    price = estimate.fair_price(paths, state)
    exits = paths.exits(state.donkey)
    for his in [price - 1, price + 1] {
      if not state.can_afford(:computer, his) { continue }
      var after = copy state
      after.settle(bids(price, his))
      if price > his {
        expect exits.any(to => has_enough(estimate, after, to))
      } else {
        expect exits.all(to => has_enough(estimate, after, to))
      }
    }
  }
}

// A tie only matters within a few carrots of the need, which a day's wandering seldom hits.
test "prices match a plain version's, however the carrots are split" (seed: u32) {
  (paths, mode) = (web_of(seed), each(Mode.all))
  (estimate, needs) = (Estimate.new(paths, mode), plain.Needs.new(paths, mode))
  for state in varied_auctions(paths, seed) {
    expect estimate.fair_price(paths, state) == needs.price(position_of(state))
  }
}

fn needs_at(estimate: Estimate, state: Game, names: Str) -> List<Int?> {
  names.words().map(name => estimate.purse_needed(state, :player, spot_named(name)))
}

test "a day of a match needs less than a single game, since nightfall can win it" {
  (single, day) = (Estimate.new(web_of(2), :single_game), Estimate.new(web_of(2), :match_day))
  expect needs_at(single, Game.new(), "I E L F M") == [55, 38, 45, 67, 71]
  expect needs_at(day, Game.new(), "I E L F M") == [52, 35, 41, 63, 68]
  expect day.fair_price(web_of(2), Game.new()) == 16
}

test "on the last turn of a match day, the step is priced for the nightfall point" {
  estimate = Estimate.new(web_of(2), :match_day)
  var state = game_at(20, web.center, 60)
  expect needs_at(estimate, state, "A D H K O") == [0, 0, 0, 0, 0]
  expect needs_at(estimate, state, "B E I L P") == [51, 51, 51, 51, 51]
  expect needs_at(estimate, state, "C F G J M N Q").all(needed => needed is none)
  expect estimate.fair_price(web_of(2), state) == 41

  state.settle(bids(60, 40))
  expect needs_at(estimate, state, "E F L M") == [0, none, 0, none]
}

test "a day that's won whoever leads needs 0, and only a haystack is worth paying for" {
  estimate = Estimate.new(web_of(2), :match_day)
  purse = each(0, 1, 50, 100)
  at_a = game_at(20, spot_named("A"), purse)
  expect needs_at(estimate, at_a, "A") == [0] and estimate.fair_price(web_of(2), at_a) == 0
  beside_home = game_at(20, spot_named("H"), purse)
  expect estimate.fair_price(web_of(2), beside_home) == min(purse, 101 - purse)
}

test "a need of 0 means that no steps or ties can lose the day" (seed: u32) {
  paths = web_of(seed)
  estimate = Estimate.new(paths, :match_day)
  var is_safe = all_spots().map(spot => plain.points(paths, spot, plain.home) > 0)
  for played in reverse 0..=20 {
    for spot in all_spots() {
      expect (estimate.purse_needed(after_ties(played), :player, spot) == 0) == is_safe[spot]
    }

    is_safe = all_spots().map(spot => is_safe[spot] and paths.exits(spot).all(to => is_safe[to]))
  }
}
