import random
import ./game { Amounts, Carrots, Game }
import ./map
import ./web { Spot, Web }

// One straight road between the haystacks: 7, 8, 9, 10, 11.
pub fn road() -> Web { web.with_paths([(9, 8), (8, 9), (8, 7)]) }

pub fn web_of(seed: u32) -> Web {
  var rng = random.new(seed)
  web.generate(edit rng)
}

pub fn spot_named(name: Str) -> Spot {
  web.all_spots().first_where(spot => map.name(spot) == name) else panic("there's no such spot")
}

pub fn junctions() -> List<Spot> { web.all_spots().filter(spot => not web.is_haystack(spot)) }

// The numbers from 0 to `last`, including both.
pub fn up_to(last: Int) -> List<Int> { List.filled_by(last + 1, n => n) }

pub fn bids(player: Carrots, computer: Carrots) -> Amounts { Amounts { player, computer } }

pub fn after_ties(count: Int) -> Game {
  var state = Game.new()
  for _ in 0..count { state.settle(bids(0, 0)) }
  state
}

// Plays a turn on the road, which the higher bidder ends at `to`.
pub fn lead(edit state: Game, offers: Amounts, to: Spot) {
  state.settle(offers)
  state.step(road(), state.leader else panic("the bids were equal"), to)
}

// A game that's about to bid, with nothing eaten. It's set up on paths of its own, so it suits any
// web. That takes at least two turns.
pub fn game_at(turn: Int, donkey: Spot, players_purse: Carrots) -> Game {
  paths = web.with_paths([(web.center, donkey), (donkey, donkey)])
  var state = Game.new()
  for played in 1..turn {
    held = state.purses.player
    passing = [49, 50, 51].first_where(purse => purse != held and purse != players_purse)
      else panic("only two are ruled out")
    next = if played == turn - 1 { players_purse } else { passing }
    state.settle(bids(max(held - next, 0), max(next - held, 0)))
    state.step(paths, state.leader else panic("the bids were equal"), donkey)
  }

  state
}

// A finished game, whose last turn took the donkey to this spot.
pub fn ended_at(name: Str) -> Game {
  var state = after_ties(19)
  state.settle(bids(1, 0))
  state.step(web.with_paths([(web.center, spot_named(name))]), :player, spot_named(name))
  state
}

// The game after each turn of a day that wanders until nightfall, with ties and lopsided purses.
pub fn wander(paths: Web, seed: u32) -> List<Game> {
  var rng = random.stream(seed, 1), state = Game.new(), day: List<Game> = [Game.new()]
  while state.phase() == :bidding {
    offers = bids(rng.below(state.purses.player + 1), rng.below(state.purses.computer + 1))
    state.settle(if rng.chance(0.3) { bids(0, 0) } else { offers })
    if state.leader is some(leader) {
      junctions = paths.exits(state.donkey).filter(to => not web.is_haystack(to))
      state.step(paths, leader, rng.choice(junctions) else panic("there's no junction nearby"))
    }

    day.push(state)
  }

  day
}
