// A slow, plain version of the estimate and the scoring, written from README.md and NOTES.md for
// other tests to compare with. It must share no code with the real one, or one slip would change
// both.
import ./game { Farmer }
import ./scoring { Mode }
import ./web { Spot, Web }

pub const home: Spot = 7
pub const rival_haystack: Spot = 11

pub data Position { donkey: Spot = 9, ours: Int = 50, his: Int = 50, turns_left: Int = 20 }

// The fraction of all carrots that each farmer has to exceed, by turns left and then by spot.
// Twenty halvings are exact in a float.
pub type Needs { paths: Web, ours: List<List<F64>>, his: List<List<F64>> }

pub fn Needs.new(paths: Web, mode: Mode) -> Needs {
  Needs { paths, ours: fractions(paths, mode, home), his: fractions(paths, mode, rival_haystack) }
}

pub fn exits(paths: Web, from: Spot) -> List<Spot> {
  var found = List<Spot>()
  for to in 0..19 {
    if paths.leads(from, to) { found.push(to) }
  }

  found
}

// Spreads out from the junction a step at a time, until it meets the goal.
pub fn steps(paths: Web, from: Spot, goal: Spot) -> Int {
  var reached: List<Spot> = [from], count = 0
  while not reached.has(goal) {
    reached = Set.of(reached.flat_map(spot => exits(paths, spot))).keys()
    count += 1
  }

  count
}

// What the owner of the haystack at `goal` scores, if a day of a match ends with the donkey here.
pub fn points(paths: Web, donkey: Spot, goal: Spot) -> Int {
  other_goal = if goal == home { rival_haystack } else { home }
  if donkey == goal { return 2 }
  if donkey == other_goal { return 0 }
  if steps(paths, donkey, goal) < steps(paths, donkey, other_goal) { 1 } else { 0 }
}

fn fractions(paths: Web, mode: Mode, goal: Spot) -> List<List<F64>> {
  at_nightfall = List.filled_by(19, spot => {
    is_won = if mode == :match_day { points(paths, spot, goal) > 0 } else { spot == goal }
    if is_won { 0.0 } else { 1.0 }
  })

  var by_turns: List<List<F64>> = [at_nightfall]
  for turns in 0..20 {
    var earlier = copy by_turns[turns]
    for spot in 0..19 {
      if spot == home or spot == rival_haystack { continue }
      (best, worst) = extremes(paths, spot, by_turns[turns])
      earlier[spot] = (best + worst) / 2.0
    }

    by_turns.push(earlier)
  }

  by_turns
}

fn extremes(paths: Web, from: Spot, later: [F64]) -> (F64, F64) {
  var best = 1.0, worst = 0.0
  for to in exits(paths, from) {
    if later[to] < best { best = later[to] }
    if later[to] > worst { worst = later[to] }
  }

  (best, worst)
}

// Tries each purse in turn, until one is enough.
pub fn Needs.purse(self, now: Position, farmer: Farmer, spot: Spot) -> Int? {
  fraction = if farmer == :player {
    @ours[now.turns_left][spot]
  } else {
    @his[now.turns_left][spot]
  }

  if fraction == 0.0 { return 0 }
  total = now.ours + now.his
  for purse in 0..=total {
    if F64(purse) > fraction * F64(total) { return purse }
  }

  none
}

// Half of the gap between the best and the worst step, for the farmer to whom that's more.
pub fn Needs.break_even_bid(self, now: Position) -> Int {
  (our_best, our_worst) = extremes(@paths, now.donkey, @ours[now.turns_left - 1])
  (his_best, his_worst) = extremes(@paths, now.donkey, @his[now.turns_left - 1])
  gap = max(our_worst - our_best, his_worst - his_best)
  (gap / 2.0 * F64(now.ours + now.his)).floor().to_int() else panic("a gap is a number")
}

pub fn Needs.price(self, now: Position) -> Int {
  is_at_stake = @paths.leads(now.donkey, home) or @paths.leads(now.donkey, rival_haystack)
  var price = min(if is_at_stake { now.ours } else { @break_even_bid(now) }, now.his + 1)
  if not @is_enough(now.ours, now, now.donkey) { return price }

  // It goes up to a bid that he can't match, if that leaves enough and a tie wouldn't.
  later = Position { ..now, turns_left: now.turns_left - 1 }
  tied = Position { ..later, ours: max(now.ours - 1, 0), his: max(now.his - 1, 0) }
  if not @is_enough(tied.ours, tied, now.donkey)
      and exits(@paths, now.donkey).any(to => @is_enough(now.ours - now.his - 1, later, to)) {
    return now.his + 1
  }

  // Otherwise it comes down until what's left is enough at some exit.
  while price > 0
      and not exits(@paths, now.donkey).any(to => @is_enough(now.ours - price, later, to)) {
    price -= 1
  }

  price
}

fn Needs.is_enough(self, purse: Int, now: Position, spot: Spot) -> Bool {
  @purse(now, :player, spot) is some(needed) and purse >= needed
}
