// What a day of a match scores, by where the donkey ends it.
import ./game { Farmer }
import ./web { Spot, Web }

// Both have the same rules of play, but nightfall in a single game is always a draw.
pub type Mode = single_game | match_day

pub const haystack_points = 2
pub const nightfall_points = 1

// A day has one outcome, so it can't score for both farmers.
pub type Outcome = haystack(Farmer) | nearer(Farmer) | level

pub type Points = Int where 0 <= it <= haystack_points

pub fn Outcome.points(self, farmer: Farmer) -> Points {
  claim (result == 2) == (self == :haystack(farmer))
  claim (result == 1) == (self == :nearer(farmer))

  match self {
    :haystack(winner) if winner == farmer => haystack_points
    :nearer(winner) if winner == farmer => nightfall_points
    else => 0
  }
}

claim every outcome: Outcome {
  outcome.points(:player) == 0 or outcome.points(:computer) == 0
}

pub fn steps_to_haystack(paths: Web, junction: Spot, farmer: Farmer) -> Int {
  paths.distances(junction)[farmer.haystack] else panic("every junction leads to both haystacks")
}

// The outcome of a day that ends with the donkey here. The purses play no part in it.
pub fn outcome_at(paths: Web, donkey: Spot) -> Outcome {
  claim (result == :haystack(:player)) == (donkey == web.left_haystack)
  claim (result == :haystack(:computer)) == (donkey == web.right_haystack)
  claim if not web.is_haystack(donkey) {
    paths.distances(donkey)[web.left_haystack] is some(home)
      and paths.distances(donkey)[web.right_haystack] is some(rival)
      and (result == :nearer(:player)) == (home < rival)
      and (result == :nearer(:computer)) == (rival < home)
  }

  if donkey == Farmer.player.haystack { return :haystack(:player) }
  if donkey == Farmer.computer.haystack { return :haystack(:computer) }

  ours = steps_to_haystack(paths, donkey, :player)
  his = steps_to_haystack(paths, donkey, :computer)
  if ours == his { :level } else if ours < his { :nearer(:player) } else { :nearer(:computer) }
}
