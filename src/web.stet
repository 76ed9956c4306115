// The web of paths. Its spots lie on a hexagon, numbered in reading order:
//
//         0   1   2
//       3   4   5   6
//     7   8   9  10  11      7 and 11 are the haystacks, and the rest are junctions.
//      12  13  14  15
//        16  17  18
import random

pub const spot_count = 19
pub type Spot = Int where 0 <= it < spot_count

pub const center: Spot = 9
pub const left_haystack: Spot = 7
pub const right_haystack: Spot = 11

// Neighbors in a row are two columns apart.
pub data Place { row: Int, column: Int }

pub const places: List<Place> = lay_out()

fn lay_out() -> List<Place> {
  var laid = List<Place>()
  for row in 0..5 {
    indent = (row - 2).abs()
    for column in indent..=(8 - indent) by 2 { laid.push(Place { row, column }) }
  }

  laid
}

pub fn all_spots() -> List<Spot> { List.filled_by(spot_count, spot => spot) }

pub fn is_haystack(spot: Spot) -> Bool { spot == left_haystack or spot == right_haystack }

// Where a spot lands when the web is turned halfway around, which swaps the haystacks.
pub fn opposite(spot: Spot) -> Spot { spot_count - 1 - spot }

// A web's symmetry is only fair if the turn swaps the farmers' goals, and keeps the start.
claim opposite(left_haystack) == right_haystack and opposite(center) == center
claim every spot: Spot { opposite(opposite(spot)) == spot }

claim every spot: Spot {
  places[opposite(spot)].row == 4 - places[spot].row
    and places[opposite(spot)].column == 8 - places[spot].column
}

pub type Web { has_path: [[Bool; spot_count]; spot_count] }
  // Whatever path one farmer has, the other has its twin.
  claim every from: Spot, to: Spot {
    @has_path[from][to] == @has_path[opposite(from)][opposite(to)]
  }

pub fn Web.leads(self, from: Spot, to: Spot) -> Bool { @has_path[from][to] }

pub fn Web.exits(self, from: Spot) -> List<Spot> {
  // A farmer is offered every path that there is, and no other.
  claim every to: Spot { result.has(to) == @leads(from, to) }

  all_spots().filter(to => @leads(from, to))
}

// The same symmetry, in the steps that the rules of play allow.
pub proof fn favors_neither(web: Web, from: Spot, to: Spot) {
  claim web.leads(from, to) == web.leads(opposite(from), opposite(to))
}

// Returns a web with these one-way paths and their twins.
pub fn with_paths(paths: [(Spot, Spot)]) -> Web {
  var web = Web { has_path: [[false; spot_count]; spot_count] }
  for (from, to) in paths { web.open(from, to) }
  web
}

fn Web.open(edit self, from: Spot, to: Spot) {
  @has_path[from][to] = true
  @has_path[opposite(from)][opposite(to)] = true
}

// Lays random paths until they make a web that's worth playing on.
pub fn generate(edit rng: random.Rng) -> Web {
  loop {
    web = with_paths(random_paths(edit rng))
    if web.is_playable() { return web }
  }
}

// Chooses half of the paths, since their twins are the other half.
//
// If every path ran both ways, good play would soon settle on one shortest route, where every step
// has the same price. One-way paths mend that. They only run along rows, where they can be drawn.
fn random_paths(edit rng: random.Rng) -> List<(Spot, Spot)> {
  var paths = List<(Spot, Spot)>()
  for a in all_spots() {
    for b in all_spots() {
      if not (a < b < opposite(a) and are_neighbors(a, b)) or rng.chance(0.3) { continue }
      if is_haystack(a) {
        paths.push((b, a))
      } else if is_haystack(b) {
        paths.push((a, b))
      } else if places[a].row == places[b].row and rng.chance(0.6) {
        paths.push(if rng.chance(0.5) { (a, b) } else { (b, a) })
      } else {
        paths.extend([(a, b), (b, a)])
      }
    }
  }

  paths
}

fn are_neighbors(a: Spot, b: Spot) -> Bool {
  rows = (places[a].row - places[b].row).abs()
  columns = (places[a].column - places[b].column).abs()
  (rows, columns) is (0, 2) | (1, 1)
}

// The donkey starts three steps from a haystack, every junction can be reached and offers a choice,
// and none shuts a farmer out. The web's symmetry makes one haystack stand for both.
fn Web.is_playable(self) -> Bool {
  from_center = @distances(center)
  from_center[left_haystack] == 3 and all_spots().all(spot => {
    is_haystack(spot)
      or (from_center[spot] is not none
        and @exits(spot).size >= 2
        and @distances(spot)[left_haystack] is not none)
  })
}

// The fewest steps to each spot, or none if there's no way there.
pub fn Web.distances(self, start: Spot) -> [Int?; spot_count] {
  var distances: [Int?; spot_count] = [none; spot_count], queue = Deque<(Spot, Int)>()
  queue.push_back((start, 0))
  while queue.pop_front() is some((spot, steps)) {
    if distances[spot] is not none { continue }
    distances[spot] = steps
    for next in @exits(spot) { queue.push_back((next, steps + 1)) }
  }

  distances
}
