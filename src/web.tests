import random

// A slow way to find where the donkey can be within some number of steps.
fn within(web: Web, start: Spot, steps: Int) -> List<Spot> {
  var found: List<Spot> = [start]
  for _ in 0..steps {
    found = all_spots().filter(to => found.has(to) or found.any(from => web.leads(from, to)))
  }

  found
}

expect places.size == spot_count
expect places[center] == Place { row: 2, column: 4 }
expect opposite(left_haystack) == right_haystack and opposite(center) == center
expect all_spots().filter(spot => are_neighbors(center, spot)) == [4, 5, 8, 10, 13, 14]

test "a path comes with its twin, and runs one way" {
  web = with_paths([(9, 4)])
  expect web.exits(9) == [4, 14]
  expect web.exits(4).is_empty()
}

test "the donkey starts three steps from each haystack" (seed: u32) {
  var rng = random.new(seed)
  web = generate(edit rng)
  haystack = each(left_haystack, right_haystack)
  expect not within(web, center, 2).has(haystack)
  expect within(web, center, 3).has(haystack)
}

test "every junction is in play, offers a choice and leads to both haystacks" (seed: u32) {
  var rng = random.new(seed)
  web = generate(edit rng)
  expect within(web, center, spot_count) == all_spots()
  for spot in all_spots() {
    if is_haystack(spot) {
      expect web.exits(spot).is_empty()
    } else {
      reached = within(web, spot, spot_count)
      expect reached.has(left_haystack) and reached.has(right_haystack)
      expect web.exits(spot).size >= 2
      expect web.exits(spot).all(to => are_neighbors(spot, to))
    }
  }
}
