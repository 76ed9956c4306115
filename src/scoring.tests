import ./helpers { spot_named, web_of }
import ./plain

// The steps to HOME and to RIVAL, and then the player's points and the computer's.
fn nightfall_at(seed: u32, name: Str) -> (Int, Int, Int, Int) {
  (paths, donkey) = (web_of(seed), spot_named(name))
  outcome = outcome_at(paths, donkey)
  (
    steps_to_haystack(paths, donkey, :player),
    steps_to_haystack(paths, donkey, :computer),
    outcome.points(:player),
    outcome.points(:computer),
  )
}

test "nightfall scores 1 for the farmer whose haystack is nearer along the arrows" {
  expect nightfall_at(2, "O") == (3, 5, 1, 0)
  expect nightfall_at(2, "F") == (4, 3, 0, 1)
  expect nightfall_at(1, "B") == (3, 3, 0, 0)
}

test "steps and points match a plain version's, at every spot" (seed: u32) {
  paths = web_of(seed)
  for spot in web.all_spots() {
    for farmer in Farmer.all {
      expect outcome_at(paths, spot).points(farmer) == plain.points(paths, spot, farmer.haystack)
      if web.is_haystack(spot) { continue }
      expect steps_to_haystack(paths, spot, farmer) == plain.steps(paths, spot, farmer.haystack)
    }
  }
}

test "nightfall favors neither farmer" (seed: u32) {
  paths = web_of(seed)
  expect outcome_at(paths, web.center) == :level
  for spot in web.all_spots() {
    expect outcome_at(paths, spot).points(:player)
      == outcome_at(paths, web.opposite(spot)).points(:computer)
  }
}
