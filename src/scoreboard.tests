import ./helpers { ended_at, web_of }

// Places on web 2 where a day can end.
table Place    | label: Str | ours: Int | his: Int {
  home         | "HOME"     | 2         | 0
  nearer_home  | "O"        | 1         | 0
  center       | "I"        | 0         | 0
  nearer_rival | "F"        | 0         | 1
  rival        | "RIVAL"    | 0         | 2
}

fn after_days(length: Length, places: [Place], seed: u32 = 2) -> Scoreboard {
  var board = Scoreboard.new(seed, length)
  for place in places { board.record(web_of(2), ended_at(place.label), 0) }
  board
}

test "a match ends early only if the farmer who is behind can't draw level" {
  expect after_days(3, [:home, :nearer_home]).is_over()
  expect not after_days(3, [:nearer_home, :nearer_home]).is_over()

  drawn = after_days(3, [:nearer_home, :nearer_home, :rival])
  expect drawn.is_over() and drawn.score(:player) == 2 and drawn.score(:computer) == 2
}

test "each day takes the next seed, with 0 after the last" {
  board = after_days(3, [:center, :center, :center], seed: 4_294_967_294)
  expect board.days.map(day => day.seed) == [4_294_967_294, 4_294_967_295, 0]
}

test "any match adds up, and ends just when it should" (length: Length, places: [Place; 9]) {
  var board = Scoreboard.new(2, length), ours = 0, his = 0, left = Int(length)
  for place in places {
    board.record(web_of(2), ended_at(place.label), 0)
    ours += place.ours
    his += place.his
    left -= 1
    expect board.score(:player) == ours and board.score(:computer) == his
    expect board.is_over() == (left == 0 or min(ours, his) + 2 * left < max(ours, his))
    if board.is_over() { break }
  }
}
