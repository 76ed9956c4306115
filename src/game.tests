import ./helpers { bids, lead, road }

test "the higher bidder pays the other, and takes one step" {
  var game = Game.new()
  game.settle(bids(12, 30))
  expect game.purses == Amounts { player: 80, computer: 20 }
  expect game.settle(bids(1, 2)) fails :out_of_turn
  expect game.step(road(), :player, 8) fails :out_of_turn
  expect game.step(road(), :computer, each(9, 11)) fails :no_path

  game.step(road(), :computer, 10)
  expect game.donkey == 10 and game.phase() == :bidding
  expect game.step(road(), :computer, 11) fails :out_of_turn
}

test "a bid can be a whole purse, and no more" {
  var game = Game.new()
  expect game.settle(each(bids(51, 0), bids(0, 51), bids(51, 51))) fails :more_than_held
  expect game == Game.new()
  game.settle(bids(50, 49))
  expect game.purses == Amounts { player: 0, computer: 100 }
}

test "a tie feeds the donkey a carrot from each, whatever was bid" {
  var game = Game.new()
  bid = each(0, 7, 50)
  game.settle(bids(bid, bid))
  expect game.purses == Amounts { player: 49, computer: 49 }
  expect game.eaten == 2 and game.donkey == web.center and game.phase() == :bidding
}

test "the donkey can't eat from an empty purse" {
  var game = Game.new()
  game.settle(bids(50, 0))
  game.step(road(), :player, 8)
  game.settle(bids(0, 0))
  expect game.purses == Amounts { player: 0, computer: 99 } and game.eaten == 1
}

test "nightfall ends a day of ties" {
  var game = Game.new()
  for _ in 0..20 { game.settle(bids(5, 5)) }
  expect game.phase() == :over(:nightfall) and game.eaten == 40
  expect game.settle(bids(1, 0)) fails :out_of_turn
}

test "a farmer with an empty purse still gets all 20 turns" {
  var game = Game.new()
  lead(edit game, each(bids(50, 0), bids(0, 50)), 8)
  for _ in 1..20 {
    expect game.phase() == :bidding
    game.settle(bids(0, 0))
  }

  expect game.phase() == :over(:nightfall) and game.eaten == 19
}

test "a step that was bought on the last turn can still win" {
  var game = Game.new()
  for _ in 0..18 { game.settle(bids(0, 0)) }
  for to in [8, 7] {
    game.settle(bids(1, 0))
    game.step(road(), :player, to)
  }

  expect game.phase() == :over(:won(:player))
}

test "leading the donkey to the other farmer's haystack loses" {
  var game = Game.new()
  for to in [10, 11] {
    game.settle(bids(1, 0))
    game.step(road(), :player, to)
  }

  expect game.phase() == :over(:won(:computer))
}
