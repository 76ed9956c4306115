// The rules of play. Only this module can move a carrot or the donkey.
import ./web { Spot, Web }

pub const supply = 100
pub const turns_in_a_day = 20

// The other claims go by these names, so this ties them to the numbers that README.md promises.
claim supply == 100 and turns_in_a_day == 20

pub type Carrots = Int where 0 <= it <= supply
pub type Turns = Int where 0 <= it <= turns_in_a_day

pub table Farmer | haystack: Spot {
  player         | web.left_haystack
  computer       | web.right_haystack
}

pub fn Farmer.other(self) -> Farmer {
  if self == :player { :computer } else { :player }
}

// Some carrots for each farmer, such as their purses or their bids.
pub data Amounts { player: Carrots, computer: Carrots }

pub fn Amounts.of(self, farmer: Farmer) -> Carrots {
  if farmer == :player { @player } else { @computer }
}

pub fn Amounts.highest(self) -> Farmer? {
  if @player == @computer { none } else if @player > @computer { :player } else { :computer }
}

pub type Ending = won(Farmer) | nightfall
pub type Phase = bidding | stepping(Farmer) | over(Ending)
pub type Refusal = out_of_turn | more_than_held | no_path

pub type Game {
  pub readonly donkey: Spot,
  pub readonly purses: Amounts,
  pub readonly eaten: Carrots,
  pub readonly turns_left: Turns,

  // The farmer who has paid for a step, and hasn't chosen it yet.
  pub readonly leader: Farmer?,
}
  claim @purses.player + @purses.computer + @eaten == supply

  // The donkey can't eat the whole supply in a day, so a tie always finds it a carrot.
  claim @eaten <= 2 * (turns_in_a_day - @turns_left) and @purses.player + @purses.computer > 0

pub fn Game.new() -> Game {
  claim result.donkey == web.center and result.purses.player == result.purses.computer
  claim result.eaten == 0 and result.turns_left == turns_in_a_day and result.phase() == :bidding

  purses = Amounts { player: supply / 2, computer: supply / 2 }
  Game { donkey: web.center, purses, eaten: 0, turns_left: turns_in_a_day, leader: none }
}

// The carrots that are still in play.
pub fn Game.held(self) -> Carrots {
  claim result == @purses.player + @purses.computer

  supply - @eaten
}

pub fn Game.phase(self) -> Phase {
  // Nightfall ends the bidding, and only a step that was already paid for may follow it.
  claim if @turns_left == 0 { result != :bidding }
  claim if @turns_left == 0 and @leader is none { result is :over(_) }

  // A farmer wins with the donkey at their own haystack, and in no other way.
  claim (result == :over(:won(:player))) == (@donkey == web.left_haystack)
  claim (result == :over(:won(:computer))) == (@donkey == web.right_haystack)

  // Until then the game goes on, whatever is in the purses. Nobody loses a turn, or a step that
  // they paid for.
  spec is_undecided = @donkey != web.left_haystack and @donkey != web.right_haystack
  claim (result == :bidding) == (is_undecided and @leader is none and @turns_left > 0)
  claim every farmer: Farmer {
    (result == :stepping(farmer)) == (is_undecided and @leader == farmer)
  }

  claim (result == :over(:nightfall)) == (is_undecided and @leader is none and @turns_left == 0)

  if @donkey == Farmer.player.haystack { return :over(:won(:player)) }
  if @donkey == Farmer.computer.haystack { return :over(:won(:computer)) }
  if @leader is some(farmer) { return :stepping(farmer) }
  if @turns_left == 0 { :over(:nightfall) } else { :bidding }
}

pub fn Game.can_afford(self, farmer: Farmer, bid: Int) -> Bool {
  claim if farmer == :player { result == (0 <= bid <= @purses.player) }
  claim if farmer == :computer { result == (0 <= bid <= @purses.computer) }

  0 <= bid <= @purses.of(farmer)
}

// Opens both bids, which uses up a turn.
pub fn Game.settle(edit self, bids: Amounts) {
  claim succeeds
    == ((old self).phase() == :bidding
      and bids.player <= old @purses.player
      and bids.computer <= old @purses.computer)
  claim if fails { self == old self }
  claim if succeeds {
    @turns_left == old @turns_left - 1 and @donkey == old @donkey
  }

  // The higher bidder pays their own bid to the other, and leads.
  claim if succeeds and bids.player > bids.computer {
    @leader == :player
      and @purses.player == old @purses.player - bids.player
      and @purses.computer == old @purses.computer + bids.player
  }

  claim if succeeds and bids.computer > bids.player {
    @leader == :computer
      and @purses.computer == old @purses.computer - bids.computer
      and @purses.player == old @purses.player + bids.computer
  }

  // On a tie nobody leads, and each purse loses a carrot unless it's empty.
  claim if succeeds and bids.player == bids.computer {
    @leader is none
      and @purses.player == max(old @purses.player - 1, 0)
      and @purses.computer == max(old @purses.computer - 1, 0)
  }

  // Whoever is outbid always ends up richer.
  claim if succeeds and @leader is some(farmer) {
    @purses.of(farmer.other()) > (old @purses).of(farmer.other())
  }

  if @phase() != :bidding { fail Refusal.out_of_turn }
  if not (@can_afford(:player, bids.player) and @can_afford(:computer, bids.computer)) {
    fail Refusal.more_than_held
  }

  if bids.highest() is some(farmer) {
    @turns_left -= 1
    @leader = farmer
    to_player = if farmer == :player { -bids.player } else { bids.computer }
    @purses.player += to_player
    @purses.computer -= to_player
  } else {
    self = @after_tie()
  }
}

// The game that equal bids would leave.
pub fn Game.after_tie(self) -> Game {
  require @phase() == :bidding

  purses = Amounts { player: max(@purses.player - 1, 0), computer: max(@purses.computer - 1, 0) }
  eaten = supply - purses.player - purses.computer
  Game { ..self, purses, eaten, turns_left: @turns_left - 1 }
}

// Takes the one step that the farmer has paid for.
pub fn Game.step(edit self, paths: Web, farmer: Farmer, to: Spot) {
  claim succeeds == ((old self).phase() == :stepping(farmer) and paths.leads(old @donkey, to))
  claim if fails { self == old self }
  claim if succeeds { @donkey == to and @leader is none }
  claim @purses == old @purses and @turns_left == old @turns_left

  if @phase() != :stepping(farmer) { fail Refusal.out_of_turn }
  if not paths.leads(@donkey, to) { fail Refusal.no_path }
  @donkey = to
  @leader = none
}

// Whether the leader's step to this spot would hand the other farmer their haystack.
pub fn Game.is_gift(self, paths: Web, leader: Farmer, to: Spot) -> Bool {
  require @phase() == :stepping(leader)
  claim if paths.leads(@donkey, to) and not web.is_haystack(to) {
    result == @loses_next_turn(paths, leader, to)
  }

  other = leader.other()
  paths.leads(to, other.haystack) and @purses.of(other) > @purses.of(leader) and @turns_left > 0
}

// Plays it out: the leader steps, both bid all that they hold, and the other tries to win.
spec fn Game.loses_next_turn(self, paths: Web, leader: Farmer, to: Spot) -> Bool {
  var later = copy self
  later.step(paths, leader, to) catch _ { return false }
  later.settle(@purses) catch _ { return false }
  later.step(paths, leader.other(), leader.other().haystack) catch _ { return false }
  later.phase() == :over(:won(leader.other()))
}
