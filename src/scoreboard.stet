// The finished days of a match. Only this module can add to the score.
import ./game { Farmer, Game, Turns }
import ./scoring { Outcome }
import ./web { Spot, Web }

pub type Length = Int where 1 <= it <= 9

pub data Day { seed: u32, turns: Turns, donkey: Spot, outcome: Outcome, overpaid: Int }

pub type Scoreboard {
  pub readonly first_seed: u32,
  pub readonly length: Length,
  pub readonly days: List<Day>,
}
  claim @days.size <= @length

pub fn Scoreboard.new(first_seed: u32, length: Length) -> Scoreboard {
  claim result.days.is_empty() and not result.is_over()
  claim result.first_seed == first_seed and result.length == length
  claim result.score(:player) == 0 and result.score(:computer) == 0

  Scoreboard { first_seed, length, days: [] }
}

pub fn Scoreboard.score(self, farmer: Farmer) -> Int {
  @days.sum(day => Int(day.outcome.points(farmer)))
}

pub fn Scoreboard.is_over(self) -> Bool {
  // It goes on while there's a day left, and haystacks on all of them would put either farmer at
  // least level.
  spec left = @length - @days.size
  claim (not result)
    == (left > 0
      and @score(:player) + 2 * left >= @score(:computer)
      and @score(:computer) + 2 * left >= @score(:player))

  days_left = @length - @days.size
  lead = (@score(:player) - @score(:computer)).abs()
  days_left == 0 or lead > scoring.haystack_points * days_left
}

// Ending early robs nobody: whoever is ahead would still be, however the other days had gone.
pub proof fn ends_fairly(board: Scoreboard, unplayed: [Outcome], ahead: Farmer, behind: Farmer) {
  require board.is_over() and board.days.size + unplayed.size == board.length
  require board.score(ahead) > board.score(behind)
  claim board.score(ahead) + unplayed.sum(outcome => Int(outcome.points(ahead)))
    > board.score(behind) + unplayed.sum(outcome => Int(outcome.points(behind)))
}

// The number of the first day that isn't finished.
pub fn Scoreboard.next_day(self) -> Int { @days.size + 1 }

pub fn Scoreboard.next_seed(self) -> u32 {
  claim result == (@first_seed + @days.size) % 4_294_967_296

  @first_seed +% u32(@days.size)
}

// Scores the next day, from the game that it ended with.
pub fn Scoreboard.record(edit self, paths: Web, state: Game, overpaid: Int) {
  proved require not @is_over() and state.phase() is :over(_)
  claim @days.size == old @days.size + 1 and @days[..old @days.size] == old @days
  claim every farmer: Farmer {
    @score(farmer)
      == (old self).score(farmer) + scoring.outcome_at(paths, state.donkey).points(farmer)
  }

  @days.push(Day {
    seed: @next_seed(),
    turns: game.turns_in_a_day - state.turns_left,
    donkey: state.donkey,
    outcome: scoring.outcome_at(paths, state.donkey),
    overpaid,
  })
}
