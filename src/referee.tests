// Plays a game or a match on paper, to work out what to type and every line that should be printed.
//
// It keeps its own books, and has its own wording and estimate. It only borrows what has tests of
// its own: the web, the computer's choices, the help, the turn's heading and the two drawings.
import random
import ./chart
import ./estimate { Estimate }
import ./game { Carrots, Game }
import ./helpers { bids }
import ./map
import ./plain { Needs, Position, home, rival_haystack }
import ./rival { Rival, Skill }
import ./scoring { Mode }
import ./web { Spot, Web }
import ./words

// The player on paper can see the sealed bid, so ties and long games are easy to reach. A bid that
// they can't afford becomes their whole purse, though `fair` is tried first, and refused.
pub type Bid = matching | just_over | just_under | careful | fair | exactly(Carrots)

// A spot has at most six exits, and the count wraps around.
pub type ExitNumber = Int where 0 <= it < 6
pub type Step = cheapest | exit(ExitNumber)

// Something to type before the real answer.
pub type Aside = hint | help | blank | refused

pub data Move { bid: Bid, step: Step = :cheapest, aside: Aside? = none }

// The moves of a single game, or of each day of a match.
pub type Plan = game(List<Move>) | days(List<List<Move>>)

pub data Script { arguments: Text, input: Text, output: Text }

type Left {}

type Referee {
  mode: Mode,
  paths: Web,
  needs: Needs,
  rival: Rival,
  rng: random.Rng,
  lines_left: Int,
  now: Position = Position {},

  // This is only kept to show to the computer and to head a turn.
  shadow: Game = Game.new(),
  turns: List<chart.Turn> = [],
  script: Script,
}

const farewell = "\nYou leave the donkey to its thoughts."

fn Referee.new(
  seed: u32,
  skill: Skill,
  mode: Mode,
  lines_left: Int,
  take script: Script,
) -> Referee {
  var rng = random.new(seed)
  paths = web.generate(edit rng)
  rival = Rival.new(paths, Estimate.new(paths, mode), skill)
  Referee { mode, paths, needs: Needs.new(paths, mode), rival, rng, lines_left, script }
}

fn opening(seed: u32, skill: Skill, mode: Mode) -> Script {
  title = "THE UNDECIDED DONKEY\nWeb {seed}. Buridan looks {skill.name} today."
  arguments = "--seed {seed} --rival {skill.name}"
  Script { arguments, input: "", output: "{title}\n\n{words.help(mode)}\n" }
}

// The input ends after `max_lines`, or when the moves run out.
pub fn script_for(seed: u32, skill: Skill, plan: Plan, max_lines: Int = 1000) -> Script {
  match plan {
    :game(moves) => game_script(seed, skill, moves, max_lines)
    :days(days) => match_script(seed, skill, days, max_lines)
  }
}

fn game_script(seed: u32, skill: Skill, moves: [Move], max_lines: Int) -> Script {
  var referee =
    Referee.new(seed, skill, :single_game, max_lines, opening(seed, skill, :single_game))
  _ = referee.play_and_chart(moves)
  referee.script
}

fn match_script(first_seed: u32, skill: Skill, days: [List<Move>], max_lines: Int) -> Script {
  var start = opening(first_seed, skill, :match_day)
  start.arguments += " --days {days.size}"
  var referee = Referee.new(first_seed, skill, :match_day, max_lines, start)
  var seed = first_seed, ours = 0, his = 0, rows = "", is_finished = false
  for at, moves in days {
    referee.say("\nDay {at + 1} of {days.size}. Web {seed}.")
    if not referee.play_and_chart(moves) { break }

    ours += referee.points_for(home)
    his += referee.points_for(rival_haystack)
    rows += referee.table_row(at + 1, seed)
    referee.say("\nScore: You {ours}, Buridan {his}.")

    days_left = days.size - at - 1
    is_finished = days_left == 0 or min(ours, his) + 2 * days_left < max(ours, his)
    if is_finished { break }
    referee.answer("Type next for day {at + 2}, or quit.", "next") catch Left(_) {
      referee.say(farewell)
      break
    }

    seed = if seed == 4_294_967_295 { 0 } else { seed + 1 }
    referee = Referee.new(seed, skill, :match_day, referee.lines_left, referee.script)
  }

  if rows != "" {
    referee.say("\nTHE MATCH\n\nDay         Web  Turns  Ended  You  Buridan  Overpaid{rows}")
  }

  referee.say(last_line(is_finished, ours, his))
  referee.script
}

fn last_line(is_finished: Bool, ours: Int, his: Int) -> Text {
  if not is_finished {
    return "\nThe match is unfinished: You {ours}, Buridan {his}."
  }

  if ours == his { return "\nThe match is drawn, {ours} to {his}." }
  winner = if ours > his { "You win" } else { "Buridan wins" }
  "\n{winner} the match, {max(ours, his)} to {min(ours, his)}."
}

fn Referee.points_for(self, goal: Spot) -> Int { plain.points(@paths, @now.donkey, goal) }

fn Referee.table_row(self, day: Int, seed: u32) -> Text {
  overpaid = @turns[..@turns.size - 1]
    .filter(turn => turn.bids.player > max(turn.bids.computer, turn.price))
    .sum(turn => turn.bids.player - turn.price)
  cells: List<(Text, Int)> = [
    ("{day}", 3),
    ("{seed}", 12),
    ("{@turns.size}", 7),
    (map.name(@now.donkey), 7),
    ("{@points_for(home)}", 5),
    ("{@points_for(rival_haystack)}", 9),
    ("{overpaid}", 10),
  ]

  "\n" + cells.map(((text, width)) => text.pad_start(width)).join("")
}

// Returns whether the game was played to its end.
fn Referee.play_and_chart(edit self, moves: [Move]) -> Bool {
  var is_over = true
  @play(moves) catch Left(_) {
    is_over = false
    @say(farewell)
  }

  if not @turns.is_empty() { @say("\n{chart.draw(@turns, is_over)}") }
  is_over
}

fn Referee.play(edit self, moves: [Move]) {
  for turn in 0..20 {
    if turn == moves.size { @lines_left = 0 }
    @play_turn(moves.get(turn) else Move { bid: :matching })
    if @now.donkey == home or @now.donkey == rival_haystack { break }
  }

  @show_scene()
  if @mode == :match_day { return @say(@day_ending()) }
  @say(
    if @now.donkey == home {
      "\nThe donkey has decided: it was your hay all along. You win!"
    } else if @now.donkey == rival_haystack {
      "\nThe donkey buries its nose in Buridan's hay. Buridan wins."
    } else {
      "\nNight falls, and the donkey dozes off, still undecided. It's a draw."
    }
  )
}

fn Referee.day_ending(self) -> Text {
  match (@points_for(home), @points_for(rival_haystack)) {
    (2, 0) => "\nThe donkey has decided: it was your hay all along. You score 2."
    (0, 2) => "\nThe donkey buries its nose in Buridan's hay. Buridan scores 2."
    (1, 0) => "\nNight falls with the donkey nearer to HOME. You score 1."
    (0, 1) => "\nNight falls with the donkey nearer to RIVAL. Buridan scores 1."
    (0, 0) => "\nNight falls with the donkey equally near both haystacks. Nobody scores."
    else => panic("both farmers scored")
  }
}

fn Referee.play_turn(edit self, move: Move) {
  his = @rival.choose_bid(@shadow, edit @rng)
  @say(words.turn_heading(@shadow))
  @show_scene()
  ours = @bid_against(his, move)

  needed = @needs.purse(@now, :player, @now.donkey)
  price = @needs.price(@now)
  @turns.push(chart.Turn {
    donkey: @now.donkey,
    held: @now.ours,
    needed,
    price,
    bids: bids(ours, his),
  })

  @shadow.settle(bids(ours, his))
  @now.turns_left -= 1
  @say("You bid {ours}, and Buridan bid {his}.")

  if ours > his {
    @now.ours -= ours
    @now.his += ours
    @say("You pay him {carrots(ours)}.")
    @now.donkey = @choose_exit(move)
    @shadow.step(@paths, :player, @now.donkey)
  } else if his > ours {
    @now.his -= his
    @now.ours += his
    @now.donkey = @rival.choose_step(@shadow)
    @shadow.step(@paths, :computer, @now.donkey)
    @say("He pays you {carrots(his)}.\nBuridan leads the donkey to {map.name(@now.donkey)}.")
  } else {
    meal = match (@now.ours, @now.his) {
      (0, _) => "one of his carrots"
      (_, 0) => "one of your carrots"
      else => "a carrot from each"
    }

    if @now.ours > 0 { @now.ours -= 1 }
    if @now.his > 0 { @now.his -= 1 }
    @say("The donkey stands still, and eats {meal}.")
  }
}

fn Referee.bid_against(edit self, his: Int, move: Move) -> Int {
  price = @needs.price(@now)
  wish = match move.bid {
    :matching => his
    :just_over => his + 1
    :just_under => his - 1
    :careful => min(his + 1, price)
    :fair => price
    :exactly(bid) => bid
  }

  bid = wish.clamp(0, @now.ours)
  prompt = "Buridan has sealed his bid. What's yours? (0 to {@now.ours})"
  refusal = "You hold {carrots(@now.ours)}. Bid a whole number from 0 to {@now.ours}."
  advice = "This step is worth up to {carrots(price)}."
  if move.aside is some(aside) { @digress(aside, prompt, advice, "{@now.ours + 1}", refusal) }
  if move.bid == :fair {
    @answer(prompt, "Fair")
    if price <= @now.ours { return price }
    @say("This step is worth up to {carrots(price)}, which is more than you hold.")
    @say(refusal)
  }

  @answer(prompt, "{bid}")
  bid
}

fn Referee.choose_exit(edit self, move: Move) -> Spot {
  exits = plain.exits(@paths, @now.donkey)
  chosen = match move.step {
    :exit(number) => exits[number % exits.size]
    :cheapest =>
      exits.min_by(to => @needs.purse(@now, :player, to) else 101) else panic("there's no exit")
  }

  here = map.name(@now.donkey)
  prompt = "Where do you lead the donkey? ({exits.map(to => map.name(to)).join(", ")})"
  var advice = "You'd need {exits.map(to => "{@need_at(to)} at {map.name(to)}").join(", ")}."
  for to in exits {
    if @paths.leads(to, rival_haystack) and @now.his > @now.ours and @now.turns_left > 0 {
      advice += "\nFrom {map.name(to)}, Buridan can outbid you and reach RIVAL."
    }
  }

  if move.aside is some(aside) {
    @digress(aside, prompt, advice, here, "No path leads there from {here}.")
  }

  @answer(prompt, map.name(chosen))
  chosen
}

fn Referee.digress(edit self, aside: Aside, prompt: Str, advice: Str, wrong: Str, refusal: Str) {
  match aside {
    :blank => @answer(prompt, " ")
    :help => {
      @answer(prompt, "?")
      @say("\n{words.help(@mode)}\n")
    }
    :refused => {
      @answer(prompt, wrong)
      @say(refusal)
    }
    :hint => {
      @answer(prompt, "Hint")
      @say("\nThe purse that you need to win by nightfall, roughly (x is out of reach):\n")
      @say(map.draw_labeled(@paths, @now.donkey, spot => @need_at(spot)))
      @say("\nYou hold {@now.ours}. {advice}")
    }
  }
}

fn Referee.need_at(self, spot: Spot) -> Text {
  if @needs.purse(@now, :player, spot) is some(needed) { "{needed}" } else { "x" }
}

fn Referee.show_scene(edit self) {
  @say("\n{map.draw(@paths, @now.donkey)}\n")
  @say("Carrots: You {@now.ours}, Buridan {@now.his}, eaten {100 - @now.ours - @now.his}.")
  if @mode == :match_day and @now.donkey != home and @now.donkey != rival_haystack {
    to_home = plain.steps(@paths, @now.donkey, home)
    @say("Steps: {to_home} to HOME, {plain.steps(@paths, @now.donkey, rival_haystack)} to RIVAL.")
  }
}

fn Referee.answer(edit self, prompt: Str, line: Str) {
  @say(prompt)
  if @lines_left <= 0 { fail Left {} }
  @lines_left -= 1
  @script.input += "{line}\n"
}

fn Referee.say(edit self, text: Str) { @script.output += "{text}\n" }

fn carrots(count: Int) -> Text {
  if count == 1 { "1 carrot" } else { "{count} carrots" }
}
