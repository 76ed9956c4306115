// Types answers into the program. Call these inside main.tests's `with_tool`.
import server/scenarios { run_command }
import ../game { Turns }
import ../referee { Aside, Move, Plan, script_for }
import ../rival { Skill }

// Plays to the end of the input, and returns what was printed.
pub fn transcript(arguments: Str, input: Str) -> Text {
  finished = run_command(arguments, input: input)
  expect finished.exit_code == 0 and finished.stderr == ""
  finished.stdout
}

// Puts each word on a line of its own.
pub fn lines_of(answers: Str) -> Text { answers.words().map(answer => "{answer}\n").join("") }

// Plays the moves, expects just the lines that the referee does, and returns them.
pub fn refereed(seed: u32, skill: Skill, plan: Plan, max_lines: Int = 1000) -> Text {
  script = script_for(seed, skill, plan, max_lines)
  printed = transcript(script.arguments, script.input)
  expect printed.split('\n').list() == script.output.split('\n').list()
  printed
}

pub fn ties(count: Int, aside: Aside? = none) -> List<Move> {
  List.filled(count, Move { bid: :matching, aside })
}

// Random moves soon end a game, so a day opens with some ties to reach the later turns too.
pub data DayPlan { opening_ties: Turns, moves: [Move; 20] }

pub fn DayPlan.all_moves(self) -> List<Move> { ties(@opening_ties) + @moves[@opening_ties..] }
