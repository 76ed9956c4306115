// A match: its days, its score, the question between days, and leaving it.
import server/scenarios
import ../main { with_tool }
import ../referee { Move, script_for }
import ../rival { Skill }
import ../scoreboard
import ./driver { DayPlan, lines_of, refereed, ties, transcript }
import ./screen { chart_rows, text_after, text_between }

// The donkey goes straight to RIVAL.
const lost_day = "0 0 0"

// These do as they're named against a dozy Buridan, on webs 1 to 8.
fn day_to_home() -> List<Move> { List.filled(20, Move { bid: :careful, aside: :hint }) }
fn day_won_at_nightfall() -> List<Move> { ties(17) + day_to_home() }
fn day_to_rival() -> List<Move> { List.filled(20, Move { bid: :exactly(0) }) }

test "a whole match prints just what the referee expects" (
  seed: u32,
  skill: Skill,
  length: scoreboard.Length,
  days: [DayPlan; 9],
) with scenarios {
  with_tool(() => {
    printed = refereed(seed, skill, :days(days[..length].map(day => day.all_moves())))
    expect not printed.contains("unfinished")
  })
}

test "a later day plays as a match of one day does on its number" (
  seed: u32,
  skill: Skill,
  first: DayPlan,
  second: DayPlan,
) with scenarios {
  with_tool(() => {
    both = refereed(seed, skill, :days([first.all_moves(), second.all_moves()]))
    alone = refereed(seed +% 1, skill, :days([second.all_moves()]))
    expect text_between(both, "Day 2 of 2.", "\nScore: ")
      == text_between(alone, "Day 1 of 1.", "\nScore: ")
  })
}

test "a match stops once its winner is certain, and goes on while it could be drawn"
    with scenarios {
  with_tool(() => {
    won = refereed(2, :dozy, :days([day_to_home(), day_won_at_nightfall(), day_to_rival()]))
    expect won.ends_with("\nYou win the match, 3 to 0.\n") and not won.contains("day 3")

    drawn =
      refereed(2, :dozy, :days([day_won_at_nightfall(), day_won_at_nightfall(), day_to_rival()]))
    expect drawn.ends_with("\nThe match is drawn, 2 to 2.\n")

    lost = refereed(2, :dozy, :days([day_won_at_nightfall(), day_to_rival(), day_to_rival()]))
    expect lost.ends_with("\nBuridan wins the match, 4 to 1.\n")
  })
}

test "leading the donkey to RIVAL yourself scores 2 for Buridan" with scenarios {
  with_tool(() => {
    printed = transcript("--seed 12 --rival canny --days 1", lines_of("14 14 11 rival"))
    expect printed.contains("\nThe donkey buries its nose in Buridan's hay. Buridan scores 2.\n")
    expect printed.lines().last_items(3) == [
      "  1          12      3  RIVAL    0        2         0",
      "",
      "Buridan wins the match, 2 to 0.",
    ]
  })
}

test "nine days of ties score nothing" with scenarios {
  with_tool(() => {
    printed = refereed(4_294_967_290, :shrewd, :days(List.filled(9, ties(20))))
    expect printed.count("Nobody scores.") == 9 and printed.ends_with("drawn, 0 to 0.\n")
  })
}

test "the closing table has a row for each finished day, and none for one that's cut short"
    with scenarios {
  with_tool(() => {
    answers = "{lost_day} {each("", "next", "next 0 quit")}"
    expect transcript("--seed 4294967295 --days 2", lines_of(answers)).lines().last_items(6) == [
      "THE MATCH",
      "",
      "Day         Web  Turns  Ended  You  Buridan  Overpaid",
      "  1  4294967295      3  RIVAL    0        2         0",
      "",
      "The match is unfinished: You 0, Buridan 2.",
    ]
  })
}

test "between days, only next goes on, and the next day starts afresh" with scenarios {
  with_tool(() => {
    input = lines_of(lost_day) + "\n7\nhint\n NEXT \n0\nquit\n"
    printed = transcript("--seed 4294967295 --days 2", input)
    question = "Type next for day 2, or quit.\n"
    second = text_after(
      printed,
      "for a step.\n\nScore: You 0, Buridan 2.\n{question.repeat(4)}\nDay 2 of 2. Web 0.\n",
    )

    expect second.contains("Carrots: You 50, Buridan 50, eaten 0.") and not second.contains("Score")
    expect chart_rows(second).size == 1
    expect printed.ends_with("\nThe match is unfinished: You 0, Buridan 2.\n")
  })
}

test "help and leaving work between days" with scenarios {
  with_tool(() => {
    answers = "{lost_day} {each("Help", "?")} {each("", "quit next")}"
    printed = transcript("--seed 4294967295 --days 2", lines_of(answers))
    expect printed.count("This is a match") == 2 and printed.count("Type next for day 2") == 2
    expect not printed.contains("Day 2 of 2")
    expect printed.ends_with("\nThe match is unfinished: You 0, Buridan 2.\n")
  })
}

test "a match that's left at once has no chart and no table" with scenarios {
  with_tool(() => {
    printed = transcript("--seed 2 --days 3", lines_of("hint quit"))
    single = text_after(transcript("--seed 2", ""), "== Turn 1")
    expect printed.contains("{single.cut_text("Buridan has").0}Steps: 3 to HOME, 3 to RIVAL.\n")
    expect printed.contains("(52)") and printed.contains("worth up to 16 carrots.")
    expect printed.ends_with("its thoughts.\n\nThe match is unfinished: You 0, Buridan 0.\n")
  })
}

test "quit and the end of input leave the whole match, at any prompt" with scenarios {
  with_tool(() => {
    day = [Move { bid: :exactly(30) }] + day_to_rival()
    script = script_for(2, :dozy, :days(List.filled(9, day)), each(0..20))
    expect transcript("--seed 2 --days 9", script.input + each("", "quit\nnext\n0\n"))
      == script.output
    expect script.output.contains("The match is unfinished")
  })
}
