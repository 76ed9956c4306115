// The closing chart, and what it counts as overpaid.
import server/scenarios
import ../game { Turns }
import ../main { with_tool }
import ../referee { Move, Plan }
import ../rival { Skill }
import ./driver { DayPlan, lines_of, refereed, ties, transcript }
import ./screen { bids_in, chart_rows, text_after }

test "the chart closes a game that was left, if any bids were opened" with scenarios {
  with_tool(() => {
    expect not transcript("--seed 2", "quit\n").contains("WHERE YOU OVERPAID")
    printed = transcript("--seed 2", lines_of("20 e quit"))
    expect printed.contains("   1   I    50    55   14     20     16  ================#### +4\n")
    expect printed.ends_with("You overpaid by 4 carrots, on turn 1 at I.\n")
  })
}

test "the example in README.md prints the chart that's shown there" with scenarios {
  with_tool(() => {
    printed = transcript("--seed 2", lines_of("20 e 9 5 fair e quit"))
    expect chart_rows(printed) == [
      "   1   I    50    55   14     20     16  ================#### +4",
      "   2   E    30    39    9      9     18  ......... tie",
      "   3   E    29    39    9      5     18  .....",
      "   4   I    38    56   13     15     15  ===============",
    ]
    expect printed.ends_with("is 1 carrot.\nYou overpaid by 4 carrots, on turn 1 at I.\n")
  })
}

test "a large bid scales every bar, and a small one still gets a mark" with scenarios {
  with_tool(() => {
    printed = transcript("--seed 53", lines_of("1 61 n 2"))
    expect printed.contains("Buridan wins.") and printed.contains("Each mark is 3 carrots.")
    expect chart_rows(printed) == [
      "   1   I    50    52   14      1      9  .",
      "   2   M    64    61   18     61     20  =======############## +41",
      "   3   N     3    81    4      2      3  .",
    ]
    expect printed.ends_with("\nYou overpaid by 41 carrots, on turn 2 at M.\n")
  })
}

test "of two turns that were overpaid equally, the earlier is named" with scenarios {
  with_tool(() => {
    printed = transcript("--seed 2", lines_of("20 e 22 h quit"))
    expect printed.count("#### +4\n") == 2
    expect printed.ends_with(
      "\nYou overpaid by 8 carrots in all. The worst was 4, on turn 1 at I.\n"
    )
  })
}

test "paying away a purse that was enough to win is overpaying" with scenarios {
  with_tool(() => {
    answers = "18 E 15 H 15 17 H 17 20 16 H 14 21 14 hint 20 hint"
    printed = transcript("--seed 2", lines_of(answers))
    expect printed.contains("You hold 59. You'd need 67 at I, 90 at J, 73 at P, 85 at Q.")
    expect printed.contains("You hold 79. This step is worth up to 12 carrots.")  // 79 - 67
    expect printed.contains("  11   M    79    78   10     20     12  ============######## +8\n")
  })
}

test "paying extra to make sure of 2 points is overpaying" with scenarios {
  with_tool(() => {
    start = "fair h fair fair fair j fair fair j fair fair j fair fair j fair f fair e fair d"
    answers = "{start} fair fair fair fair fair a 8 d 16 home"
    expect transcript("--seed 162 --days 1", lines_of(answers))
      .contains("You overpaid by 8 carrots, on turn 19 at A.\n\nScore: You 2, Buridan 0.")
  })
}

test "the bid that ends the game isn't overpaid, unless the player leaves before stepping"
    with scenarios {
  with_tool(() => {
    moves = ties(19) + [Move { bid: :exactly(31) }]
    expect refereed(2, :dozy, :game(moves)).ends_with("You never overpaid.\n")
    expect refereed(2, :dozy, :game(moves), max_lines: 20)
      .ends_with("You overpaid by 31 carrots, on turn 20 at I.\n")
  })
}

test "a careful player can win, and the last bid can then be a whole purse" with scenarios {
  with_tool(() => {
    careful = List.filled(20, Move { bid: :careful, aside: :hint })
    won = refereed(3, :dozy, :game(careful))
    expect won.contains("You win!")

    last_turn = bids_in(won, :computer).size
    lavish = refereed(3, :dozy, :game(careful[..last_turn - 1] + [Move { bid: :exactly(100) }]))
    expect lavish.contains("You win!") and lavish.ends_with("You never overpaid.\n")
  })
}

test "a whole purse for the nightfall point isn't overpaid, unless the player leaves"
    with scenarios {
  with_tool(() => {
    // Selling one step and buying it back leaves the player richer.
    moves = [Move { bid: :just_under }, Move { bid: :just_over }] + ties(17)
    day = moves + [Move { bid: :exactly(100), aside: :hint }]
    ending = text_after(refereed(2, :dozy, :days([day])), "Turn 20")
    expect ending.contains("You pay him") and ending.contains("You score 1.")
    expect ending.lines().any(line => line.starts_with("  20 ") and line.ends_with("="))

    left = refereed(2, :dozy, :days([day]), max_lines: 22)
    expect left.lines().any(line => line.starts_with("  20 ") and line.has('#'))
    expect left.ends_with("\nThe match is unfinished: You 0, Buridan 0.\n")
  })
}

// That's enough for a day's bids and steps, with their asides and refusals.
type LineCount = Int where 1 <= it <= 100

test "a turn that's bid with fair is never overpaid, even if the player then leaves" (
  seed: u32,
  skill: Skill,
  day: DayPlan,
  fair_from: Turns,
  max_lines: LineCount,
) with scenarios {
  with_tool(() => {
    moves = day.all_moves()[..fair_from] + List.filled(20, Move { bid: :fair })
    plan: Plan = each(:game(moves), :days([moves]))
    printed = refereed(seed, skill, plan, max_lines)
    rows = chart_rows(printed)
    expect rows.size == bids_in(printed, :player).size
    for at, row in rows {
      if moves[at].bid == :fair { expect not row.has('#') and not row.has('+') }
    }
  })
}
