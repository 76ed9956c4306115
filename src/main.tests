// These tests run the real main on a simulated machine.
import server/scenarios { run_command }
import ./end_to_end/driver { DayPlan, lines_of, refereed, ties, transcript }
import ./end_to_end/screen {
  bids_in, chart_rows, lines_starting, numbers_in, text_after, text_between,
}
import ./game { Turns }
import ./referee { Move, Plan, script_for }

pub fn with_tool(scene: fn()) { scenarios.run(main, autostart: false, scene) }

test "a hint shows the needs at both prompts, and changes nothing" with scenarios {
  with_tool(() => {
    printed = transcript("--seed 2", lines_of("hint 15 hint e"))
    expect printed.count("The purse that you need") == 2
    expect printed.contains("You hold 50. This step is worth up to 16 carrots.")  // (72 - 39) / 2
    expect printed.contains("You hold 35. You'd need 39 at E, 67 at F, 45 at L, 72 at M.")
    expect printed.contains("You bid 15, and Buridan bid 14.") and printed.contains("(E)")
  })
}

test "the chart closes a game that was left, if any bids were opened" with scenarios {
  with_tool(() => {
    expect not transcript("--seed 2", "quit\n").contains("WHERE YOU OVERPAID")
    printed = transcript("--seed 2", lines_of("20 e quit"))
    expect printed.contains("   1   I    50    55   14     20     16  ================#### +4\n")
    expect printed.ends_with("You overpaid by 4 carrots, on turn 1 at I.\n")
  })
}

test "paying away a purse that was enough to win is overpaying" with scenarios {
  with_tool(() => {
    answers = "18 E 15 H 15 17 H 17 20 16 H 14 21 14 hint 20 hint"
    printed = transcript("--seed 2", lines_of(answers))
    expect printed.contains("You hold 59. You'd need 67 at I, 90 at J, 73 at P, 85 at Q.")
    expect printed.contains("You hold 79. This step is worth up to 12 carrots.")  // 79 - 67
    expect printed.contains("  11   M    79    78   10     20     12  ============######## +8\n")
  })
}

test "beside RIVAL, a purse that's just enough can only match the computer's" with scenarios {
  with_tool(() => {
    printed = transcript("--seed 7", lines_of("9 E 16 16 hint 24 hint"))
    expect printed.contains("You 77, Buridan 23, eaten 0.")
    expect printed.contains("You hold 53. You'd need 60 at F, 88 at G, 54 at I, x at RIVAL.")
    expect printed.contains("You hold 77. This step is worth up to 23 carrots.")
  })
}

test "a wrong option is refused" with scenarios {
  with_tool(() => {
    refused = run_command(each("--rival cruel", "--seed -1", "--seed x", "extra"))
    expect refused.exit_code == 2 and refused.stdout == ""
  })
}

test "each skill plays its own game, and dozy is the default" with scenarios {
  with_tool(() => {
    bids_by_skill = Skill.all.map(skill => bids_in(refereed(2, skill, :game(ties(6))), :computer))
    expect Set.of(bids_by_skill).size == 3

    script = script_for(2, :dozy, :game(ties(6)))
    expect transcript("--seed 2", script.input) == script.output
  })
}

test "the bid that ends the game isn't overpaid, unless the player leaves before stepping"
    with scenarios {
  with_tool(() => {
    moves = ties(19) + [Move { bid: :exactly(31) }]
    expect refereed(2, :dozy, :game(moves)).ends_with("You never overpaid.\n")
    expect refereed(2, :dozy, :game(moves), max_lines: 20)
      .ends_with("You overpaid by 31 carrots, on turn 20 at I.\n")
  })
}

test "a careful player can win, and the last bid can then be a whole purse" with scenarios {
  with_tool(() => {
    careful = List.filled(20, Move { bid: :careful, aside: :hint })
    won = refereed(3, :dozy, :game(careful))
    expect won.contains("You win!")

    last_turn = bids_in(won, :computer).size
    lavish = refereed(3, :dozy, :game(careful[..last_turn - 1] + [Move { bid: :exactly(100) }]))
    expect lavish.contains("You win!") and lavish.ends_with("You never overpaid.\n")
  })
}

test "a match has from 1 to 9 days" with scenarios {
  with_tool(() => {
    refused = run_command("--days {each("0", "10", "two", "-1", "1.5", "")}")
    expect refused.exit_code == 2 and refused.stdout == ""
    for days in 1..=9 {
      expect transcript("--seed 2 --days {days}", "").contains("\nDay 1 of {days}. Web 2.\n")
    }
  })
}

test "a whole purse for the nightfall point isn't overpaid, unless the player leaves"
    with scenarios {
  with_tool(() => {
    // Selling one step and buying it back leaves the player richer.
    moves = [Move { bid: :just_under }, Move { bid: :just_over }] + ties(17)
    day = moves + [Move { bid: :exactly(100), aside: :hint }]
    ending = text_after(refereed(2, :dozy, :days([day])), "Turn 20")
    expect ending.contains("You pay him") and ending.contains("You score 1.")
    expect ending.lines().any(line => line.starts_with("  20 ") and line.ends_with("="))

    left = refereed(2, :dozy, :days([day]), max_lines: 22)
    expect left.lines().any(line => line.starts_with("  20 ") and line.has('#'))
    expect left.ends_with("\nThe match is unfinished: You 0, Buridan 0.\n")
  })
}

// That's enough for a day's bids and steps, with their asides and refusals.
type LineCount = Int where 1 <= it <= 100

test "a turn that's bid with fair is never overpaid, even if the player then leaves" (
  seed: u32,
  skill: Skill,
  day: DayPlan,
  fair_from: Turns,
  max_lines: LineCount,
) with scenarios {
  with_tool(() => {
    moves = day.all_moves()[..fair_from] + List.filled(20, Move { bid: :fair })
    plan: Plan = each(:game(moves), :days([moves]))
    printed = refereed(seed, skill, plan, max_lines)
    rows = chart_rows(printed)
    expect rows.size == bids_in(printed, :player).size
    for at, row in rows {
      if moves[at].bid == :fair { expect not row.has('#') and not row.has('+') }
    }
  })
}

test "fair outbids an empty purse, where ties would lose the match" with scenarios {
  with_tool(() => {
    answers = "0 0 24 d 26 25 24 0 0 0 0 1 0 2 0 0 5 hint fair f fair j fair i fair e"
    printed = transcript("--seed 294 --rival shrewd --days 1", lines_of(answers))
    later = text_after(printed, "Turn 17 of 20")
    expect bids_in(later, :player) == [1, 2, 4, 8] and bids_in(later, :computer) == [0, 1, 2, 5]
    expect later.contains("You hold 90. This step is worth up to 1 carrot.\n")
    expect later.contains("You never overpaid.\n")
    expect later.ends_with("\nYou win the match, 1 to 0.\n")
  })
}

test "on the last turn, fair buys the nightfall point with a lead of one carrot" with scenarios {
  with_tool(() => {
    answers = "9 e 7 d 0 0 19 e 24 d 35 0 0 0 49 i 16 11 24 4 11 18 13 12 fair e"
    printed = transcript("--seed 14 --days 1", lines_of(answers))
    later = text_after(printed, "Turn 20 of 20")
    expect later.contains("You bid 42, and Buridan bid 41.\n")
    expect later.lines().any(line => numbers_in(line) == [20, 42, 42, 41, 42, 42])
    expect later.ends_with("\nYou win the match, 1 to 0.\n")
  })
}

test "a step is priced above his whole purse only where a tie would leave the player short"
    with scenarios {
  with_tool(() => {
    answers = "0 18 12 m 18 i 14 e 17 h 28 18 h 39 38 37 36 33 21 0 hint"
    expect transcript("--seed 322", lines_of(answers))
      .contains("You hold 75. This step is worth up to 16 carrots.")
    expect transcript("--seed 21", lines_of("0 hint"))
      .contains("You hold 74. This step is worth up to 22 carrots.")
  })
}

test "paying extra to make sure of 2 points is overpaying" with scenarios {
  with_tool(() => {
    start = "fair h fair fair fair j fair fair j fair fair j fair fair j fair f fair e fair d"
    answers = "{start} fair fair fair fair fair a 8 d 16 home"
    expect transcript("--seed 162 --days 1", lines_of(answers))
      .contains("You overpaid by 8 carrots, on turn 19 at A.\n\nScore: You 2, Buridan 0.")
  })
}

test "in a match, Buridan doesn't lead the donkey beside HOME for a richer player" with scenarios {
  with_tool(() => {
    answers = "20 e 20 d 10 10 20 d 17 16 10 20 d 26 10 d 43 10 d 22 h 4"
    printed = transcript("--seed 26 --days 1", lines_of(answers))
    expect text_between(printed, "== Turn 15 of", "\n== Turn")
      .ends_with("He pays you 9 carrots.\nBuridan leads the donkey to L.\n")
  })
}

test "in a single game, Buridan takes a gift only when his other exit is HOME" with scenarios {
  with_tool(() => {
    avoided = transcript("--seed 354", lines_of("2 27 2 q 4 p 6 o 8 k 0"))
    expect text_between(avoided, "== Turn 7 of", "\n== Turn")
      .ends_with("He pays you 9 carrots.\nBuridan leads the donkey to O.\n")

    forced = transcript("--seed 201", lines_of("5 0 7 j 14 i 0 21 l 15 k 0"))
    expect text_between(forced, "== Turn 8 of", "\n== Turn")
      .ends_with("Buridan leads the donkey to H.\n")
  })
}

test "a hint warns of a gift, and the player may still go there" with scenarios {
  with_tool(() => {
    printed = transcript("--seed 865", lines_of("24 h 6 k 20 30 k 11 10 21 20 8 13 hint g"))
    later = text_after(printed, "You hold 40. You'd need 87 at G, 94 at M, 94 at N.\n")
    expect later.lines()[..2] == [
      "From G, Buridan can outbid you and reach RIVAL.",
      "Where do you lead the donkey? (G, M, N)",
    ]
    expect later.contains("(G)")
  })
}

test "a hint warns of each gift in the prompt's order, and equal purses make none" with scenarios {
  with_tool(() => {
    expect lines_starting(transcript("--seed 23", lines_of("14 17 hint")), "From ") == [
      "From J, Buridan can outbid you and reach RIVAL.",
      "From N, Buridan can outbid you and reach RIVAL.",
    ]

    level = transcript("--seed 141", lines_of("0 17 hint"))
    expect level.contains("You hold 50. You'd need") and level.contains(" at G")
    expect lines_starting(level, "From ").is_empty()
  })
}
