// Bidding with `fair`: what it bids, and where it's refused. prices.tests has the price itself.
import server/scenarios
import ../main { with_tool }
import ../referee { Move, Plan, script_for }
import ../rival { Skill }
import ./driver { DayPlan, lines_of, refereed, ties, transcript }
import ./screen { bids_in, numbers_in, text_after }

// This leads the donkey HOME on web 3, in a single game or a match.
const fair_day = "fair fair E fair H fair fair E fair H fair fair fair E fair H fair HOME"

test "fair bids what the step is worth, just as if that number were typed" with scenarios {
  with_tool(() => {
    printed = transcript("--seed 2", "fair\ne\n FAIR \nh\nquit\n")
    expect bids_in(printed, :player) == [16, 18] and bids_in(printed, :computer) == [14, 9]
    expect printed.contains("You 16, Buridan 84") and not printed.contains("The purse that you")
    expect printed.contains("14     16     16  =") and printed.contains("9     18     18  =")
    expect printed.ends_with("You never overpaid.\n")
    expect printed == transcript("--seed 2", lines_of("16 e 18 h quit"))
  })
}

test "fair bids 0 for a step that's worth nothing" with scenarios {
  with_tool(() => {
    printed = transcript("--seed 57 --rival shrewd", lines_of("fair fair"))
    expect bids_in(printed, :player) == [0, 0] and bids_in(printed, :computer) == [0, 1]
    expect printed.contains("bid 0.\nThe donkey stands still, and eats a carrot from each.")
  })
}

test "fair at every bid can win a game" with scenarios {
  with_tool(() => {
    printed = transcript("--seed 3", lines_of(fair_day))
    expect bids_in(printed, :player) == [8, 17, 17, 30, 8, 17, 36, 8, 12, 18, 42]
    expect printed.contains("You win!") and printed.ends_with("You never overpaid.\n")
  })
}

test "fair follows a match's prices, with or without a hint first" with scenarios {
  with_tool(() => {
    answers = lines_of(each("fair", "hint fair"))
    expect transcript("--seed 9", answers).contains("You bid 14, and Buridan bid 8.")
    expect transcript("--seed 9 --days 1", answers).contains("You bid 13, and Buridan bid 7.")
  })
}

test "on every turn, fair follows the prices of a match's later days too" with scenarios {
  with_tool(() => {
    turn = each(1..=20)
    day = ties(turn - 1) + [Move { bid: :fair }] + ties(20 - turn)
    expect refereed(2, :dozy, :days(List.filled(3, day))).contains("Day 3 of 3")
  })
}

test "the game is the same whether fair is typed, or the figure that a hint gave" (
  seed: u32,
  skill: Skill,
  day: DayPlan,
  uses_fair: [Bool; 20],
) with scenarios {
  with_tool(() => {
    moves = day.all_moves()
    hinted = List.filled_by(20, at => {
      Move { ..moves[at], bid: if uses_fair[at] { :fair } else { moves[at].bid }, aside: :hint }
    })

    plan: Plan = each(:game(hinted), :days([hinted]))
    script = script_for(seed, skill, plan)
    printed = transcript(script.arguments, script.input)

    // Each prompt takes one answer, so the latest hint above it has the figure.
    answers = script.input.lines()
    var numbers = List<Text>(), figure = "", without_reasons = ""
    for line in printed.lines() {
      // Only a refused `fair` is given a reason, which has that figure too.
      if line.ends_with("which is more than you hold.") {
        expect answers[numbers.size - 1] == "Fair" and "{numbers_in(line)[0]}" == figure
        continue
      }

      without_reasons += "{line}\n"
      if line.contains("This step is worth up to") { figure = "{numbers_in(line)[1]}" }
      if line.starts_with("Buridan has sealed") or line.starts_with("Where do you lead") {
        answer = answers[numbers.size]
        numbers.push(if answer == "Fair" { figure } else { answer })
      }
    }

    expect transcript(script.arguments, numbers.join("\n")) == without_reasons
  })
}

test "fair is refused just when the step is worth more than the player holds" with scenarios {
  with_tool(() => {
    held = each(0, 10, 17, 18, 19)
    start = "{50 - held} e hint"
    printed = transcript("--seed 2", lines_of("{start} fair 0"))
    expect printed.contains("You hold {held}. This step is worth up to 18 carrots.")
    expect printed.contains("Bid a whole number from 0 to {held}.") == (held < 18)
    expect bids_in(printed, :player)[1] == if held < 18 { 0 } else { 18 }

    reason = "This step is worth up to 18 carrots, which is more than you hold.\n"
    expect printed.count(reason) == if held < 18 { 1 } else { 0 }
    expect printed.replace(reason, "") == transcript("--seed 2", lines_of("{start} 18 0"))
  })
}

test "a refused fair first says what the step is worth, and no other refusal does" with scenarios {
  with_tool(() => {
    prompt = "Buridan has sealed his bid. What's yours? (0 to 10)\n"
    reason = "This step is worth up to 18 carrots, which is more than you hold.\n"
    refusal = "You hold 10 carrots. Bid a whole number from 0 to 10.\n"
    expect transcript("--seed 2", lines_of("40 e fair"))
      .contains(prompt + reason + refusal + prompt)
    expect transcript("--seed 2", lines_of("40 e {each("18", "fairly")}"))
      .contains(prompt + refusal + prompt)
    expect transcript("--seed 238", lines_of("50 h fair"))
      .contains("\nThis step is worth up to 1 carrot, which is more than you hold.\nYou hold 0 ")
  })
}

test "only the word fair alone is a bid, and it's never a step" with scenarios {
  with_tool(() => {
    printed = transcript("--seed 2", "fair 2\nfairly\nfair\nfair\ne\n")
    expect printed.count("You hold 50 carrots. Bid a whole number from 0 to 50.") == 2
    expect bids_in(printed, :player) == [16]

    question = "Where do you lead the donkey? (E, F, L, M)\n"
    later = text_after(printed, "{question}No path leads there from I.\n{question}\n== Turn 2 ")
    expect later.contains("(E)") and later.contains("Carrots: You 34, Buridan 66, eaten 0.")
  })
}

test "fair between days repeats the question, and isn't kept for the next day" with scenarios {
  with_tool(() => {
    printed = transcript("--seed 3 --days 2", lines_of("{fair_day} fair next"))
    expect bids_in(printed, :player) == [8, 16, 16, 31, 8, 16, 39, 8, 6, 12, 24]

    question = "Type next for day 2, or quit.\n"
    second = text_after(printed, "Score: You 2, Buridan 0.\n{question.repeat(2)}\nDay 2")
    expect second.contains("Carrots: You 50, Buridan 50, eaten 0.")
    expect second.contains("What's yours? (0 to 50)\n\nYou leave the donkey")
  })
}
