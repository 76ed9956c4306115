// How answers are read and refused, and how help and leaving work.
import server/scenarios { becomes_true, start_command }
import ../main { with_tool }
import ../referee { Aside, Move, script_for }
import ./driver { lines_of, refereed, ties, transcript }

test "each prompt is shown before its answer is awaited" with scenarios {
  with_tool(() => {
    process = start_command("--seed 2")
    expect becomes_true(1s, () => process.stdout().ends_with("(0 to 50)\n"))
    expect not process.stdout().contains("Buridan bid")
    process.type_text("15\n")
    expect becomes_true(1s, () => process.stdout().ends_with("(E, F, L, M)\n"))
    process.type_text("quit\n")
    expect process.wait_for_exit(1s) == 0
  })
}

test "any kind of space around an answer is ignored" with scenarios {
  with_tool(() => {
    space = each(" ", "\t", "\u{a0}", "\u{3000}")
    answers = ["", "hint", "15", "e", "quit"]
    padded = answers.map(answer => "{space}{answer}{space}").join("\n")
    expect transcript("--seed 2", padded) == transcript("--seed 2", answers.join("\n"))
  })
}

test "a bid may have a sign or a leading zero" with scenarios {
  with_tool(() => {
    expect transcript("--seed 2", each("+15\n", "015\n"))
      .contains("You bid 15, and Buridan bid 14.")
    expect transcript("--seed 2", "-0\n").contains("You bid 0, and Buridan bid 14.")
  })
}

test "a bad bid is asked for again, and costs nothing" with scenarios {
  with_tool(() => {
    bad = each("51", "-1", "1.5", "1_5", "0x0f", "e", "1 2", "99999999999999999999999", "é")
    printed = transcript("--seed 2", "{bad}\n\n15\n")
    expect printed.count("You hold 50 carrots. Bid a whole number from 0 to 50.") == 1
    expect printed.contains("You bid 15, and Buridan bid 14.")
  })
}

test "a bad step is asked for again" with scenarios {
  with_tool(() => {
    printed = transcript("--seed 2", lines_of("15 {each("h", "i", "home", "3", "ef")} F"))
    expect printed.count("No path leads there from I.") == 1 and printed.contains("(F)")
  })
}

test "asides on every turn leave the game as it was" with scenarios {
  with_tool(() => {
    aside = each(Aside.all)
    moves = ties(16, aside) + List.filled(4, Move { bid: :just_over, step: :exit(0), aside })
    expect refereed(2, :dozy, :game(moves)).contains("Turn 20 of 20")
  })
}

test "the help ends by offering fair, at the start and when it's asked for" with scenarios {
  with_tool(() => {
    printed = transcript("--seed 2{each("", " --days 2")}", "help\n")
    expect printed.count("or quit to leave.\nType fair to bid what the step is worth.\n\n") == 2
  })
}

test "help and quit work at both prompts" with scenarios {
  with_tool(() => {
    printed = transcript("--seed 2", lines_of("{each("", "15")} HELP quit 15 e"))
    expect printed.count("A donkey stands between") == 2
    expect printed.contains("You leave the donkey") and not printed.contains("Turn 2")
  })
}

test "quit and the end of input leave in the same way, at any prompt" with scenarios {
  with_tool(() => {
    moves = List.filled(3, Move { bid: :just_over, step: :exit(0), aside: :refused })
    script = script_for(2, :dozy, :game(moves), max_lines: each(0..8))
    expect transcript("--seed 2", script.input + each("", " Quit \n0\n")) == script.output
  })
}
