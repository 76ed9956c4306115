// The needs and the price that a hint gives.
import server/scenarios
import ../main { with_tool }
import ./driver { lines_of, transcript }
import ./screen { bids_in, numbers_in, text_after }

test "a hint shows the needs at both prompts, and changes nothing" with scenarios {
  with_tool(() => {
    printed = transcript("--seed 2", lines_of("hint 15 hint e"))
    expect printed.count("The purse that you need") == 2
    expect printed.contains("You hold 50. This step is worth up to 16 carrots.")  // (72 - 39) / 2
    expect printed.contains("You hold 35. You'd need 39 at E, 67 at F, 45 at L, 72 at M.")
    expect printed.contains("You bid 15, and Buridan bid 14.") and printed.contains("(E)")
  })
}

test "beside RIVAL, a purse that's just enough can only match the computer's" with scenarios {
  with_tool(() => {
    printed = transcript("--seed 7", lines_of("9 E 16 16 hint 24 hint"))
    expect printed.contains("You 77, Buridan 23, eaten 0.")
    expect printed.contains("You hold 53. You'd need 60 at F, 88 at G, 54 at I, x at RIVAL.")
    expect printed.contains("You hold 77. This step is worth up to 23 carrots.")
  })
}

test "a step is priced above his whole purse only where a tie would leave the player short"
    with scenarios {
  with_tool(() => {
    answers = "0 18 12 m 18 i 14 e 17 h 28 18 h 39 38 37 36 33 21 0 hint"
    expect transcript("--seed 322", lines_of(answers))
      .contains("You hold 75. This step is worth up to 16 carrots.")
    expect transcript("--seed 21", lines_of("0 hint"))
      .contains("You hold 74. This step is worth up to 22 carrots.")
  })
}

test "fair outbids an empty purse, where ties would lose the match" with scenarios {
  with_tool(() => {
    answers = "0 0 24 d 26 25 24 0 0 0 0 1 0 2 0 0 5 hint fair f fair j fair i fair e"
    printed = transcript("--seed 294 --rival shrewd --days 1", lines_of(answers))
    later = text_after(printed, "Turn 17 of 20")
    expect bids_in(later, :player) == [1, 2, 4, 8] and bids_in(later, :computer) == [0, 1, 2, 5]
    expect later.contains("You hold 90. This step is worth up to 1 carrot.\n")
    expect later.contains("You never overpaid.\n")
    expect later.ends_with("\nYou win the match, 1 to 0.\n")
  })
}

test "on the last turn, fair buys the nightfall point with a lead of one carrot" with scenarios {
  with_tool(() => {
    answers = "9 e 7 d 0 0 19 e 24 d 35 0 0 0 49 i 16 11 24 4 11 18 13 12 fair e"
    printed = transcript("--seed 14 --days 1", lines_of(answers))
    later = text_after(printed, "Turn 20 of 20")
    expect later.contains("You bid 42, and Buridan bid 41.\n")
    expect later.lines().any(line => numbers_in(line) == [20, 42, 42, 41, 42, 42])
    expect later.ends_with("\nYou win the match, 1 to 0.\n")
  })
}
