// Steps that would hand the other farmer their haystack.
import server/scenarios
import ../main { with_tool }
import ./driver { lines_of, transcript }
import ./screen { lines_starting, text_after, text_between }

test "in a match, Buridan doesn't lead the donkey beside HOME for a richer player" with scenarios {
  with_tool(() => {
    answers = "20 e 20 d 10 10 20 d 17 16 10 20 d 26 10 d 43 10 d 22 h 4"
    printed = transcript("--seed 26 --days 1", lines_of(answers))
    expect text_between(printed, "== Turn 15 of", "\n== Turn")
      .ends_with("He pays you 9 carrots.\nBuridan leads the donkey to L.\n")
  })
}

test "in a single game, Buridan takes a gift only when his other exit is HOME" with scenarios {
  with_tool(() => {
    avoided = transcript("--seed 354", lines_of("2 27 2 q 4 p 6 o 8 k 0"))
    expect text_between(avoided, "== Turn 7 of", "\n== Turn")
      .ends_with("He pays you 9 carrots.\nBuridan leads the donkey to O.\n")

    forced = transcript("--seed 201", lines_of("5 0 7 j 14 i 0 21 l 15 k 0"))
    expect text_between(forced, "== Turn 8 of", "\n== Turn")
      .ends_with("Buridan leads the donkey to H.\n")
  })
}

test "a hint warns of a gift, and the player may still go there" with scenarios {
  with_tool(() => {
    printed = transcript("--seed 865", lines_of("24 h 6 k 20 30 k 11 10 21 20 8 13 hint g"))
    later = text_after(printed, "You hold 40. You'd need 87 at G, 94 at M, 94 at N.\n")
    expect later.lines()[..2] == [
      "From G, Buridan can outbid you and reach RIVAL.",
      "Where do you lead the donkey? (G, M, N)",
    ]
    expect later.contains("(G)")
  })
}

test "a hint warns of each gift in the prompt's order, and equal purses make none" with scenarios {
  with_tool(() => {
    expect lines_starting(transcript("--seed 23", lines_of("14 17 hint")), "From ") == [
      "From J, Buridan can outbid you and reach RIVAL.",
      "From N, Buridan can outbid you and reach RIVAL.",
    ]

    level = transcript("--seed 141", lines_of("0 17 hint"))
    expect level.contains("You hold 50. You'd need") and level.contains(" at G")
    expect lines_starting(level, "From ").is_empty()
  })
}
