// The rules of a turn, and of a whole game.
import server/scenarios
import ../game { Carrots }
import ../main { with_tool }
import ../referee { Move }
import ../rival { Skill }
import ./driver { DayPlan, lines_of, refereed, ties, transcript }
import ./screen { bids_in, chart_rows, numbers_in, text_after, text_between }

test "the higher bidder pays, and leads" with scenarios {
  with_tool(() => {
    ours = transcript("--seed 2", "15\n e \n")
    expect ours.contains("You bid 15, and Buridan bid 14.\nYou pay him 15 carrots.\n")
    expect ours.contains("Where do you lead the donkey? (E, F, L, M)\n")
    expect ours.contains("(E)") and ours.contains("You 35, Buridan 65, eaten 0.")

    his = transcript("--seed 2", "13\n")
    expect his.contains("He pays you 14 carrots.\nBuridan leads the donkey to M.\n")
    expect his.contains("(M)") and his.contains("You 64, Buridan 36, eaten 0.")
  })
}

test "on every turn, the donkey takes the step that was typed" with scenarios {
  with_tool(() => {
    turn = each(1..=20)
    moves = ties(turn - 1) + [Move { bid: :just_over, step: :exit(each(0, 3)) }]
    expect refereed(2, :dozy, :game(moves)).contains("You pay him")
  })
}

test "a tie leaves the donkey where it is" with scenarios {
  with_tool(() => {
    later = text_after(transcript("--seed 2", "14\n"), "eats a carrot from each.\n")
    expect later.contains("(I)") and later.contains("You 49, Buridan 49, eaten 2.")
  })
}

test "a player with an empty purse still ties, and still bids on the last turn" with scenarios {
  with_tool(() => {
    all_in = [Move { bid: :exactly(100) }]
    expect refereed(2, :dozy, :game(ties(15) + all_in + ties(4)))
      .contains("eats one of his carrots.")

    printed = refereed(2, :dozy, :game(ties(18) + all_in + ties(1)))
    expect printed.contains("(0 to 0)\nYou bid 0, and Buridan bid")
    expect printed.contains("It's a draw.")
  })
}

test "a tie with Buridan's empty purse only feeds the donkey from the player's" with scenarios {
  with_tool(() => {
    printed = transcript("--seed 22 --days 1", lines_of("12 12 8 f 2 0"))
    expect text_between(printed, "== Turn 5 of", "\n== Turn")
      .ends_with("\nThe donkey stands still, and eats one of your carrots.\n")
    expect text_after(printed, "== Turn 6 of").contains("Carrots: You 99, Buridan 0, eaten 1.")
    expect chart_rows(printed).last() == "   5   B   100    62    0      0      1  tie"
  })
}

test "matching every bid keeps the donkey still until nightfall" with scenarios {
  with_tool(() => {
    // The seed repeats the game, so each run reveals the next bid to match.
    var input = ""
    for turn in 0..20 {
      input += "{bids_in(transcript("--seed 2", input + "0\n"), :computer)[turn]}\n"
    }

    printed = transcript("--seed 2", input)
    expect printed.contains("You 30, Buridan 30, eaten 40.\n\nNight falls")
    expect not printed.contains("leads the donkey to")
  })
}

// Whichever of these is an exit gets taken, and the rest are refused.
const any_step = "home d h k e l a o i b p f m c q g j n"

type Modest = Int where 0 <= it <= 25

fn typed(bids: [Modest]) -> Text { bids.map(bid => lines_of("{bid} {any_step}")).join("") }

test "the computer's bid doesn't depend on the player's" (
  seed: u32,
  skill: Skill,
  earlier: [Modest; 2],
  bid: Carrots,
) with scenarios {
  with_tool(() => {
    arguments = "--seed {seed} --rival {skill.name}"
    start = typed(earlier[..each(0..=2)])
    with_nothing = bids_in(transcript(arguments, "{start}0\n"), :computer)
    with_bid = bids_in(transcript(arguments, "{start}{bid}\n"), :computer)
    expect with_bid == with_nothing or with_bid == with_nothing[..with_nothing.size - 1]
  })
}

// Keeps its own books from the printed bids, as SPEC.md describes, and compares every printed
// purse.
test "a whole game's carrots add up" (seed: u32, skill: Skill, bids: [Modest; 20]) with scenarios {
  with_tool(() => {
    // The zeros stand in for bids that were refused.
    input = typed(bids) + typed(List.filled(20, 0))
    printed = transcript("--seed {seed} --rival {skill.name}", input)
    var ours = 50, his = 50, turns = 0
    for line in printed.lines() {
      if line.starts_with("Carrots: ") { expect numbers_in(line) == [ours, his, 100 - ours - his] }
      if not line.starts_with("You bid ") { continue }

      [our_bid, his_bid] = numbers_in(line) else panic("two bids are shown")
      expect our_bid <= ours and his_bid <= his
      turns += 1
      if our_bid > his_bid {
        ours -= our_bid
        his += our_bid
      } else if his_bid > our_bid {
        his -= his_bid
        ours += his_bid
      } else {
        if ours > 0 { ours -= 1 }
        if his > 0 { his -= 1 }
      }
    }

    expect 1 <= turns <= 20 and chart_rows(printed).size == turns
    expect printed.contains("You win!") == printed.contains("(HOME)")
    expect printed.contains("Buridan wins.") == printed.contains("(RIVAL)")
    if not (printed.contains("(HOME)") or printed.contains("(RIVAL)")) {
      expect turns == 20 and printed.contains("It's a draw.")
    }
  })
}

test "a whole game prints just what the referee expects" (seed: u32, skill: Skill, day: DayPlan)
    with scenarios {
  with_tool(() => { _ = refereed(seed, skill, :game(day.all_moves())) })
}
