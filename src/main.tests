// The command line. The other tests of the whole program are in end_to_end/, by subject.
import server/scenarios { run_command }
import ./end_to_end/driver { refereed, ties, transcript }
import ./end_to_end/screen { bids_in }
import ./referee { script_for }

// Installs the real main on a simulated machine, for the scene to run.
pub fn with_tool(scene: fn()) { scenarios.run(main, autostart: false, scene) }

test "--help names the options, and starts no game" with scenarios {
  with_tool(() => {
    usage = transcript("--help", "")
    expect usage.starts_with("usage: ") and not usage.contains("Turn 1")
    expect usage.contains(each("--rival", "--seed", "--days"))
  })
}

test "a wrong option is refused" with scenarios {
  with_tool(() => {
    refused = run_command(
      each("--rival cruel", "--rival SHREWD", "--seed -1", "--seed 4294967296", "--seed x", "extra")
    )
    expect refused.exit_code == 2 and refused.stdout == ""
  })
}

test "each skill plays its own game, and dozy is the default" with scenarios {
  with_tool(() => {
    bids_by_skill = Skill.all.map(skill => bids_in(refereed(2, skill, :game(ties(6))), :computer))
    expect Set.of(bids_by_skill).size == 3

    script = script_for(2, :dozy, :game(ties(6)))
    expect transcript("--seed 2", script.input) == script.output
  })
}

test "a match has from 1 to 9 days" with scenarios {
  with_tool(() => {
    refused = run_command("--days {each("0", "10", "two", "-1", "1.5", "")}")
    expect refused.exit_code == 2 and refused.stdout == ""
    for days in 1..=9 {
      expect transcript("--seed 2 --days {days}", "").contains("\nDay 1 of {days}. Web 2.\n")
    }
  })
}
