import cli
import io
import ./play
import ./rival { Skill }
import ./scoreboard

// The Undecided Donkey: outbid the computer for a donkey's steps, and lead it to your haystack.
data Options {
  rival: Skill = :dozy,      // how well the computer bids
  seed: u32?,                // play the web with this number
  days: scoreboard.Length?,  // play a match of this many days, where nightfall counts
}

Options is cli.Cli {
  rival as "--rival", seed as "--seed NUMBER", days as "--days N"
}

// Any seed works, but a short one is easier to type again.
const fresh_seeds = 1_000_000

fn main() -> u8 {
  // The game is played with the skill, and any seed and days, that were asked for.
  claim before play.run(played_seed, skill, days) {
    any cli.read<Options>(_, _, _, _, _) returned asked {
      skill == asked.rival
        and days == asked.days
        and (asked.seed is none or asked.seed == played_seed)
    }
  }

  claim if play.run called {
    result == if play.run returned _ { 0 } else { 1 }
  }

  options = cli.read<Options>("donkey") catch e { return cli.report(e) }
  seed = options.seed else u32(Random.below(fresh_seeds))
  play.run(seed, options.rival, options.days) catch e { return io.report(1, "donkey: {e}") }
  0
}
