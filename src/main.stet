import cli
import io
import ./play
import ./rival { Skill }

// The Undecided Donkey: outbid the computer for a donkey's steps, and lead it to your haystack.
data Options {
  rival: Skill = :dozy,  // how well the computer bids
  seed: u32?,            // play the web with this number
}

Options is cli.Cli { rival as "--rival", seed as "--seed NUMBER" }

// Any seed works, but a short one is easier to type again.
const fresh_seeds = 1_000_000

fn main() -> u8 {
  options = cli.read<Options>("donkey") catch e { return cli.report(e) }
  seed = options.seed else u32(Random.below(fresh_seeds))
  play.run(seed, options.rival) catch e { return io.report(1, "donkey: {e}") }
  0
}
