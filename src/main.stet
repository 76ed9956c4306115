import cli
import random
import ./map
import ./web

// The Undecided Donkey: outbid the computer for a donkey's steps, and lead it to your haystack.
data Options {
  seed: u32?,  // play the web with this number
}

Options is cli.Cli { seed as "--seed NUMBER" }

fn main() -> u8 {
  options = cli.read<Options>("donkey") catch e { return cli.report(e) }
  seed = options.seed else u32(Random.below(100_000))
  var rng = random.new(seed)
  Console.print(map.draw(web.generate(edit rng), web.center))
  0
}
