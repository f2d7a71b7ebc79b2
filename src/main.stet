// Whose Hat Is Mine, a game of deduction for the terminal.
import cli
import random
import ./hats { Supply }

// Work out the color of your own hat before four computer players work out theirs.
data Options {
  seed: u64?,  // deal the same hats as an earlier game with this seed
}

Options is cli.Cli { seed as "--seed N" }

fn main() -> u8 {
  options = cli.read<Options>("hats") catch e { return cli.report(e) }
  var rng = random.new(options.seed else u64(Random.below(1_000_000)))
  row = Supply { red: 3, blue: 3 }.deal(edit rng)
  Console.print(row.map(color => color.name).join(" "))
  0
}
