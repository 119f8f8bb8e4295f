// annals [--seed N] [-o FILE]
import cli
import io
import ./book

// Simulates ten years of a household's showers, and prints the curtain's history of them.
data Options {
  seed: u64?,      // which bathroom to simulate (by default, one at random)
  out: cli.File?,  // save the annals here, and don't print them
}

Options is cli.Cli { seed as "-s --seed N", out as "-o --out FILE" }

fn main() -> u8 {
  options = cli.read<Options>("annals") catch e { return cli.report(e) }
  text = book.compose(options.seed else u64(Random.below(1_000_000)))
  io.save_or_print(options.out?.path(), add => add(text)) catch e {
    return io.report(1, "annals: {e}")
  }

  0
}
