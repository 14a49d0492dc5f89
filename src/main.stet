import cli
import io
import ./game { DealCount, Left }
import ./opponent { Samples }

// Plays Tricks on the Swell, a trick-taking game in which every card makes a wave.
data Options {
  seed: Int?,              // deal the same hands as an earlier game with this seed
  deals: DealCount = 4,    // how many deals to play
  samples: Samples = 200,  // how many deals an opponent imagines for each choice
}

Options is cli.Cli {}

fn main() -> u8 {
  options = cli.read<Options>("swell") catch e { return cli.report(e) }
  seed = options.seed else Random.below(1_000_000_000)
  game.play(seed, options.deals, options.samples) catch e {
    match e {
      Left(_) => Console.print("You leave the table, and the bells fall quiet.")
      io.Error(reason) => return io.report(2, "swell: {reason}")
    }
  }

  0
}
