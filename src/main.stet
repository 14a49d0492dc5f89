import cli
import io
import ./game { DealCount, Left }
import ./opponent { Level }

// Plays Tricks on the Swell, a trick-taking game in which every card makes a wave.
data Options {
  seed: Int?,            // deal the same hands as an earlier game with this seed
  deals: DealCount = 4,  // how many deals to play
  level: Level = :hard,  // how well the opponents play
}

Options is cli.Cli { level as "--level" }

fn main() -> u8 {
  claim before game.play(seed, deal_count, level) {
    any cli.read<Options>(_, _, _, _, _) returned asked {
      level == asked.level
        and deal_count == asked.deals
        and (asked.seed is none or asked.seed == seed)
    }
  }

  options = cli.read<Options>("swell") catch e { return cli.report(e) }
  seed = options.seed else Random.below(1_000_000_000)
  game.play(seed, options.deals, options.level) catch e {
    match e {
      Left(_) => Console.print("You leave the table, and the bells fall quiet.")
      io.Error(reason) => return io.report(2, "swell: {reason}")
    }
  }

  0
}
