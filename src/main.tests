// The command line: options, seeds and exit codes.
import server/scenarios { CommandResult, run_command }
import ./sessions { blind_player, with_game }

fn opening_hands(log: Str) -> List<Text> {
  log.split_text("===\n").list()[1..].map(deal => "{deal.lines()[0]}")
}

test "a seed gives the same hands, however they're played" with scenarios {
  with_game(() => {
    first = run_command("--seed 7 --level easy", input: blind_player(0, 4)).stdout
    second = run_command("--seed 7 --level medium", input: blind_player(5, 4)).stdout

    expect Set.of(opening_hands(first)).size == 4
    expect opening_hands(first) == opening_hands(second)
  })
}

test "the player can leave by quitting, or by ending the input" with scenarios {
  input = each("", "quit\n3\n", " Q \r\n", "2\nquit\n", "2")
  with_game(() => {
    run = run_command("--seed 1 --level easy", input: input)

    expect run.exit_code == 0
    expect run.stdout.ends_with("?\nYou leave the table, and the bells fall quiet.\n")
  })
}

test "a game without a seed picks one, which it prints above the rules" with scenarios {
  with_game(() => {
    logs = [0, 1].map(_ => run_command("--level easy", input: blind_player(2, 4)).stdout)
    seed = logs[0].lines()[0].trim_prefix("TRICKS ON THE SWELL (seed ").trim_suffix(")")

    expect logs[0].lines()[2].starts_with("Bid how many")
    expect opening_hands(logs[0]) != opening_hands(logs[1])
    expect run_command("--level easy --seed {seed}", input: blind_player(2, 4)).stdout == logs[0]
  })
}

test "a bad option is refused" with scenarios {
  arguments = each("--deals 0", "--level 0", "--seed x", "extra")
  with_game(() => {
    expect run_command(arguments) is CommandResult { exit_code: 2, stdout: "", .. }
  })
}

test "a bad option is named in the complaint" with scenarios {
  (arguments, option) = each(("--deals 0", "--deals"), ("--seed 1 --level expert", "--level"))
  with_game(() => {
    run = run_command(arguments)

    expect run.exit_code == 2 and run.stdout == "" and run.stderr.contains(option)
  })
}
