// These tests run the real main on a simulated machine.
import server/scenarios { CommandResult, run_command }
import ./sessions { blind_player, with_game }

test "the table can't be read until the bids are in" with scenarios {
  line = each("look", "  LOOK ", "try", "try b7", " Try  x ", "try hint")
  question = "How many tricks will you take?\n"
  with_game(() => {
    log = run_command("--seed 1 --level easy", input: "{line}\n3\n").stdout

    expect log.contains(
      "{question}Bid first. Then you can look, or try a card.\n{question}You bid 3."
    )
  })
}

fn opening_hands(log: Str) -> List<Text> {
  log.split_text("===\n").list()[1..].map(deal => "{deal.lines()[0]}")
}

test "a seed gives the same hands, however they're played" with scenarios {
  with_game(() => {
    first = run_command("--seed 7 --level easy", input: blind_player(0, 4)).stdout
    second = run_command("--seed 7 --level medium", input: blind_player(5, 4)).stdout

    expect Set.of(opening_hands(first)).size == 4
    expect opening_hands(first) == opening_hands(second)
  })
}

test "the player can leave by quitting, or by ending the input" with scenarios {
  input = each("", "quit\n3\n", " Q \r\n", "2\nquit\n", "2")
  with_game(() => {
    run = run_command("--seed 1 --level easy", input: input)

    expect run.exit_code == 0
    expect run.stdout.ends_with("?\nYou leave the table, and the bells fall quiet.\n")
  })
}

test "a bad line or a call for help is answered, and the question is asked again" with scenarios {
  question = "How many tricks will you take?\n"
  with_game(() => {
    log = run_command("--seed 1 --level easy", input: concat([[0xff, 0x1b], "\nhelp\n3\n"])).stdout

    expect log.contains("{question}Type a number from 0 to 9, or help.\n{question}Bid how many")
    expect log.contains("{question}You bid 3.\n")
  })
}

test "a bad card gets a reason, and the question is asked again" with scenarios {
  question = "Your card?\n"
  with_game(() => {
    log = run_command("--seed 3 --level easy", input: "2\nb1\n?\n Brass 9 \n").stdout

    expect log.contains("{question}You don't hold Brass 1.\n{question}Bid how many")
    expect log.contains("{question}  You     Brass 9 ")
  })
}

test "a game without a seed picks one, which it prints above the rules" with scenarios {
  with_game(() => {
    logs = [0, 1].map(_ => run_command("--level easy", input: blind_player(2, 4)).stdout)
    seed = logs[0].lines()[0].trim_prefix("TRICKS ON THE SWELL (seed ").trim_suffix(")")

    expect logs[0].lines()[2].starts_with("Bid how many")
    expect opening_hands(logs[0]) != opening_hands(logs[1])
    expect run_command("--level easy --seed {seed}", input: blind_player(2, 4)).stdout == logs[0]
  })
}

test "a bad option is refused" with scenarios {
  arguments = each("--deals 0", "--level 0", "--seed x", "extra")
  with_game(() => {
    expect run_command(arguments) is CommandResult { exit_code: 2, stdout: "", .. }
  })
}

test "a bad option is named in the complaint" with scenarios {
  (arguments, option) = each(("--deals 0", "--deals"), ("--seed 1 --level expert", "--level"))
  with_game(() => {
    run = run_command(arguments)

    expect run.exit_code == 2 and run.stdout == "" and run.stderr.contains(option)
  })
}
