// How the game asks its questions, and treats a line that isn't a move, through the real main.
import server/scenarios { run_command }
import ./sessions { answers_in, with_game }

test "a bid is asked for until it's a number from 0 to 9" with scenarios {
  with_game(() => {
    run = run_command("--seed -7 --deals 1 --level easy", input: "10\n-1\ntwo\n\n?\n 9 \n Q \n")
    answers = answers_in(run.stdout)

    expect run.exit_code == 0 and run.stdout.starts_with("TRICKS ON THE SWELL (seed -7)\n")
    expect answers[..4].all(answer => answer == "Type a number from 0 to 9, or help.\n")
    expect answers[4].starts_with("Bid how many")
    expect answers[5].starts_with("You bid 9.\nAgnes bids 0.\nBruno bids 4.\nCoral bids 4.\n")
    expect answers[6..] == ["You leave the table, and the bells fall quiet.\n"]
  })
}

test "a card's shortcuts work where they're clear, even on a last line with no end" with scenarios {
  with_game(() => {
    run = run_command("--seed 22 --deals 1 --level easy", input: "2\n\nb1\n4 COPPER\nb7\n\n8")

    expect run.exit_code == 0
    expect answers_in(run.stdout)[1..].map(answer => "{answer.lines()[0]}") == [
      "Type one of b7 c1 c4 s3 s6 s8 t2 t4 t8, or help.",
      "You don't hold Brass 1.",
      "  You     Copper 4  4 + 0 = 4   ####            wave +2 to Agnes",
      "You have Tin, so you must follow suit.",
      "Type one of t2 t4 t8, or help.",
      "  You     Tin 8     8 + 0 = 8   ########        wave +3 to Agnes",
      "You leave the table, and the bells fall quiet.",
    ]
  })
}

test "the help ends with look and try, at the start and on request" with scenarios {
  ending = """
    You can also type hint, help or quit.
    Before you play a card, look shows the swell, the cards still out and who lacks
    a suit. try b7 shows what that card would do, and try alone covers every card.
    try hint shows what an old hand's card would do.
    """

  with_game(() => {
    log = run_command("--seed 54 --deals 1 --level easy", input: "2\ntry\nhelp\nquit\n").stdout

    expect log.contains("{ending}\n\n=== Deal 1") and log.contains("{ending}\nYour card?\n")
  })
}

test "a bad line or a call for help is answered, and the question is asked again" with scenarios {
  question = "How many tricks will you take?\n"
  with_game(() => {
    log = run_command("--seed 1 --level easy", input: concat([[0xff, 0x1b], "\nhelp\n3\n"])).stdout

    expect log.contains("{question}Type a number from 0 to 9, or help.\n{question}Bid how many")
    expect log.contains("{question}You bid 3.\n")
  })
}

test "a bad card gets a reason, and the question is asked again" with scenarios {
  question = "Your card?\n"
  with_game(() => {
    log = run_command("--seed 3 --level easy", input: "2\nb1\n?\n Brass 9 \n").stdout

    expect log.contains("{question}You don't hold Brass 1.\n{question}Bid how many")
    expect log.contains("{question}  You     Brass 9 ")
  })
}

test "the table can't be read until the bids are in" with scenarios {
  line = each("look", "  LOOK ", "try", "try b7", " Try  x ", "try hint")
  question = "How many tricks will you take?\n"
  with_game(() => {
    log = run_command("--seed 1 --level easy", input: "{line}\n3\n").stdout

    expect log.contains(
      "{question}Bid first. Then you can look, or try a card.\n{question}You bid 3."
    )
  })
}
