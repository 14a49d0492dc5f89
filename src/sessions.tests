// Helpers for the tests that run the real main, on a simulated machine.
import server/scenarios { run_command }
import ./main

pub const names: List<Text> = ["You", "Agnes", "Bruno", "Coral"]

pub fn with_game(scene: fn()) { scenarios.run(main.main, autostart: false, scene) }

// Input that finishes any game, by offering a bid and every card until one is accepted.
pub fn blind_player(bid: Int, deal_count: Int) -> Text {
  var offers = "{bid}\n"
  for rank in [5, 9, 1, 7, 3, 8, 2, 6, 4] {
    for suit in ["t", "b", "s", "c"] { offers.add("{suit}{rank}\n") }
  }

  offers.repeat(10 * deal_count)
}

// The same answers, with these lines typed before each bid and card.
pub fn asking_first(lines: Str, input: Str) -> Text {
  input.lines().map(line => "{lines}{line}\n").join("")
}

// The answer to each line that was typed, which is all that's printed before the next question.
pub fn answers_in(log: Str) -> List<Text> {
  log.replace("How many tricks will you take?\n", "Your card?\n")
    .split_text("Your card?\n")
    .list()[1..]
    .map(answer => "{answer}")
}

// Compares the answer to each look, try and hint.
pub fn expect_answers(arguments: Str, input: Str, expected: Str) {
  with_game(() => {
    run = run_command(arguments, input: input)
    printed = answers_in(run.stdout)
    var answers = ""
    for at, line in input.lines() {
      if line.lower_ascii().words().first() is some("look" | "try" | "hint" | "tryhint") {
        answers.add("> {line.trim()}\n{printed[at]}")
      }
    }

    expect run.exit_code == 0
    expect answers == "{expected}\n"
  })
}
