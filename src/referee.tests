// Whole games keep to the rules, as a referee judges them from the log alone.
import server/scenarios { run_command }
import ./plain_game { plain_game }
import ./sessions { asking_first, blind_player, names, with_game }

fn number(word: Str) -> Int {
  word.trim_suffix(".").to_int() else panic("that isn't a number")
}

fn seat_named(word: Str) -> Int? { names.find_where(name => name == word) }

// Reads "Brass 2 9 | Tin 1" as Brass 2, Brass 9 and Tin 1.
fn cards_listed(words: [Str]) -> Set<Text> {
  var listed = Set<Text>()
  for group in words.split_where(word => word == "|") {
    for rank in group[1..] { listed.add("{group[0]} {rank}") }
  }

  listed
}

data Wave { seat: Int, height: Int, seats_left: Int }
data Bell { seat: Int, suit: Text, rank: Int, strength: Int }

// What try said of a card. A threat is written as "Agnes 7".
data Trial { card: Text, verdict: Text, threats: Set<Text> = Set() }

// Follows a log by README.md's rules, and objects to any line that breaks one. It calls none of the
// program's code.
type Referee {
  turn: Int = 0,
  hand: Set<Text> = Set(),  // The player's, which is the only one that the log shows.
  bids_seen: Int = 0,
  was_briefed: Bool = false,  // The player has been told their choices for this turn.
  waves: List<Wave> = [],
  trick: List<Bell> = [],
  played: Set<Text> = Set(),
  lacks: Set<(Int, Text)> = Set(),
  bids: [Int; 4] = [0; 4],
  taken: [Int; 4] = [0; 4],
  totals: [Int; 4] = [0; 4],
  scores_seen: Int = 0,
  looks_seen: Int = 0,
  trials: List<Trial> = [],  // Those in this trick.
  trials_judged: Int = 0,
  lines_due: List<Text> = [],  // The rest of an answer, which has to come next.
}

// The swell at the seat, now or this many tricks later.
fn Referee.swell(self, seat: Int, later: Int = 0) -> Int {
  arriving = @waves.filter(wave => wave.seats_left >= later and (wave.seat + later) % 4 == seat)
  arriving.sum(wave => if later % 2 == 0 { wave.height } else { -wave.height })
}

fn Referee.see_hand(edit self, shown: Set<Text>) {
  if @bids_seen == 0 {
    expect shown.size == 9
    @hand = shown
  }

  expect shown == @hand
}

// Bidding starts with the leader and goes once around, so it ends with the leader to play.
fn Referee.see_bid(edit self, seat: Int, bid: Int) {
  expect seat == @turn and @bids_seen < 4
  @bids[seat] = bid
  @bids_seen += 1
  @turn = (seat + 1) % 4
}

fn Referee.see_chart_row(self, seat: Int, heights: [Int], taken: Int, bid: Int) {
  expect taken == @taken[seat] and bid == @bids[seat]
  reach = if @played.is_empty() { 1 } else if @trick.is_empty() { 3 } else { 4 }
  expect heights.size == min(reach, 9 - @taken.sum())
  for later, height in heights { expect height == @swell(seat, later) }
}

// A gauge has a mark for each height from -6 to 6, with the waterline in the middle.
fn Referee.see_gauge(self, seat: Int, gauge: Str) {
  swell = @swell(seat)
  expect gauge.size == 13
  for at, mark in gauge.bytes {
    expect mark == match at - 6 {
      0 => '|'
      height if swell <= height < 0 => 'v'
      height if 0 < height <= swell => '^'
      else => '~'
    }
  }
}

fn Referee.is_legal(self, card: Str) -> Bool {
  led = @trick.first()?.suit else return @hand.has(card)
  @hand.has(card) and (card.starts_with(led) or not @hand.any(held => held.starts_with(led)))
}

// The strongest of the suit led so far, and the earliest of those.
fn Referee.best(self) -> Bell {
  @trick.filter(bell => bell.suit == @trick[0].suit).sorted_by(bell => -bell.strength)[0]
}

fn Referee.strengths(self) -> Text {
  choices = @hand.keys().filter(card => @is_legal(card)).sorted().map(card => {
    rank = number(card.last_bytes(1))
    strength = rank + @swell(0)
    mark = if not @trick.is_empty() and strength > @best().strength { " (ahead)" } else { "" }
    "{card[..1].lower_ascii()}{rank}={strength}{mark}"
  })

  "Strengths: {choices.join(", ")}"
}

const suits: List<Text> = ["Brass", "Copper", "Silver", "Tin"]

// A look names each card that's neither played nor the player's, and then who lacks what.
fn Referee.see_look(edit self, line: Str) {
  groups = suits.filter_map(suit => {
    ranks = "1 2 3 4 5 6 7 8 9".words()
      .filter(rank => not @played.has("{suit} {rank}") and not @hand.has("{suit} {rank}"))
    if ranks.is_empty() { none } else { "{suit} {ranks.join(" ")}" }
  })

  expect line
    == if groups.is_empty() { "Still out: nothing" } else { "Still out: {groups.join(" | ")}" }
  for seat in 1..4 {
    match suits.filter(suit => @lacks.has((seat, suit))) {
      [a] => @lines_due.push("{names[seat]} is out of {a}.")
      [a, b] => @lines_due.push("{names[seat]} is out of {a} and {b}.")
      [a, b, c] => @lines_due.push("{names[seat]} is out of {a}, {b} and {c}.")
      else => {}
    }
  }

  @lines_due.push("Your card?")
  @looks_seen += 1
}

fn Referee.see_trial(edit self, card: Str, strength: Int, verdict: Str) {
  expect @is_legal(card) and strength == number(card.last_bytes(1)) + @swell(0)
  @trials.push(Trial { card, verdict })
}

fn Referee.see_threats(edit self, line: Str) {
  edit trial = @trials[@trials.size - 1]
  for group in line.trim_prefix("  Threats: ").trim_suffix(".").split(',') {
    trial.threats.add_all(cards_listed(group.words().list()))
  }
}

fn Referee.see_swell_after(self, line: Str) {
  rank = number(@trials[@trials.size - 1].card.last_bytes(1))
  size = [1, 1, 1, 2, 2, 2, 3, 3, 3][rank - 1]
  var stops = List<Text>()
  for later, (seat, height) in [(1, size), (2, -size), (3, size), (0, -size)] {
    trick = @taken.sum() + 1 + later
    if trick > 9 or (later == 0 and @trick.size == 3) { continue }
    swell = @swell(seat, later) + height
    time = if later == 0 { "now" } else { "in #{trick}" }
    stops.push("{names[seat]} {if swell > 0 { "+" } else { "" }}{swell} {time}")
  }

  if stops.is_empty() {
    expect line == "  Its wave reaches no card."
  } else {
    expect line == "  Swell after it: {stops.join(", ")}."
  }
}

// Holds what try said of the card that was played to how the trick ended.
fn Referee.judge_trial(edit self) {
  own = @trick.filter(bell => bell.seat == 0)[0]
  trial = @trials.first_where(tried => tried.card == "{own.suit} {own.rank}") else return
  beaters = @trick.filter(bell => bell.suit == own.suit and bell.strength > own.strength)
  match trial.verdict {
    "is sure to take the trick." => { expect @best().seat == 0 and trial.threats.is_empty() }
    "can't take the trick." => { expect @best().seat != 0 and trial.threats.is_empty() }
    else => {
      expect trial.verdict == "may take the trick." and not trial.threats.is_empty()
      expect (@best().seat == 0) == beaters.is_empty()
      expect beaters.all(bell => trial.threats.has("{names[bell.seat]} {bell.rank}"))
    }
  }

  @trials_judged += 1
}

fn Referee.see_card(edit self, seat: Int, suit: Str, rank: Int, strength: Int) {
  expect seat == @turn and @bids_seen == 4
  expect @hand.has("{suit} {rank}") == (seat == 0)
  expect seat != 0 or @is_legal("{suit} {rank}")
  @was_briefed = false
  @hand.retain(held => held != "{suit} {rank}")
  expect strength == rank + @swell(seat)
  expect not @played.has("{suit} {rank}") and not @lacks.has((seat, "{suit}"))
  @played.add("{suit} {rank}")
  @trick.push(Bell { seat, suit, rank, strength })
  if suit != @trick[0].suit { @lacks.add((seat, @trick[0].suit)) }
  @turn = (seat + 1) % 4
  @waves.push(Wave { seat: @turn, height: [1, 1, 1, 2, 2, 2, 3, 3, 3][rank - 1], seats_left: 3 })
}

// The end of a card's line draws its strength, and says where its wave goes.
fn Referee.see_picture(self, words: [Str]) {
  (bell, wave) = (@trick[@trick.size - 1], @waves[@waves.size - 1])
  var picture = ""
  for at in 1..=max(bell.rank, bell.strength) {
    picture.add(if at > bell.rank { "+" } else if at > bell.strength { "." } else { "#" })
  }

  if bell.suit != @trick[0].suit { picture = "(off suit)" }
  expect words.join(" ") == "{picture} wave +{wave.height} to {names[wave.seat]}"
}

// A trick's line gives a reason just when it's true. The swell carried the winner past a card if
// that card followed suit with a higher rank, and yet was weaker.
fn Referee.see_reasons(self, line: Str) {
  best = @best()
  following = @trick.filter(bell => bell.suit == best.suit)
  expect line.contains("in a tie") == (following.count(bell => bell.strength == best.strength) > 1)

  passed = following.filter(bell => bell.rank > best.rank and bell.strength < best.strength)
  remarks = passed.map(bell => " carried {best.suit} {best.rank} past {bell.suit} {bell.rank}!")
  expect line.contains("The swell") == not passed.is_empty()
  expect passed.is_empty() or remarks.any(remark => line.ends_with(remark))
}

fn Referee.see_winner(edit self, seat: Int, line: Str) {
  expect @trick.size == 4
  expect seat == @best().seat
  @see_reasons(line)
  @judge_trial()
  @trials.clear()
  @taken[seat] += 1
  @turn = seat
  @trick.clear()
  @waves.retain(wave => wave.seats_left > 0)
  for edit wave in @waves {
    wave = Wave { seat: (wave.seat + 1) % 4, height: -wave.height, seats_left: wave.seats_left - 1 }
  }
}

fn Referee.see_score(edit self, seat: Int, row: [Int]) {
  (bid, taken) = (@bids[seat], @taken[seat])
  points = if bid == taken { 5 + 5 * bid } else { -2 * (bid - taken).abs() }
  @totals[seat] += points
  @scores_seen += 1
  expect @played.size == 36
  expect row == [bid, taken, points, @totals[seat]]
}

fn Referee.last_line(self) -> Text {
  best = @totals.sorted()[3]
  winners = [0, 1, 2, 3].filter(seat => @totals[seat] == best).map(seat => names[seat])
  verb = if winners.size > 1 {
    "share the win"
  } else if winners == ["You"] {
    "win"
  } else {
    "wins"
  }

  "{winners.join(" and ")} {verb} with {best.with_noun("point", "points")}."
}

fn Referee.see_line(edit self, line: Str) {
  if not @lines_due.is_empty() {
    expect line == @lines_due.remove(0)
    return
  }

  words = line.words().list()
  match words {
    ["===", "Deal", count, "of", _, leader, ..] => {
      self = Referee { turn: (number(count) - 1) % 4, totals: @totals, scores_seen: @scores_seen }
      expect seat_named(leader) == @turn
    }
    ["---", "Trick", count, ..] => { expect number(count) == @taken.sum() + 1 }
    ["Your", "hand:", ..] => @see_hand(cards_listed(words[2..]))
    ["The", "swell", "at", ..] => {
      aim = if @trick.is_empty() { "you lead" } else { "{@best().strength} is to beat" }
      expect number(words[6].trim_suffix(",")) == @swell(0) and line.ends_with(" {aim}.")
    }
    ["Strengths:", ..] => {
      expect line == @strengths()
      @was_briefed = true
    }
    ["You", "have", "no", suit, ..] => {
      expect suit == "{@trick[0].suit}," and @hand.all(held => not held.starts_with(@trick[0].suit))
      @was_briefed = true
    }
    ["Still", "out:", ..] => @see_look(line)
    [suit, rank, "has", "strength", strength, "and", ..] => {
      @see_trial("{suit} {rank}", number(strength.trim_suffix(",")), words[6..].join(" "))
    }
    ["Threats:", ..] => @see_threats(line)
    ["Swell", "after", ..] | ["Its", "wave", ..] => @see_swell_after(line)
    ["Your", "card?"] => { expect @turn == 0 and @was_briefed }
    ["You", "don't", "hold", suit, rank] => { expect not @hand.has("{suit} {number(rank)}") }
    [first, ..] if seat_named(first) is some(seat) => @see_seat_line(seat, line)
    else => {}
  }
}

fn Referee.see_seat_line(edit self, seat: Int, line: Str) {
  words = line.words().list()
  match words[1..] {
    ["bid" | "bids", bid] => @see_bid(seat, number(bid))
    [suit, rank, summed, sign, swell, "=", strength, ..] => {
      expect summed == rank and number("{sign}{swell}") == @swell(seat)
      @see_card(seat, suit, number(rank), number(strength))
      @see_picture(words[8..])
    }
    ["take" | "takes", ..] => @see_winner(seat, line)
    [gauge, .., taken, "of", bid] => {
      @see_gauge(seat, gauge)
      @see_chart_row(seat, words[2..words.size - 3].map(number), number(taken), number(bid))
    }
    [_, _, _, _] if line.starts_with("  ") => @see_score(seat, words[1..].map(number))
    else => {}
  }
}

fn referee_after(log: Str) -> Referee {
  var referee = Referee {}
  for line in log.lines() { referee.see_line(line) }
  referee
}

test "whole games keep to the rules" with scenarios {
  seed = each(0..10)
  with_game(() => {
    run = run_command("--seed {seed} --deals 5 --level medium", input: blind_player(seed, 5))
    referee = referee_after(run.stdout)

    expect run.exit_code == 0 and run.stderr == ""
    expect referee.scores_seen == 20
    expect referee.bids[0] == seed
    expect run.stdout.ends_with("\n{referee.last_line()}\n")
  })
}

test "what the player is told on asking is true, in whole games" with scenarios {
  seed = each(0..10)
  input = asking_first("look\ntry\n", plain_game(seed, 4, 1).input)
  with_game(() => {
    referee = referee_after(run_command("--seed {seed} --level easy", input: input).stdout)

    expect referee.scores_seen == 16
    expect referee.looks_seen == 9 and referee.trials_judged == 9  // In the last deal.
  })
}

// The game keeps to the rules, and its log ends with these lines.
fn expect_ending(arguments: Str, input: Str, ending: Str) {
  with_game(() => {
    run = run_command(arguments, input: input)

    expect run.exit_code == 0 and run.stdout.ends_with("\n{ending}\n")
    expect ending.ends_with("\n{referee_after(run.stdout).last_line()}")
  })
}

test "a win can be shared, and below zero" with scenarios {
  expect_ending(
    "--seed 56 --deals 1 --level easy",
    "8\nb8\n1t\nt4\n7b\nb6\n9\n SILVER 7 \nb9\n1 Copper\nb3\n BRASS 2 \nc2\n SILVER 9 \n"
      + "c8\n4 Copper\nc2\n4\n",
    """
        Scores    bid   took points  total
        You         8      3    -10    -10
        Agnes       5      4     -2     -2
        Bruno       1      2     -2     -2
        Coral       1      0     -2     -2

      Agnes and Bruno and Coral share the win with -2 points.
      """,
  )
}

test "a fifth deal comes back to the first leader, and adds to the totals" with scenarios {
  expect_ending(
    "--seed 3 --deals 5 --level medium",
    "2\n BRASS 9 \n8\n1\n BRASS 5 \n4b\n4\n5 Tin\n\n2\n2\nt6\n9\nb2\n5 Copper\n8s\n5\n"
      + " BRASS 4 \n SILVER 4 \n\n2\n9 Tin\n8 Brass\n5 Brass\n BRASS 1 \n TIN 1 \n\n BRASS 3 \n"
      + "3\n2 Brass\n3\nb9\ns8\n BRASS 4 \n1\nc3\n5c\nc6\n7t\n8 Tin\n2\n9\n1 Brass\n1 Copper\n"
      + "2 Brass\n3\n4 Copper\n BRASS 5 \n5c\nc7\n",
    """
        Scores    bid   took points  total
        You         2      0     -4     20
        Agnes       2      3     -2     18
        Bruno       1      1    +10     22
        Coral       2      5     -6     40

      Coral wins with 40 points.
      """,
  )
}
