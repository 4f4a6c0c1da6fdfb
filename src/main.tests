// These tests run the real main on a simulated machine. This file has those of the command line and
// the report, and the helpers that main_list, main_goods, main_sheet and main_names.tests share.
import server/scenarios { CommandResult, run_command, write_file }

pub const ring = "ba da\nda ga\nga ka\nka pa\npa ba\n"

pub const fish = "cod cob\ncob crab\ncrab dab\ndab dog\ndog cod\neel meal reel\nhake\n"

pub const advice =
  "can't be in a syllable. Use letters, digits and apostrophes, with spaces between syllables"

pub const no_room = "# Room for 0 more, proved the most."
pub const room_for_one = "# Room for 1 more, proved the most."

pub fn with_tool(scene: fn()) {
  scenarios.run(main, autostart: false, files: [("lips", "ba pa\nba ma\nsho\n")], scene)
}

pub fn refusal(message: Str) -> CommandResult {
  CommandResult { exit_code: 2, stderr: "calls: {message}\n" }
}

pub fn assign_goods(goods: Str, list: Str = ring, options: Str = "") -> CommandResult {
  write_file("goods", goods)
  run_command("assign goods{options}", input: list)
}

pub fn sheet_of(lines: [Str], exit_code: u8 = 0) -> CommandResult {
  CommandResult { exit_code, stdout: "{lines.join("\n")}\n" }
}

pub fn singles(kept: Int, new: Int, without: Int = 0) -> Text {
  "# Singles: {kept} kept, {new} new, {without} without a call."
}

pub fn expect_given_back(goods: Str, list: Str) {
  first = assign_goods(goods, list)
  again = assign_goods(first.stdout, list)
  expect first.exit_code < 2 and again.exit_code == first.exit_code
  (lines, counts) = first.stdout.cut_text("\n# ")
  expect counts is not none and again.stdout.starts_with("{lines}\n# ")
  expect again.stdout.contains(": {lines.count("=")} kept, 0 new, ")
}

test "a graph is read from a file or from standard input" with scenarios {
  expected = """
    Syllables: 4
      ba  sounds like pa   ma
      pa  sounds like ba
      ma  sounds like ba
      sho is always heard right

    Singles: 3, proved the largest vocabulary
      pa   ma   sho

    Pairs: 9, proved the largest vocabulary
      pa-pa    pa-ma    pa-sho   ma-pa    ma-ma    ma-sho   sho-pa   sho-ma
      sho-sho

    Combining the best singles gives 3 x 3 = 9, and pairs give 9.
    Pairs can't beat singles.

    """

  with_tool(() => {
    expect run_command("read lips") == CommandResult { stdout: expected }
    expect run_command("read", input: "ba pa\nba ma\nsho") == CommandResult { stdout: expected }
  })
}

test "five syllables in a ring give two singles and five pairs" with scenarios {
  with_tool(() => {
    report = run_command("read", input: ring).stdout
    expect report.contains("Singles: 2, proved the largest vocabulary\n")
    expect report.contains("Pairs: 5, proved the largest vocabulary\n")
    expect report.ends_with("gives 2 x 2 = 4, and pairs give 5.\nPairs beat singles.\n")
  })
}

test "a ring of five gets just this report, with a budget and without" with scenarios {
  start = """
    Syllables: 5
      ba sounds like da  pa
      da sounds like ba  ga
      ga sounds like da  ka
      ka sounds like ga  pa
      pa sounds like ba  ka

    Singles: 2, proved the largest vocabulary
      ba  ka

    """

  searched = """
    Pairs: 5, proved the largest vocabulary
      ba-pa  da-ga  ga-ba  ka-ka  pa-da

    Combining the best singles gives 2 x 2 = 4, and pairs give 5.
    Pairs beat singles.

    """

  combined = """
    Pairs: 4, the best found within the budget (no more than 5 can exist)
      ba-ba  ba-ka  ka-ba  ka-ka

    Combining the best singles gives 2 x 2 = 4, and pairs give 4.
    Undecided: a larger --budget might find better pairs.

    """

  with_tool(() => {
    expect run_command("ring 5") == CommandResult { stdout: "{start}\n{searched}" }
    expect run_command("ring 5 --budget 0") == CommandResult { stdout: "{start}\n{combined}" }
  })
}

test "with no budget, the singles are only combined" with scenarios {
  with_tool(() => {
    report = run_command("read --budget 0", input: ring).stdout
    expect report.contains("Pairs: 4, the best found within the budget")
    expect report.ends_with("Undecided: a larger --budget might find better pairs.\n")
    expect run_command("read --budget {each("-1", "9223372036855")}", input: ring).exit_code == 2
  })
}

test "an invented ring is reported like one that was read" with scenarios {
  with_tool(() => {
    expect run_command("ring 5") == run_command("read", input: ring)
  })
}

test "a seed repeats a random graph" with scenarios {
  with_tool(() => {
    report = run_command("random 7 --alike 40 --seed 2").stdout
    expect report.starts_with("Syllables: 7\n")
    expect run_command("random 7 --alike 40 --seed 2").stdout == report
    expect run_command("random 7 --alike 40 --seed 3").stdout != report
    expect run_command("random 7 --alike 100").stdout.contains("Pairs: 1, proved")
  })
}

test "a count or a chance that makes no sense is refused" with scenarios {
  with_tool(() => {
    result = run_command(each("ring 0", "ring -1", "random 0", "random 5 --alike 101"))
    expect result.exit_code == 2 and result.stdout == ""
  })
}

test "a count of more than 6000 is refused, with the limit" with scenarios {
  with_tool(() => {
    expect run_command(each("ring 6001", "ring 66666666", "random 6001"))
      == refusal("COUNT: has to be at most 6000 (see --help)")
    expect run_command("ring {"6".repeat(30)}")
      == refusal("COUNT: has to be from 1 to 6000 (see --help)")
  })
}

test "twice the largest budget doesn't overflow" with scenarios {
  with_tool(() => {
    expect assign_goods("sole = hake\ncob\n", fish, " --budget 9223372036854")
      == assign_goods("sole = hake\ncob\n", fish)
  })
}
