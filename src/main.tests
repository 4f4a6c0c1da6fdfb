// These tests run the real main on a simulated machine.
import server/scenarios { CommandResult, run_command, write_file }

fn with_tool(scene: fn()) {
  scenarios.run(main, autostart: false, files: [("lips", "ba pa\nba ma\nsho\n")], scene)
}

fn refusal(message: Str) -> CommandResult {
  CommandResult { exit_code: 2, stderr: "calls: {message}\n" }
}

test "a graph is read from a file or from standard input" with scenarios {
  expected = """
    Syllables: 4
      ba  sounds like pa   ma
      pa  sounds like ba
      ma  sounds like ba
      sho is always heard right

    Singles: 3, proved the largest vocabulary
      pa   ma   sho

    Pairs: 9, proved the largest vocabulary
      pa-pa    pa-ma    pa-sho   ma-pa    ma-ma    ma-sho   sho-pa   sho-ma
      sho-sho

    Combining the best singles gives 3 x 3 = 9, and pairs give 9.
    Pairs can't beat singles.

    """

  with_tool(() => {
    expect run_command("read lips") == CommandResult { stdout: expected }
    expect run_command("read", input: "ba pa\nba ma\nsho") == CommandResult { stdout: expected }
  })
}

const ring = "ba da\nda ga\nga ka\nka pa\npa ba\n"

test "five syllables in a ring give two singles and five pairs" with scenarios {
  with_tool(() => {
    report = run_command("read", input: ring).stdout
    expect report.contains("Singles: 2, proved the largest vocabulary\n")
    expect report.contains("Pairs: 5, proved the largest vocabulary\n")
    expect report.ends_with("gives 2 x 2 = 4, and pairs give 5.\nPairs beat singles.\n")
  })
}

test "a ring of five gets just this report, with a budget and without" with scenarios {
  start = """
    Syllables: 5
      ba sounds like da  pa
      da sounds like ba  ga
      ga sounds like da  ka
      ka sounds like ga  pa
      pa sounds like ba  ka

    Singles: 2, proved the largest vocabulary
      ba  ka

    """

  searched = """
    Pairs: 5, proved the largest vocabulary
      ba-pa  da-ga  ga-ba  ka-ka  pa-da

    Combining the best singles gives 2 x 2 = 4, and pairs give 5.
    Pairs beat singles.

    """

  combined = """
    Pairs: 4, the best found within the budget (no more than 5 can exist)
      ba-ba  ba-ka  ka-ba  ka-ka

    Combining the best singles gives 2 x 2 = 4, and pairs give 4.
    Undecided: a larger --budget might find better pairs.

    """

  with_tool(() => {
    expect run_command("ring 5") == CommandResult { stdout: "{start}\n{searched}" }
    expect run_command("ring 5 --budget 0") == CommandResult { stdout: "{start}\n{combined}" }
  })
}

test "with no budget, the singles are only combined" with scenarios {
  with_tool(() => {
    report = run_command("read --budget 0", input: ring).stdout
    expect report.contains("Pairs: 4, the best found within the budget")
    expect report.ends_with("Undecided: a larger --budget might find better pairs.\n")
    expect run_command("read --budget {each("-1", "9223372036855")}", input: ring).exit_code == 2
  })
}

test "an invented ring is reported like one that was read" with scenarios {
  with_tool(() => {
    expect run_command("ring 5") == run_command("read", input: ring)
  })
}

test "a seed repeats a random graph" with scenarios {
  with_tool(() => {
    report = run_command("random 7 --alike 40 --seed 2").stdout
    expect report.starts_with("Syllables: 7\n")
    expect run_command("random 7 --alike 40 --seed 2").stdout == report
    expect run_command("random 7 --alike 40 --seed 3").stdout != report
    expect run_command("random 7 --alike 100").stdout.contains("Pairs: 1, proved")
  })
}

test "a count or a chance that makes no sense is refused" with scenarios {
  with_tool(() => {
    result = run_command(each("ring 0", "ring -1", "random 0", "random 5 --alike 101"))
    expect result.exit_code == 2 and result.stdout == ""
  })
}

const advice =
  "can't be in a syllable. Use letters, digits and apostrophes, with spaces between syllables"

test "bad input is refused, with the reason" with scenarios {
  with_tool(() => {
    write_file("latin1", [u8(0x62), 0xe9])
    expect run_command("read latin1") == refusal("the input isn't UTF-8")
    expect run_command("read x") == refusal("\"x\": no such file or folder")
    expect run_command("read", input: "# nothing\n") == refusal("the input has no syllables")
    expect run_command("read", input: "ba\nba, pa") == refusal("line 2: \",\" {advice}")
    expect run_command("read", input: "ba\u{1b}") == refusal("line 1: U+001B {advice}")
    expect run_command("read", input: "ba # lips\rba pa")
      == refusal("line 1: U+000D can't end a line. Use LF or CR LF")
  })
}

test "a # that's stuck to a word is refused, and not read as a comment" with scenarios {
  with_tool(() => {
    expect run_command("read", input: "c# db\ndb\n") == refusal("line 1: \"#\" {advice}")
    expect run_command("read", input: "ba\npa# not ma\n") == refusal("line 2: \"#\" {advice}")
  })
}

test "a # starts a comment at the start of a line, or after a space or tab" with scenarios {
  expected = """
    Syllables: 2
      ba is always heard right
      da is always heard right

    Singles: 2, proved the largest vocabulary
      ba  da

    Pairs: 4, proved the largest vocabulary
      ba-ba  ba-da  da-ba  da-da

    Combining the best singles gives 2 x 2 = 4, and pairs give 4.
    Pairs can't beat singles.

    """

  with_tool(() => {
    expect run_command("read", input: "#top\nba\t#c# pa\nda # ba\n")
      == CommandResult { stdout: expected }
  })
}

test "a syllable is one call, whichever apostrophe it has" with scenarios {
  expected = """
    Syllables: 1
      k'a is always heard right

    Singles: 1, proved the largest vocabulary
      k'a

    Pairs: 1, proved the largest vocabulary
      k'a-k'a

    Combining the best singles gives 1 x 1 = 1, and pairs give 1.
    Pairs can't beat singles.

    """

  with_tool(() => {
    expect run_command("read", input: "k'a ta\nk\u{2bc}a\n").stdout.contains("Singles: 1, proved")
    expect run_command("read", input: "k'a\nk\u{2bc}a\nK\u{2019}A\n")
      == CommandResult { stdout: expected }
  })
}

test "the report keeps the apostrophe that was typed first" with scenarios {
  expected = """
    Syllables: 3
      k\u{2019}a sounds like ta   da
      ta  sounds like k\u{2019}a
      da  sounds like k\u{2019}a

    Singles: 2, proved the largest vocabulary
      ta  da

    Pairs: 4, proved the largest vocabulary
      ta-ta  ta-da  da-ta  da-da

    Combining the best singles gives 2 x 2 = 4, and pairs give 4.
    Pairs can't beat singles.

    """

  with_tool(() => {
    expect run_command("read", input: "k\u{2019}a ta\nK\u{2bc}a da\n")
      == CommandResult { stdout: expected }
  })
}

test "U+02BB is a letter of its own, and U+2018 is refused" with scenarios {
  expected = """
    Syllables: 2
      k'a is always heard right
      k\u{2bb}a is always heard right

    Singles: 2, proved the largest vocabulary
      k'a  k\u{2bb}a

    Pairs: 4, proved the largest vocabulary
      k'a-k'a  k'a-k\u{2bb}a  k\u{2bb}a-k'a  k\u{2bb}a-k\u{2bb}a

    Combining the best singles gives 2 x 2 = 4, and pairs give 4.
    Pairs can't beat singles.

    """

  with_tool(() => {
    expect run_command("read", input: "k'a\nk\u{2bb}a\n") == CommandResult { stdout: expected }
    expect run_command("read", input: "ba pa\nk\u{2018}a\n") == refusal("line 2: U+2018 {advice}")
  })
}

table Apostrophe | text: Str {
  straight       | "'"
  curly          | "\u{2019}"
  modifier       | "\u{2bc}"
}

table Spelling | text: Str {
  leading      | "'a"
  inner        | "k'a"
  capital      | "K'A"
  trailing     | "ka'"
  accented     | "t'é"
  plain        | "ka"
}

test "the choice of apostrophes changes only how the report is spelled" (
  lines: List<List<(Spelling, Apostrophe)>>,
) with scenarios {
  var typed = "sho\n"
  for line in lines {
    for (spelling, apostrophe) in line {
      typed.add("{spelling.text.replace("'", apostrophe.text)} ")
    }

    typed.add("\n")
  }

  with_tool(() => {
    report = run_command("read", input: typed).stdout
    expect run_command("read", input: straightened(typed))
      == CommandResult { stdout: straightened(report) }
  })
}

fn straightened(text: Str) -> Text { text.replace("\u{2019}", "'").replace("\u{2bc}", "'") }

test "a count of more than 6000 is refused, with the limit" with scenarios {
  with_tool(() => {
    expect run_command(each("ring 6001", "ring 66666666", "random 6001"))
      == refusal("COUNT: has to be at most 6000 (see --help)")
    expect run_command("ring {"6".repeat(30)}")
      == refusal("COUNT: has to be from 1 to 6000 (see --help)")
  })
}

fn assign_goods(goods: Str, list: Str = ring, options: Str = "") -> CommandResult {
  write_file("goods", goods)
  run_command("assign goods{options}", input: list)
}

fn sheet_of(lines: [Str], exit_code: u8 = 0) -> CommandResult {
  CommandResult { exit_code, stdout: "{lines.join("\n")}\n" }
}

const no_room = "# Room for 0 more, proved the most."
const room_for_one = "# Room for 1 more, proved the most."

test "goods get singles if there are enough, and otherwise pairs" with scenarios {
  with_tool(() => {
    expect assign_goods("# Monday\r\n\r\n  Cod #2 \r\nsmoked eel =\r\n", "ba pa\npa ta\nho\n")
      == sheet_of([
        "Cod #2 = ba",
        "smoked eel = ta",
        "# Singles: 0 kept, 2 new, 0 without a call.",
        room_for_one,
      ])

    write_file("goods", "cod\neel\nhake\n")
    write_file("sounds", "ba pa\npa ta\n")
    expect run_command("assign goods sounds") == sheet_of([
      "cod = ba-ba",
      "eel = ba-ta",
      "hake = ta-ba",
      "# Pairs: 0 kept, 3 new, 0 without a call.",
      room_for_one,
    ])
  })
}

test "kept calls stay with their goods, and a sheet can be given back with more" with scenarios {
  calls: List<Str> = ["cod = ga-pa", "smoked eel = ba-ba", "crab = ka-da", "hake = da-ga"]
  with_tool(() => {
    first = assign_goods("cod\nsmoked eel=BA-ba\ncrab\nhake = da-Ga\n")
    expect first == sheet_of(calls + ["# Pairs: 2 kept, 2 new, 0 without a call.", room_for_one])
    expect assign_goods("{first.stdout}dab\nsole\n") == sheet_of(
      calls + ["dab = pa-ka", "sole", "# Pairs: 4 kept, 1 new, 1 without a call.", no_room],
      exit_code: 1,
    )
  })
}

test "the goods beside a kept pair get the first of the other pairs" with scenarios {
  with_tool(() => {
    expect assign_goods("cod\nsmoked eel = cod-dab\ncrab\n", fish) == sheet_of([
      "cod = cod-eel",
      "smoked eel = cod-dab",
      "crab = cod-hake",
      "# Pairs: 1 kept, 2 new, 0 without a call.",
      "# Room for 14 more, proved the most.",
    ])
  })
}

test "a kept single means singles, even if they run out" with scenarios {
  with_tool(() => {
    expect assign_goods("cod\neel = pa\nhake\n", "ba pa\npa ta\nta da\n") == sheet_of(
      ["cod = da", "eel = pa", "hake", "# Singles: 1 kept, 1 new, 1 without a call.", no_room],
      exit_code: 1,
    )
  })
}

test "kept calls aren't moved to make room" with scenarios {
  kept = "cod = ba-ba\neel = ba-ga\nhake = ga-ba\ncrab = ga-ga\nsole"
  with_tool(() => {
    expect assign_goods("{kept}\n")
      == sheet_of([kept, "# Pairs: 4 kept, 0 new, 1 without a call.", no_room], exit_code: 1)
  })
}

test "an unfinished search gives a bound on the room" with scenarios {
  with_tool(() => {
    expect assign_goods("cod\neel\nhake", options: " --budget 0") == sheet_of([
      "cod = ba-ba",
      "eel = ba-ka",
      "hake = ka-ba",
      "# Pairs: 0 kept, 3 new, 0 without a call.",
      "# Room for 1 more, the best found within the budget (no more than 2 can fit).",
    ])
  })
}

test "bad goods are refused, with the file and each line at fault" with scenarios {
  with_tool(() => {
    expect assign_goods("cod = ba-ba\neel = ga-ga\nhake = pa-ba\ndab = ka-ka\n") == refusal(
      "goods: line 3: \"hake = pa-ba\" can be mixed up with \"cod = ba-ba\"\n"
        + "calls: goods: line 4: \"dab = ka-ka\" can be mixed up with \"eel = ga-ga\""
    )
    expect assign_goods("cod = ba-ba\n\neel = ga\n") == refusal(
      "goods: line 3: \"ga\" has one syllable, but the first kept call has two syllables"
    )
    expect assign_goods("Père's cod\nsole\npe\u{300}re\u{2019}s COD\n", fish)
      == refusal("goods: line 3: \"pe\u{300}re\u{2019}s COD\" repeats the name on line 1")
    expect assign_goods("# none\n") == refusal("goods: there are no goods")
    expect assign_goods("cod", "ba, pa") == refusal("line 1: \",\" {advice}")
    expect run_command("assign x lips") == refusal("\"x\": no such file or folder")
    write_file("latin1", [u8(0x62), 0xe9])
    expect run_command("assign latin1 lips") == refusal("latin1: the goods aren't UTF-8")
  })
}

table Piece | text: Str {
  letter    | "c"
  capital   | "É"
  hash      | "#"
  space     | " "
  no_break  | "\u{a0}"
  hyphen    | "-"
}

// The names are odd ones, with tabs around them.
test "a sheet that's given back is accepted, with the same goods and calls" (
  names: List<List<Piece>>,
) with scenarios {
  var goods = "# Monday\n"
  for at, name in names.first_items(7) {
    goods.add("\t{name.map(piece => piece.text).join("")}{at}\t\n")
  }

  with_tool(() => expect_given_back("{goods}last", "K\u{2019}é ta\nta da\n"))
}

test "a byte-order mark is refused in a first name, even on a sheet printed earlier"
    with scenarios {
  with_tool(() => {
    expect assign_goods("{each(" ", "\u{feff}")}\u{feff}{each("", "#1", "cod")} = ba\ncod = ga\n")
      == refusal("goods: line 1: U+FEFF, a byte-order mark, can't be in a name")
  })
}

fn expect_given_back(goods: Str, list: Str) {
  first = assign_goods(goods, list)
  again = assign_goods(first.stdout, list)
  expect first.exit_code < 2 and again.exit_code == first.exit_code
  (lines, counts) = first.stdout.cut_text("\n# ")
  expect counts is not none and again.stdout.starts_with("{lines}\n# ")
  expect again.stdout.contains(": {lines.count("=")} kept, 0 new, ")
}

const fish = "cod cob\ncob crab\ncrab dab\ndab dog\ndog cod\neel meal reel\nhake\n"

fn singles(kept: Int, new: Int, without: Int = 0) -> Text {
  "# Singles: {kept} kept, {new} new, {without} without a call."
}

test "a single goes to the good that's named for it, wherever that stands" with scenarios {
  with_tool(() => {
    expect assign_goods("hake\neel\ndab\n", fish)
      == sheet_of(["hake = hake", "eel = eel", "dab = dab", singles(0, 3), room_for_one])
    expect assign_goods("sole\nsmoked cod\ncod\n", "cod cob\ncob crab\nhake\n")
      == sheet_of(["sole = crab", "smoked cod = hake", "cod = cod", singles(0, 3), no_room])
    expect assign_goods("K'A\nsole\n", "ba\nk\u{2019}a\n")
      == sheet_of(["K'A = k\u{2019}a", "sole = ba", singles(0, 2), no_room])
    expect assign_goods("sole = hake\ndab\ncrab\neel\n", "cod\neel\nhake\n") == sheet_of(
      ["sole = hake", "dab = cod", "crab", "eel = eel", singles(1, 2, 1), no_room],
      exit_code: 1,
    )
  })
}

test "names make no difference to a sheet of pairs" with scenarios {
  with_tool(() => {
    expect assign_goods("eel\ncod\nsole\n", "cod\neel\n") == sheet_of([
      "eel = cod-cod",
      "cod = cod-eel",
      "sole = eel-cod",
      "# Pairs: 0 kept, 3 new, 0 without a call.",
      room_for_one,
    ])
  })
}

test "beside a kept single, any syllable that's safe is given as a name" with scenarios {
  with_tool(() => {
    expect assign_goods("cod = hake\nreel\n", fish) == sheet_of([
      "cod = hake",
      "reel = reel",
      singles(1, 1),
      "# Room for 2 more, proved the most.",
    ])
  })
}

test "a name isn't given if it's a kept call, or sounds like one" with scenarios {
  with_tool(() => {
    expect assign_goods("cod\ncob\nsole = cod\n", "cod cob\ncob crab\nhake\n")
      == sheet_of(["cod = crab", "cob = hake", "sole = cod", singles(1, 2), no_room])
  })
}

test "a name needn't be one of the singles that read prints" with scenarios {
  with_tool(() => {
    expect assign_goods("Meal\nCOB\ndog =\nsole\n", fish)
      == sheet_of(["Meal = meal", "COB = cob", "dog = dog", "sole = hake", singles(0, 4), no_room])
    expect_given_back("Meal\nCOB\ndog =\nsole\n", fish)
  })
}

test "of two names that sound alike, the first in the list is given" with scenarios {
  list = "eel meal reel\nhake\n"
  with_tool(() => {
    expect assign_goods("meal\nreel\n", list)
      == sheet_of(["meal = meal", "reel = hake", singles(0, 2), no_room])
    expect assign_goods("reel\nmeal\n", list)
      == sheet_of(["reel = hake", "meal = meal", singles(0, 2), no_room])
  })
}

test "with none kept, just the name that would cost a single is passed over" with scenarios {
  with_tool(() => {
    expect assign_goods("cob\nmeal\n", "cod cob\ncob crab\neel meal\n", each("", " --budget 0"))
      == sheet_of(["cob = cod", "meal = meal", singles(0, 2), room_for_one])
  })
}

test "a name with a tab, a full-width = or an unseen character is refused" with scenarios {
  with_tool(() => {
    expect assign_goods("sole\nbream\tcod\n", fish)
      == refusal("goods: line 2: U+0009, a tab, can't be in a name")
    expect assign_goods("sole\n\nbream\u{ff1d}cod\n", fish)
      == refusal("goods: line 3: U+FF1D, a full-width equals sign, can't be in a name")
    expect assign_goods("\u{feff}cod = cod\n\u{feff}cod\n", fish)
      == refusal("goods: line 2: U+FEFF, a byte-order mark, can't be in a name")
    expect assign_goods("eel\u{200b} = cod\n", fish)
      == refusal("goods: line 1: U+200B, a zero-width space, can't be in a name")
  })
}

test "white space of any kind isn't a good" with scenarios {
  with_tool(() => {
    expect assign_goods("\u{feff}\tbream\t=\tcod\t\n\u{a0}\n# name\tcall\nsole\t\n", "cod\nhake\n")
      == sheet_of(["bream = cod", "sole = hake", singles(1, 1), no_room])
    expect assign_goods("sole\n\u{c}\n \r \ncod\n", "cod\nhake\n")
      == sheet_of(["sole = hake", "cod = cod", singles(0, 2), no_room])
    expect assign_goods("\u{a0} = cod\n", fish) == refusal("goods: line 1: the good has no name")
  })
}

test "a lone apostrophe or accent isn't a syllable" with scenarios {
  with_tool(() => {
    expect run_command("read", input: "'\nba\n") == refusal("line 1: \"'\" {no_letter}")
    expect run_command("read", input: "ba\nk'a \u{2bc}\n")
      == refusal("line 2: \"\u{2bc}\" {no_letter}")
    expect assign_goods("cod", "ba\n\u{301}\n") == refusal("line 2: \"\u{301}\" {no_letter}")
  })
}

const no_letter = "can't be a syllable, since it has no letter or digit"

test "beside a kept single, just the name that would cost room is passed over" with scenarios {
  options = each("", " --budget 0")
  with_tool(() => {
    expect assign_goods("sole = hake\ncob\ndab\n", "cod cob\ncob crab\nhake\n", options)
      == sheet_of(["sole = hake", "cob = cod", "dab = crab", singles(1, 2), no_room])
    expect assign_goods("sole = hake\ncob\nmeal\n", "cod cob\ncob crab\neel meal\nhake\n", options)
      == sheet_of(["sole = hake", "cob = cod", "meal = meal", singles(1, 2), room_for_one])
  })
}

test "a name that's typed as a kept call may cost room" with scenarios {
  with_tool(() => {
    expect assign_goods("sole = hake\ndab\ncob = cob\n", "cod cob\ncob crab\nhake\n")
      == sheet_of(["sole = hake", "dab", "cob = cob", singles(2, 0, 1), no_room], exit_code: 1)
  })
}

test "twice the largest budget doesn't overflow" with scenarios {
  with_tool(() => {
    expect assign_goods("sole = hake\ncob\n", fish, " --budget 9223372036854")
      == assign_goods("sole = hake\ncob\n", fish)
  })
}
