// How the command reads a list of syllables, or refuses it.
import server/scenarios { CommandResult, run_command, write_file }
import ./main { advice, assign_goods, refusal, with_tool }

const no_letter = "can't be a syllable, since it has no letter or digit"

table Apostrophe | text: Str {
  straight       | "'"
  curly          | "\u{2019}"
  modifier       | "\u{2bc}"
}

table Spelling | text: Str {
  leading      | "'a"
  inner        | "k'a"
  capital      | "K'A"
  trailing     | "ka'"
  accented     | "t'é"
  plain        | "ka"
}

fn straightened(text: Str) -> Text { text.replace("\u{2019}", "'").replace("\u{2bc}", "'") }

test "bad input is refused, with the reason" with scenarios {
  with_tool(() => {
    write_file("latin1", [u8(0x62), 0xe9])
    expect run_command("read latin1") == refusal("the input isn't UTF-8")
    expect run_command("read x") == refusal("\"x\": no such file or folder")
    expect run_command("read", input: "# nothing\n") == refusal("the input has no syllables")
    expect run_command("read", input: "ba\nba, pa") == refusal("line 2: \",\" {advice}")
    expect run_command("read", input: "ba\u{1b}") == refusal("line 1: U+001B {advice}")
    expect run_command("read", input: "ba # lips\rba pa")
      == refusal("line 1: U+000D can't end a line. Use LF or CR LF")
  })
}

test "a # that's stuck to a word is refused, and not read as a comment" with scenarios {
  with_tool(() => {
    expect run_command("read", input: "c# db\ndb\n") == refusal("line 1: \"#\" {advice}")
    expect run_command("read", input: "ba\npa# not ma\n") == refusal("line 2: \"#\" {advice}")
  })
}

test "a # starts a comment at the start of a line, or after a space or tab" with scenarios {
  expected = """
    Syllables: 2
      ba is always heard right
      da is always heard right

    Singles: 2, proved the largest vocabulary
      ba  da

    Pairs: 4, proved the largest vocabulary
      ba-ba  ba-da  da-ba  da-da

    Combining the best singles gives 2 x 2 = 4, and pairs give 4.
    Pairs can't beat singles.

    """

  with_tool(() => {
    expect run_command("read", input: "#top\nba\t#c# pa\nda # ba\n")
      == CommandResult { stdout: expected }
  })
}

test "a lone apostrophe or accent isn't a syllable" with scenarios {
  with_tool(() => {
    expect run_command("read", input: "'\nba\n") == refusal("line 1: \"'\" {no_letter}")
    expect run_command("read", input: "ba\nk'a \u{2bc}\n")
      == refusal("line 2: \"\u{2bc}\" {no_letter}")
    expect assign_goods("cod", "ba\n\u{301}\n") == refusal("line 2: \"\u{301}\" {no_letter}")
  })
}

test "a syllable is one call, whichever apostrophe it has" with scenarios {
  expected = """
    Syllables: 1
      k'a is always heard right

    Singles: 1, proved the largest vocabulary
      k'a

    Pairs: 1, proved the largest vocabulary
      k'a-k'a

    Combining the best singles gives 1 x 1 = 1, and pairs give 1.
    Pairs can't beat singles.

    """

  with_tool(() => {
    expect run_command("read", input: "k'a ta\nk\u{2bc}a\n").stdout.contains("Singles: 1, proved")
    expect run_command("read", input: "k'a\nk\u{2bc}a\nK\u{2019}A\n")
      == CommandResult { stdout: expected }
  })
}

test "the report keeps the apostrophe that was typed first" with scenarios {
  expected = """
    Syllables: 3
      k\u{2019}a sounds like ta   da
      ta  sounds like k\u{2019}a
      da  sounds like k\u{2019}a

    Singles: 2, proved the largest vocabulary
      ta  da

    Pairs: 4, proved the largest vocabulary
      ta-ta  ta-da  da-ta  da-da

    Combining the best singles gives 2 x 2 = 4, and pairs give 4.
    Pairs can't beat singles.

    """

  with_tool(() => {
    expect run_command("read", input: "k\u{2019}a ta\nK\u{2bc}a da\n")
      == CommandResult { stdout: expected }
  })
}

test "U+02BB is a letter of its own, and U+2018 is refused" with scenarios {
  expected = """
    Syllables: 2
      k'a is always heard right
      k\u{2bb}a is always heard right

    Singles: 2, proved the largest vocabulary
      k'a  k\u{2bb}a

    Pairs: 4, proved the largest vocabulary
      k'a-k'a  k'a-k\u{2bb}a  k\u{2bb}a-k'a  k\u{2bb}a-k\u{2bb}a

    Combining the best singles gives 2 x 2 = 4, and pairs give 4.
    Pairs can't beat singles.

    """

  with_tool(() => {
    expect run_command("read", input: "k'a\nk\u{2bb}a\n") == CommandResult { stdout: expected }
    expect run_command("read", input: "ba pa\nk\u{2018}a\n") == refusal("line 2: U+2018 {advice}")
  })
}

test "the choice of apostrophes changes only how the report is spelled" (
  lines: List<List<(Spelling, Apostrophe)>>,
) with scenarios {
  var typed = "sho\n"
  for line in lines {
    for (spelling, apostrophe) in line {
      typed.add("{spelling.text.replace("'", apostrophe.text)} ")
    }

    typed.add("\n")
  }

  with_tool(() => {
    report = run_command("read", input: typed).stdout
    expect run_command("read", input: straightened(typed))
      == CommandResult { stdout: straightened(report) }
  })
}
