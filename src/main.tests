// These tests run the real main on a simulated machine.
import server/scenarios { CommandResult, run_command, write_file }

fn with_tool(scene: fn()) {
  scenarios.run(main, autostart: false, files: [("lips", "ba pa\nba ma\nsho\n")], scene)
}

fn refusal(message: Str) -> CommandResult {
  CommandResult { exit_code: 2, stderr: "calls: {message}\n" }
}

test "a graph is read from a file or from standard input" with scenarios {
  expected = """
    4 syllables
      ba  sounds like pa   ma
      pa  sounds like ba
      ma  sounds like ba
      sho is always heard right

    """

  with_tool(() => {
    expect run_command("read lips") == CommandResult { stdout: expected }
    expect run_command("read", input: "ba pa\nba ma\nsho") == CommandResult { stdout: expected }
  })
}

test "bad input is refused, with the reason" with scenarios {
  advice =
    "can't be in a syllable. Use letters, digits and apostrophes, with spaces between syllables"
  with_tool(() => {
    write_file("latin1", [u8(0x62), 0xe9])
    expect run_command("read latin1") == refusal("the input isn't UTF-8")
    expect run_command("read x") == refusal("\"x\": no such file or folder")
    expect run_command("read", input: "# nothing\n") == refusal("the input has no syllables")
    expect run_command("read", input: "ba\nba, pa") == refusal("line 2: \",\" {advice}")
    expect run_command("read", input: "ba\u{1b}") == refusal("line 1: U+001B {advice}")
  })
}
