// How the command reads GOODS, or refuses it.
import server/scenarios { run_command, write_file }
import ./main {
  advice, assign_goods, expect_given_back, fish, no_room, refusal, sheet_of, singles, with_tool,
}

table Piece | text: Str {
  letter    | "c"
  capital   | "É"
  hash      | "#"
  space     | " "
  no_break  | "\u{a0}"
  hyphen    | "-"
}

test "bad goods are refused, with the file and each line at fault" with scenarios {
  with_tool(() => {
    expect assign_goods("cod = ba-ba\neel = ga-ga\nhake = pa-ba\ndab = ka-ka\n") == refusal(
      "goods: line 3: \"hake = pa-ba\" can be mixed up with \"cod = ba-ba\"\n"
        + "calls: goods: line 4: \"dab = ka-ka\" can be mixed up with \"eel = ga-ga\""
    )
    expect assign_goods("cod = ba-ba\n\neel = ga\n") == refusal(
      "goods: line 3: \"ga\" has one syllable, but the first kept call has two syllables"
    )
    expect assign_goods("Père's cod\nsole\npe\u{300}re\u{2019}s COD\n", fish)
      == refusal("goods: line 3: \"pe\u{300}re\u{2019}s COD\" repeats the name on line 1")
    expect assign_goods("# none\n") == refusal("goods: there are no goods")
    expect assign_goods("cod", "ba, pa") == refusal("line 1: \",\" {advice}")
    expect run_command("assign x lips") == refusal("\"x\": no such file or folder")
    write_file("latin1", [u8(0x62), 0xe9])
    expect run_command("assign latin1 lips") == refusal("latin1: the goods aren't UTF-8")
  })
}

test "a name with a tab, a full-width = or an unseen character is refused" with scenarios {
  with_tool(() => {
    expect assign_goods("sole\nbream\tcod\n", fish)
      == refusal("goods: line 2: U+0009, a tab, can't be in a name")
    expect assign_goods("sole\n\nbream\u{ff1d}cod\n", fish)
      == refusal("goods: line 3: U+FF1D, a full-width equals sign, can't be in a name")
    expect assign_goods("\u{feff}cod = cod\n\u{feff}cod\n", fish)
      == refusal("goods: line 2: U+FEFF, a byte-order mark, can't be in a name")
    expect assign_goods("eel\u{200b} = cod\n", fish)
      == refusal("goods: line 1: U+200B, a zero-width space, can't be in a name")
  })
}

test "a byte-order mark is refused in a first name, even on a sheet printed earlier"
    with scenarios {
  with_tool(() => {
    expect assign_goods("{each(" ", "\u{feff}")}\u{feff}{each("", "#1", "cod")} = ba\ncod = ga\n")
      == refusal("goods: line 1: U+FEFF, a byte-order mark, can't be in a name")
  })
}

test "white space of any kind isn't a good" with scenarios {
  with_tool(() => {
    expect assign_goods("\u{feff}\tbream\t=\tcod\t\n\u{a0}\n# name\tcall\nsole\t\n", "cod\nhake\n")
      == sheet_of(["bream = cod", "sole = hake", singles(1, 1), no_room])
    expect assign_goods("sole\n\u{c}\n \r \ncod\n", "cod\nhake\n")
      == sheet_of(["sole = hake", "cod = cod", singles(0, 2), no_room])
    expect assign_goods("\u{a0} = cod\n", fish) == refusal("goods: line 1: the good has no name")
  })
}

// The names are odd ones, with tabs around them.
test "a sheet that's given back is accepted, with the same goods and calls" (
  names: List<List<Piece>>,
) with scenarios {
  var goods = "# Monday\n"
  for at, name in names.first_items(7) {
    goods.add("\t{name.map(piece => piece.text).join("")}{at}\t\n")
  }

  with_tool(() => expect_given_back("{goods}last", "K\u{2019}é ta\nta da\n"))
}
