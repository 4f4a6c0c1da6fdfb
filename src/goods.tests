import ./model { Call, Sketch }

// The first five are in a ring.
const list = "ba da\nda ga\nga ka\nka pa\npa ba\nK'é\n"

fn read(text: Str) -> Goods { Goods.parse(text, Syllables.parse(list)) }

fn faults(text: Str) -> List<Text> {
  _ = Goods.parse(text, Syllables.parse(list)) catch Refusal(refusal) { return refusal.faults }
  []
}

fn good(name: Str, first: Size, second: Size) -> Good {
  Good { name, call: Pair { first, second } }
}

test "a good has a call to keep, or needs one" {
  expect read("cod\n\t smoked  eel\t=\tga-ba \ncrab =\n") == Goods {
    list: [
      Good { name: "cod", call: none },
      good("smoked  eel", 2, 0),
      Good { name: "crab", call: none },
    ],
    length: :pairs,
  }

  expect read("cod=ka") == Goods { list: [good("cod", 3, 0)], length: :singles }
  expect read("cod").length is none
}

test "comments, blank lines, CR LF and a byte-order mark are layout, and any other # is text" {
  goods = read("\u{feff}# Monday\r\n \t\r\n\t#eel = ba\r\n  Cod #2 \r\nc#")
  expect goods.list.map(each => copy each.name) == ["Cod #2", "c#"]
}

test "a call may use any spelling of a syllable" {
  expect read("cod = BA-k\u{2019}e\u{301}").list == [good("cod", 0, 5)]
}

test "a good is named for a syllable if that's its whole name, in any spelling" {
  expect read(each("ga", " GA =", "Ga\u{a0}")).list[0].own_name == Pair { first: 2, second: 0 }
  expect read("k\u{2019}E\u{301}").list[0].own_name == Pair { first: 5, second: 0 }
  expect read(each("smoked ga", "gaga", "ga-ga", "g", "k'e")).list[0].own_name is none
}

test "a good that has a call doesn't ask for its name" {
  expect read(each("ga = ba", "ga = ga")).list[0].own_name is none
}

test "there has to be a good" {
  expect faults(each("", "# cod\n\n")) == ["there are no goods"]
}

test "a name can't be empty, or repeat one in any spelling" {
  expect faults("cod\n{each("=", " \t= ba")}") == ["line 2: the good has no name"]
  expect faults("\nPère's\ncod\npe\u{300}RE\u{2019}s = ba")
    == ["line 4: \"pe\u{300}RE\u{2019}s\" repeats the name on line 2"]
  expect faults("père\npere\nsea bass\nsea  bass").is_empty()
}

test "a malformed call is refused" {
  call = each(
    "-",
    "ba-",
    "-ba",
    "ba--ga",
    "ba-ga-ka",
    "ba ga",
    "ba - ga",
    "ba # old",
    "=",
    "ba\u{a0}",
    "'",
  )
  expect faults("cod = {call}")
    == ["line 1: \"{call}\" isn't a call. Write one syllable, or two joined by -"]
}

test "an unlisted syllable is refused" {
  expect faults("cod = {each("ho", "ho-ba", "ba-ho")}")
    == ["line 1: \"ho\" isn't in the list of syllables"]
}

test "every call is as long as the first" {
  expect faults("hake\ncod = ba\neel = ga-ga\ncrab = ka")
    == ["line 3: \"ga-ga\" has two syllables, but the first kept call has one syllable"]
  expect faults("cod = ba-ba\n\neel = ga")
    == ["line 3: \"ga\" has one syllable, but the first kept call has two syllables"]
}

test "any other line break is refused, even in a comment" {
  expect faults("cod\n{each("eel", "# old")}\rhake = ba\n")
    == ["line 2: U+000D can't end a line. Use LF or CR LF"]
  expect faults("cod\u{2028}eel") == ["line 1: U+2028 can't end a line. Use LF or CR LF"]
  expect faults("cod\r") == ["line 1: U+000D can't end a line. Use LF or CR LF"]
}

test "faults are reported in the order of their lines" {
  expect faults("= ho\ncod\nCOD") == [
    "line 1: the good has no name",
    "line 1: \"ho\" isn't in the list of syllables",
    "line 3: \"COD\" repeats the name on line 2",
  ]
}

test "only the first fault in a call is reported, and only a bad line break in its line" {
  expect faults("cod = ho-hum") == ["line 1: \"ho\" isn't in the list of syllables"]
  expect faults("cod = ba\neel = ho-ga") == ["line 2: \"ho\" isn't in the list of syllables"]
  expect faults("cod\ncod = ho\r ") == ["line 2: U+000D can't end a line. Use LF or CR LF"]
}

test "every line that clashes is reported, with the first good that it clashes with" {
  expect faults("cod = ga-ga\neel = ba-ba\nhake = DA-da\ndab = ka-ba\n\nsole = ba-ba") == [
    `line 3: "hake = da-da" can be mixed up with "cod = ga-ga"`,
    `line 6: "sole = ba-ba" can be mixed up with "eel = ba-ba"`,
  ]
}

test "a call that's refused for a clash is still an earlier one" {
  expect faults("cod = ba\neel = da\nhake = ga") == [
    `line 2: "eel = da" can be mixed up with "cod = ba"`,
    `line 3: "hake = ga" can be mixed up with "eel = da"`,
  ]
}

test "the clashes are those that a plain search finds" (
  seed: u64,
  is_pairs: Bool,
  picks: List<u8>,
) {
  sketch = Sketch.of_seed(9, seed)
  syllables = Syllables { names: List.filled_by(9, at => "s{at}"), graph: sketch.graph() }
  all = if is_pairs { sketch.all_pairs() } else { sketch.all_singles() }
  calls: List<Call> = picks.map(pick => copy all[pick % all.size])
  var lines = List<Text>(), expected = List<Text>(), found = List<Text>()
  for at, call in calls {
    lines.push("g{at} = {call.map(syllable => "s{syllable}").join("-")}")
    if calls[..at].find_where(other => sketch.can_mix_up(call, other)) is some(first) {
      expected.push("line {at + 1}: \"{lines[at]}\" can be mixed up with \"{lines[first]}\"")
    }
  }

  _ = Goods.parse("{lines.join("\n")}\nnew", syllables) catch Refusal(refusal) {
    found = refusal.faults
  }

  expect found == expected
}

table Piece   | text: Str  | is_white: Bool | barred: Str? {
  letter      | "c"        | false          | none
  hash        | "#"        | false          | none
  space       | " "        | true           | none
  no_break    | "\u{a0}"   | true           | none
  tab         | "\t"       | true           | "U+0009"
  wide_equals | "\u{ff1d}" | false          | "U+FF1D"
  zero_width  | "\u{200b}" | false          | "U+200B"
  mark        | "\u{feff}" | false          | "U+FEFF"
}

test "a line is skipped, or is the one good that it looks like, or is refused" {
  var lines: List<List<Piece>> = [[]]
  for _ in 0..each(1..=4) {
    lines = lines.flat_map(line => Piece.all.map(last => line + [last]))
  }

  call = each("", "=ba")
  for pieces in lines {
    line = pieces.map(piece => piece.text).join("")
    text = "sole\n{line}{call}\n"
    start = pieces.find_where(piece => not piece.is_white) else 0
    seen = pieces[start..1 + (pieces.find_last_where(piece => not piece.is_white) else -1)]
    codes = Set.of(seen.filter_map(piece => piece.barred.map(code => Text(code))))
    if pieces.first_where(piece => piece is not :space | :tab) == :hash
        or (seen.is_empty() and call.is_empty()) {
      expect read(text) == read("sole")
    } else if seen.is_empty() {
      expect faults(text) == ["line 2: the good has no name"]
    } else if codes.is_empty() {
      expect read(text).list.map(each => copy each.name) == ["sole", line.trim()]
    } else {
      found = faults(text)
      expect found.size == codes.size
      expect codes.all(code => found.any(fault => fault.starts_with("line 2: {code}")))
    }
  }
}

// These are all that Unicode counts as white space, apart from LF.
const white_space = " \t\u{b}\u{c}\r\u{85}\u{a0}\u{1680}\u{2000}\u{2001}\u{2002}\u{2003}\u{2004}"
  + "\u{2005}\u{2006}\u{2007}\u{2008}\u{2009}\u{200a}\u{2028}\u{2029}\u{202f}\u{205f}\u{3000}"

test "a line of any white space is blank" {
  for white in white_space.chars { expect read("sole\n{white}\n {white}\t\n") == read("sole") }
}
