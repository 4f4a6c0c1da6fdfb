test "syllables sound alike just when they share a line" (lines: List<List<Name>>) {
  text = lines.map(line => line.map(syllable => syllable.name).join(" ")).join("\n")
  if lines.all(line => line.is_empty()) {
    expect Syllables.parse(text) fails :no_syllables
    return
  }

  parsed = Syllables.parse(text)
  used = Name.all.filter(syllable => lines.any(line => line.has(syllable)))
  expect parsed.names.size == used.size
  for a in used {
    for b in used {
      expect parsed.graph.is_confusable(number_of(parsed, a), number_of(parsed, b))
        == lines.any(line => line.has(a) and line.has(b))
    }
  }
}

type Name = ba | da | ka | ma | pa

fn number_of(parsed: Syllables, syllable: Name) -> Size {
  parsed.names.find_where(name => name == syllable.name) else panic("a syllable was lost")
}

test "comments, blank lines, tabs, CR LF and a byte-order mark are layout" {
  parsed = Syllables.parse("\u{feff}# Lips, mostly\r\n\r\n ba\t pa # not ma\r\nk'a\r\n")
  expect parsed.names == ["ba", "pa", "k'a"]
  expect parsed.graph.is_confusable(0, 1) and not parsed.graph.is_confusable(1, 2)
}

test "two byte-order marks can start a list, but not three" {
  expect Syllables.parse("\u{feff}\u{feff}ba").names == ["ba"]
  expect Syllables.parse("\u{feff}\u{feff}\u{feff}ba") fails :bad_character(1, '\u{feff}')
}

test "case, and the way that an accent was typed, don't make a new syllable" {
  expect Syllables.parse("Bé bé\nbe\u{301} be ma3 कि").names == ["Bé", "be", "ma3", "कि"]
}

test "punctuation and invisible characters are refused" {
  expect Syllables.parse("ba pa\nba, da") fails :bad_character(2, ',')
  expect Syllables.parse("ba-pa") fails :bad_character(1, '-')
  expect Syllables.parse("ba\u{200b} ba") fails :bad_character(1, '\u{200b}')
  expect Syllables.parse("ba\u{3164}") fails :bad_character(1, '\u{3164}')
  expect Syllables.parse("ba\rpa") fails :bad_character(1, '\r')
}

test "any text is read or refused, with no panic" (text: Text) {
  parsed = Syllables.parse(text) catch _ { return }
  expect parsed.names.all(name => not name.is_empty())
}

test "a comment can't hide the lines after a lone CR" {
  expect Syllables.parse("ba\nda\n# lips\rba da\r") fails :bad_character(3, '\r')
  expect Syllables.parse("ba pa # lips\rda ta\rba da\r") fails :bad_character(1, '\r')
}

// These are all that Unicode counts as ending a line.
table Ending          | text: Str {
  lf                  | "\n"
  cr_lf               | "\r\n"
  cr                  | "\r"
  vertical_tab        | "\u{b}"
  form_feed           | "\u{c}"
  next_line           | "\u{85}"
  line_separator      | "\u{2028}"
  paragraph_separator | "\u{2029}"
}

data Line { words: List<Name>, has_comment: Bool, ending: Ending }

test "however its lines end, a text is read whole or refused" (lines: List<Line>) {
  var text = "sho\n", plain = "sho\n"
  for line in lines {
    words = line.words.map(syllable => syllable.name).join(" ")
    gap = if words.is_empty() { "" } else { " " }
    comment = if line.has_comment { "{gap}# not “ma”,\tor é" } else { "" }
    text.add("{words}{comment}{line.ending.text}")
    plain.add("{words}\n")
  }

  parsed = Syllables.parse(text) catch _ {
    expect lines.any(line => line.ending is not :lf | :cr_lf)
    return
  }

  expected = Syllables.parse(plain)
  expect parsed.names == expected.names
  for a in 0..parsed.names.size {
    expect parsed.graph.neighborhood(a).list() == expected.graph.neighborhood(a).list()
  }
}

table Piece | text: Str {
  letters   | "ba"
  accented  | "é"
  hash      | "#"
  space     | " "
  tab       | "\t"
}

test "a word is read whole or refused, wherever a # stands" (pieces: List<Piece>) {
  line = pieces.map(piece => piece.text).join("")
  words = unicode.words(line)
  said = words[..words.find_where(word => word[0] == '#') else words.size]
  text = "{each("", "\u{feff}")}{line}\nsho"
  if said.any(word => word.has('#')) {
    expect Syllables.parse(text) fails :bad_character(1, '#')
  } else {
    names = Syllables.parse(text).names
    expect said.all(word => names.has(word))
    expect names.all(name => name == "sho" or said.has(name))
  }
}

// Two spellings are cried the same way just if their glyphs' sounds add up to the same text.
table Glyph       | text: Str  | sound: Str {
  n               | "n"        | "n"
  capital_n       | "N"        | "n"
  e               | "e"        | "e"
  e_acute         | "\u{e9}"   | "E"
  capital_e_acute | "E\u{301}" | "E"
  straight        | "'"        | "'"
  curly           | "\u{2019}" | "'"
  modifier        | "\u{2bc}"  | "'"
  apostrophe_n    | "\u{149}"  | "'n"  // Its capital is U+02BC and N.
  turned_comma    | "\u{2bb}"  | "`"
  g               | "g"        | "g"
  phonetic_g      | "\u{261}"  | "G"
}

test "spellings are one syllable just if they differ in apostrophes, case or an accent's typing" {
  var words = List<List<Glyph>>()
  for a in Glyph.all {
    words.push([a])
    for b in Glyph.all {
      words.push([a, b])
      for c in Glyph.all { words.push([a, b, c]) }
    }
  }

  words.retain(word => word.any(glyph => glyph.sound != "'"))
  if each(false, true) { words.reverse() }
  var text = "", sounds = Set<Text>(), first_spellings = List<Text>()
  for word in words {
    spelling = word.map(glyph => glyph.text).join("")
    text.add("{spelling}\n")
    if sounds.add(word.map(glyph => glyph.sound).join("")) { first_spellings.push(spelling) }
  }

  expect Syllables.parse(text).names == first_spellings
}

test "the limit counts different syllables, and not words, spellings or comments" {
  gap = each(" ", "\n")
  text = List.filled_by(6000, at => "k'é{at} K\u{2019}E\u{301}{at}").join(gap)
  expect Syllables.parse("{text} k\u{2bc}é0 # sho").names.size == 6000
  expect Syllables.parse("{text}{gap}sho") fails :too_many_syllables
}

table Sign     | text: Str  | can_be_cried: Bool {
  letter       | "k"        | true
  digit        | "3"        | true
  other_digit  | "\u{969}"  | true
  turned_comma | "\u{2bb}"  | true
  apostrophe_n | "\u{149}"  | true
  straight     | "'"        | false
  curly        | "\u{2019}" | false
  modifier     | "\u{2bc}"  | false
  accent       | "\u{301}"  | false
  vowel_sign   | "\u{93f}"  | false
  iota_below   | "\u{345}"  | false  // Folding its case makes it a letter.
}

test "a word is a syllable just if some part of it can be cried" {
  var words: List<List<Sign>> = [[]]
  for _ in 0..each(1..=3) {
    words = words.flat_map(word => Sign.all.map(last => word + [last]))
  }

  for word in words {
    spelling = word.map(sign => sign.text).join("")
    var outcome = "accepted"
    _ = Syllables.parse("ba # '\npa {spelling} da\n") catch e { outcome = "{e}" }
    expect outcome.starts_with(
      if word.any(sign => sign.can_be_cried) { "accepted" } else { "line 2: " }
    )
  }
}
