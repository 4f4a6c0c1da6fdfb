// The crier's syllables, and the text format that they're read from.
import unicode
import ./graph { Graph }

// names[i] is how the graph's syllable i is spelled.
pub data Syllables { names: List<Text>, graph: Graph } where names.size == graph.size()

// The report can have a pair for every two syllables, so this limits the memory that a run takes.
pub const max_syllables = 6000

pub type ParseError =
  | no_syllables
  | too_many_syllables
  | bad_character(line_number: Int, character: Char)
  | no_letter(line_number: Int, word: Text)

// Each line lists syllables that all sound like one another. A word that begins with # starts a
// comment.
pub fn Syllables.parse(text: Str) -> Syllables {
  spec lines = lines_of(text)
  claim if succeeds {
    result.are_those_of(lines) and result.names.size <= max_syllables
  }

  claim fails
    == (lines.all(line => proof_words(line).is_empty())
      or not lines.all(line => is_allowed(line))
      or has_too_many(lines))
  claim if fails :too_many_syllables { has_too_many(lines) }

  var reading = Reading { names: [], graph: Graph.new(0), by_key: Map() }
  for index, line in lines_of(text) {
    invariant has_read(reading.names, reading.graph, lines[..index])
    invariant lines[..index].all(line => is_allowed(line))
    invariant reading.names.size <= max_syllables

    // A comment would otherwise run on over what looks like the next line, and hide its confusions.
    if first_line_break(line) is some(character) {
      fail ParseError.bad_character(index + 1, character)
    }

    words = words_before_comment(line)
    prove words == proof_words(line)
    for word in words {
      if first_bad_character(word) is some(character) {
        fail ParseError.bad_character(index + 1, character)
      }

      if not can_be_cried(word) { fail ParseError.no_letter(index + 1, word) }
    }

    spec before = reading
    proof overflow_is_too_many(before, lines, index)
    reading.add_line(words)
    proof reads_one_more(before, reading, lines[..index], line)
  }

  proof has_no_more(reading.names, reading.graph, lines)
  if reading.names.is_empty() { fail ParseError.no_syllables }
  Syllables { names: reading.names, graph: reading.graph }
}

// `lines` drops one byte-order mark by itself, which is all that GOODS gets. A list may start with
// two, so the trim isn't redundant.
fn lines_of(text: Str) -> List<Str> { text.trim_prefix("\u{feff}").lines() }

fn words_before_comment(line: Str) -> List<Str> {
  // These are the line's whole words, up to the first that begins with #.
  spec whole = line.words().remaining()
  claim if first_line_break(line) is none {
    result == whole[..whole.find_where(word => word.starts_with("#")) else whole.size]
  }

  var words = List<Str>()
  for word in line.words() {
    invariant words + _rest.remaining() == whole

    if word.starts_with("#") { break }
    words.push(word)
  }

  words
}

// "K'é" and "k’é" are cried the same way, however the apostrophe and the accent were typed.
pub fn spelling_key(word: Str) -> Text {
  // Case is folded first, since that turns ŉ into U+02BC and n.
  key = unicode.name_key(word)
  if not key.chars.any(character => character != '\'' and is_apostrophe(character)) { return key }

  var straight = ""
  for character in key.chars {
    straight.push_char(if is_apostrophe(character) { '\'' } else { character })
  }

  straight
}

fn is_apostrophe(character: Char) -> Bool { character is '\'' | '\u{2019}' | '\u{2bc}' }

// Only proofs use these three. A spec can't suppose that a call returns, since it may run out of
// memory. So it calls the real functions through optionals, which it takes to be none if they
// don't.
fn proof_key(word: Str) -> Text? { spelling_key(word) }

fn proof_words_or_none(line: Str) -> List<Str>? { words_before_comment(line) }

spec fn proof_words(line: Str) -> List<Str> { proof_words_or_none(line) else [] }

spec fn is_allowed(line: Str) -> Bool {
  first_line_break(line) is none and proof_words(line).all(word => is_syllable(word))
}

pub spec fn Syllables.are_those_of(self, lines: [Str]) -> Bool { has_read(@names, @graph, lines) }

// Each word has just one name, which is spelled as some word is. Two syllables sound alike if they
// share a line, and not otherwise.
spec fn has_read(names: [Text], graph: Graph, lines: [Str]) -> Bool {
  names.size == graph.size()
    and names.all_distinct(name => proof_key(name))
    and (every line in lines {
      every word in proof_words(line) {
        any name in names { proof_key(name) == proof_key(word) }
      }
    })
    and (every name in names {
      any line in lines {
        any word in proof_words(line) { word == name }
      }
    })
    and every a in 0..names.size {
      every b in 0..names.size {
        graph.is_confusable(a, b) == any line in lines {
          says(proof_words(line), names[a]) and says(proof_words(line), names[b])
        }
      }
    }
}

spec fn says(words: [Str], name: Str) -> Bool {
  any word in words { proof_key(word) == proof_key(name) }
}

// The lines have more than 6000 words, of which no two are the same syllable.
spec fn has_too_many(lines: [Str]) -> Bool {
  any sample: Sample { sample.is_from(lines) and sample.words.size > 6000 }
}

data Sample { words: List<Text> }

spec fn Sample.is_from(self, lines: [Str]) -> Bool {
  @words.all_distinct(word => proof_key(word)) and every sampled in @words {
    any line in lines {
      any word in proof_words(line) { word == sampled }
    }
  }
}

// If a line takes the names past the limit, those names are the sample that shows it.
proof fn overflow_is_too_many(before: Reading, lines: [Str], index: Size) {
  require index < lines.size, has_read(before.names, before.graph, lines[..index])
  claim every now: Reading {
    if now.has_named(before, proof_words(lines[index])) and now.names.size > max_syllables {
      has_too_many(lines)
    }
  } by {
    prove Sample { words: now.names }.is_from(lines)
  }
}

proof fn has_no_more(names: [Text], graph: Graph, lines: [Str]) {
  require has_read(names, graph, lines), names.size <= max_syllables
  claim not has_too_many(lines)

  prove every sample: Sample {
    if sample.is_from(lines) { sample.words.size <= names.size }
  } by {
    pigeonhole(sample.words, word => proof_key(word), names.map(name => proof_key(name)))
  }
}

type Reading { names: List<Text>, graph: Graph, by_key: Map<Text, Size> }
  claim @names.size == @graph.size()
  claim every at, name in @names { proof_key(name) is some(key) and @by_key.get(key) == at }
  claim every key, at in @by_key { at < @names.size and proof_key(@names[at]) == key }

fn Reading.add_line(edit self, words: [Str]) {
  proved require @names.size <= max_syllables
  claim if succeeds { @has_added(old self, words) and @names.size <= max_syllables }
  claim if fails { @has_named(old self, words) and @names.size > max_syllables }

  var group = List<Size>()
  for done, word in words {
    invariant @has_named(old self, words[..done]) and @names.size <= max_syllables
    invariant every said in words[..done] {
      any name in @names { proof_key(name) == proof_key(said) }
    }

    invariant every a in 0..@names.size {
      every b in 0..@names.size {
        @graph.is_confusable(a, b) == (old @graph).is_confusable(a, b)
      }
    }

    invariant every at: Size {
      group.has(at) == (at < @names.size and says(words[..done], @names[at]))
    }

    group.push(@number(word))
    if @names.size > max_syllables { fail ParseError.too_many_syllables }
  }

  @graph.confuse_group(group)
}

// The earlier names are kept, and each new one is one of the words.
spec fn Reading.has_named(self, before: Reading, words: [Str]) -> Bool {
  before.names.is_prefix_of(@names) and every at in before.names.size..@names.size {
    any word in words { word == @names[at] }
  }
}

spec fn Reading.has_added(self, before: Reading, words: [Str]) -> Bool {
  @has_named(before, words)
    and (every word in words {
      any name in @names { proof_key(name) == proof_key(word) }
    })
    and every a in 0..@names.size {
      every b in 0..@names.size {
        @graph.is_confusable(a, b)
          == ((a < before.names.size and b < before.names.size and before.graph.is_confusable(a, b))
            or (says(words, @names[a]) and says(words, @names[b])))
      }
    }
}

proof fn reads_one_more(before: Reading, now: Reading, lines: [Str], line: Str) {
  require has_read(before.names, before.graph, lines), now.has_added(before, proof_words(line))
  claim has_read(now.names, now.graph, lines + [line])
}

// Adds the word's syllable if it's new.
fn Reading.number(edit self, word: Str) -> Size {
  claim result < @names.size and proof_key(@names[result]) == proof_key(word)
  claim @names
    == if (old @names).any(name => proof_key(name) == proof_key(word)) {
      old @names
    } else {
      old @names + [word]
    }

  claim every a in 0..@names.size {
    every b in 0..@names.size {
      @graph.is_confusable(a, b)
        == (a == b
          or (a < old @names.size and b < old @names.size and (old @graph).is_confusable(a, b)))
    }
  }

  key = spelling_key(word)
  if @by_key.get(key) is some(known) { return known }

  @by_key[key] = @names.size
  @names.push(word)
  @graph.add_syllable()
}

pub fn is_syllable(word: Str) -> Bool { first_bad_character(word) is none and can_be_cried(word) }

// Unicode counts the apostrophe U+02BC as a letter.
fn can_be_cried(word: Str) -> Bool {
  word.chars.any(character => {
    not is_apostrophe(character) and (unicode.is_letter(character) or unicode.is_digit(character))
  })
}

fn first_bad_character(word: Str) -> Char? {
  for character in word.chars {
    if not can_spell(character) { return character }
  }

  none
}

pub fn first_line_break(line: Str) -> Char? {
  for character in line.chars {
    if is_line_break(character) { return character }
  }

  none
}

// Unicode ends a line at any of these, and so do some editors.
fn is_line_break(character: Char) -> Bool {
  character is '\n'..='\r' | '\u{85}' | '\u{2028}' | '\u{2029}'
}

// Punctuation is refused, because "ba, pa" would otherwise make "ba," a syllable that's safe to use
// beside "ba". An invisible character would do the same.
fn can_spell(character: Char) -> Bool {
  if unicode.is_default_ignorable(character) { return false }
  unicode.is_letter(character)
    or unicode.is_digit(character)
    or unicode.category(character) is :nonspacing_mark | :spacing_mark
    or is_apostrophe(character)
}

ParseError is Shown {
  fn text(self) -> Text {
    match self {
      :no_syllables => "the input has no syllables"
      :too_many_syllables => "the input has more than {max_syllables} different syllables"
      :bad_character(line_number, character) if is_line_break(character) => {
        "line {line_number}: {code_point(character)} can't end a line. Use LF or CR LF"
      }
      :bad_character(line_number, character) => {
        shown = if character is '!'..='~' { "\"{character}\"" } else { code_point(character) }
        "line {line_number}: {shown} can't be in a syllable. Use letters, digits and apostrophes, "
          + "with spaces between syllables"
      }
      :no_letter(line_number, word) => {
        "line {line_number}: \"{word}\" can't be a syllable, since it has no letter or digit"
      }
    }
  }
}

fn code_point(character: Char) -> Text { "U+{Int(character).hex(4).upper_ascii()}" }
