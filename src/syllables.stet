// The crier's syllables, and the text format that they're read from.
import unicode
import ./graph { Graph }

// names[i] is how the graph's syllable i is spelled.
pub data Syllables { names: List<Text>, graph: Graph } where names.size == graph.size()

pub type ParseError = no_syllables | bad_character(line_number: Int, character: Char)

const separators = ascii_set(" \t")

// Each line lists syllables that all sound like one another, and # starts a comment.
pub fn Syllables.parse(text: Str) -> Syllables {
  var names = List<Text>(), graph = Graph.new(0), by_key = Map<Text, Size>()
  for index, line in text.trim_prefix("\u{feff}").lines() {
    (content, _) = line.cut('#')
    var group = List<Size>()
    for word in content.split_in(separators) {
      if word.is_empty() { continue }
      for character in word.chars {
        if not can_spell(character) { fail ParseError.bad_character(index + 1, character) }
      }

      // "Bé" and "bé" are cried the same way, however the accent was typed.
      syllable = by_key.get_or_insert_by(unicode.name_key(word), () => {
        names.push(word)
        graph.add_syllable()
      })

      for other in group { graph.confuse(syllable, other) }
      group.push_unique(syllable)
    }
  }

  if names.is_empty() { fail ParseError.no_syllables }
  Syllables { names, graph }
}

// Punctuation is refused, because "ba, pa" would otherwise make "ba," a syllable that's safe to use
// beside "ba". An invisible character would do the same.
fn can_spell(character: Char) -> Bool {
  if unicode.is_default_ignorable(character) { return false }
  unicode.is_letter(character)
    or unicode.is_digit(character)
    or unicode.category(character) is :nonspacing_mark | :spacing_mark
    or character == '\''
}

ParseError is Shown {
  fn text(self) -> Text {
    match self {
      :no_syllables => "the input has no syllables"
      :bad_character(line_number, character) => {
        shown = if character is '!'..='~' { "\"{character}\"" } else { code_point(character) }
        "line {line_number}: {shown} can't be in a syllable. Use letters, digits and apostrophes, "
          + "with spaces between syllables"
      }
    }
  }
}

fn code_point(character: Char) -> Text { "U+{Int(character).hex(4).upper_ascii()}" }
