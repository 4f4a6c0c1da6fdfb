// The crier's goods, and the text format that they're read from.
import ./ceiling { Pair }
import ./syllables { ParseError, Syllables, first_line_break, is_syllable, key_for, lines_of }

pub table Length | title: Str | noun: Str {
  singles        | "Singles"  | "one syllable"
  pairs          | "Pairs"    | "two syllables"
}

// A single is held as a pair whose second syllable is 0, as it is in the searches.
pub data Good { name: Text, call: Pair? }

// `length` is that of the kept calls, if there are any.
pub data Goods { list: List<Good>, length: Length? }

// Each fault is a line for the crier to read.
pub data Refusal { faults: List<Text> }

const blanks = ascii_set(" \t")

// Each line has a name, and perhaps = and a call to keep.
pub fn Goods.parse(text: Str, syllables: Syllables) -> Goods {
  var reading = Reading.new(syllables)
  for index, line in lines_of(text) { reading.add_line(index + 1, line) }

  if not reading.faults.is_empty() { fail Refusal { faults: reading.faults } }
  if reading.goods.list.is_empty() { fail Refusal { faults: ["there are no goods"] } }
  reading.goods
}

type Reading {
  numbers: Map<Text, Size>,  // The syllables, by their keys.
  goods: Goods = Goods { list: [], length: none },
  line_numbers: Map<Text, Int> = Map(),  // Where each name first appeared, by its key.
  faults: List<Text> = [],
}

fn Reading.new(syllables: Syllables) -> Reading {
  var numbers = Map<Text, Size>()
  for number, name in syllables.names { numbers[key_for(name)] = number }
  Reading { numbers }
}

fn Reading.add_line(edit self, line_number: Int, line: Str) {
  if first_line_break(line) is some(character) {
    @faults.push("{ParseError.bad_character(line_number, character)}")
    return
  }

  content = line.trim_chars(blanks)
  if content.is_empty() or content.starts_with("#") { return }

  (before, after) = content.cut('=')
  name = before.trim_chars(blanks)
  @check_name(line_number, name)
  typed = (after else "").trim_chars(blanks)
  call = if typed.is_empty() { none } else { @read_call(line_number, typed) }
  @goods.list.push(Good { name, call })
}

fn Reading.check_name(edit self, line_number: Int, name: Str) {
  if name.is_empty() {
    @refuse(line_number, "the good has no name")
    return
  }

  first: Int = @line_numbers.get_or_insert(key_for(name), line_number)
  if first != line_number {
    @refuse(line_number, "\"{name}\" repeats the name on line {first}")
  }
}

// Returns none if the call is refused.
fn Reading.read_call(edit self, line_number: Int, typed: Str) -> Pair? {
  words = typed.split('-').list()
  if words.size > 2 or words.any(word => word.is_empty() or not is_syllable(word)) {
    @refuse(line_number, "\"{typed}\" isn't a call. Write one syllable, or two joined by -")
    return none
  }

  var numbers = List<Size>()
  for word in words {
    number = @numbers.get(key_for(word)) else {
      @refuse(line_number, "\"{word}\" isn't in the list of syllables")
      return none
    }

    numbers.push(number)
  }

  length: Length = if words.size == 1 { :singles } else { :pairs }
  if @goods.length is some(first) and first != length {
    @refuse(line_number, "\"{typed}\" has {length.noun}, but the first kept call has {first.noun}")
    return none
  }

  @goods.length = length
  Pair { first: numbers[0], second: if length is :pairs { numbers[1] } else { 0 } }
}

fn Reading.refuse(edit self, line_number: Int, reason: Str) {
  @faults.push("line {line_number}: {reason}")
}
