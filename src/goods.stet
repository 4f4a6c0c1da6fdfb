// The crier's goods, and the text format that they're read from.
import bitset { BitSet }
import unicode
import ./call { Length, Pair, single, spelled }
import ./syllables { ParseError, Syllables, first_line_break, is_syllable, spelling_key }

pub data Good {
  name: Text,
  call: Pair?,
  own_name: Pair? = none,  // The single that it's named for, if it needs a call.
} where call is none or own_name is none

// `length` is that of the kept calls, if there are any.
pub data Goods { list: List<Good>, length: Length? }

pub fn Goods.own_names(self) -> List<Pair> { @list.filter_map(good => good.own_name) }

// Each fault is a line for the crier to read.
pub data Refusal { faults: List<Text> }

// Only these are cut from around a name or a call, or can come before a comment's #. Other white
// space stays in a printed name, and makes a call malformed. But nobody can see it, so
// `unicode.trim` decides whether a line is blank, whether a name is empty, and where a name really
// starts and ends.
const layout = ascii_set(" \t")

// In a name, these would hide a call that's in use, or make one good into two.
table Barred  | character: Char | noun: Str {
  tab         | '\t'            | "U+0009, a tab"
  wide_equals | '\u{ff1d}'      | "U+FF1D, a full-width equals sign"
  zero_width  | '\u{200b}'      | "U+200B, a zero-width space"
  mark        | '\u{feff}'      | "U+FEFF, a byte-order mark"
}

// Each line has a name, and perhaps = and a call to keep. `lines` drops a byte-order mark that
// starts the text.
pub fn Goods.parse(text: Str, syllables: Syllables) -> Goods {
  var reading = Reading.new(syllables)
  for index, line in text.lines() { reading.add_line(index + 1, line) }

  if not reading.faults.is_empty() { fail Refusal { faults: reading.faults } }
  if reading.goods.list.is_empty() { fail Refusal { faults: ["there are no goods"] } }
  reading.goods
}

// The kept calls that begin with one syllable, and the first good to have each, in order.
data Row { seconds: BitSet, keepers: List<Keeper> }
data Keeper { good: Size, call: Pair }

type Reading {
  syllables: read Syllables,
  rows: List<Row>,
  numbers: Map<Text, Size>,  // The syllables, by their keys.
  goods: Goods = Goods { list: [], length: none },
  line_numbers: Map<Text, Int> = Map(),  // Where each name first appeared, by its key.
  faults: List<Text> = [],
}

fn Reading.new(syllables: Syllables) -> Reading {
  var numbers = Map<Text, Size>()
  for number, name in syllables.names { numbers[spelling_key(name)] = number }
  rows = List.filled(syllables.names.size, Row { seconds: BitSet.new(), keepers: [] })
  Reading { syllables, rows, numbers }
}

fn Reading.add_line(edit self, line_number: Int, line: Str) {
  if unicode.trim(line).is_empty() { return }
  if first_line_break(line) is some(character) {
    @faults.push("{ParseError.bad_character(line_number, character)}")
    return
  }

  content = line.trim_chars(layout)
  if content.starts_with("#") { return }

  (before, after) = content.cut('=')
  name = before.trim_chars(layout)
  key = spelling_key(name)
  @check_name(line_number, name, key)
  typed = (after else "").trim_chars(layout)
  call = if typed.is_empty() { none } else { @read_call(line_number, typed) }
  if call is some(kept) { @keep(line_number, name, kept) }
  syllable: Size? = if call is none { @numbers.get(key) } else { none }
  @goods.list.push(Good { name, call, own_name: syllable.map(single) })
}

fn Reading.check_name(edit self, line_number: Int, name: Str, key: Str) {
  trimmed = unicode.trim(name)
  if trimmed.is_empty() {
    @refuse(line_number, "the good has no name")
    return
  }

  for barred in Barred.all {
    if trimmed.chars.has(barred.character) {
      @refuse(line_number, "{barred.noun}, can't be in a name")
    }
  }

  first: Int = @line_numbers.get_or_insert(key, line_number)
  if first != line_number {
    @refuse(line_number, "\"{name}\" repeats the name on line {first}")
  }
}

// Returns none if the call is refused.
fn Reading.read_call(edit self, line_number: Int, typed: Str) -> Pair? {
  words = typed.split('-').list()
  if words.size > 2 or words.any(word => not is_syllable(word)) {
    @refuse(line_number, "\"{typed}\" isn't a call. Write one syllable, or two joined by -")
    return none
  }

  var numbers = List<Size>()
  for word in words {
    number = @numbers.get(spelling_key(word)) else {
      @refuse(line_number, "\"{word}\" isn't in the list of syllables")
      return none
    }

    numbers.push(number)
  }

  length: Length = if words.size == 1 { :singles } else { :pairs }
  if @goods.length is some(first) and first != length {
    @refuse(line_number, "\"{typed}\" has {length.noun}, but the first kept call has {first.noun}")
    return none
  }

  @goods.length = length
  if length is :singles {
    single(numbers[0])
  } else {
    Pair { first: numbers[0], second: numbers[1] }
  }
}

// Refuses the next good's call if it clashes with an earlier one, and records it either way.
fn Reading.keep(edit self, line_number: Int, name: Str, call: Pair) {
  if @first_clash(call) is some(earlier) {
    length = @goods.length else panic("a kept call has set the length")
    own = "{name} = {spelled(call, length, @syllables.names)}"
    other = "{@goods.list[earlier.good].name} = {spelled(earlier.call, length, @syllables.names)}"
    @refuse(line_number, "\"{own}\" can be mixed up with \"{other}\"")
  }

  edit row = @rows[call.first]
  if row.seconds.add(call.second) { row.keepers.push(Keeper { good: @goods.list.size, call }) }
}

fn Reading.first_clash(self, call: Pair) -> Keeper? {
  alike = @syllables.graph.neighborhood(call.second)
  @syllables.graph.neighborhood(call.first)
    .iter()
    .filter(first => @rows[first].seconds.has_any(alike))
    .filter_map(first => @rows[first].keepers.first_where(keeper => alike.has(keeper.call.second)))
    .min_by(keeper => keeper.good)
}

fn Reading.refuse(edit self, line_number: Int, reason: Str) {
  @faults.push("line {line_number}: {reason}")
}
