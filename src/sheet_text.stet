// The text of a sheet, which the crier reads and can give back as goods.
import ./call { Length, Pair, spelled }
import ./goods { Good, Goods }
import ./report { pair_spelling, spelling }
import ./sheet { Sheet }
import ./syllables { Syllables }

pub fn of(sheet: Sheet, goods: Goods, names: [Text]) -> Text {
  claim shows(result, sheet, goods, names)

  var out = ""
  for at, good in goods.list {
    out.add(line(good.name, sheet.calls[at], sheet.length, names))
  }

  out + summary(sheet)
}

fn line(name: Str, call: Pair?, length: Length, names: [Text]) -> Text {
  claim result.bytes == line_for(name, call, length, names)

  if call is some(pair) { "{name} = {spelled(pair, length, names)}\n" } else { "{name}\n" }
}

fn summary(sheet: Sheet) -> Text {
  claim result.bytes == summary_for(sheet)

  standing = if sheet.room == sheet.most_room {
    "proved the most"
  } else {
    "the best found within the budget (no more than {sheet.most_room} can fit)"
  }

  "# {sheet.length.title}: {sheet.kept} kept, {sheet.new} new, {sheet.without()} without a call.\n"
    + "# Room for {sheet.room} more, {standing}.\n"
}

// The text shows a right sheet. `has_all` says whether every good on it has a call.
pub spec fn is_sheet(text: [u8], syllables: Syllables, goods: Goods, has_all: Bool) -> Bool {
  opaque
  any sheet: Sheet {
    sheet.is_right(syllables.graph, goods)
      and shows(text, sheet, goods, syllables.names)
      and has_all == (sheet.kept + sheet.new == goods.list.size)
  }
}

// The text has a line for each good, with its own call, and then the sheet's counts and its room.
spec fn shows(text: [u8], sheet: Sheet, goods: Goods, names: [Text]) -> Bool {
  text == lines_for(sheet, goods.list, names) + summary_for(sheet)
}

spec fn lines_for(sheet: Sheet, goods: [Good], names: [Text]) -> [u8] {
  last = goods.last() else return []
  call = if goods.size <= sheet.calls.size { sheet.calls[goods.size - 1] } else { none }
  lines_for(sheet, goods[..goods.size - 1], names) + line_for(last.name, call, sheet.length, names)
}

spec fn line_for(name: [u8], call: Pair?, length: Length, names: [Text]) -> [u8] {
  pair = call else return name + "\n"
  cried = if length is :singles { spelling(names, pair.first) } else { pair_spelling(names, pair) }
  name + " = " + cried + "\n"
}

// It says "proved" only at the bound.
spec fn summary_for(sheet: Sheet) -> [u8] {
  without = sheet.calls.size - sheet.kept - sheet.new
  counts = "# {sheet.length.title}: {sheet.kept} kept, {sheet.new} new, {without} without a call.\n"
  counts.bytes
    + if sheet.room == sheet.most_room {
      "# Room for {sheet.room} more, proved the most.\n".bytes
    } else {
      "# Room for {sheet.room} more, the best found within the budget ".bytes
        + "(no more than {sheet.most_room} can fit).\n"
    }
}
