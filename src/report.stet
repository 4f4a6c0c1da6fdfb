// The text that the crier reads.
import unicode
import ./coin { Coinage }
import ./graph { Graph }
import ./verdict { Bounds }

const page_width = 80

// The verdict comes last, so that it's still on the screen after thousands of calls.
pub fn text(names: [Text], coinage: Coinage) -> Text {
  require names.size == coinage.vocabulary.graph.size()

  vocabulary = coinage.vocabulary
  singles = vocabulary.singles.map(single => names[single])
  var pairs = List<Text>()
  for first, seconds in vocabulary.pairs {
    for second in seconds { pairs.push("{names[first]}-{names[second]}") }
  }

  [
    confusions(names, vocabulary.graph),
    section("Singles", coinage.single_bounds(), singles),
    section("Pairs", coinage.pair_bounds(), pairs),
    conclusion(coinage.single_bounds(), coinage.pair_bounds()),
  ].join("\n")
}

fn confusions(names: [Text], graph: Graph) -> Text {
  width = widest(names)
  var out = "Syllables: {names.size}\n"
  for syllable, name in names {
    others = graph.neighborhood(syllable).list().filter(other => other != syllable)
    label = "  {padded(name, width)}"
    if others.is_empty() {
      out.add("{label} is always heard right\n")
    } else {
      add_columns(edit out, "{label} sounds like ", others.map(other => names[other]), width)
    }
  }

  out
}

fn section(title: Str, bounds: Bounds, calls: [Text]) -> Text {
  standing = if bounds.is_exact() {
    "proved the largest vocabulary"
  } else {
    "the best found within the budget (no more than {bounds.ceiling} can exist)"
  }

  var out = "{title}: {bounds.found}, {standing}\n"
  add_columns(edit out, "  ", calls, widest(calls))
  out
}

fn conclusion(singles: Bounds, pairs: Bounds) -> Text {
  combined = "{singles.found} x {singles.found} = {singles.found * singles.found}"
  which = if singles.is_exact() { "the best singles" } else { "these singles" }
  counts = "Combining {which} gives {combined}, and pairs give {pairs.found}."
  finding = match verdict.judge(singles, pairs) {
    :pairs_win => "Pairs beat singles."
    :no_gain => "Pairs can't beat singles."
    :pairs_lead => "Undecided: pairs are ahead, but a larger --budget might find better singles."
    :undecided => "Undecided: a larger --budget might find better pairs."
  }

  "{counts}\n{finding}\n"
}

// Adds the cells after the label, and continues under the first cell when a line is full.
fn add_columns(edit out: Text, label: Str, cells: [Text], cell_width: Int) {
  indent = unicode.display_width(label)
  per_line = max((page_width - indent + 2) / (cell_width + 2), 1)
  var margin: Text = label
  for line in cells.chunks(per_line) {
    out.add("{margin}{line.map(cell => padded(cell, cell_width)).join("  ").trim_end()}\n")
    margin = " ".repeat(indent)
  }
}

fn widest(names: [Text]) -> Int { names.map(name => unicode.display_width(name)).max() else 0 }

fn padded(text: Str, width: Int) -> Text {
  text + " ".repeat(max(width - unicode.display_width(text), 0))
}

test "long rows wrap, and wide letters line up" {
  var out = ""
  add_columns(edit out, "> ", ["ba", "ま", "da"], 30)
  expect out == "> ba{" ".repeat(30)}ま\n  da\n"
  expect padded("ま", 3) == "ま "
}

test "only a finished search is called the largest" {
  expect section("Pairs", Bounds { found: 1, ceiling: 1 }, ["ba-ba"])
    == "Pairs: 1, proved the largest vocabulary\n  ba-ba\n"
  expect section("Pairs", Bounds { found: 1, ceiling: 2 }, ["ba-ba"])
    == "Pairs: 1, the best found within the budget (no more than 2 can exist)\n  ba-ba\n"
}

test "an unfinished search leaves the verdict open" {
  expect conclusion(Bounds { found: 2, ceiling: 2 }, Bounds { found: 4, ceiling: 5 }) == """
    Combining the best singles gives 2 x 2 = 4, and pairs give 4.
    Undecided: a larger --budget might find better pairs.

    """
  expect conclusion(Bounds { found: 2, ceiling: 3 }, Bounds { found: 5, ceiling: 9 }) == """
    Combining these singles gives 2 x 2 = 4, and pairs give 5.
    Undecided: pairs are ahead, but a larger --budget might find better singles.

    """
}
