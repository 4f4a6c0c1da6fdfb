// The text that the crier reads.
import unicode
import ./syllables { Syllables }

const page_width = 80

// Lists what each syllable sounds like.
pub fn confusions(syllables: Syllables) -> Text {
  names = syllables.names
  width = widest(names)
  var out = "{names.size.with_noun("syllable", "syllables")}\n"
  for syllable, name in names {
    others = syllables.graph.neighborhood(syllable).list().filter(other => other != syllable)
    label = "  {padded(name, width)}"
    if others.is_empty() {
      out.add("{label} is always heard right\n")
    } else {
      add_columns(edit out, "{label} sounds like ", others.map(other => names[other]), width)
    }
  }

  out
}

// Adds the cells after the label, and continues under the first cell when a line is full.
fn add_columns(edit out: Text, label: Str, cells: [Text], cell_width: Int) {
  indent = unicode.display_width(label)
  per_line = max((page_width - indent + 2) / (cell_width + 2), 1)
  var margin: Text = label
  for line in cells.chunks(per_line) {
    out.add("{margin}{line.map(cell => padded(cell, cell_width)).join("  ").trim_end()}\n")
    margin = " ".repeat(indent)
  }
}

fn widest(names: [Text]) -> Int { names.map(name => unicode.display_width(name)).max() else 0 }

fn padded(text: Str, width: Int) -> Text {
  text + " ".repeat(max(width - unicode.display_width(text), 0))
}

test "long rows wrap, and wide letters line up" {
  var out = ""
  add_columns(edit out, "> ", ["ba", "ま", "da"], 30)
  expect out == "> ba{" ".repeat(30)}ま\n  da\n"
  expect padded("ま", 3) == "ま "
}
