// The text that the crier reads.
import unicode
import ./call { Pair }
import ./ceiling { Singles, are_safe_singles, limits_pairs }
import ./coin { Coinage }
import ./graph { Graph }
import ./verdict { Bounds, Verdict }
import ./vocabulary { flattened }

const page_width = 80

// The verdict comes last, so that it's still on the screen after thousands of calls.
pub fn text(names: [Text], coinage: Coinage) -> Text {
  require names.size == coinage.vocabulary.graph.size()
  claim reports(result, names, coinage)

  vocabulary = coinage.vocabulary
  singles = vocabulary.singles.map(single => names[single])
  pairs = spell_pairs(names, vocabulary.pairs)
  parts = Parts {
    confusions: confusions(names, vocabulary.graph),
    singles: section("Singles", coinage.singles_ceiling, singles),
    pairs: section("Pairs", coinage.pairs_ceiling, pairs),
    counts: counts(coinage.single_bounds(), coinage.pair_bounds()),
    finding: finding(coinage),
  }

  prove parts.are_right(names, coinage)
  "{parts.confusions}\n{parts.singles}\n{parts.pairs}\n{parts.counts}\n{parts.finding}\n"
}

data Parts { confusions: Text, singles: Text, pairs: Text, counts: Text, finding: Text }

// The text lists just the calls that were checked, by these names, and says what's true of them.
pub spec fn reports(text: [u8], names: [Text], coinage: Coinage) -> Bool {
  any parts: Parts {
    parts.are_right(names, coinage)
      and text
        == "{parts.confusions}\n{parts.singles}\n{parts.pairs}\n{parts.counts}\n{parts.finding}\n"
  }
}

spec fn Parts.are_right(self, names: [Text], coinage: Coinage) -> Bool {
  vocabulary = coinage.vocabulary
  singles = vocabulary.singles.map(single => spelling(names, single))
  pairs = vocabulary.listed_pairs().map(pair => pair_spelling(names, pair))
  is_section(@singles, "Singles", coinage.singles_ceiling, singles)
    and is_section(@pairs, "Pairs", coinage.pairs_ceiling, pairs)
    and are_counts(@counts, singles.size, coinage.singles_ceiling, pairs.size)
    and is_true(@finding, coinage)
}

pub spec fn spelling(names: [Text], syllable: Size) -> List<u8> {
  if syllable < names.size { names[syllable].bytes } else { [] }
}

pub spec fn pair_spelling(names: [Text], pair: Pair) -> List<u8> {
  spelling(names, pair.first) + "-" + spelling(names, pair.second)
}

// The heading has the number of calls that follow it, and says "proved" only at the ceiling.
spec fn is_section(text: [u8], title: Str, ceiling: Size, calls: [List<u8>]) -> Bool {
  heading = if calls.size == ceiling {
    "{title}: {calls.size}, proved the largest vocabulary\n"
  } else {
    "{title}: {calls.size}, the best found within the budget (no more than {ceiling} can exist)\n"
  }

  any gaps: Gaps {
    gaps.are_for(calls) and text == heading + spaced(calls, gaps.before) + "\n"
  }
}

// The white space before each call.
spec data Gaps { before: List<List<u8>> }

spec fn Gaps.are_for(self, calls: [List<u8>]) -> Bool {
  @before.size == calls.size and every gap in @before { is_gap(gap) }
}

spec fn is_gap(gap: [u8]) -> Bool {
  gap.size > 0 and every byte in gap { byte == ' ' or byte == '\n' }
}

spec fn spaced(calls: [List<u8>], gaps: [List<u8>]) -> [u8] {
  require gaps.size == calls.size

  last = calls.last() else return []
  spaced(calls[..calls.size - 1], gaps[..calls.size - 1]) + gaps[calls.size - 1] + last
}

// The singles are called the best only at their ceiling.
spec fn are_counts(text: Str, singles: Size, ceiling: Size, pairs: Size) -> Bool {
  sums = "gives {singles} x {singles} = {singles * singles}, and pairs give {pairs}."
  text == "Combining these singles {sums}"
    or (singles == ceiling and text == "Combining the best singles {sums}")
}

// A firm finding holds for every safe vocabulary, and an open one names an unfinished search.
spec fn is_true(finding: Str, coinage: Coinage) -> Bool {
  graph = coinage.vocabulary.graph
  singles = coinage.vocabulary.singles.size
  pairs = coinage.vocabulary.listed_pairs().size
  if finding == "Pairs beat singles." {
    every rival: Singles {
      if are_safe_singles(graph, rival.calls) { rival.calls.size * rival.calls.size < pairs }
    }
  } else if finding == "Pairs can't beat singles." {
    limits_pairs(graph, graph, singles * singles)
  } else if finding == "Undecided: a larger --budget might find better pairs." {
    pairs <= singles * singles and pairs < coinage.pairs_ceiling
  } else {
    finding == "Undecided: pairs are ahead, but a larger --budget might find better singles."
      and pairs > singles * singles
      and singles < coinage.singles_ceiling
  }
}

fn spell_pairs(names: [Text], rows: [List<Size>]) -> List<Text> {
  claim are_spelled(result, names, flattened(rows))

  var pairs = List<Text>()
  for first, seconds in rows {
    invariant are_spelled(pairs, names, flattened(rows[..first]))

    for second in seconds { pairs.push("{names[first]}-{names[second]}") }
  }

  pairs
}

spec fn are_spelled(calls: [Text], names: [Text], pairs: [Pair]) -> Bool {
  calls.size == pairs.size
    and every at in 0..calls.size { calls[at] == pair_spelling(names, pairs[at]) }
}

fn confusions(names: [Text], graph: Graph) -> Text {
  width = widest(names)
  var out = "Syllables: {names.size}\n"
  for syllable, name in names {
    others = graph.neighborhood(syllable).list().filter(other => other != syllable)
    label = "  {padded(name, width)}"
    if others.is_empty() {
      out.add("{label} is always heard right\n")
    } else {
      start = "{label} sounds like"
      out.add(start)
      used = unicode.display_width(start)
      _ = add_columns(edit out, used, used + 1, others.map(other => names[other]), width)
    }
  }

  out
}

fn section(title: Str, ceiling: Size, calls: [Text]) -> Text {
  claim is_section(result, title, ceiling, as_bytes(calls))

  standing = if calls.size == ceiling {
    "proved the largest vocabulary"
  } else {
    "the best found within the budget (no more than {ceiling} can exist)"
  }

  var out = "{title}: {calls.size}, {standing}\n"
  _ = add_columns(edit out, 0, 2, calls, widest(calls))
  out
}

spec fn as_bytes(calls: [Text]) -> List<List<u8>> { calls.map(call => call.bytes) }

fn counts(singles: Bounds, pairs: Bounds) -> Text {
  combined = "{singles.found} x {singles.found} = {singles.found * singles.found}"
  which = if singles.is_exact() { "the best singles" } else { "these singles" }
  "Combining {which} gives {combined}, and pairs give {pairs.found}."
}

fn finding(coinage: Coinage) -> Text {
  claim is_true(result, coinage)

  wording(verdict.judge(coinage.single_bounds(), coinage.pair_bounds()))
}

table wording(verdict: Verdict) -> Str {
  :pairs_win  => "Pairs beat singles."
  :no_gain    => "Pairs can't beat singles."
  :pairs_lead => "Undecided: pairs are ahead, but a larger --budget might find better singles."
  :undecided  => "Undecided: a larger --budget might find better pairs."
}

// Adds the cells to a line that has `used` columns already. They start at `indent`, and continue
// there when a line is full.
fn add_columns(
  edit out: Text,
  used: Int,
  indent: Int,
  cells: [Text],
  cell_width: Int,
) -> ProofOnly<Gaps> {
  require used < indent
  claim result.are_for(as_bytes(cells))
    and out == old out + spaced(as_bytes(cells), result.before) + "\n"

  per_line = max((page_width - indent + 2) / (cell_width + 2), 1)
  var padding = indent - used
  spec var gaps = List<List<u8>>()
  for at, cell in cells {
    invariant padding > 0 and Gaps { before: gaps }.are_for(as_bytes(cells)[..at])

    wraps = at > 0 and at % per_line == 0
    gap = add_gap(edit out, wraps, if wraps { indent } else { padding })
    spec gaps = gaps + [gap]
    out.add(cell)
    padding = max(cell_width - unicode.display_width(cell), 0) + 2
  }

  out.add("\n")
  proof_only(Gaps { before: gaps })
}

fn add_gap(edit out: Text, wraps: Bool, spaces: Int) -> ProofOnly<List<u8>> {
  claim out == old out + result and if wraps or spaces > 0 { is_gap(result) }

  if wraps { out.push('\n') }
  for done in 0..spaces {
    invariant out.starts_with(old out) and out.size == old out.size + Int(wraps) + done

    out.push(' ')
  }

  proof_only(out.bytes[old out.size..])
}

fn widest(names: [Text]) -> Int { names.map(name => unicode.display_width(name)).max() else 0 }

fn padded(text: Str, width: Int) -> Text {
  text + " ".repeat(max(width - unicode.display_width(text), 0))
}

test "long rows wrap, and wide letters line up" {
  var out = ">"
  _ = add_columns(edit out, 1, 2, ["ba", "ま", "da"], 30)
  expect out == "> ba{" ".repeat(30)}ま\n  da\n"
  expect padded("ま", 3) == "ま "
}

test "only a finished search is called the largest" {
  expect section("Pairs", 1, ["ba-ba"]) == "Pairs: 1, proved the largest vocabulary\n  ba-ba\n"
  expect section("Pairs", 2, ["ba-ba"])
    == "Pairs: 1, the best found within the budget (no more than 2 can exist)\n  ba-ba\n"
}

test "an unfinished search leaves the verdict open" {
  two = Bounds { found: 2, ceiling: 2 }
  four_or_five = Bounds { found: 4, ceiling: 5 }
  expect counts(two, four_or_five)
    == "Combining the best singles gives 2 x 2 = 4, and pairs give 4."
  expect wording(verdict.judge(two, four_or_five))
    == "Undecided: a larger --budget might find better pairs."

  two_or_three = Bounds { found: 2, ceiling: 3 }
  five_to_nine = Bounds { found: 5, ceiling: 9 }
  expect counts(two_or_three, five_to_nine)
    == "Combining these singles gives 2 x 2 = 4, and pairs give 5."
  expect wording(verdict.judge(two_or_three, five_to_nine))
    == "Undecided: pairs are ahead, but a larger --budget might find better singles."
}
