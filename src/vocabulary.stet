// The only way to a printed call. Whatever a search proposes is checked here against the graph that
// the user gave, so a mistake in a search can't put two confusable calls in a report.
import bitset { BitSet }
import ./call { Pair }
import ./ceiling { are_safe_pairs, are_safe_singles }
import ./graph { Graph }

// pairs[first] lists the syllables that may follow first.
pub type Vocabulary {
  pub readonly graph: Graph,
  pub readonly singles: List<Size>,
  pub readonly pairs: List<List<Size>>,
}
  claim are_safe_singles(@graph, @singles)
  claim are_safe_rows(@graph, @pairs)

// No two of the pairs match or sound alike in both their first and their second syllables.
spec fn are_safe_rows(graph: Graph, pairs: [List<Size>]) -> Bool {
  pairs.size == graph.size() and every a in 0..pairs.size {
    every i in 0..pairs[a].size {
      pairs[a][i] < graph.size() and every b in 0..pairs.size {
        every j in 0..pairs[b].size {
          (a == b and i == j)
            or not (graph.is_confusable(a, b) and graph.is_confusable(pairs[a][i], pairs[b][j]))
        }
      }
    }
  }
}

// Returns none if any two of the singles, or any two of the pairs, could be mixed up.
pub fn Vocabulary.checked(
  take graph: Graph,
  take singles: List<Size>,
  take pairs: List<List<Size>>,
) -> Vocabulary? {
  claim (result is not none)
    == (are_safe_singles(old graph, old singles) and are_safe_rows(old graph, old pairs))
  claim if result is some(made) {
    identical(made.graph, old graph) and made.singles == old singles and made.pairs == old pairs
  }

  if heard_as(graph, singles) is none or not check_pairs(graph, pairs) { return none }
  Vocabulary { graph, singles, pairs }
}

// The pairs in the order that they're printed. They're safe in the sense that the ceilings use.
pub spec fn Vocabulary.listed_pairs(self) -> List<Pair> {
  claim result.size == @pairs.sum(seconds => seconds.size)
  claim are_safe_pairs(@graph, @graph, result) by {
    safe_rows_are_safe_pairs(@graph, @pairs, @pairs.size)
  }

  flattened(@pairs)
}

pub spec fn flattened(rows: [List<Size>]) -> List<Pair> {
  require rows.size <= Size.max_items()
  claim result.size == rows.sum(seconds => seconds.size)
  claim every pair in result { pair.first < rows.size and rows[pair.first].has(pair.second) }

  last = rows.last() else return []
  flattened(rows[..rows.size - 1]) + last.map(second => Pair { first: rows.size - 1, second })
}

proof fn safe_rows_are_safe_pairs(graph: Graph, rows: [List<Size>], count: Size) {
  require are_safe_rows(graph, rows), count <= rows.size <= Size.max_items()
  claim are_safe_pairs(graph, graph, flattened(rows[..count]))

  if count > 0 { safe_rows_are_safe_pairs(graph, rows, count - 1) }
}

pub fn Vocabulary.all_pairs(self) -> List<Pair> {
  claim result == @listed_pairs()

  var pairs = List<Pair>()
  for first, seconds in @pairs {
    invariant pairs == flattened(@pairs[..first])

    for second in seconds { pairs.push(Pair { first, second }) }
  }

  pairs
}

pub fn Vocabulary.pair_count(self) -> Int {
  claim result == @listed_pairs().size

  @pairs.sum(seconds => seconds.size)
}

// Returns all that can be taken for one of the singles, or none if the singles aren't safe.
fn heard_as(graph: Graph, singles: [Size]) -> BitSet? {
  claim (result is not none) == are_safe_singles(graph, singles)
  claim if result is some(heard) { are_heard_as(graph, singles, heard) }

  var heard = BitSet.new()
  for done, single in singles {
    invariant are_safe_singles(graph, singles[..done])
      and are_heard_as(graph, singles[..done], heard)

    if single >= graph.size() or heard.has(single) { return none }
    heard.add_all(graph.neighborhood(single))
  }

  heard
}

spec fn are_heard_as(graph: Graph, singles: [Size], heard: BitSet) -> Bool {
  every other: Size {
    heard.has(other) == any single in singles { graph.is_confusable(single, other) }
  }
}

// Only rows whose first syllables are confusable are compared, and those a word at a time, since
// there can be millions of calls.
fn check_pairs(graph: Graph, pairs: [List<Size>]) -> Bool {
  claim result == are_safe_rows(graph, pairs)

  if pairs.size != graph.size() { return false }

  var earlier = List<BitSet>()
  for a, seconds in pairs {
    invariant earlier.size == a and every b in 0..a {
      every each: Int {
        earlier[b].has(each) == any second in pairs[b] { second == each }
      }
    }

    invariant every b in 0..a {
      are_safe_singles(graph, pairs[b]) and every c in 0..b {
        if graph.is_confusable(b, c) { are_apart(graph, pairs[b], pairs[c]) }
      }
    }

    heard = heard_as(graph, seconds) else return false
    for b, others in earlier {
      invariant every c in 0..b {
        if graph.is_confusable(a, c) { are_apart(graph, seconds, pairs[c]) }
      }

      if graph.is_confusable(a, b) and heard.has_any(others) { return false }
    }

    earlier.push(BitSet.of(seconds))
  }

  true
}

spec fn are_apart(graph: Graph, these: [Size], those: [Size]) -> Bool {
  these.all(this => those.all(that => not graph.is_confusable(this, that)))
}
