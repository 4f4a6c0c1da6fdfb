// Ceilings that need no search.
//
// Take a clique of syllables, which all sound alike. The pairs that start with one of them can only
// be told apart by their second syllables, so there are no more of them than there are safe
// singles. Adding that up over cliques that cover every syllable several times counts each pair at
// least that many times. For a ring, this gives the exact number of pairs.
import bitset { BitSet }
import ./graph { Graph }

// More rounds bring a cover closer to the best possible, ever more slowly.
const rounds = 24

// There's a list of this many cliques, in which every syllable appears at least `times` times.
pub type Cover { cliques: Size, times: Size } where times >= 1

// Covers the graph again and again, and keeps the count that had the fewest cliques for each time.
pub fn Cover.of(graph: Graph) -> Cover {
  var best = Cover { cliques: graph.size(), times: 1 }
  var appearances = List.filled(graph.size(), 0), cliques = 0
  for times in 1..=rounds {
    for syllable in 0..graph.size() {
      if appearances[syllable] >= times { continue }
      for member in grow_clique(graph, syllable, appearances) { appearances[member] += 1 }
      cliques += 1
    }

    if cliques * best.times < best.cliques * times { best = Cover { cliques, times } }
  }

  best
}

// Returns the most calls there can be, if at most `per_clique` of them can start in any one clique.
pub fn Cover.ceiling(self, per_clique: Size) -> Size { @cliques * per_clique / @times }

// Prefers the syllables that have appeared least.
fn grow_clique(graph: Graph, start: Size, appearances: [Int]) -> List<Size> {
  var clique: List<Size> = [start], joinable: BitSet = copy graph.neighborhood(start)
  joinable.remove(start)
  for syllable in joinable.list().sorted_by(each => appearances[each]) {
    if not joinable.has(syllable) { continue }
    clique.push(syllable)
    joinable.retain_all(graph.neighborhood(syllable))
  }

  clique
}
