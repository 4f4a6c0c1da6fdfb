// Shrinks a graph before it's searched, without changing the size of its largest vocabularies.
import bitset { BitSet }
import ./graph { Graph }

// Syllables that are linked by confusion. The graph's syllable i is syllables[i] in the whole one.
pub data Cluster { syllables: List<Size>, graph: Graph } where syllables.size == graph.size()

// Drops the syllables that are never needed, and divides the rest so that no syllable sounds like
// one in another cluster. Calls can then only be confused if they draw on the same clusters in the
// same order, so each cluster, and each pair of them, can be searched alone.
pub fn split(graph: Graph) -> List<Cluster> {
  var clusters = List<Cluster>(), unplaced = needed_syllables(graph)
  while unplaced.first_from(0) is some(start) {
    // Going depth first numbers a ring in order.
    var syllables = List<Size>(), to_visit: List<Size> = [start]
    while to_visit.pop() is some(syllable) {
      if not unplaced.remove(syllable) { continue }
      syllables.push(syllable)
      to_visit.extend(graph.neighborhood(syllable).list().filter(other => unplaced.has(other)))
    }

    clusters.push(Cluster { graph: graph.restricted_to(syllables), syllables })
  }

  clusters
}

// If all that can be taken for "pa" can also be taken for "ba", then writing "pa" for "ba" in any
// call keeps a vocabulary safe and just as large. So "ba" isn't needed, and dropping it may leave
// others unneeded too.
fn needed_syllables(graph: Graph) -> BitSet {
  var needed = BitSet.new().complement(graph.size())
  loop {
    count_before = needed.count()
    for clearer in 0..graph.size() {
      if not needed.has(clearer) { continue }
      var risks = copy graph.neighborhood(clearer)
      risks.retain_all(needed)
      for other in risks.iter() {
        if other != clearer and graph.neighborhood(other).has_all(risks) { needed.remove(other) }
      }
    }

    if needed.count() == count_before { return needed }
  }
}
