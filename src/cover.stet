// Ceilings that need no search.
//
// Take a clique of syllables, which all sound alike. The pairs that start with one of them can only
// be told apart by their second syllables, so there are no more of them than there are safe
// singles. Adding that up over cliques that cover every syllable several times counts each pair at
// least that many times. For a ring, this gives the exact number of pairs.
import bitset { BitSet }
import ./call { Pair }
import ./ceiling { Pairs, are_safe_pairs, limits_pairs, limits_singles }
import ./graph { Graph }

// More rounds bring a cover closer to the best possible, ever more slowly.
const rounds = 24

// There are this many cliques, in which every syllable of the graph appears at least `times` times.
pub type Cover {
  cliques: Size,
  times: Size,
  pub readonly graph: ProofOnly<Graph>,
  members: ProofOnly<List<List<Size>>>,
} where times >= 1
  claim @members.size == @cliques
  claim every clique in @members { is_clique(@graph, clique) }
  claim every syllable in 0..@graph.size() { count_cliques(@members, syllable) >= @times }

spec fn is_clique(graph: Graph, syllables: [Size]) -> Bool {
  every a in syllables {
    every b in syllables { graph.is_confusable(a, b) }
  }
}

spec fn count_cliques(cliques: [List<Size>], syllable: Size) -> Int {
  cliques.count(clique => clique.has(syllable))
}

// Covers the graph again and again, and keeps the count that had the fewest cliques for each time.
pub fn Cover.of(graph: Graph) -> Cover {
  claim identical(result.graph, graph)

  spec alone = range_list(0, graph.size()).map(syllable => [Size(syllable)])

  var best = Cover {
    cliques: graph.size(),
    times: 1,
    graph: proof_only(graph),
    members: proof_only(alone),
  }

  var appearances = List.filled(graph.size(), 0), cliques = 0
  spec var members = List<List<Size>>()
  for times in 1..=rounds {
    invariant is_tally(graph, members, cliques, appearances)

    for syllable in 0..graph.size() {
      invariant is_tally(graph, members, cliques, appearances)
      invariant every each in 0..graph.size() { appearances[each] >= times - Int(each >= syllable) }

      if appearances[syllable] >= times { continue }
      clique = grow_clique(graph, syllable, appearances)
      spec before = appearances
      for at, member in clique {
        invariant every each in 0..graph.size() {
          appearances[each] == before[each] + Int(clique[..at].has(each))
        }

        appearances[member] += 1
      }

      cliques += 1
      spec members = members + [clique]
    }

    if cliques * best.times < best.cliques * times {
      best = Cover { cliques, times, graph: proof_only(graph), members: proof_only(members) }
    }
  }

  best
}

spec fn is_tally(graph: Graph, members: [List<Size>], cliques: Int, appearances: [Int]) -> Bool {
  members.size == cliques
    and appearances.size == graph.size()
    and (every clique in members { is_clique(graph, clique) })
    and every syllable in 0..graph.size() {
      appearances[syllable] == count_cliques(members, syllable)
    }
}

// Returns the most calls there can be, if at most `per_clique` of them can start in any one clique.
pub fn Cover.ceiling(self, per_clique: Size) -> Size {
  claim every seconds: Graph {
    if limits_singles(seconds, per_clique) { limits_pairs(@graph, seconds, result) }
  }

  prove every seconds: Graph {
    every rival: Pairs {
      if limits_singles(seconds, per_clique) and are_safe_pairs(@graph, seconds, rival.calls) {
        rival.calls.size <= @cliques * per_clique / @times
      }
    }
  } by {
    counts_each_pair(self, seconds, per_clique, rival.calls)
  }

  @cliques * per_clique / @times
}

proof fn counts_each_pair(cover: Cover, seconds: Graph, most: Int, pairs: [Pair]) {
  require limits_singles(seconds, most), are_safe_pairs(cover.graph, seconds, pairs)
  claim cover.times * pairs.size <= cover.cliques * most

  prove every clique in cover.members { pairs.count(pair => clique.has(pair.first)) <= most } by {
    inside = pairs.filter(pair => clique.has(pair.first))
    ceiling.limited_by_seconds(cover.graph, seconds, inside, most)
  }

  prove every pair in pairs {
    cover.members.count(clique => clique.has(pair.first)) >= cover.times
  }

  ceiling.counted_by_groups(
    pairs,
    cover.members,
    (pair, clique) => clique.has(pair.first),
    _ => most,
    cover.times,
  )
}

// Prefers the syllables that have appeared least.
fn grow_clique(graph: Graph, start: Size, appearances: [Int]) -> List<Size> {
  claim result.has(start) and result.all_distinct(member => member) and is_clique(graph, result)

  var clique: List<Size> = [start], joinable: BitSet = copy graph.neighborhood(start)
  joinable.remove(start)
  for syllable in joinable.list().sorted_by(each => appearances[each]) {
    invariant clique.has(start)
      and clique.all_distinct(member => member)
      and is_clique(graph, clique)
    invariant every other: Size {
      if joinable.has(other) {
        every member in clique { other != member and graph.is_confusable(member, other) }
      }
    }

    if not joinable.remove(syllable) { continue }
    clique.push(syllable)
    joinable.retain_all(graph.neighborhood(syllable))
  }

  clique
}
