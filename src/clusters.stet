// Shrinks a graph before it's searched, without changing the size of its largest vocabularies.
import bitset { BitSet }
import ./call { Pair }
import ./ceiling {
  Pairs, Singles, are_safe_pairs, are_safe_singles, can_join, limits_pairs, limits_room,
  limits_singles,
}
import ./graph { Graph }

part adding_up

// Syllables that are linked by confusion. The graph's syllable i is syllables[i] in the whole one.
pub data Cluster { syllables: List<Size>, graph: Graph } where syllables.size == graph.size()

// `homes` says which syllable of which cluster can stand in for each one of the whole graph.
// `places` says the same of those that weren't dropped, which stand for themselves.
pub data Split { clusters: List<Cluster>, homes: ProofOnly<List<Home>>, places: List<Home> }

pub spec fn Split.has_placed(self, syllable: Size) -> Bool {
  syllable < min(@places.size, @homes.size) and @places[syllable] == @homes[syllable]
}

pub data Home { cluster: Size, place: Size }

// Two clusters that pairs draw on, with the lower number first. They stand for both orders.
pub data Source { a: Size, b: Size }

pub fn Source.orders(self) -> Int {
  if @a == @b { 1 } else { 2 }
}

// Every syllable has a stand-in, and those that could be told apart have stand-ins that can be too.
pub spec fn loses_nothing(graph: Graph, clusters: [Cluster], homes: [Home]) -> Bool {
  homes.size == graph.size()
    and (every home in homes {
      home.cluster < clusters.size and home.place < clusters[home.cluster].graph.size()
    })
    and every a in 0..homes.size {
      every b in 0..homes.size {
        if homes[a].cluster == homes[b].cluster
            and clusters[homes[a].cluster].graph.is_confusable(homes[a].place, homes[b].place) {
          graph.is_confusable(a, b)
        }
      }
    }
}

// Drops the syllables that are never needed, and divides the rest so that no syllable sounds like
// one in another cluster. Calls can then only be confused if they draw on the same clusters in the
// same order, so each cluster, and each pair of them, can be searched alone. A pinned syllable is
// never dropped.
pub fn split(graph: Graph, pinned: BitSet = BitSet.new()) -> Split {
  claim loses_nothing(graph, result.clusters, result.homes)
  claim every each in 0..graph.size() {
    if pinned.has(each) { result.has_placed(each) }
  }

  (needed, stand_ins) = needed_syllables(graph, pinned)
  var clusters = List<Cluster>(), unplaced = copy needed
  var placed = List.filled(graph.size(), Home { cluster: 0, place: 0 })
  while unplaced.first_from(0) is some(start) {
    invariant every each: Int {
      if unplaced.has(each) { needed.has(each) }
    }

    invariant every cluster in clusters { is_part_of(graph, cluster) }

    // Going depth first numbers a ring in order.
    var syllables = List<Size>(), to_visit: List<Size> = [start]
    while to_visit.pop() is some(syllable) {
      invariant placed.size == graph.size()
      invariant every each: Int {
        if unplaced.has(each) { needed.has(each) }
      }

      invariant every each in 0..graph.size() {
        if needed.has(each) and not unplaced.has(each) {
          lives_at(clusters, placed[each], each)
            or (placed[each].cluster == clusters.size and syllables.get(placed[each].place) == each)
        }
      }

      if not unplaced.remove(syllable) { continue }
      placed[syllable] = Home { cluster: clusters.size, place: syllables.size }
      syllables.push(syllable)
      to_visit.extend(graph.neighborhood(syllable).list().filter(other => unplaced.has(other)))
    }

    clusters.push(Cluster { graph: graph.restricted_to(syllables), syllables })
  }

  spec homes = stand_ins.map(stand_in => placed[stand_in])
  prove every each in 0..graph.size() { lives_at(clusters, homes[each], stand_ins[each]) }
  Split { clusters, homes: proof_only(homes), places: placed }
}

spec fn is_part_of(graph: Graph, cluster: Cluster) -> Bool {
  every a in 0..cluster.syllables.size {
    every b in 0..cluster.syllables.size {
      cluster.graph.is_confusable(a, b)
        == graph.is_confusable(cluster.syllables[a], cluster.syllables[b])
    }
  }
}

spec fn lives_at(clusters: [Cluster], home: Home, syllable: Int) -> Bool {
  home.cluster < clusters.size
    and home.place < clusters[home.cluster].syllables.size
    and clusters[home.cluster].syllables[home.place] == syllable
}

// If all that can be taken for "pa" can also be taken for "ba", then writing "pa" for "ba" in any
// call keeps a vocabulary safe and just as large. So "ba" isn't needed, and dropping it may leave
// others unneeded too. Returns those that are needed, and each syllable's stand-in among them.
fn needed_syllables(graph: Graph, pinned: BitSet) -> (BitSet, ProofOnly<List<Size>>) {
  claim can_stand_in(graph, result.0, result.1) and stand_for_themselves(pinned, result.1)

  var needed = BitSet.new().complement(graph.size())
  spec var stand_ins = range_list(0, graph.size()).map(syllable => Size(syllable))

  // A chain can take thousands of passes, so a pass skips each syllable that it can. `reasons` has
  // the risks that last kept it from standing in for others, and they hold until one is dropped.
  var reasons = List<BitSet?>.filled(graph.size(), none)
  loop {
    count_before = needed.count()
    for clearer in 0..graph.size() {
      invariant can_stand_in(graph, needed, stand_ins) and stand_for_themselves(pinned, stand_ins)

      if not needed.has(clearer) { continue }
      if reasons[clearer] is some(known) and needed.has_all(known) { continue }

      var risks = copy graph.neighborhood(clearer), found = BitSet.new()
      risks.retain_all(needed)
      for other in risks.iter() {
        invariant can_stand_in(graph, needed, stand_ins) and needed.has(clearer)
        invariant every each: Size {
          if needed.has(each) and graph.is_confusable(clearer, each) { risks.has(each) }
        }

        if other == clearer or pinned.has(other) { continue }
        if first_unshared(risks, graph.neighborhood(other)) is some(risk) {
          found.add(risk)
        } else {
          needed.remove(other)
          spec stand_ins = stand_ins.map(each => if each == other { Size(clearer) } else { each })
        }
      }

      reasons[clearer] = found
    }

    if needed.count() == count_before { return (needed, proof_only(stand_ins)) }
  }
}

// Returns the first of these that isn't one of those.
fn first_unshared(these: BitSet, those: BitSet) -> Size? {
  claim if result is none {
    every each: Int { not these.has(each) or those.has(each) }
  }

  shared = those.key()
  for at, word in these.key() {
    unshared = if at < shared.size { word & ~shared[at] } else { word }
    if unshared != 0 { return 64 * at + unshared.trailing_zeros() }
  }

  // A proof can't see into a set's words.
  if not those.has_all(these) { panic("a set's words don't match its numbers") }
  none
}

spec fn stand_for_themselves(pinned: BitSet, stand_ins: [Size]) -> Bool {
  every each in 0..stand_ins.size {
    if pinned.has(each) { stand_ins[each] == each }
  }
}

spec fn can_stand_in(graph: Graph, needed: BitSet, stand_ins: [Size]) -> Bool {
  stand_ins.size == graph.size()
    and (every each: Int {
      if needed.has(each) { 0 <= each < graph.size() }
    })
    and (every stand_in in stand_ins { needed.has(stand_in) })
    and every a in 0..graph.size() {
      every b in 0..graph.size() {
        if graph.is_confusable(stand_ins[a], stand_ins[b]) { graph.is_confusable(a, b) }
      }
    }
}
