// Why ceilings for the clusters add up to ceilings for the whole graph.
part of clusters

// The clusters' ceilings add up to one for the whole graph.
pub proof fn singles_add_up(graph: Graph, clusters: [Cluster], homes: [Home], ceilings: [Size]) {
  require loses_nothing(graph, clusters, homes), ceilings.size == clusters.size
  require every at, cluster in clusters { limits_singles(cluster.graph, ceilings[at]) }
  claim limits_singles(graph, ceilings.sum())

  prove every rival: Singles {
    if are_safe_singles(graph, rival.calls) { rival.calls.size <= ceilings.sum() }
  } by {
    prove every count in 0..=clusters.size {
      rival.calls.count(single => homes[single].cluster < count) <= ceilings[..count].sum()
    } by {
      if count > 0 {
        singles_at_home(graph, clusters, homes, rival.calls, count - 1, ceilings[count - 1])
      }
    }
  }
}

pub spec fn lists_each_source(sources: [Source], count: Int) -> Bool {
  (every source in sources { source.a <= source.b < count }) and every a in 0..count {
    every b in a..count { sources.has(Source { a, b }) }
  }
}

pub spec fn in_both_orders(sources: [Source], counts: [Size]) -> Int {
  require counts.size == sources.size

  last = sources.last() else return 0
  in_both_orders(sources[..sources.size - 1], counts[..sources.size - 1])
    + last.orders() * counts[sources.size - 1]
}

pub proof fn pairs_add_up(
  graph: Graph,
  clusters: [Cluster],
  homes: [Home],
  sources: [Source],
  ceilings: [Size],
) {
  require loses_nothing(graph, clusters, homes),
    lists_each_source(sources, clusters.size),
    ceilings.size == sources.size
  require every at, source in sources {
    limits_pairs(clusters[source.a].graph, clusters[source.b].graph, ceilings[at])
  }

  claim limits_pairs(graph, graph, in_both_orders(sources, ceilings))

  prove every rival: Pairs {
    if are_safe_pairs(graph, graph, rival.calls) {
      rival.calls.size <= in_both_orders(sources, ceilings)
    }
  } by {
    pairs_from_sources(graph, clusters, homes, sources, ceilings, rival.calls)
    prove every pair in rival.calls { comes_from(homes, sources, pair) } by {
      a = homes[pair.first].cluster
      b = homes[pair.second].cluster
      prove sources.has(Source { a: min(a, b), b: max(a, b) })
    }
  }
}

spec fn comes_from(homes: [Home], sources: [Source], pair: Pair) -> Bool {
  any source in sources {
    lives_in(homes, pair, source.a, source.b) or lives_in(homes, pair, source.b, source.a)
  }
}

spec fn lives_in(homes: [Home], pair: Pair, a: Size, b: Size) -> Bool {
  pair.first < homes.size
    and pair.second < homes.size
    and homes[pair.first].cluster == a
    and homes[pair.second].cluster == b
}

proof fn pairs_from_sources(
  graph: Graph,
  clusters: [Cluster],
  homes: [Home],
  sources: [Source],
  ceilings: [Size],
  pairs: [Pair],
) {
  require loses_nothing(graph, clusters, homes),
    are_safe_pairs(graph, graph, pairs),
    ceilings.size == sources.size
  require every at, source in sources {
    source.a <= source.b < clusters.size
      and limits_pairs(clusters[source.a].graph, clusters[source.b].graph, ceilings[at])
  }

  claim pairs.count(pair => comes_from(homes, sources, pair)) <= in_both_orders(sources, ceilings)

  if sources.last() is some(last) {
    earlier = sources[..sources.size - 1]
    most = ceilings[earlier.size]
    pairs_from_sources(graph, clusters, homes, earlier, ceilings[..earlier.size], pairs)
    ceiling.limits_backward(clusters[last.a].graph, clusters[last.b].graph, most)
    pairs_at_home(graph, clusters, homes, pairs, last.a, last.b, most)
    pairs_at_home(graph, clusters, homes, pairs, last.b, last.a, most)
    counted_by_three(
      pairs,
      pair => comes_from(homes, sources, pair),
      pair => comes_from(homes, earlier, pair),
      pair => lives_in(homes, pair, last.a, last.b),
      pair => last.a != last.b and lives_in(homes, pair, last.b, last.a),
    )
  }
}

proof fn counted_by_three(
  pairs: [Pair],
  all: fn(Pair) -> Bool,
  a: fn(Pair) -> Bool,
  b: fn(Pair) -> Bool,
  c: fn(Pair) -> Bool,
) {
  require every pair in pairs {
    if all(pair) { a(pair) or b(pair) or c(pair) }
  }

  claim pairs.count(all) <= pairs.count(a) + pairs.count(b) + pairs.count(c)
}

// The singles that live in one cluster are within its ceiling.
proof fn singles_at_home(
  graph: Graph,
  clusters: [Cluster],
  homes: [Home],
  singles: [Size],
  at: Size,
  most: Int,
) {
  require loses_nothing(graph, clusters, homes), are_safe_singles(graph, singles)
  require at < clusters.size, limits_singles(clusters[at].graph, most)
  claim singles.count(single => homes[single].cluster == at) <= most

  inside = singles.filter(single => homes[single].cluster == at)
  ceiling.singles_are_within(
    clusters[at].graph,
    Singles { calls: inside.map(single => homes[single].place) },
    most,
  )
}

proof fn pairs_at_home(
  graph: Graph,
  clusters: [Cluster],
  homes: [Home],
  pairs: [Pair],
  a: Size,
  b: Size,
  most: Int,
) {
  require loses_nothing(graph, clusters, homes), are_safe_pairs(graph, graph, pairs)
  require a < clusters.size,
    b < clusters.size,
    limits_pairs(clusters[a].graph, clusters[b].graph, most)
  claim pairs.count(pair => lives_in(homes, pair, a, b)) <= most

  inside = pairs.filter(pair => lives_in(homes, pair, a, b))
  prove are_safe_pairs(graph, graph, inside)
  moved =
    inside.map(pair => Pair { first: homes[pair.first].place, second: homes[pair.second].place })
  ceiling.pairs_are_within(clusters[a].graph, clusters[b].graph, Pairs { calls: moved }, most)
}

// Each of the `moved` calls is a kept one that lives in clusters a and b, as it's numbered there.
pub spec fn are_kept_in(homes: [Home], kept: [Pair], a: Size, b: Size, moved: [Pair]) -> Bool {
  every call in moved {
    any pair in kept {
      lives_in(homes, pair, a, b)
        and call.first == homes[pair.first].place
        and call.second == homes[pair.second].place
    }
  }
}

pub spec fn has_block(blocks: [(Size, Size)], a: Int, b: Int) -> Bool {
  opaque
  any block in blocks { block.0 == a and block.1 == b }
}

spec fn lives_among(homes: [Home], pair: Pair, blocks: [(Size, Size)]) -> Bool {
  any block in blocks { lives_in(homes, pair, block.0, block.1) }
}

// Of any calls that can join the kept ones, no more than the ceiling live in these blocks.
pub spec fn limits_blocks(
  graph: Graph,
  homes: [Home],
  kept: [Pair],
  blocks: [(Size, Size)],
  ceiling: Int,
) -> Bool {
  opaque
  every rival: Pairs {
    if can_join(graph, graph, kept, rival.calls) {
      rival.calls.count(pair => lives_among(homes, pair, blocks)) <= ceiling
    }
  }
}

// At most this many calls can join the `moved` ones in clusters a and b.
pub spec fn Split.limits_block(
  self,
  kept: [Pair],
  a: Size,
  b: Size,
  moved: [Pair],
  most: Int,
) -> Bool {
  a < @clusters.size
    and b < @clusters.size
    and are_kept_in(@homes, kept, a, b, moved)
    and limits_room(@clusters[a].graph, @clusters[b].graph, moved, most)
}

pub proof fn one_more_block(
  graph: Graph,
  split: Split,
  kept: [Pair],
  blocks: [(Size, Size)],
  total: Int,
  a: Size,
  b: Size,
  moved: [Pair],
  most: Int,
) {
  require loses_nothing(graph, split.clusters, split.homes)
  require limits_blocks(graph, split.homes, kept, blocks, total),
    split.limits_block(kept, a, b, moved, most)
  claim limits_blocks(graph, split.homes, kept, blocks + [(a, b)], total + most)

  prove every rival: Pairs {
    if can_join(graph, graph, kept, rival.calls) {
      rival.calls.count(pair => lives_among(split.homes, pair, blocks + [(a, b)])) <= total + most
    }
  } by {
    room_at_home(graph, split, kept, rival.calls, a, b, moved, most)
  }
}

pub proof fn blocks_add_up(
  graph: Graph,
  split: Split,
  kept: [Pair],
  blocks: [(Size, Size)],
  total: Int,
) {
  require loses_nothing(graph, split.clusters, split.homes),
    limits_blocks(graph, split.homes, kept, blocks, total)
  require every a in 0..split.clusters.size {
    every b in 0..split.clusters.size { has_block(blocks, a, b) }
  }

  claim limits_room(graph, graph, kept, total)

  prove every rival: Pairs {
    if can_join(graph, graph, kept, rival.calls) { rival.calls.size <= total }
  } by {
    prove every pair in rival.calls { lives_among(split.homes, pair, blocks) } by {
      prove has_block(blocks, split.homes[pair.first].cluster, split.homes[pair.second].cluster)
    }
  }
}

// Stand-ins keep calls apart from the kept ones, as well as from one another.
proof fn room_at_home(
  graph: Graph,
  split: Split,
  kept: [Pair],
  pairs: [Pair],
  a: Size,
  b: Size,
  moved: [Pair],
  most: Int,
) {
  require loses_nothing(graph, split.clusters, split.homes), can_join(graph, graph, kept, pairs)
  require split.limits_block(kept, a, b, moved, most)
  claim pairs.count(pair => lives_in(split.homes, pair, a, b)) <= most

  inside = pairs.filter(pair => lives_in(split.homes, pair, a, b))
  prove can_join(graph, graph, kept, inside)
  calls = inside.map(pair => Pair {
    first: split.homes[pair.first].place,
    second: split.homes[pair.second].place,
  })

  ceiling.room_is_within(
    split.clusters[a].graph,
    split.clusters[b].graph,
    moved,
    Pairs { calls },
    most,
  )
}
