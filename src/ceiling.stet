// What a ceiling means: no safe vocabulary has more calls than it. These are the spec's words for
// the proofs, and nothing here runs.
import ./call { Pair }
import ./graph { Graph }

// No two of the singles match or sound alike.
pub spec fn are_safe_singles(graph: Graph, singles: [Size]) -> Bool {
  every i in 0..singles.size {
    singles[i] < graph.size()
      and every j in 0..singles.size { i == j or not graph.is_confusable(singles[i], singles[j]) }
  }
}

// No two of the pairs match or sound alike in both their first and their second syllables. Those
// may come from different graphs.
pub spec fn are_safe_pairs(firsts: Graph, seconds: Graph, pairs: [Pair]) -> Bool {
  every i in 0..pairs.size {
    pairs[i].first < firsts.size()
      and pairs[i].second < seconds.size()
      and every j in 0..pairs.size {
        i == j or not can_mix_up(firsts, seconds, pairs[i], pairs[j])
      }
  }
}

pub spec fn can_mix_up(firsts: Graph, seconds: Graph, one: Pair, other: Pair) -> Bool {
  firsts.is_confusable(one.first, other.first) and seconds.is_confusable(one.second, other.second)
}

// The call can't be mixed up with any of the kept ones.
pub spec fn is_free(firsts: Graph, seconds: Graph, kept: [Pair], call: Pair) -> Bool {
  every other in kept { not can_mix_up(firsts, seconds, other, call) }
}

// The calls are safe among themselves, and beside the kept ones.
pub spec fn can_join(firsts: Graph, seconds: Graph, kept: [Pair], calls: [Pair]) -> Bool {
  are_safe_pairs(firsts, seconds, calls)
    and every call in calls { is_free(firsts, seconds, kept, call) }
}

// Any list of calls, however long.
pub spec data Singles { calls: List<Size> }
pub spec data Pairs { calls: List<Pair> }

// No safe vocabulary has more singles than the ceiling.
pub spec fn limits_singles(graph: Graph, ceiling: Int) -> Bool {
  opaque
  every rival: Singles {
    if are_safe_singles(graph, rival.calls) { rival.calls.size <= ceiling }
  }
}

pub spec fn limits_pairs(firsts: Graph, seconds: Graph, ceiling: Int) -> Bool {
  opaque
  every rival: Pairs {
    if are_safe_pairs(firsts, seconds, rival.calls) { rival.calls.size <= ceiling }
  }
}

// No safe vocabulary that has the kept calls has more others than the ceiling.
pub spec fn limits_room(firsts: Graph, seconds: Graph, kept: [Pair], ceiling: Int) -> Bool {
  opaque
  every rival: Pairs {
    if can_join(firsts, seconds, kept, rival.calls) { rival.calls.size <= ceiling }
  }
}

pub proof fn singles_are_within(graph: Graph, rival: Singles, ceiling: Int) {
  require limits_singles(graph, ceiling), are_safe_singles(graph, rival.calls)
  claim rival.calls.size <= ceiling
}

pub proof fn pairs_are_within(firsts: Graph, seconds: Graph, rival: Pairs, ceiling: Int) {
  require limits_pairs(firsts, seconds, ceiling), are_safe_pairs(firsts, seconds, rival.calls)
  claim rival.calls.size <= ceiling
}

pub proof fn room_is_within(
  firsts: Graph,
  seconds: Graph,
  kept: [Pair],
  rival: Pairs,
  ceiling: Int,
) {
  require limits_room(firsts, seconds, kept, ceiling), can_join(firsts, seconds, kept, rival.calls)
  claim rival.calls.size <= ceiling
}

pub proof fn safe_in_any_order(firsts: Graph, seconds: Graph, pairs: [Pair], same: [Pair]) {
  require are_safe_pairs(firsts, seconds, pairs), is_permutation(pairs, same)
  claim are_safe_pairs(firsts, seconds, same)
}

// The order of the kept calls doesn't matter.
pub proof fn room_in_any_order(
  firsts: Graph,
  seconds: Graph,
  kept: [Pair],
  same: [Pair],
  ceiling: Int,
) {
  require limits_room(firsts, seconds, kept, ceiling), is_permutation(kept, same)
  claim limits_room(firsts, seconds, same, ceiling)
}

// The kept calls use up part of a ceiling on whole vocabularies.
pub proof fn room_is_the_rest(firsts: Graph, seconds: Graph, kept: [Pair], ceiling: Int) {
  require limits_pairs(firsts, seconds, ceiling), are_safe_pairs(firsts, seconds, kept)
  claim limits_room(firsts, seconds, kept, ceiling - kept.size)

  prove every rival: Pairs {
    if can_join(firsts, seconds, kept, rival.calls) { rival.calls.size <= ceiling - kept.size }
  } by {
    pairs_are_within(firsts, seconds, Pairs { calls: kept + rival.calls }, ceiling)
  }
}

// Leaving the kept calls out of a vocabulary leaves out no more calls than there are of those.
pub proof fn without_kept(firsts: Graph, seconds: Graph, kept: [Pair], pairs: [Pair]) {
  require are_safe_pairs(firsts, seconds, pairs)
  claim are_safe_pairs(firsts, seconds, pairs.filter(pair => not kept.has(pair)))
  claim pairs.filter(pair => not kept.has(pair)).size >= pairs.size - kept.size

  left_out = pairs.filter(pair => kept.has(pair))
  pigeonhole(left_out, pair => pair, kept)
}

// Pairs whose first syllables all sound alike have to be told apart by their second ones.
pub proof fn limited_by_seconds(firsts: Graph, seconds: Graph, pairs: [Pair], ceiling: Int) {
  require are_safe_pairs(firsts, seconds, pairs), limits_singles(seconds, ceiling)
  require every one in pairs {
    every other in pairs { firsts.is_confusable(one.first, other.first) }
  }

  claim pairs.size <= ceiling

  singles_are_within(seconds, Singles { calls: pairs.map(pair => pair.second) }, ceiling)
}

// A ceiling holds for the same pairs, backward.
pub proof fn limits_backward(firsts: Graph, seconds: Graph, ceiling: Int) {
  require limits_pairs(firsts, seconds, ceiling)
  claim limits_pairs(seconds, firsts, ceiling)

  prove every rival: Pairs {
    if are_safe_pairs(seconds, firsts, rival.calls) { rival.calls.size <= ceiling }
  } by {
    backward = rival.calls.map(pair => Pair { first: pair.second, second: pair.first })
    pairs_are_within(firsts, seconds, Pairs { calls: backward }, ceiling)
  }
}

// Singles are pairs whose second syllable is always the same.
pub proof fn limits_as_singles(graph: Graph, one_syllable: Graph, ceiling: Int) {
  require one_syllable.size() == 1, limits_pairs(graph, one_syllable, ceiling)
  claim limits_singles(graph, ceiling)

  prove every rival: Singles {
    if are_safe_singles(graph, rival.calls) { rival.calls.size <= ceiling }
  } by {
    pairs_are_within(
      graph,
      one_syllable,
      Pairs { calls: rival.calls.map(first => Pair { first, second: 0 }) },
      ceiling,
    )
  }
}

pub proof fn limits_as_pairs(graph: Graph, one_syllable: Graph, ceiling: Int) {
  require one_syllable.size() == 1, limits_singles(graph, ceiling)
  claim limits_pairs(graph, one_syllable, ceiling)

  prove every rival: Pairs {
    if are_safe_pairs(graph, one_syllable, rival.calls) { rival.calls.size <= ceiling }
  } by {
    singles_are_within(graph, Singles { calls: rival.calls.map(pair => pair.first) }, ceiling)
  }
}

pub proof fn one_syllable_is_one_single(graph: Graph) {
  require graph.size() == 1
  claim limits_singles(graph, 1)
}

// If each item is in at least `times` groups, the groups' sizes add up to that many times the
// items.
pub proof fn counted_by_groups<T: Exact, G: Exact>(
  items: [T],
  groups: [G],
  is_in: fn(T, G) -> Bool,
  limit: fn(G) -> Int,
  times: Int,
) {
  require every item in items { groups.count(group => is_in(item, group)) >= times }
  require every group in groups { items.count(item => is_in(item, group)) <= limit(group) }
  claim times * items.size <= groups.sum(limit)

  sum_by_rows_or_columns(
    items,
    groups,
    (item, group) => Int(is_in(item, group)),
    item => groups.count(group => is_in(item, group)),
    group => items.count(item => is_in(item, group)),
  )
  sum_bounds(items, item => groups.count(group => is_in(item, group)), times, groups.size)
}
