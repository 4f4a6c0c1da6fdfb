// Why branch and bound skips no branch. Nothing here runs.
//
// The proof picks a largest vocabulary, the rival, and follows it down the tree. Until the search's
// ceiling is as high as its size, some node or fork that's still to be explored holds it.
import ./batch { Batch }
import ./call { Pair }
import ./ceiling { Pairs, are_safe_pairs, limits_pairs }
import ./clashes { Clashes }
import ./division { are_apart, leader_count, reach }
import ./forks { Forks, View }
import ./sets

// `rest` has those of its calls that haven't been chosen on the way down.
pub spec data Rival { size: Int, rest: SpecSet<Size> }

pub spec fn Rival.depth(self) -> Int { @size - @rest.size() }

pub spec fn Rival.is_safe(self, clashes: Clashes) -> Bool {
  @depth() >= 0 and are_apart(clashes, @rest) and every call: Size {
    if @rest.has(call) { call < clashes.order.size }
  }
}

pub spec fn Rival.is_in_batch(self, batch: Batch, words: Int, ceiling: Int) -> Bool {
  batch.nodes.get(batch.watched) is some(node)
    and node.depth == @depth()
    and @size <= node.limit
    and node.depth + node.spared <= ceiling
    and every call: Size {
      if @rest.has(call) { batch.has_candidate(words, call) }
    }
}

pub spec fn Rival.is_in_fork(self, fork: View, clashes: Clashes, dive: [u32]) -> Bool {
  opaque

  claim if result {
    @size <= min(fork.bound, fork.limit) and fork.depth == @depth() + 1
  }

  fork.depth == @depth() + 1
    and @size <= fork.limit
    and if fork.is_shelved {
      @size <= fork.bound
        and @is_on_dive(clashes, dive)
        and dive.get(@depth()) is some(call)
        and not @rest.has(call)
    } else {
      @size <= fork.bound - leader_count(fork.codes) + reach(fork.codes, @rest)
        and every call: Size {
          if @rest.has(call) { sets.has(fork.candidates, call) }
        }
    }
}

// The rest of it is safe beside the dive's calls, as far down as it has come.
pub spec fn Rival.is_on_dive(self, clashes: Clashes, dive: [u32]) -> Bool {
  0 <= @depth() <= dive.size and every at in 0..@depth() {
    every call: Size {
      if @rest.has(call) { not clashes.clash(dive[at], call) }
    }
  }
}

// It's in one of the lowest `count` forks.
pub spec fn Rival.is_in_forks(
  self,
  forks: Forks,
  count: Int,
  clashes: Clashes,
  dive: [u32],
) -> Bool {
  any at in 0..min(count, forks.size()) { @is_in_fork(forks.view(at), clashes, dive) }
}

pub proof fn enters_fork(rival: Rival, batch: Batch, clashes: Clashes, dive: [u32], ceiling: Int) {
  require rival.is_safe(clashes),
    rival.is_in_batch(batch, clashes.words, ceiling),
    batch.is_divided(clashes),
    batch.is_counted()
  claim batch.nodes[batch.watched].branches > 0 or rival.size <= ceiling
  claim every fork: View {
    if fork.is_of(batch, clashes.words) { rival.is_in_fork(fork, clashes, dive) }
  }

  division.branches_bound(clashes, batch.cliques, batch.nodes[batch.watched].spared, rival.rest)
}

pub proof fn stays_in_fork(
  rival: Rival,
  before: View,
  now: View,
  call: u32,
  clashes: Clashes,
  dive: [u32],
) {
  require rival.is_in_fork(before, clashes, dive),
    not before.is_shelved,
    now.has_taken(before, call)
  claim rival.rest.has(call) or rival.is_in_fork(now, clashes, dive)
  claim every other: Size {
    if rival.rest.has(other) { sets.has(before.candidates, other) }
  }
}

pub proof fn outlasts_the_dive(rival: Rival, clashes: Clashes, dive: [u32], call: u32) {
  claim every fork: View {
    if rival.is_in_fork(fork, clashes, dive) { rival.is_in_fork(fork, clashes, dive + [call]) }
  }
}

// Tries the last call both in and out, for the calls below `count` that are allowed.
spec fn largest(clashes: Clashes, allowed: SpecSet<Size>, count: Size) -> SpecSet<Size> {
  claim result.size() <= count and are_apart(clashes, result)
  claim every call: Size {
    if result.has(call) { call < count and allowed.has(call) }
  }

  if count == 0 { return SpecSet<Size>() }
  without = largest(clashes, allowed, count - 1)
  if not allowed.has(count - 1) { return without }
  including =
    largest(clashes, apart_from(clashes, allowed, count - 1), count - 1).with_key(count - 1)
  if including.size() > without.size() { including } else { without }
}

spec fn apart_from(clashes: Clashes, calls: SpecSet<Size>, call: Size) -> SpecSet<Size> {
  calls.filter(other => not clashes.clash(call, other))
}

proof fn none_is_larger(
  clashes: Clashes,
  allowed: SpecSet<Size>,
  count: Size,
  calls: SpecSet<Size>,
) {
  require are_apart(clashes, calls),
    every call: Size {
      if calls.has(call) { call < count and allowed.has(call) }
    }

  claim calls.size() <= largest(clashes, allowed, count).size()

  if count > 0 {
    if calls.has(count - 1) {
      none_is_larger(
        clashes,
        apart_from(clashes, allowed, count - 1),
        count - 1,
        calls.without(count - 1),
      )
    } else {
      none_is_larger(clashes, allowed, count - 1, calls)
    }
  }
}

spec fn every_call(count: Size) -> SpecSet<Size> {
  claim every call: Size { result.has(call) == (call < count) }

  if count == 0 { SpecSet<Size>() } else { every_call(count - 1).with_key(count - 1) }
}

pub spec fn Rival.of(clashes: Clashes) -> Rival {
  opaque

  claim result.is_safe(clashes) and result.depth() == 0 and result.size <= clashes.order.size

  rest = largest(clashes, every_call(clashes.order.size), clashes.order.size)
  Rival { size: rest.size(), rest }
}

// No safe vocabulary of the product is larger than the rival.
pub proof fn is_largest(clashes: Clashes, ceiling: Int) {
  require Rival.of(clashes).size <= ceiling
  claim limits_pairs(clashes.product.first_graph, clashes.product.second_graph, ceiling)

  prove every pairs: Pairs {
    if are_safe_pairs(clashes.product.first_graph, clashes.product.second_graph, pairs.calls) {
      pairs.calls.size <= ceiling
    }
  } by {
    none_is_larger(
      clashes,
      every_call(clashes.order.size),
      clashes.order.size,
      positions(clashes, pairs.calls),
    )
  }
}

spec fn positions(clashes: Clashes, pairs: [Pair]) -> SpecSet<Size> {
  require are_safe_pairs(clashes.product.first_graph, clashes.product.second_graph, pairs)
  claim result.size() == pairs.size
  claim every at: Size {
    if result.has(at) { at < clashes.order.size and pairs.has(clashes.pair(at)) }
  }

  claim are_apart(clashes, result)

  last = pairs.last() else return SpecSet<Size>()
  positions(clashes, pairs[..pairs.size - 1]).with_key(clashes.position(last))
}
