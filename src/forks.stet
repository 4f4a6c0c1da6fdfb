// The stack of nodes that have branches left to take.
//
// The lowest forks may be shelved, which means that their candidates and branches aren't stored,
// and have to be worked out again if the search comes back to them.
import ./batch { Batch, Branch, Node, codes, has_a_code, max_nodes }
import ./clashes { Clashes }
import ./sets { chunk_bits, chunk_words }

// `depth` is that of the branches, `bound` is that of the last one, which is taken next, and `gap`
// is their place in the ledger. `limit` is the least bound of the branches that led here.
pub data Fork { depth: u32, bound: u32, limit: u32, gap: u32 }

data Stacked { fork: Fork, first_branch: u32 }

pub type Forks {
  pub readonly words: Size,
  stack: List<Stacked> = [],
  pub readonly shelved: Size = 0,
  // A set for each other fork: the calls that may still be chosen there.
  candidates: List<u64> = [],
  branches: List<u32> = [],  // Each is twice a call, plus 1 if it leads its clique.
} where words % chunk_words == 0
  claim is_laid_out(@stack, @shelved, @branches.size)
  claim (@stack.size - @shelved) * @words <= @candidates.size

// A fork's branches are in the slots from its `first_branch` up to those of the next fork.
spec fn is_laid_out(stack: [Stacked], shelved: Int, slots: Int) -> Bool {
  0 <= shelved <= stack.size and every b in shelved..stack.size {
    stack[b].first_branch <= slots
      and every a in shelved..b { stack[a].first_branch <= stack[b].first_branch }
  }
}

// A fork as the proofs see it. A shelved one has no codes or candidates.
pub spec data View {
  depth: Int,
  bound: Int,
  limit: Int,
  is_shelved: Bool,
  codes: List<Int>,
  candidates: List<u64>,
}

pub spec fn Forks.view(self, at: Int) -> View {
  opaque

  require 0 <= at < @size()
  claim result.is_shelved == (at < @shelved)

  Fork { depth, bound, limit, .. } = @stack[at].fork
  if at < @shelved {
    return View { depth, bound, limit, is_shelved: true, codes: [], candidates: [] }
  }

  end = if at + 1 < @stack.size { Int(@stack[at + 1].first_branch) } else { @branches.size }
  start = (at - @shelved) * @words
  View {
    depth,
    bound,
    limit,
    is_shelved: false,
    codes: @branches[@stack[at].first_branch..end].map(code => Int(code)),
    candidates: @candidates[start..start + @words],
  }
}

// The lowest `count` forks are as they were.
pub spec fn Forks.keeps(self, before: Forks, count: Int) -> Bool {
  count <= @size()
    and count <= before.size()
    and every at in 0..count { @view(at) == before.view(at) }
}

pub fn Forks.new(words: Size) -> Forks {
  claim result.words == words and result.size() == 0

  Forks { words }
}

pub fn Forks.reserve(edit self, forks: Size) {
  claim identical(self, old self)

  @stack.reserve(forks)
  @candidates.reserve(forks * @words)
  @branches.reserve(16 * forks)
}

pub inline fn Forks.size(self) -> Size { @stack.size }

pub inline fn Forks.is_empty(self) -> Bool { @stack.is_empty() }

pub inline fn Forks.top(self) -> Fork {
  claim @size() > 0 and result.depth == @view(@size() - 1).depth
  claim result.bound == @view(@size() - 1).bound and result.limit == @view(@size() - 1).limit

  @stack[@stack.size - 1].fork
}

pub inline fn Forks.move_top_gap(edit self, gap: u32) {
  claim @size() == (old self).size() and @keeps(old self, @size())

  @stack[@stack.size - 1].fork.gap = gap
}

pub inline fn Forks.is_top_shelved(self) -> Bool { @stack.size == @shelved }

// The fork is that of the batch's watched node.
pub spec fn View.is_of(self, batch: Batch, words: Int) -> Bool {
  require batch.watched < batch.nodes.size

  node = batch.nodes[batch.watched]
  @depth == node.depth + 1
    and @bound == node.depth + node.spared + node.cliques
    and @limit == node.limit
    and not @is_shelved
    and @codes == codes(batch.branches, batch.watched)
    and every call in 0..64 * words {
      if batch.has_candidate(words, call) { sets.has(@candidates, call) }
    }
}

// Stacks the batch's nodes that have branches, with the earliest on top.
pub inline fn Forks.push_all(edit self, batch: Batch, gap_of: fn(Node) -> u32) {
  proved require batch.is_counted()
  claim @keeps(old self, (old self).size()) and @size() <= (old self).size() + batch.nodes.size
  claim every at in (old self).size()..@size() { not @view(at).codes.is_empty() }
  claim if batch.watched < batch.nodes.size and batch.nodes[batch.watched].branches > 0 {
    any at in (old self).size()..@size() { @view(at).is_of(batch, @words) }
  }

  words = @words
  nodes = batch.nodes[..]
  spec bottom = @stack.size
  spec base = @branches.size
  spec branches = batch.branches

  var forking = [u16(0); max_nodes + 1]
  count = list_forking(batch, edit forking)
  var next_slots = [u32(0); max_nodes], slot = u32(@branches.size)
  @branches.grow_by(batch.branches.size, 0)
  for done, at in forking[..count] {
    invariant @stack.size == bottom + done and (old @stack).is_prefix_of(@stack)
    invariant slot == base + if done == 0 { 0 } else { from_node(branches, forking[done - 1]) }
    invariant (@stack.size - @shelved) * words <= @candidates.size
    invariant every each in 0..(bottom - @shelved) * words {
      @candidates[each] == (old @candidates)[each]
    }

    invariant every each in 0..done {
      node = forking[each]
      node < max_nodes
        and next_slots[node] == base + from_node(branches, node + 1)
        and @stack[bottom + each].first_branch == next_slots[node]
        and is_fork_of(@stack[bottom + each].fork, nodes[node])
        and if node == batch.watched {
          has_copy(
            @candidates,
            (bottom + each - @shelved) * words,
            batch.candidates,
            node * words,
            words,
          )
        }
    }

    node = nodes[at]
    fork = Fork {
      depth: node.depth + 1,
      bound: node.depth + node.spared + node.cliques,
      limit: node.limit,
      gap: gap_of(node),
    }

    start = (@stack.size - @shelved) * words
    @stack.push(Stacked { fork, first_branch: slot })
    @candidates.grow_to(start + words, 0)
    copy_set(edit @candidates, start, batch.candidates, at * words, words)
    next_slots[at] = slot
    slot += node.branches
  }

  prove every branch in branches {
    any each in 0..count { forking[each] == branch.node }
  } by {
    has_a_code(branches, branch)
  }

  file_branches(edit @branches, edit next_slots, batch.branches, proof_only(base))
  prove is_laid_out(@stack, @shelved, @branches.size)
  prove every at in 0..bottom { @view(at) == (old self).view(at) } by {
    is_same_view(self, old self, at)
  }

  prove every each in 0..count { @view(bottom + each).codes == codes(branches, forking[each]) } by {
    has_its_codes(self, bottom + each, base, branches, forking[each])
  }

  prove every each in 0..count {
    if forking[each] == batch.watched { @view(bottom + each).is_of(batch, words) }
  }
}

// Lists the nodes that have branches, and returns how many there are. Doing that first saves a
// mispredicted branch for each dead end.
inline fn list_forking(batch: Batch, edit forking: [u16; max_nodes + 1]) -> Size {
  proved require batch.is_counted()
  claim result <= min(batch.nodes.size, max_nodes + 1) and are_forking(batch, forking[..result], 0)
  claim slots_for(batch.branches, forking[..result]) == batch.branches.size

  var count: Size = 0
  for at in reverse 0..batch.nodes.size {
    invariant count <= min(batch.nodes.size - at, max_nodes + 1)
      and are_forking(batch, forking[..count], at)
    invariant slots_for(batch.branches, forking[..count]) == from_node(batch.branches, at)

    forking[count] = u16(at)
    count += Int(batch.nodes[at].branches > 0)
  }

  count
}

proof fn is_same_view(now: Forks, before: Forks, at: Int) {
  require 0 <= at < before.size(),
    before.stack.is_prefix_of(now.stack),
    before.branches.is_prefix_of(now.branches)
  require now.shelved == before.shelved, now.words == before.words
  require now.branches.size == before.branches.size or now.size() > before.size()
  require now.size() == before.size()
    or now.stack[before.size()].first_branch == before.branches.size
  require every each in 0..(before.size() - before.shelved) * before.words {
    now.candidates[each] == before.candidates[each]
  }

  claim now.view(at) == before.view(at)
}

proof fn has_its_codes(forks: Forks, at: Int, base: Size, branches: [Branch], node: u16) {
  require forks.shelved <= at < forks.size(), is_filed(forks.branches, base, branches, branches)
  require forks.stack[at].first_branch == base + from_node(branches, node + 1)
  require base + from_node(branches, node)
    == if at + 1 < forks.size() {
      Int(forks.stack[at + 1].first_branch)
    } else {
      forks.branches.size
    }

  claim forks.view(at).codes == codes(branches, node)
}

spec fn is_fork_of(fork: Fork, node: Node) -> Bool {
  fork.depth == node.depth + 1
    and fork.bound == node.depth + node.spared + node.cliques
    and fork.limit == node.limit
}

// These are the nodes from `lowest` on that have branches, in falling order.
spec fn are_forking(batch: Batch, forking: [u16], lowest: Size) -> Bool {
  (every at, node in forking {
    lowest <= node < batch.nodes.size
      and batch.nodes[node].branches > 0
      and (every earlier in 0..at { forking[earlier] > node })
      and from_node(batch.branches, node + 1)
        == if at == 0 { 0 } else { from_node(batch.branches, forking[at - 1]) }
  })
    and every node in lowest..batch.nodes.size {
      if batch.nodes[node].branches > 0 {
        any listed in forking { listed == node }
      }
    }
}

spec fn slots_for(branches: [Branch], forking: [u16]) -> Int {
  if forking.last() is some(node) { from_node(branches, node) } else { 0 }
}

// How many of the branches are this node's or a later one's.
spec fn from_node(branches: [Branch], node: Int) -> Int {
  branches.count(branch => branch.node >= node)
}

proof fn counts_each_node(branches: [Branch], node: Int) {
  about from_node(branches, node)
  claim from_node(branches, node) == from_node(branches, node + 1) + codes(branches, node).size
}

proof fn later_nodes_have_fewer(branches: [Branch], node: Int, later: Int) {
  require node <= later
  claim from_node(branches, later) <= from_node(branches, node)
}

// Puts each node's branches together, starting at its slot.
inline fn file_branches(
  edit slots: [u32],
  edit next_slots: [u32; max_nodes],
  branches: [Branch],
  base: ProofOnly<Size>,
) {
  proved require slots.size == base + branches.size
  proved require every branch in branches {
    branch.node < max_nodes
      and next_slots[branch.node] == base + from_node(branches, branch.node + 1)
  }

  claim slots[..base] == (old slots)[..base]
  claim is_filed(slots, base, branches, branches)

  for done, branch in branches {
    invariant slots[..base] == (old slots)[..base]
    invariant is_filed(slots, base, branches, branches[..done])
    invariant every each in branches {
      next_slots[each.node]
        == base + from_node(branches, each.node + 1) + codes(branches[..done], each.node).size
    }

    prove every node: u16 {
      codes(branches[..done], node).size + Int(node == branch.node) <= codes(branches, node).size
    } by {
      batch.has_no_more_codes(branches, done + 1, node)
    }

    prove every node: u16 {
      if node < branch.node {
        from_node(branches, branch.node) <= from_node(branches, node + 1)
      }
    } by {
      later_nodes_have_fewer(branches, node + 1, branch.node)
    }

    prove every node: u16 {
      if node > branch.node {
        from_node(branches, node) <= from_node(branches, branch.node + 1)
      }
    } by {
      later_nodes_have_fewer(branches, branch.node + 1, node)
    }

    slots[next_slots[branch.node]] = 2 * branch.call + u32(branch.leads_clique)
    next_slots[branch.node] += 1
  }
}

spec fn is_filed(slots: [u32], base: Size, branches: [Branch], done: [Branch]) -> Bool {
  every node: u16 {
    every at, code in codes(done, node) {
      slots.get(base + from_node(branches, node + 1) + at) is some(filed) and filed == code
    }
  }
}

spec fn has_copy(to: [u64], start: Int, from: [u64], from_start: Int, words: Int) -> Bool {
  0 <= start <= start + words <= to.size
    and 0 <= from_start <= from.size - words
    and every at in start..start + words { to[at] == from[from_start + at - start] }
}

inline fn copy_set(edit to: [u64], start: Size, from: [u64], from_start: Size, words: Size) {
  proved require words % chunk_words == 0
  claim has_copy(to, start, from, from_start, words)
    and every at in 0..start { to[at] == (old to)[at] }

  edit stored = to[start..start + words]
  source = from[from_start..from_start + words]
  for word in 0..words by chunk_words { sets.store(edit stored, word, sets.load(source, word)) }
}

pub inline fn Forks.pop(edit self) {
  proved require not @is_empty()
  claim @size() == (old self).size() - 1 and @keeps(old self, @size())

  top = @stack.pop() else never
  @branches.truncate(top.first_branch)
  @shelved = min(@shelved, @stack.size)
}

// Takes the top fork's last branch, and writes the candidates that are left below it. Returns its
// call, and how many they are. The branch covers every vocabulary that has its call, so its
// siblings leave the call out.
pub inline fn Forks.take_branch(edit self, clashes: Clashes, edit below: [u64]) -> (u32, u32) {
  proved require not @is_empty(), not @view(@size() - 1).codes.is_empty(), @words == clashes.words
  claim @size() == (old self).size() and @keeps(old self, @size() - 1)
  claim @view(@size() - 1).has_taken((old self).view(@size() - 1), result.0)
  claim every call: Size {
    if sets.has((old self).view(@size() - 1).candidates, call)
        and not clashes.clash(result.0, call) {
      sets.has(below, call)
    }
  }

  branch = @branches.pop() else never
  @stack[@stack.size - 1].fork.bound -= branch % 2
  start = (@stack.size - 1 - @shelved) * @words
  (branch / 2, choose(clashes, branch / 2, edit @candidates[start..start + @words], edit below))
}

pub spec fn View.has_taken(self, before: View, call: Int) -> Bool {
  before.codes.last() is some(code)
    and call == code / 2
    and self == View {
      ..before,
      bound: before.bound - code % 2,
      codes: before.codes[..before.codes.size - 1],
      candidates: @candidates,
    }
    and every other: Size {
      if other != call and sets.has(before.candidates, other) { sets.has(@candidates, other) }
    }
}

inline fn choose(clashes: Clashes, call: u32, edit above: [u64], edit below: [u64]) -> u32 {
  proved require above.size == clashes.words
  claim every other: Int {
    sets.has(above, other) == (sets.has(old above, other) and other != call)
  }

  claim every other: Size {
    if sets.has(old above, other) and not clashes.clash(call, other) { sets.has(below, other) }
  }

  row = clashes.row(call)
  var count = 0
  for word in 0..clashes.words by chunk_words {
    invariant every other in 0..64 * word {
      if sets.has(above, other) and not row.has(other) { sets.has(below, other) }
    }

    allowed = sets.without(sets.load(above, word), row.chunk(word))
    sets.store(edit below, word, allowed)
    var in_chunk = 0
    for k in 0..chunk_words { in_chunk += allowed[k].count_ones() }
    count += in_chunk
  }

  sets.remove_by_chunk(edit above, call)
  u32(count)
}

pub inline fn Forks.is_top_spent(self) -> Bool {
  proved require not @is_top_shelved()
  claim result == @view(@size() - 1).codes.is_empty()

  @branches.size == @stack[@stack.size - 1].first_branch
}

// All the forks below it have to be shelved already.
pub fn Forks.shelve_top(edit self) {
  require @stack.size == @shelved + 1
  claim @size() == (old self).size() and @keeps(old self, @size() - 1)
  claim @view(@size() - 1)
    == View { ..(old self).view(@size() - 1), is_shelved: true, codes: [], candidates: [] }

  @shelved = @stack.size
  @branches.clear()
}
