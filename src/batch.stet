// Divides the candidates of up to 512 nodes into cliques, and finds the branches of each node.
//
// The first call that's uncovered leads a clique, and each later one joins if it clashes with all
// the members so far. Nodes that are near each other in the search have much the same candidates,
// so a batch does that for all of them in one pass over the calls, with a bit for each node.
import ./clashes { Clashes, Row }
import ./division { Cliques, are_cliques, branch_codes, codes_of, covers, is_clique }
import ./patchwork { Patchwork }
import ./sets { Bits, Chunk, chunk_bits, chunk_words, no_bits }

part together

pub const max_nodes = chunk_bits

// In a very dense product, the nodes have too little in common, and one pass for them all is slower
// than one for each. When that happens, it isn't tried again for this many batches.
const rests_after_slow_pass = 15

// A node's first `spared` cliques can't beat the record by themselves, so a better vocabulary needs
// a call from a later one. Those calls are its branches.
pub data Node {
  entry: u32,
  candidates: u32,
  spared: u32,
  depth: u32 = 0,
  limit: u32 = u32.max_value(),  // The least bound of the branches that led here.
  cliques: u32 = 0,              // How many later cliques there are.
  branches: u32 = 0,             // How many calls are in them.
}

pub data Branch { call: u32, node: u16, leads_clique: Bool }

pub spec fn Branch.code(self) -> Int { 2 * @call + Int(@leads_clique) }

// The codes of one node's branches.
pub spec fn codes(branches: [Branch], node: Int) -> [Int] {
  last = branches.last() else return []
  earlier = codes(branches[..branches.size - 1], node)
  if last.node == node { earlier + [last.code()] } else { earlier }
}

pub data Batch {
  nodes: List<Node> = [],
  candidates: List<u64> = [],   // A set for each node.
  branches: List<Branch> = [],  // Each node's are in order, but mixed in with the other nodes'.
  scratch: Scratch = Scratch {},
  // The proofs follow one node, which may be any, and keep its cliques.
  watched: ProofOnly<Size> = proof_only(0),
  cliques: ProofOnly<Cliques> = proof_only([]),
}

pub spec fn Batch.has_candidate(self, words: Int, call: Int) -> Bool {
  sets.has(@candidates, 64 * @watched * words + call)
}

// The watched node's candidates are all in cliques, and its branches are those that aren't spared.
pub spec fn Batch.is_divided(self, clashes: Clashes) -> Bool {
  @watched < @nodes.size
    and are_cliques(clashes, @cliques)
    and (every call in 0..clashes.order.size {
      if @has_candidate(clashes.words, call) { covers(@cliques, call) }
    })
    and codes(@branches, @watched) == branch_codes(@cliques, @nodes[@watched].spared)
}

pub spec fn Scratch.is_ready(self, clashes: Clashes) -> Bool { @patchwork.is_whole(clashes) }

pub type Scratch {
  rests: Size = 0,  // How many more batches are divided a node at a time.
  patchwork: Patchwork = Patchwork.new(),
  uncovered: List<u64> = [],  // The calls that some node has yet to cover.
  owners: List<Nodes> = [],   // For each of those calls, which nodes.
  joinable: List<u64> = [],
  members: List<u32> = [],
  joined: List<Nodes> = [],  // For each member, the nodes in which it joined the clique.
}

pub fn Batch.divide(edit self, clashes: Clashes) {
  proved require @scratch.is_ready(clashes), @watched < max(@nodes.size, 1)
  proved require every node in @nodes { node.cliques == 0 and node.branches == 0 }
  claim @scratch.is_ready(clashes)
  claim @nodes.is_empty() or @is_divided(clashes)
  claim are_counted(old @nodes, @nodes, @branches)

  @branches.clear()
  @scratch.uncovered.grow_to(clashes.words, 0)
  if @nodes.size == 1 and clashes.has_lists() {
    @patch_one(clashes)
  } else if not @divide_together(clashes) {
    for node in 0..@nodes.size {
      invariant if node > @watched {
        @is_divided(clashes)
      } else {
        codes(@branches, @watched).is_empty()
      }

      @divide_one(clashes, u16(node))
    }
  }

  for at, branch in @branches {
    invariant are_counted(old @nodes, @nodes, @branches[..at])

    edit node = @nodes[branch.node]
    node.branches += 1
    node.cliques += u32(branch.leads_clique)
  }
}

// The nodes are as they were, but with their counts of these branches.
pub spec fn are_counted(before: [Node], nodes: [Node], branches: [Branch]) -> Bool {
  nodes.size == before.size
    and (every branch in branches { branch.node < nodes.size })
    and every at, node in nodes {
      Node { ..node, cliques: 0, branches: 0 } == before[at]
        and node.branches == codes(branches, at).size
        and node.cliques == division.leader_count(codes(branches, at))
    }
}

pub spec fn Batch.is_counted(self) -> Bool {
  are_counted(@nodes.map(node => Node { ..node, cliques: 0, branches: 0 }), @nodes, @branches)
}

pub proof fn has_a_code(branches: [Branch], branch: Branch) {
  require branches.has(branch)
  claim codes(branches, branch.node).size > 0
}

pub proof fn has_no_more_codes(branches: [Branch], count: Int, node: Int) {
  require 0 <= count <= branches.size
  claim codes(branches[..count], node).size <= codes(branches, node).size
}

// Returns false, with no branches, if the nodes are better divided one at a time.
fn Batch.divide_together(edit self, clashes: Clashes) -> Bool {
  proved require @branches.is_empty(), @watched < max(@nodes.size, 1)
  claim if result { @is_divided(clashes) } else { @branches.is_empty() }

  if @nodes.size <= 1 { return false }
  if @scratch.rests > 0 {
    @scratch.rests -= 1
    return false
  }

  // This is about how many comparisons of two calls take as long as dividing each node would.
  patience = @nodes.sum(node => Int(node.candidates)) * (clashes.words + 16) / 3
  @find_owners(clashes)
  if @divide_all(clashes, patience) { return true }

  @branches.clear()
  @scratch.rests = rests_after_slow_pass
  false
}

simd fn Batch.patch_one(edit self, clashes: Clashes) {
  proved require @scratch.is_ready(clashes), @branches.is_empty(), @watched == 0
  claim @scratch.is_ready(clashes) and @is_divided(clashes)

  @scratch.patchwork.update(clashes, @candidates[..clashes.words])
  @cliques = @scratch.patchwork.add_branches(clashes, @nodes[0].spared, edit @branches)
}

simd fn Batch.divide_one(edit self, clashes: Clashes, node: u16) {
  proved require node < @nodes.size
  claim if node != @watched {
    @cliques == old @cliques and codes(@branches, @watched) == codes(old @branches, @watched)
  } else if codes(old @branches, node).is_empty() {
    @is_divided(clashes)
  } else {
    true
  }

  words = clashes.words
  spared = @nodes[node].spared
  @scratch.joinable.grow_to(words, 0)
  edit uncovered = @scratch.uncovered[..words]
  edit joinable = @scratch.joinable[..words]
  uncovered.copy_from(@candidates[node * words..node * words + words])
  spec candidates = uncovered
  spec before = codes(@branches, @watched)
  var count = 0
  spec var cliques = List<List<Size>>()
  for start in 0..words {
    invariant count == cliques.size and are_cliques(clashes, cliques)
    invariant codes(@branches, @watched)
      == if node == @watched { before + branch_codes(cliques, spared) } else { before }
    invariant every call: Size {
      if sets.has(candidates, call) {
        covers(cliques, call) or (call >= 64 * start and sets.has(uncovered, call))
      }
    }

    while uncovered[start] != 0 {
      invariant every call: Size {
        if sets.has(candidates, call) {
          covers(cliques, call) or (call >= 64 * start and sets.has(uncovered, call))
        }
      }

      count += 1
      spec earlier = @branches
      clique = take_clique(
        clashes,
        start,
        node,
        count > spared,
        edit uncovered,
        edit joinable,
        edit @branches,
      )
      spec cliques = cliques + [clique]
    }
  }

  @cliques = proof_only(if node == @watched { cliques } else { @cliques })
}

// Covers the first call of the word `start`, and each later one that clashes with all so far.
inline fn take_clique(
  clashes: Clashes,
  start: Size,
  node: u16,
  has_branches: Bool,
  edit uncovered: [u64],
  edit joinable: [u64],
  edit branches: List<Branch>,
) -> ProofOnly<List<Size>> {
  proved require uncovered.size == joinable.size == clashes.words,
    start < clashes.words,
    uncovered[start] != 0
  claim result.size > 0 and is_clique(clashes, result)
  claim every call: Size {
    if sets.has(old uncovered, call) { sets.has(uncovered, call) or result.has(call) }
  }

  claim has_added(old branches, branches, node, has_branches, result)

  words = clashes.words
  for at in start.round_down(chunk_words)..words by chunk_words {
    invariant at <= start or joinable[start] == uncovered[start]

    sets.store(edit joinable, at, sets.load(uncovered, at))
  }

  var leads_clique = true
  spec var clique = List<Size>()
  for word in start..words {
    invariant if leads_clique { word == start and joinable[start] != 0 }
    invariant every call in 64 * word..64 * words {
      if sets.has(joinable, call) { can_join(clashes, clique, call) }
    }

    invariant every call: Size {
      if sets.has(old uncovered, call) { sets.has(uncovered, call) or clique.has(call) }
    }

    invariant has_added(old branches, branches, node, has_branches, clique)

    var bits = joinable[word]
    while bits != 0 {
      invariant leads_clique == clique.is_empty() and is_clique(clashes, clique)
      invariant if leads_clique { bits != 0 }
      invariant every place in 0..64 {
        if has_bit(bits, place) { can_join(clashes, clique, 64 * word + place) }
      }

      invariant every call: Size {
        if sets.has(old uncovered, call) { sets.has(uncovered, call) or clique.has(call) }
      }

      call = 64 * word + sets.take_first(edit bits)
      sets.remove(edit uncovered, call)
      if has_branches {
        branches.push(Branch { call: u32(call), node, leads_clique })
      }

      leads_clique = false
      spec clique = clique + [Size(call)]
      row = clashes.row(call)
      bits &= row.word(word)
      narrow(edit joinable, row, word)
    }
  }

  proof_only(clique)
}

spec fn can_join(clashes: Clashes, clique: [Size], call: Int) -> Bool {
  every member in clique { clashes.clash(member, call) }
}

spec fn has_added(
  before: [Branch],
  now: [Branch],
  node: Int,
  has_branches: Bool,
  clique: [Size],
) -> Bool {
  every each: Size {
    codes(now, each)
      == if each == node and has_branches {
        codes(before, each) + codes_of(clique)
      } else {
        codes(before, each)
      }
  }
}

// From this word on, keeps only the calls that are in the row.
inline fn narrow(edit set: [u64], row: Row, word: Size) {
  proved require set.size % chunk_words == 0
  claim every call in 64 * word..64 * set.size {
    sets.has(set, call) == (sets.has(old set, call) and row.has(call))
  }

  for at in word.round_down(chunk_words)..set.size by chunk_words {
    invariant every call in 64 * word..64 * set.size {
      sets.has(set, call) == (sets.has(old set, call) and (call >= 64 * at or row.has(call)))
    }

    sets.store(edit set, at, sets.both(sets.load(set, at), row.chunk(at)))
  }
}
