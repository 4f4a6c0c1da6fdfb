// Divides the candidates of up to 512 nodes into cliques, and finds the branches of each node.
//
// The first call that's uncovered leads a clique, and each later one joins if it clashes with all
// the members so far. Nodes that are near each other in the search have much the same candidates,
// so a batch does that for all of them in one pass over the calls, with a bit for each node.
import ./clashes { Clashes }
import ./patchwork { Patchwork }
import ./sets { Bits, Chunk, chunk_bits, chunk_words, no_bits }

pub const max_nodes = chunk_bits

// In a very dense product, the nodes have too little in common, and one pass for them all is slower
// than one for each. When that happens, it isn't tried again for this many batches.
const rests_after_slow_pass = 15

// A set of a batch's nodes. Node n is bit n / 8 of word n % 8, which is how `transpose` leaves it.
type Nodes = Chunk

// A node's first `spared` cliques can't beat the record by themselves, so a better vocabulary needs
// a call from a later one. Those calls are its branches.
pub data Node {
  entry: u32,
  candidates: u32,
  spared: u32,
  cliques: u32 = 0,   // How many later cliques there are.
  branches: u32 = 0,  // How many calls are in them.
}

pub data Branch { call: u32, node: u16, leads_clique: Bool }

pub spec fn Branch.code(self) -> Int { 2 * @call + Int(@leads_clique) }

// The codes of one node's branches.
pub spec fn codes(branches: [Branch], node: Int) -> [Int] {
  last = branches.last() else return []
  earlier = codes(branches[..branches.size - 1], node)
  if last.node == node { earlier + [last.code()] } else { earlier }
}

pub data Batch {
  nodes: List<Node> = [],
  candidates: List<u64> = [],   // A set for each node.
  branches: List<Branch> = [],  // Each node's are in order, but mixed in with the other nodes'.
  scratch: Scratch = Scratch {},
}

pub type Scratch {
  rests: Size = 0,  // How many more batches are divided a node at a time.
  patchwork: Patchwork = Patchwork.new(),
  uncovered: List<u64> = [],  // The calls that some node has yet to cover.
  owners: List<Nodes> = [],   // For each of those calls, which nodes.
  joinable: List<u64> = [],
  members: List<u32> = [],
  joined: List<Nodes> = [],  // For each member, the nodes in which it joined the clique.
}

pub fn Batch.divide(edit self, clashes: Clashes) {
  @branches.clear()
  @scratch.uncovered.grow_to(clashes.words, 0)
  if @nodes.size == 1 and clashes.has_lists() {
    @patch_one(clashes)
  } else if not @divide_together(clashes) {
    for node in 0..@nodes.size { @divide_one(clashes, u16(node)) }
  }

  for branch in @branches {
    edit node = @nodes[branch.node]
    node.branches += 1
    node.cliques += u32(branch.leads_clique)
  }
}

// Returns false, with no branches, if the nodes are better divided one at a time.
fn Batch.divide_together(edit self, clashes: Clashes) -> Bool {
  if @nodes.size <= 1 { return false }
  if @scratch.rests > 0 {
    @scratch.rests -= 1
    return false
  }

  // This is about how many comparisons of two calls take as long as dividing each node would.
  patience = @nodes.sum(node => Int(node.candidates)) * (clashes.words + 16) / 3
  @find_owners(clashes)
  if @divide_all(clashes, patience) { return true }

  @branches.clear()
  @scratch.rests = rests_after_slow_pass
  false
}

simd fn Batch.patch_one(edit self, clashes: Clashes) {
  @scratch.patchwork.update(clashes, @candidates[..clashes.words])
  _ = @scratch.patchwork.add_branches(clashes, @nodes[0].spared, edit @branches)
}

simd fn Batch.divide_one(edit self, clashes: Clashes, node: u16) {
  words = clashes.words
  @scratch.joinable.grow_to(words, 0)
  edit uncovered = @scratch.uncovered[..words]
  edit joinable = @scratch.joinable[..words]
  uncovered.copy_from(@candidates[node * words..node * words + words])
  var cliques = 0
  for start in 0..words {
    while uncovered[start] != 0 {
      cliques += 1
      var leads_clique = true
      for at in start.round_down(chunk_words)..words by chunk_words {
        sets.store(edit joinable, at, sets.load(uncovered, at))
      }

      for word in start..words {
        var bits = joinable[word]
        while bits != 0 {
          call = 64 * word + bits.trailing_zeros()
          sets.remove(edit uncovered, call)
          if cliques > @nodes[node].spared {
            @branches.push(Branch { call: u32(call), node, leads_clique })
          }

          leads_clique = false
          row = clashes.row(call)
          bits &= (bits - 1) & row.word(word)
          for at in word.round_down(chunk_words)..words by chunk_words {
            sets.store(edit joinable, at, sets.both(sets.load(joinable, at), row.chunk(at)))
          }
        }
      }
    }
  }
}

// Turns the set of calls for each node into a set of nodes for each call.
simd fn Batch.find_owners(edit self, clashes: Clashes) {
  require @nodes.size <= max_nodes

  words = clashes.words
  @scratch.owners.grow_to(clashes.order.size.round_up(64), no_bits)
  var rows = [no_bits; 64]
  for start in 0..words by chunk_words {
    var owned = no_bits
    for node in 0..@nodes.size {
      owned = sets.either(owned, sets.load(@candidates, node * words + start))
    }

    sets.store(edit @scratch.uncovered, start, owned)
    for word in start..start + chunk_words {
      if @scratch.uncovered[word] == 0 { continue }
      @gather(edit rows, node => @candidates[node * words + word])
      @scratch.owners[64 * word..64 * word + 64].copy_from(rows)
    }
  }
}

// Takes a word from each node, and sets row k to the nodes whose word has bit k.
inline fn Batch.gather(self, edit rows: [Nodes; 64], word_of: fn(Size) -> u64) {
  for node in 0..@nodes.size { rows[node / chunk_words][node % chunk_words] = word_of(node) }
  for node in @nodes.size..max_nodes { rows[node / chunk_words][node % chunk_words] = 0 }
  sets.transpose(edit rows)
}

// Gives up, and returns false, once it has compared calls more than `patience` times.
simd fn Batch.divide_all(edit self, clashes: Clashes, patience: Int) -> Bool {
  require @nodes.size <= max_nodes

  // Each node counts down its spared cliques, with a row for each binary digit.
  var counters = [no_bits; 64], past_spared = no_bits, digits = 0, compared = 0
  @gather(edit counters, node => u64(@nodes[node].spared))
  for digit in 0..32 {
    if not sets.is_empty(counters[digit]) { digits = digit + 1 }
  }

  @scratch.members.grow_to(clashes.order.size + 1, 0)
  edit uncovered = @scratch.uncovered[..clashes.words]
  edit owners = @scratch.owners[..]
  edit members = @scratch.members[..]
  for word in 0..clashes.words {
    while uncovered[word] != 0 {
      leader = 64 * word + uncovered[word].trailing_zeros()
      sets.remove(edit uncovered, leader)
      leading = owners[leader]
      past_spared = sets.either(past_spared, count_down(edit counters[..digits], leading))

      near_count = clashes.among(leader, uncovered, edit members)
      @scratch.joined.grow_to(near_count, no_bits)
      edit joined = @scratch.joined[..near_count]
      size =
        grow(clashes, leading, edit members[..near_count], edit joined, edit owners, edit uncovered)

      compared += near_count * size / 2
      if compared > patience { return false }

      branching = sets.both(leading, past_spared)
      if sets.is_empty(branching) { continue }
      add_branches(edit @branches, branching, u32(leader), true)
      for at in 0..size {
        add_branches(edit @branches, sets.both(joined[at], past_spared), members[at], false)
      }
    }
  }

  true
}

// Takes one from the counters of these nodes, and returns the nodes whose counters were at zero.
inline fn count_down(edit digits: [Nodes], nodes: Nodes) -> Nodes {
  var borrowing = nodes
  for edit digit in digits {
    before = copy digit
    digit = sets.just_one(before, borrowing)
    borrowing = sets.without(borrowing, before)
  }

  borrowing
}

// Grows a clique in each leading node, from the calls that clash with its leader. Moves those that
// joined in some node to the front, and returns how many they are.
inline fn grow(
  clashes: Clashes,
  leading: Nodes,
  edit calls: [u32],
  edit joined: [Nodes],
  edit owners: [Nodes],
  edit uncovered: [u64],
) -> Size {
  require joined.size == calls.size

  var size: Size = 0
  for at in 0..calls.size {
    call = calls[at]
    row = clashes.row(call)
    var joining = sets.both(owners[call], leading)
    for member in 0..size {
      if_apart = u64.max_value() * (1 - row.bit(calls[member]))
      for k in 0..chunk_words { joining[k] &= ~(joined[member][k] & if_apart) }
    }

    left = sets.without(owners[call], joining)
    owners[call] = left
    uncovered[call / 64] ^= u64(sets.is_empty(left)) << (call % 64)
    joined[size] = joining
    calls[size] = call
    size += Int(not sets.is_empty(joining))
  }

  size
}

inline fn add_branches(edit branches: List<Branch>, nodes: Nodes, call: u32, leads_clique: Bool) {
  var bits = Bits.of(nodes)
  while not bits.is_empty() {
    (word, place) = bits.take_first()
    branches.push(Branch { call, node: u16(place * chunk_words + word), leads_clique })
  }
}
