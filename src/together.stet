// Divides all of a batch's nodes in one pass over the calls, with a bit for each node.
part of batch

// A set of a batch's nodes. Node n is bit n / 8 of word n % 8, which is how `transpose` leaves it.
type Nodes = Chunk

spec fn has_node(nodes: Nodes, node: Int) -> Bool {
  0 <= node < max_nodes and sets.has(nodes, 64 * (node % chunk_words) + node / chunk_words)
}

// Turns the set of calls for each node into a set of nodes for each call.
simd fn Batch.find_owners(edit self, clashes: Clashes) {
  require @nodes.size <= max_nodes
  proved require @watched < @nodes.size
  claim @has_owners(clashes.words, 64 * clashes.words)

  words = clashes.words
  @scratch.owners.grow_to(clashes.order.size.round_up(64), no_bits)
  var rows = [no_bits; 64]
  for start in 0..words by chunk_words {
    invariant @has_owners(words, 64 * start)

    var owned = no_bits
    for node in 0..@nodes.size {
      invariant every at in 0..chunk_bits {
        if node > @watched and @has_candidate(words, 64 * start + at) { sets.has(owned, at) }
      }

      owned = sets.either(owned, sets.load(@candidates, node * words + start))
    }

    sets.store(edit @scratch.uncovered, start, owned)
    for word in start..start + chunk_words {
      invariant @has_owners(words, 64 * word)

      if @scratch.uncovered[word] == 0 { continue }
      @gather(edit rows, node => @candidates[node * words + word])
      @scratch.owners[64 * word..64 * word + 64].copy_from(rows)
    }
  }
}

spec fn Batch.has_owners(self, words: Int, below: Int) -> Bool {
  every call in 0..below {
    if @has_candidate(words, call) {
      is_waiting(@scratch.owners, @scratch.uncovered, @watched, call)
    }
  }
}

// The node has yet to cover the call.
spec fn is_waiting(owners: [Nodes], uncovered: [u64], node: Int, call: Int) -> Bool {
  sets.has(uncovered, call) and call < owners.size and has_node(owners[call], node)
}

// Takes a word from each node, and sets row k to the nodes whose word has bit k.
inline fn Batch.gather(self, edit rows: [Nodes; 64], word_of: fn(Size) -> u64) {
  proved require @watched < @nodes.size <= max_nodes
  claim every k in 0..64 { has_node(rows[k], @watched) == has_bit(word_of(@watched), k) }

  spec row = @watched / chunk_words
  spec word = @watched % chunk_words
  for node in 0..@nodes.size {
    invariant if node > @watched { rows[row][word] == word_of(@watched) }

    rows[node / chunk_words][node % chunk_words] = word_of(node)
  }

  for node in @nodes.size..max_nodes {
    invariant rows[row][word] == word_of(@watched)

    rows[node / chunk_words][node % chunk_words] = 0
  }

  sets.transpose(edit rows)
}

// Gives up, and returns false, once it has compared calls more than `patience` times.
simd fn Batch.divide_all(edit self, clashes: Clashes, patience: Int) -> Bool {
  require @nodes.size <= max_nodes
  proved require @watched < @nodes.size,
    @branches.is_empty(),
    @has_owners(clashes.words, 64 * clashes.words)
  claim if result { @is_divided(clashes) }

  // Each node counts down its spared cliques, with a row for each binary digit.
  var counters = [no_bits; 64], past_spared = no_bits, digits = 0, compared = 0
  spec spared = @nodes[@watched].spared
  @gather(edit counters, node => u64(@nodes[node].spared))
  for digit in 0..32 {
    invariant 0 <= digits <= digit and every k in digits..digit { not has_bit(spared, k) }

    if not sets.is_empty(counters[digit]) { digits = digit + 1 }
  }

  @scratch.members.grow_to(clashes.order.size + 1, 0)
  edit uncovered = @scratch.uncovered[..clashes.words]
  edit owners = @scratch.owners[..]
  edit members = @scratch.members[..]
  spec node = @watched
  spec start = old self
  spec var cliques = List<List<Size>>()
  for word in 0..clashes.words {
    invariant are_cliques(clashes, cliques)
      and codes(@branches, node) == branch_codes(cliques, spared)
    invariant has_counted(counters[..digits], past_spared, node, spared - cliques.size)

    while uncovered[word] != 0 {
      invariant are_cliques(clashes, cliques)
        and codes(@branches, node) == branch_codes(cliques, spared)
      invariant every call in 0..clashes.order.size {
        if start.has_candidate(clashes.words, call) {
          covers(cliques, call) or (call >= 64 * word and is_waiting(owners, uncovered, node, call))
        }
      }

      leader = 64 * word + uncovered[word].trailing_zeros()
      sets.remove(edit uncovered, leader)
      leading = owners[leader]
      count_down(
        edit counters[..digits],
        edit past_spared,
        leading,
        proof_only(node),
        proof_only(max(spared - cliques.size, -1)),
      )

      near_count = clashes.among(leader, uncovered, edit members)
      @scratch.joined.grow_to(near_count, no_bits)
      edit joined = @scratch.joined[..near_count]
      size = grow(
        clashes,
        proof_only(leader),
        leading,
        edit members[..near_count],
        edit joined,
        edit owners,
        edit uncovered,
        proof_only(node),
      )

      compared += near_count * size / 2
      if compared > patience { return false }

      spec clique = clique_in(node, leader, members[..size], joined[..size])
      spec earlier = cliques
      spec cliques = if has_node(leading, node) { cliques + [clique] } else { cliques }
      prove every call: Size {
        covers(cliques, call)
          == (covers(earlier, call) or (has_node(leading, node) and clique.has(call)))
      }

      branching = sets.both(leading, past_spared)
      if sets.is_empty(branching) { continue }
      add_clique(
        edit @branches,
        branching,
        leader,
        members[..size],
        joined[..size],
        proof_only(node),
      )
    }
  }

  @cliques = proof_only(cliques)
  true
}

// The node has this many cliques left to spare, which is negative once it's past them.
spec fn has_counted(digits: [Nodes], past_spared: Nodes, node: Int, left: Int) -> Bool {
  digits.size <= 32
    and left <= u32.max_value()
    and has_node(past_spared, node) == (left < 0)
    and if left >= 0 {
      every k in 0..64 {
        has_bit(u64(left), k) == (k < digits.size and has_node(digits[k], node))
      }
    }
}

// Takes one from the counters of these nodes, and marks those whose counters were at zero.
inline fn count_down(
  edit digits: [Nodes],
  edit past_spared: Nodes,
  nodes: Nodes,
  node: ProofOnly<Size>,
  left: ProofOnly<Int>,
) {
  proved require has_counted(digits, past_spared, node, left)
  claim has_counted(digits, past_spared, node, left - Int(has_node(nodes, node)))

  spec count = u64(max(left, 0))
  spec next = if has_node(nodes, node) { count -% 1 } else { count }
  var borrowing = nodes
  for at in 0..digits.size {
    invariant if left >= 0 {
      has_node(borrowing, node) == (has_node(nodes, node) and has_zeros_below(count, at))
        and every k in 0..digits.size {
          has_node(digits[k], node) == has_bit(if k < at { next } else { count }, k)
        }
    }

    proof borrows(count, at)
    before = digits[at]
    digits[at] = sets.just_one(before, borrowing)
    borrowing = sets.without(borrowing, before)
  }

  proof if left >= 0 { borrows_past_the_top(count, digits.size) }
  past_spared = sets.either(past_spared, borrowing)
}

// Taking one from a number flips each digit that has only zeros below it.
spec fn has_zeros_below(count: u64, digit: Int) -> Bool {
  opaque
  0 <= digit < 64 and count & ((u64(1) << digit) - 1) == 0
}

proof fn borrows(count: u64, digit: Int) {
  require 0 <= digit < 63
  claim has_bit(count -% 1, digit) == (has_bit(count, digit) != has_zeros_below(count, digit))
  claim has_zeros_below(count, digit + 1)
    == (has_zeros_below(count, digit) and not has_bit(count, digit))
}

proof fn borrows_past_the_top(count: u64, digits: Int) {
  require 0 <= digits < 64, every k in digits..64 { not has_bit(count, k) }
  claim has_zeros_below(count, digits) == (count == 0)
  claim count == 0 or every k in digits..64 { not has_bit(count -% 1, k) }
}

// Grows a clique in each leading node, from the calls that clash with its leader. Moves those that
// joined in some node to the front, and returns how many they are.
inline fn grow(
  clashes: Clashes,
  leader: ProofOnly<Size>,
  leading: Nodes,
  edit calls: [u32],
  edit joined: [Nodes],
  edit owners: [Nodes],
  edit uncovered: [u64],
  node: ProofOnly<Size>,
) -> Size {
  require joined.size == calls.size
  proved require every call in calls { clashes.clash(leader, call) }
  claim result <= calls.size
    and is_clique(clashes, clique_in(node, leader, calls[..result], joined[..result]))
  claim every call: Size {
    if is_waiting(old owners, old uncovered, node, call)
        and not is_waiting(owners, uncovered, node, call) {
      has_node(leading, node)
        and clique_in(node, leader, calls[..result], joined[..result]).has(call)
    }
  }

  var size: Size = 0
  for at in 0..calls.size {
    invariant size <= at and every call in calls { clashes.clash(leader, call) }
    invariant have_joined(clashes, leading, node, calls[..size], joined[..size])
    invariant every call: Size {
      if is_waiting(old owners, old uncovered, node, call) {
        is_waiting(owners, uncovered, node, call)
          or any each in 0..size { calls[each] == call and has_node(joined[each], node) }
      }
    }

    call = calls[at]
    row = clashes.row(call)
    var joining = sets.both(owners[call], leading)
    for member in 0..size {
      invariant if has_node(joining, node) {
        has_node(leading, node) and every each in 0..member {
          if has_node(joined[each], node) { row.has(calls[each]) }
        }
      }

      joining = sets.without_unless(joining, joined[member], row.bit(calls[member]))
    }

    left = sets.without(owners[call], joining)
    owners[call] = left
    sets.toggle_if(edit uncovered, call, sets.is_empty(left))
    joined[size] = joining
    calls[size] = call
    size += Int(not sets.is_empty(joining))
  }

  size
}

// The calls that joined in this node all clash, and it has a leader.
spec fn have_joined(
  clashes: Clashes,
  leading: Nodes,
  node: Int,
  calls: [u32],
  joined: [Nodes],
) -> Bool {
  joined.size == calls.size and every a in 0..calls.size {
    if has_node(joined[a], node) {
      has_node(leading, node) and every b in 0..a {
        if has_node(joined[b], node) { clashes.clash(calls[a], calls[b]) }
      }
    }
  }
}

// The leader, and the calls that joined it in this node.
spec fn clique_in(node: Int, leader: Size, calls: [u32], joined: [Nodes]) -> List<Size> {
  require joined.size == calls.size
  claim result.size > 0
  claim every call: Size {
    result.has(call)
      == (call == leader
        or any at in 0..calls.size { calls[at] == call and has_node(joined[at], node) })
  }

  last = calls.last() else return [leader]
  earlier = clique_in(node, leader, calls[..calls.size - 1], joined[..calls.size - 1])
  if has_node(joined[calls.size - 1], node) { earlier + [Size(last)] } else { earlier }
}

inline fn add_clique(
  edit branches: List<Branch>,
  nodes: Nodes,
  leader: Size,
  calls: [u32],
  joined: [Nodes],
  node: ProofOnly<Size>,
) {
  proved require joined.size == calls.size
  claim codes(branches, node)
    == if has_node(nodes, node) {
      codes(old branches, node) + codes_of(clique_in(node, leader, calls, joined))
    } else {
      codes(old branches, node)
    }

  add_branches(edit branches, nodes, u32(leader), true, node)
  for at, call in calls {
    invariant codes(branches, node)
      == if has_node(nodes, node) {
        codes(old branches, node) + codes_of(clique_in(node, leader, calls[..at], joined[..at]))
      } else {
        codes(old branches, node)
      }

    add_branches(edit branches, sets.both(joined[at], nodes), call, false, node)
  }
}

inline fn add_branches(
  edit branches: List<Branch>,
  nodes: Nodes,
  call: u32,
  leads_clique: Bool,
  node: ProofOnly<Size>,
) {
  spec added = codes(old branches, node) + [2 * call + Int(leads_clique)]
  claim codes(branches, node)
    == if has_node(nodes, node) { added } else { codes(old branches, node) }

  var bits = Bits.of(nodes)
  while not bits.is_empty() {
    invariant has_node(nodes, node) or not has_node(bits.left, node)
    invariant codes(branches, node)
      == if has_node(nodes, node) and not has_node(bits.left, node) {
        added
      } else {
        codes(old branches, node)
      }

    (word, place) = bits.take_first()
    branches.push(Branch { call, node: u16(place * chunk_words + word), leads_clique })
  }
}
