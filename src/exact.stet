// Branch and bound over bit sets.
//
// A clique is a group of calls that are all confusable, so a vocabulary has at most one call from
// each. At every node, the calls that are still allowed are divided into cliques. If there are too
// few cliques to beat the best vocabulary so far, the node is dropped.
//
// Nodes are far cheaper to divide in batches, so the search explores ahead of its turn. But it pays
// for them and takes their records strictly depth first, so it ends just where a search of one node
// at a time would. Whatever it has explored beyond that point is thrown away.
import ./batch { Batch, Node, max_nodes }
import ./budget { Budget }
import ./clashes { Clashes }
import ./forks { Fork, Forks }
import ./ledger { Entry, Ledger }
import ./product { Best, Product }
import ./sets { chunk_words }

// What a node costs for each call that's still allowed, beyond a pass over that call's row.
const steps_per_candidate = 4

// The search starts with a long dive, whose side branches it may never get back to. So it takes one
// node at a time until it has met this many dead ends, and then no more at once than it has met.
const dead_ends_before_batches = 32

// Only a large, dense product's batches take long enough to be worth handing to other cores.
fn batch_count(clashes: Clashes) -> Size {
  if clashes.has_lists() or clashes.words == chunk_words { 1 } else { 4 }
}

type Search {
  clashes: Clashes,
  batches: List<Batch>,
  ledger: Ledger,
  forks: Forks,  // In the reverse order of their gaps.
  unshelver: Batch = Batch {},
  dead_ends: Size = 0,
  has_room: Bool = false,
  chosen: List<u32> = [],  // The call at each depth, on the way to the last node that was paid for.
  // The ledger's next entries are dropped while they're deeper than this.
  dropped_depth: u32? = none,
}

// Looks for a larger vocabulary. If the search ends within the budget, it lowers the ceiling to
// the size of the best one.
pub fn improve(product: Product, edit best: Best, edit budget: Budget) {
  if best.is_largest() { return }

  // Setting up costs a step for every two calls, which also limits the search's memory.
  setup_steps = product.size().checked_mul(product.size()) else return
  if not budget.spend(setup_steps) { return }

  var search = Search.new(product, best.calls.size)
  if search.run(edit best, edit budget) { best.ceiling = best.calls.size }
}

// The root is the first batch.
fn Search.new(product: Product, record: Size) -> Search {
  clashes = Clashes.of(product)
  root = Entry { call: 0, depth: 0, bound: u32.max_value(), candidates: u32(product.size()) }
  var batches = List.filled(batch_count(clashes), Batch {})
  batches[0] = Batch {
    nodes: [Node { entry: 0, candidates: root.candidates, spared: u32(record) }],
    candidates: clashes.all(),
  }

  Search {
    forks: Forks.new(clashes.words),
    clashes,
    batches,
    ledger: Ledger.new(root),
    chosen: List.filled(product.size() + 1, u32(0)),
  }
}

// Returns true if no larger vocabulary exists, and false if the budget ran out first.
fn Search.run(edit self, edit best: Best, edit budget: Budget) -> Bool {
  var filled = 1
  loop {
    clashes = @clashes
    @batches[..filled].parallel_each((_, edit batch) => batch.divide(clashes))
    for at in reverse 0..filled { @push_forks(at) }
    if @pay(edit best, edit budget) is some(is_proved) { return is_proved }

    size = if @dead_ends < dead_ends_before_batches { 1 } else { @dead_ends }
    if size > 1 and not @has_room { @make_room() }
    filled = 0
    while filled < min(size.ceil_div(max_nodes), @batches.size) and not @forks.is_empty() {
      @fill_batch(filled, min(size, max_nodes), best.calls.size)
      filled += 1
    }

    // The dive's forks would take most of the memory, and few of them are ever needed.
    if @dead_ends == 0 { @forks.shelve_top() }
  }
}

// Reserves about as much as batches ever need. Room that's never touched takes no memory, whereas a
// list that grows leaves its old blocks behind.
fn Search.make_room(edit self) {
  @has_room = true
  for edit batch in @batches { batch.candidates.reserve(max_nodes * @clashes.words) }
  @forks.reserve(16 * max_nodes)
  @ledger.reserve(64 * max_nodes)
}

// Stacks the batch's nodes that have branches, with the earliest on top.
simd fn Search.push_forks(edit self, number: Size) {
  batch = @batches[number]
  words = @clashes.words
  nodes = batch.nodes[..]

  // Listing them first saves a mispredicted branch for each dead end.
  var forking = [u16(0); max_nodes + 1], count = 0
  for at in reverse 0..nodes.size {
    forking[count] = u16(at)
    count += Int(nodes[at].branches > 0)
  }

  @dead_ends += nodes.size - count
  var next_slots = [u32(0); max_nodes], slot = @forks.add_slots(batch.branches.size)
  for at in forking[..count] {
    node = nodes[at]
    depth = @ledger.at(node.entry).depth
    fork = Fork {
      depth: depth + 1,
      bound: depth + node.spared + node.cliques,
      gap: @ledger.add_gap_after(node.entry, depth + 1),
    }

    @forks.push(fork, batch.candidates[at * words..], slot)
    next_slots[at] = slot
    slot += node.branches
  }

  for branch in batch.branches {
    @forks.set_branch(next_slots[branch.node], branch)
    next_slots[branch.node] += 1
  }
}

// Pays for the ledger's entries as far as its first gap. Returns none if the search has to go on,
// and otherwise whether it proved the best vocabulary the largest.
fn Search.pay(edit self, edit best: Best, edit budget: Budget) -> Bool? {
  price = @clashes.order.size.ceil_div(64) + steps_per_candidate
  while @ledger.first() is some(entry) {
    if @dropped_depth is some(dropped) and entry.depth > dropped {
      if entry.is_gap() { @forks.pop() }
    } else if entry.is_gap() {
      return none
    } else if entry.bound <= best.calls.size {
      // The record has risen since this was explored.
      @dropped_depth = entry.depth
    } else {
      @dropped_depth = none
      @chosen[entry.depth] = entry.call
      if (entry.candidates == 0) & (entry.depth > best.calls.size) {
        best.calls = @chosen[1..=entry.depth].map(call => Size(@clashes.order[call]))
        if best.is_largest() { return true }
      }

      if not budget.spend((Int(entry.candidates) + 1) * price) { return false }
    }

    @ledger.remove_first()
  }

  true
}

// Takes the earliest branches that are left.
simd fn Search.fill_batch(edit self, number: Size, size: Size, record: Size) {
  edit batch = @batches[number]
  words = @clashes.words
  batch.nodes.clear()
  batch.candidates.grow_to(size * words, 0)
  while batch.nodes.size < size and not @forks.is_empty() {
    Fork { depth, bound, gap } = copy @forks.top()
    if bound <= record {
      @ledger.at(gap) = Entry { call: 0, depth, bound, candidates: 0 }
      @forks.pop()
      continue
    }

    if @forks.is_top_shelved() {
      unshelve(edit @forks, edit @unshelver, @clashes, @chosen[1..=depth], record)
    }

    call = @forks.take_branch()
    start = batch.nodes.size * words
    candidates = choose(
      @clashes,
      call,
      edit @forks.top_candidates(),
      edit batch.candidates[start..start + words],
    )
    @ledger.at(gap) = Entry { call, depth, bound, candidates }
    batch.nodes.push(Node { entry: gap, candidates, spared: u32(max(record - depth, 0)) })
    if @forks.is_top_spent() {
      @forks.pop()
    } else {
      @forks.top().gap = @ledger.add_gap_after(gap, depth)
    }
  }
}

// Works out the top fork again. It's on the dive, so it and its ancestors have taken only the
// branches in `path`.
simd fn unshelve(
  edit forks: Forks,
  edit batch: Batch,
  clashes: Clashes,
  path: [u32],
  record: Size,
) {
  depth = path.size - 1
  batch.candidates = clashes.all()
  for call in path[..depth] {
    row = clashes.row(call)
    for word in 0..clashes.words by chunk_words {
      allowed = sets.without(sets.load(batch.candidates, word), row.chunk(word))
      sets.store(edit batch.candidates, word, allowed)
    }
  }

  candidates = u32(batch.candidates.sum(word => word.count_ones()))
  batch.nodes = [Node { entry: 0, candidates, spared: u32(max(record - depth, 0)) }]
  batch.divide(clashes)
  taken = batch.branches.pop() else panic("a fork has lost its branches")
  sets.remove(edit batch.candidates, taken.call)
  forks.unshelve_top(batch.candidates, batch.branches)
}

// Writes the candidates that are left below a branch, and returns how many there are. The branch
// covers every vocabulary that has its call, so its siblings leave the call out.
inline fn choose(clashes: Clashes, call: u32, edit above: [u64], edit below: [u64]) -> u32 {
  row = clashes.row(call)
  var count = 0
  for word in 0..clashes.words by chunk_words {
    allowed = sets.without(sets.load(above, word), row.chunk(word))
    sets.store(edit below, word, allowed)
    var in_chunk = 0
    for k in 0..chunk_words { in_chunk += allowed[k].count_ones() }
    count += in_chunk
  }

  sets.remove_by_chunk(edit above, call)
  u32(count)
}
