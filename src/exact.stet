// Branch and bound over bit sets.
//
// A clique is a group of calls that are all confusable, so a vocabulary has at most one call from
// each. At every node, the calls that are still allowed are divided into cliques. If there are too
// few cliques to beat the best vocabulary so far, the node is dropped.
//
// Nodes are far cheaper to divide in batches, so the search explores ahead of its turn. But it pays
// for them and takes their records strictly depth first, so it ends just where a search of one node
// at a time would. Whatever it has explored beyond that point is thrown away.
//
// rival.stet has the idea of the proof that it skips no branch.
import ./batch { Batch, Node, max_nodes }
import ./budget { Budget }
import ./ceiling { limits_pairs }
import ./clashes { Clashes }
import ./forks { Fork, Forks }
import ./ledger { Entry, Ledger }
import ./product { Best, Product }
import ./rival { Rival }
import ./sets { chunk_words }

// What a node costs for each call that's still allowed, beyond a pass over that call's row.
const steps_per_candidate = 4

// The search starts with a long dive, whose side branches it may never get back to. So it takes one
// node at a time until it has met this many dead ends, and then no more at once than it has met.
const dead_ends_before_batches = 32

// Only a large, dense product's batches take long enough to be worth handing to other cores.
fn batch_count(clashes: Clashes) -> Size {
  if clashes.has_lists() or clashes.words == chunk_words { 1 } else { 4 }
}

type Search {
  clashes: Clashes,
  batches: List<Batch>,
  ledger: Ledger,
  forks: Forks,  // In the reverse order of their gaps.
  unshelver: Batch = Batch {},
  dead_ends: Size = 0,
  has_room: Bool = false,
  chosen: List<u32> = [],  // The call at each depth, on the way to the last node that was paid for.
  // The ledger's next entries are dropped while they're deeper than this.
  dropped_depth: u32? = none,
  dive: List<u32> = [],  // The calls that were chosen before the first dead end.
  // No vocabulary that the search has left behind has more calls. It's kept apart from the ledger,
  // so that a proof of it needn't trust that.
  ceiling: Size,
  rival: ProofOnly<Rival>,
}

// The rival is within the ceiling, in a fork, or in one of the first `filled` batches.
spec fn Search.holds_rival(self, filled: Int) -> Bool {
  @rival.size <= @ceiling
    or @rival.is_in_forks(@forks, @forks.size(), @clashes, @dive)
    or any at in 0..min(filled, @batches.size) {
      @rival.is_in_batch(@batches[at], @clashes.words, @ceiling)
    }
}

spec fn Search.is_sound(self, filled: Int) -> Bool {
  @holds_rival(filled)
    and @rival.is_safe(@clashes)
    and @rival.size == Rival.of(@clashes).size
    and (@dead_ends > 0 or @rival.is_on_dive(@clashes, @dive))
    and @forks.words == @clashes.words
    and (every at in 0..@forks.size() {
      @forks.view(at).is_shelved or not @forks.view(at).codes.is_empty()
    })
    and @unshelver.scratch.is_ready(@clashes)
    and every batch in @batches { batch.scratch.is_ready(@clashes) }
}

spec fn is_filled(batch: Batch) -> Bool {
  batch.watched < max(batch.nodes.size, 1)
    and every node in batch.nodes { node.cliques == 0 and node.branches == 0 }
}

spec fn is_explored(batch: Batch, clashes: Clashes) -> Bool {
  batch.is_counted() and (batch.nodes.is_empty() or batch.is_divided(clashes))
}

// Looks for a larger vocabulary. If the search ends within the budget, it lowers the ceiling to
// the size of the best one.
pub fn improve(product: Product, edit best: Best, edit budget: Budget) {
  claim best.calls.size >= old best.calls.size and budget.left <= old budget.left
  claim best.ceiling == old best.ceiling
    or limits_pairs(product.first_graph, product.second_graph, best.ceiling)

  if best.is_largest() { return }

  // Setting up costs a step for every two calls, which also limits the search's memory.
  setup_steps = product.size().checked_mul(product.size()) else return
  if not budget.spend(setup_steps) { return }

  var search = Search.new(product, best.calls.size)
  if not search.run(edit best, edit budget) or best.is_largest() { return }
  if not search.forks.is_empty() or search.ceiling > best.calls.size {
    panic("the ledger skipped a branch")
  }

  proof rival.is_largest(search.clashes, best.calls.size)
  best.ceiling = best.calls.size
}

// The root is the first batch.
fn Search.new(product: Product, record: Size) -> Search {
  claim identical(result.clashes.product, product) and result.is_sound(1)
  claim result.batches.size > 0 and is_filled(result.batches[0])

  clashes = Clashes.of(product)
  root = Entry { call: 0, depth: 0, bound: u32.max_value(), candidates: u32(product.size()) }
  var batches = List.filled(batch_count(clashes), Batch {})
  batches[0] = Batch {
    nodes: [Node { entry: 0, candidates: root.candidates, spared: u32(record) }],
    candidates: clashes.all(),
  }

  Search {
    forks: Forks.new(clashes.words),
    rival: proof_only(Rival.of(clashes)),
    clashes,
    batches,
    ledger: Ledger.new(root),
    chosen: List.filled(product.size() + 1, u32(0)),
    ceiling: record,
  }
}

// Returns true if the best reached its ceiling or the ledger is all paid, and false if the budget
// ran out first.
fn Search.run(edit self, edit best: Best, edit budget: Budget) -> Bool {
  proved require @is_sound(1), @batches.size > 0 and is_filled(@batches[0])
  claim @is_sound(0)
  claim best.calls.size >= old best.calls.size and budget.left <= old budget.left

  var filled = 1
  loop {
    // Each round moves the rival from a batch to a fork, and perhaps on to the next batches.
    invariant 0 <= filled <= @batches.size
      and @is_sound(filled)
      and every at in 0..filled { is_filled(@batches[at]) }

    @divide_batches(filled)
    for at in reverse 0..filled { @push_forks(at) }

    if @pay(edit best, edit budget) is some(is_proved) { return is_proved }

    size = if @dead_ends < dead_ends_before_batches { 1 } else { @dead_ends }
    if size > 1 and not @has_room { @make_room() }
    filled = 0
    while filled < min(size.ceil_div(max_nodes), @batches.size) and not @forks.is_empty() {
      invariant 0 <= filled <= @batches.size
        and @is_sound(filled)
        and every at in 0..filled { is_filled(@batches[at]) }

      @fill_batch(filled, min(size, max_nodes), best.calls.size)
      filled += 1
    }
  }
}

inline fn Search.divide_batches(edit self, filled: Size) {
  proved require filled <= @batches.size,
    @is_sound(filled),
    every at in 0..filled { is_filled(@batches[at]) }
  claim @batches.size == old @batches.size and @is_sound(filled)
  claim every at in 0..filled { is_explored(@batches[at], @clashes) }

  clashes = @clashes
  @batches[..filled].parallel_each((_, edit batch) => batch.divide(clashes))
}

// Reserves about as much as batches ever need. Room that's never touched takes no memory, whereas a
// list that grows leaves its old blocks behind.
fn Search.make_room(edit self) {
  proved require @is_sound(0)
  claim @is_sound(0)

  @has_room = true
  for edit batch in @batches { batch.candidates.reserve(max_nodes * @clashes.words) }
  @forks.reserve(16 * max_nodes)
  @ledger.reserve(64 * max_nodes)
}

// Stacks the batch's nodes that have branches, each with a gap in the ledger.
simd fn Search.push_forks(edit self, number: Size) {
  proved require number < @batches.size,
    @is_sound(number + 1),
    is_explored(@batches[number], @clashes)
  claim @is_sound(number)

  batch = @batches[number]
  proof if @rival.is_in_batch(batch, @clashes.words, @ceiling) {
    rival.enters_fork(@rival, batch, @clashes, @dive, @ceiling)
  }

  before = @forks.size()
  @forks.push_all(batch, node => @ledger.add_gap_after(node.entry, node.depth + 1))
  @dead_ends += batch.nodes.size - (@forks.size() - before)
}

// Pays for the ledger's entries as far as its first gap. Returns none if the search has to go on,
// and otherwise whether it finished.
fn Search.pay(edit self, edit best: Best, edit budget: Budget) -> Bool? {
  proved require @is_sound(0)
  claim @is_sound(0)
  claim best.calls.size >= old best.calls.size and budget.left <= old budget.left

  price = @clashes.order.size.ceil_div(64) + steps_per_candidate
  while @ledger.first() is some(entry) {
    if @dropped_depth is some(dropped) and entry.depth > dropped {
      if entry.is_gap() { @drop_fork() }
    } else if entry.is_gap() {
      return none
    } else if entry.bound <= best.calls.size {
      // The record has risen since this was explored.
      @dropped_depth = entry.depth
    } else {
      @dropped_depth = none
      @chosen[entry.depth] = entry.call
      if (entry.candidates == 0) & (entry.depth > best.calls.size) {
        best.calls = @chosen[1..=entry.depth].map(call => Size(@clashes.order[call]))
        if best.is_largest() { return true }
      }

      if not budget.spend((Int(entry.candidates) + 1) * price) { return false }
    }

    @ledger.remove_first()
  }

  true
}

// Leaves the top fork behind, and raises the ceiling to whatever it might still have held.
inline fn Search.drop_fork(edit self) {
  claim @ceiling >= old @ceiling
    and @forks.size() == old @forks.size() - 1
    and @forks.keeps(old @forks, @forks.size())
  claim if @rival.is_in_fork((old @forks).view(@forks.size()), @clashes, @dive) {
    @rival.size <= @ceiling
  }

  fork = @forks.top()
  @ceiling = max(@ceiling, min(fork.bound, fork.limit))
  @forks.pop()
}

// Takes the earliest branches that are left.
simd fn Search.fill_batch(edit self, number: Size, size: Size, record: Size) {
  proved require number < @batches.size, @is_sound(number)
  claim @is_sound(number + 1) and @has_filled(old self, number)

  @batches[number].nodes.clear()
  @batches[number].watched = proof_only(0)
  @batches[number].candidates.grow_to(size * @clashes.words, 0)
  while @batches[number].nodes.size < size and not @forks.is_empty() {
    Fork { depth, bound, gap, .. } = @forks.top()
    if bound <= record {
      @ledger.at(gap) = Entry { call: 0, depth, bound, candidates: 0 }
      @drop_fork()
      continue
    }

    if @forks.is_top_shelved() { @unshelve(record, proof_only(number + 1)) }

    @take_branch(number, record)
  }
}

spec fn Search.has_filled(self, before: Search, number: Size) -> Bool {
  number < @batches.size
    and @batches.size == before.batches.size
    and is_filled(@batches[number])
    and every at in 0..number { identical(@batches[at], before.batches[at]) }
}

// Adds the top fork's next branch to the batch.
inline fn Search.take_branch(edit self, number: Size, record: Size) {
  proved require number < @batches.size, @is_sound(number + 1), is_filled(@batches[number])
  proved require not @forks.is_top_shelved()
  claim @is_sound(number + 1) and @has_filled(old self, number)

  Fork { depth, bound, limit, gap } = @forks.top()
  spec top = @forks.size() - 1
  spec was_held = @rival.is_in_fork(@forks.view(top), @clashes, @dive)
  edit batch = @batches[number]
  start = batch.nodes.size * @clashes.words
  (call, candidates) =
    @forks.take_branch(@clashes, edit batch.candidates[start..start + @clashes.words])
  @ledger.at(gap) = Entry { call, depth, bound, candidates }
  @ceiling = max(@ceiling, max(record, depth))

  // The rival goes down the branch if it has the call, and otherwise stays where it is.
  proof if was_held {
    rival.stays_in_fork(@rival, (old @forks).view(top), @forks.view(top), call, @clashes, @dive)
  }

  spec follows = was_held and @rival.rest.has(call)
  @rival = proof_only(
    if follows { Rival { size: @rival.size, rest: @rival.rest.without(call) } } else { @rival }
  )
  batch.watched = proof_only(if follows { batch.nodes.size } else { batch.watched })
  batch.nodes.push(Node {
    entry: gap,
    candidates,
    spared: u32(max(record - depth, 0)),
    depth,
    limit: min(limit, bound),
  })

  prove every other in 0..@clashes.order.size {
    if not follows and (old @batches)[number].nodes.size > 0 {
      batch.has_candidate(@clashes.words, other)
        == (old @batches)[number].has_candidate(@clashes.words, other)
    }
  }

  prove if follows
      or (old @rival).is_in_batch((old @batches)[number], @clashes.words, old @ceiling) {
    @rival.is_in_batch(batch, @clashes.words, @ceiling)
  }

  prove @holds_rival(number + 1)

  is_diving = @dead_ends == 0
  if is_diving {
    if depth != @dive.size + 1 { panic("the dive has turned back") }
    proof rival.outlasts_the_dive(@rival, @clashes, @dive, call)
    @dive.push(call)
  }

  prove @holds_rival(number + 1)
  if @forks.is_top_spent() {
    @drop_fork()
  } else {
    @forks.move_top_gap(@ledger.add_gap_after(gap, depth))

    // The dive's forks would take most of the memory, and few of them are ever needed.
    if is_diving { @forks.shelve_top() }
  }
}

// Works out the top fork again. It's on the dive, so it and its ancestors have taken only the
// dive's branches.
simd fn Search.unshelve(edit self, record: Size, filled: ProofOnly<Size>) {
  proved require @is_sound(filled), @forks.is_top_shelved()
  claim @is_sound(filled) and not @forks.is_top_shelved()

  fork = @forks.top()
  depth = fork.depth - 1
  spec top = @forks.size() - 1
  spec was_held = @rival.is_in_fork(@forks.view(top), @clashes, @dive)
  @ceiling = max(@ceiling, max(record, depth))
  edit batch = @unshelver
  batch.candidates = apart_from(@clashes, @dive[..depth])
  candidates = u32(batch.candidates.sum(word => word.count_ones()))
  batch.nodes = [
    Node { entry: 0, candidates, spared: u32(max(record - depth, 0)), depth, limit: fork.limit },
  ]
  batch.watched = proof_only(0)
  batch.divide(@clashes)
  proof if was_held { rival.enters_fork(@rival, batch, @clashes, @dive, @ceiling) }

  @forks.pop()
  @forks.push_all(batch, _ => fork.gap)
  if @forks.is_top_shelved() { panic("a fork has lost its branches") }

  spec again = @forks.view(top)
  (taken, _) = @forks.take_branch(@clashes, edit batch.candidates)
  if taken != @dive[depth] or @forks.is_top_spent() { panic("a fork has lost its branches") }
  proof if @rival.is_in_fork(again, @clashes, @dive) {
    rival.stays_in_fork(@rival, again, @forks.view(top), taken, @clashes, @dive)
  }
}

// Returns the calls that clash with none of these.
inline fn apart_from(clashes: Clashes, calls: [u32]) -> List<u64> {
  claim every other in 0..clashes.order.size {
    sets.has(result, other) or any call in calls { clashes.clash(call, other) }
  }

  var set = clashes.all()
  for call in calls {
    row = clashes.row(call)
    for word in 0..clashes.words by chunk_words {
      sets.store(edit set, word, sets.without(sets.load(set, word), row.chunk(word)))
    }
  }

  set
}
